// The field for a name or an age, and what the page has to say about what's typed there.
import unicode
import ./room
import ./studio { Notice }

pub view WordsField() {
  live is_refused = studio.notice is some(notice) and notice is not :moved(_)

  <form class="words" on.submit={studio.write()}>
    // The words are a secret, so the browser shouldn't remember them or send them to be checked.
    <label>
      "A name or an age"
      <input
        autocomplete="off"
        spellcheck="false"
        autocapitalize="characters"
        aria-describedby="words-notice"
        aria-invalid={@is_refused}
        value={studio.field}
        on.input={studio.type_in(value)}
      />
    </label>
    <button>"Write it"</button>
    <div id="words-notice" role="status">
      if studio.notice is some(notice) {
        <p class="note" class.trouble={@is_refused}>{wording(notice)}</p>
      }
    </div>
  </form>
}

fn wording(notice: Notice) -> Text {
  match notice {
    :moved(grid) => "That needs more room, so the grid is now {grid.label}."
    :stray(character) => "{name_of(character)} can't be written. Use only A to Z and 0 to 9."
    :third_word => "Write two words at most."
    :too_long(words) => {
      sure = room.sure_characters(:fiendish)
      "That's too long for any grid. A word can have any {sure} characters, or more if they're narrow, so “{room.shortened(words).text()}” would fit."
    }
  }
}

// One that can't be seen goes by its number.
fn name_of(character: Str) -> Text {
  if character.char_list() is [only]
      and (not unicode.is_printable(only) or unicode.is_default_ignorable(only)) {
    return "An invisible character (U+{Int(only).hex(4).upper_ascii()})"
  }

  "“{character}”"
}

expect name_of("\u{a0}") == "An invisible character (U+00A0)"
expect name_of("\u{200b}") == "An invisible character (U+200B)"
