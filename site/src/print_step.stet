// The last step: add a title and a message, and print the puzzle and its answer.
import browser
import icons { Icon }
import widgets/toasts
import ./card { PrintSize }
import ./gift { Gift }
import ./studio
import ./maze { Maze }
import ./sheets { AnswerSheet, PuzzleSheet }

type Sheets = both | puzzle | answer

var to_print = Sheets.both

fn print(sheets: Sheets) {
  @to_print = sheets
  Window.print()
}

// So the browser's own Print gives both. If it never began to print, a key or a press has to tell.
task go_back_to_both {
  loop {
    await Window.wait_for(["afterprint", "keydown", "pointerdown"])
    @to_print = :both
  }
}

pub view PrintStep(maze: Maze) {
  <div class="preview">
    <PuzzleSheet maze={maze} card={card.current}/>
    <AnswerSheet maze={maze} card={card.current} secret={studio.design.words}/>
  </div>
  <aside class="panel">
    <hgroup>
      <h2>"Give it away"</h2>
      <p>"The puzzle prints on one sheet, and the answer on another for you to keep."</p>
    </hgroup>
    <label>
      "Title"
      <input
        maxlength={card.longest_title}
        value={card.current.title}
        on.input={card.set_title(value)}
      />
    </label>
    <label>
      "Message"
      <input
        maxlength={card.longest_message}
        placeholder="Happy birthday, with love from…"
        value={card.current.message}
        on.input={card.set_message(value)}
      />
    </label>
    <fieldset>
      <legend>
        "Size " if card.current.size == :card { <small>"About 12 cm wide, to cut out"</small> }
      </legend>
      <div class="segmented">
        for size in PrintSize.all {
          <button
            id="size-{size.name}"
            aria-pressed={size == card.current.size}
            on.click={card.set_size(size)}
          >
            {size.label}
          </button>
        }
      </div>
      if card.current.size == :card {
        <small class="muted">"On narrow paper, it may be smaller than that."</small>
      }
      <div role="status">
        if card.current.size == :card and maze.passages.grid == :fiendish { <NarrowCorridors/> }
      </div>
    </fieldset>
    <button class="primary" on.click={print(:both)}>
      <Icon name={icons.printer}/>"Print both sheets"
    </button>
    <div class="alone">
      <button on.click={print(:puzzle)}>"Print the puzzle alone"</button>
      <button on.click={print(:answer)}>"Print the answer alone"</button>
      <small class="muted">
        "A two-sided printer needs these, or it will put the answer on the back of the puzzle."
      </small>
    </div>
    <button on.click={copy_link()}><Icon name={icons.link}/>"Copy a link to the puzzle"</button>
    <small class="muted">
      "The link lets a friend solve it on their screen, and doesn't show them the answer."
    </small>
  </aside>
}

view NarrowCorridors() {
  <div class="note trouble">
    <p>"On a card insert, Fiendish has corridors under 2 mm wide, which are hard to color."</p>
    <button
      class="link"
      on.click={
        card.set_size(:page)
        Window.focus("size-page")
      }
    >
      "Use Full page"
    </button>
  </div>
}

action copy_link() {
  skip if running

  :fitted(line) = studio.fitted else return
  gift = Gift {
    title: card.current.title,
    message: card.current.message,
    line,
    growth: studio.design.growth,
    grid: studio.design.grid,
  }

  if await Clipboard.write("{window.origin}{Window.address().cut('#').0}#{gift.code()}") {
    toasts.show("The link is copied.", kind: :success)
  } else {
    toasts.show("This browser wouldn't copy the link.", kind: :error)
  }
}

// What goes to the printer. It's drawn at every step, so the browser's own Print works too.
pub view Printout(maze: Maze?) {
  <div class="printout">
    if maze is some(shown) {
      if @to_print != :answer { <PuzzleSheet maze={shown} card={card.current}/> }
      if @to_print != :puzzle {
        <AnswerSheet maze={shown} card={card.current} secret={studio.design.words}/>
      }
    } else {
      <p>"There's no maze to print yet. Draw a line that fits the grid first."</p>
    }
  </div>
}
