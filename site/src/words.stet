// A name or an age, for a route to spell.
import json { Json }
import unicode

pub fn is_character(byte: u8) -> Bool { byte is 'A'..='Z' | '0'..='9' }

pub type Word = Text where it.size > 0 and it.bytes.all(byte => is_character(byte))

pub data Words { first: Word, second: Word? = none }
Words is Json

pub fn Words.text(self) -> Text {
  if @second is some(second) { "{@first} {second}" } else { @first }
}

// `stray` has the first character that can't be written, just as it was typed.
pub type Reading = words(Words) | blank | stray(Text) | third_word

pub fn read(typed: Str) -> Reading {
  spec parts = typed.upper_ascii().words().list()
  claim (result is :stray(_))
    == any byte in typed.bytes { byte is not 'A'..='Z' | 'a'..='z' | '0'..='9' | ' ' }
  claim match result {
    :words(words) => 1 <= parts.size <= 2
      and words.first == parts[0]
      and (if words.second is some(second) {
        parts.size == 2 and second == parts[1]
      } else {
        parts.size == 1
      })
    :blank => parts.size == 0
    :third_word => parts.size > 2
    :stray(_) => true
  }

  capitals = typed.upper_ascii()
  if not is_writable(capitals) { return :stray(first_stray(typed)) }
  match capitals.words().list() {
    [] => :blank
    [first] => :words(Words { first })
    [first, second] => :words(Words { first, second })
    else => :third_word
  }
}

fn is_writable(text: Str) -> Bool { text.bytes.all(byte => byte == ' ' or is_character(byte)) }

// An accent may be typed apart from its letter, so this goes by the characters that a person sees.
fn first_stray(typed: Str) -> Text {
  for character in unicode.graphemes(typed) {
    if not is_writable(character.upper_ascii()) { return character }
  }

  panic("every character can be written")
}
