// What's written on the puzzle, and how large it's printed.
import json { Json }
import storage

pub const usual_title = "A maze for you"
pub const longest_title = 40
pub const longest_message = 120

pub table PrintSize | label: Str {
  page              | "Full page"
  card              | "Card insert"
}

PrintSize is Json

pub data Card { title: Text = usual_title, message: Text = "", size: PrintSize = :page }
Card is Json

live saved = storage.slot("card", Card {})

pub live current = @saved.value

pub fn set_title(title: Str) { @saved.change(it => it.title = title) }

pub fn set_message(message: Str) { @saved.change(it => it.message = message) }

pub fn set_size(size: PrintSize) { @saved.change(it => it.size = size) }
