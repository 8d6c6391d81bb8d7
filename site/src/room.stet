// Which grids have room for which words. Saved words rely on this, so it must never hold fewer.
import ./grid { Grid }
import ./words { Word, Words }

// A row holds this many characters, whatever they are.
pub table sure_characters(grid: Grid) -> Int {
  :gentle   => 2
  :classic  => 3
  :tricky   => 4
  :fiendish => 6
}

pub fn has_two_rows(grid: Grid) -> Bool { grid is :tricky | :fiendish }

// The fewest columns in which a character is easy to read. The lettering has to be able to draw it
// that narrow, so this is its width at `Scale.tight`, less one if it's among lettering.stet's
// `easily_squeezed`. room.tests checks that the two agree.
table least_width(character: u8) -> Int {
  'A' or 'D' or 'E' or 'F' or 'I' or 'L' or 'O' or 'P' or '0' or '1' => 4
  'K' or 'M' or 'Q' or 'T' or 'V' or 'W' or 'X' or 'Y' => 6
  else => 5
}

// With this many columns to spare, the route can go down past a second row and join it from below.
pub const margin = 3

// An L that was joined from above would look like a C.
pub fn margin_needed_by(second: Str) -> Int {
  if second.has('L') { margin } else { 0 }
}

pub fn holds(grid: Grid, words: Words) -> Bool {
  if not row_holds(grid, words.first, 0) { return false }
  second = words.second else return true
  has_two_rows(grid) and row_holds(grid, second, margin_needed_by(second))
}

fn row_holds(grid: Grid, word: Str, spare: Int) -> Bool {
  word.size <= sure_characters(grid)
    or word.bytes.sum(character => least_width(character) + 1) - 1 <= grid.columns - spare
}

pub proof fn words_that_fit_a_grid_fit_every_finer_one(words: Words, grid: Grid, finer: Grid) {
  claim if holds(grid, words) and finer.columns >= grid.columns { holds(finer, words) }
}

pub proof fn short_words_always_fit(first: Word, second: Word) {
  claim if first.size <= 2 { holds(:gentle, Words { first }) }
  claim if first.size <= 3 { holds(:classic, Words { first }) }
  claim if first.size <= 4 { holds(:tricky, Words { first }) }
  claim if first.size <= 6 { holds(:fiendish, Words { first }) }
  claim if first.size <= 4 and second.size <= 4 { holds(:tricky, Words { first, second }) }
  claim if first.size <= 6 and second.size <= 6 { holds(:fiendish, Words { first, second }) }
}

// The chosen grid if it holds the words, or else the first finer one that does.
pub fn grid_for(words: Words, chosen: Grid) -> Grid? {
  claim if result is some(found) {
    holds(found, words) and found.columns >= chosen.columns and every grid: Grid {
      if chosen.columns <= grid.columns < found.columns { not holds(grid, words) }
    }
  } else {
    every grid: Grid { not holds(grid, words) }
  }

  Grid.all.first_where(grid => grid.pitch <= chosen.pitch and holds(grid, words))
}

// As much of each word as the finest grid holds.
pub fn shortened(words: Words) -> Words {
  claim holds(:fiendish, result)

  Words {
    first: start_of(words.first, word => Words { first: word }),
    second: words.second.map(second => start_of(second, word => Words {
      first: "A",
      second: word,
    })),
  }
}

fn start_of(word: Word, in_place: fn(Word) -> Words) -> Word {
  var size = 1
  while size < word.size and holds(:fiendish, in_place(word[..size + 1])) { size += 1 }
  word[..size]
}
