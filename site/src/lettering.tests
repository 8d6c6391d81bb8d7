import ./growth { Growth }
import ./maze { Maze }
import ./spelling { expect_spells }

const characters = "ABCDEFGHIJKLMNOPQRSTUVWXYZ0123456789"

// The route of the words' maze. They're expected to fit the grid.
fn route_of(text: Str, grid: Grid) -> List<Cell> {
  :words(written) = words.read(text) else panic("those aren't words")
  expect room.grid_for(written, grid) == grid
  made = Maze.around(grid, line(written, grid), Growth {}) else panic("{text} got no maze")
  [made.passages.entrance] + made.route.map(move => move.to)
}

fn expect_maze(text: Str, grid: Grid) { _ = expect_spells(route_of(text, grid), grid, text) }

test "every character is one loop that fills its box, at every size that it can be given" {
  character = characters[each(0..36)]
  for grid in Grid.all {
    for second in if room.has_two_rows(grid) { [none, some("A")].list() } else { [none] } {
      most = tallest(Words { first: "A", second }, grid)
      for scale in Scale.all.filter(it => it.wide <= most) {
        (width, height) = (scale.width_of(character), min(scale.height, most))
        expect_loop(character, width, height)
        if scale == :tight and squeezable.has(character) {
          expect_loop(character, width - 1, height)
        }
      }
    }
  }
}

// For room.tests, which can't see the scales.
pub fn easily_squeezed_width(character: u8) -> Int {
  Scale.tight.width_of(character) - (if easily_squeezed.has(character) { 1 } else { 0 })
}

fn expect_loop(character: u8, width: Int, height: Int) {
  cells = font.outline(character, width, height)
  (columns, rows) = (cells.map(it => it.column), cells.map(it => it.row))
  expect (columns.min(), columns.max()) == (some(0), some(width - 1))
  expect (rows.min(), rows.max()) == (some(0), some(height - 1))
  for row in [0, height - 1] {
    opened = opened_in(cells, row, width)
    expect Set.of(opened).size == cells.size and opened.last() == opened[0].next(:east)
    expect line_through(opened).headings.size == cells.size - 1
  }
}

test "every character alone, and every pair, gets a maze that spells it on every grid" {
  set_time_limit(120s)
  (grid, one) = (Grid.all[each(0..4)], Char(characters[each(0..36)]))
  expect_maze("{one}", grid)
  for other in characters.chars { expect_maze("{one}{other}", grid) }
}

test "the widest rows, and words with every character, get mazes that spell them" {
  (text, grid) = each(
    ("WWW", Grid.classic),
    ("HNHN MWMW", Grid.tricky),
    ("WWWWWW 888888", Grid.fiendish),
    ("MMMMMM WWWWWL", Grid.fiendish),
    ("GRANDMA GRANDMA", Grid.fiendish),
    ("IIIIIIII 11111111", Grid.fiendish),
    ("FELIX", Grid.fiendish),
    ("HANNAH", Grid.fiendish),
    ("QUINCY", Grid.fiendish),
    ("JOVZKB", Grid.fiendish),
    ("DPRSTG", Grid.fiendish),
    ("12345 67890", Grid.fiendish),
  )
  expect_maze(text, grid)
}

// A row's size depends only on which of these kinds its characters are.
test "a row of any kinds of character, as long as a grid holds, is spelled on that grid" {
  set_time_limit(120s)
  (grid, narrow, wide) = (Grid.all[each(0..4)], each(0..=8), each(0..=6))
  for squeezed in 0..=8 - narrow {
    for usual in 0..=7 {
      word = "I".repeat(narrow) + "W".repeat(wide) + "A".repeat(squeezed) + "B".repeat(usual)
      if word.is_empty() { continue }
      for text in [word, "{word} 7", "7 {word}", "7 {word}L", "{word} {word}"] {
        if words.read(text) is :words(written) and room.holds(grid, written) {
          expect_maze(text, grid)
        }
      }
    }
  }
}

type Picks = List<u8> where 1 <= it.size <= 8

test "any words get a maze that spells them, on every grid that holds them" (
  first: Picks,
  second: Picks?,
) {
  written = room.shortened(Words { first: word_of(first), second: second.map(it => word_of(it)) })
  expect room.holds(:fiendish, written)
  for grid in Grid.all {
    if room.holds(grid, written) { expect_maze(written.text(), grid) }
  }
}

fn word_of(picks: [u8]) -> Text { picks.map(it => characters[it % 36]).utf8_lossy() }

test "a second row is joined from below if an L would look like a C, or a 1 like an I" {
  text = each("HI L", "HI LOLA", "HI CHARLIE", "HI WWWWWL", "HI 1", "HI 16")
  route = route_of(text, :fiendish)
  for found in expect_spells(route, :fiendish, text)[1] {
    expect route[found.first].row == found.bottom
  }
}
