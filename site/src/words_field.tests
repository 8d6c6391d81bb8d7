import test_tabs { BrowserTab, css }
import ./gift { Gift }
import ./grid { Cell, Grid }
import ./reading {
  copied_code, drag_through, field, floor, loop_corners, open_for_a_friend, open_still, solve,
  write,
}
import ./spelling

with test_tabs

fn notice(tab: BrowserTab) -> Text { tab.texts(css("#words-notice")).join("") }

fn printed_answer(tab: BrowserTab) -> Text {
  tab.set_printing(true)
  text = tab.texts(css(".printout .answer")).join("")
  tab.set_printing(false)
  text
}

fn disabled_grids(tab: BrowserTab) -> List<Grid> {
  Grid.all.filter(it => tab.is_disabled(it.label))
}

// Expects the board to have a sound maze on this grid, and its one route to spell the text.
fn expect_spells(tab: BrowserTab, grid: Grid, text: Str) {
  expect tab.attribute(grid.label, "aria-pressed") == "true"
  expect tab.count(css(".spot, .invitation")) == 0
  route = solve(tab, ".board", grid.columns * grid.rows)
  cells = route.map(((x, y)) => Cell { column: x / grid.pitch, row: y / grid.pitch })
  _ = spelling.expect_spells(cells, grid, text)
}

test "Enter writes an age, and choosing a grid letters it afresh" {
  set_time_limit(120s)
  tab = open_still("/")
  tab.click("Gentle")
  heart = floor(tab)
  tab.type(field, "40")
  expect floor(tab) == heart
  tab.press_in(field, "enter")
  expect_spells(tab, :gentle, "40")
  expect notice(tab) == "" and disabled_grids(tab) == []
  expect printed_answer(tab).ends_with(" It spells 40.")
  tab.click("Fiendish")
  expect_spells(tab, :fiendish, "40")
}

test "two words are tidied and go on two rows, which outlast a reload and a regrowth" {
  set_time_limit(120s)
  tab = open_still("/")
  tab.click("Tricky")
  write(tab, "  mia   7 ")
  expect tab.value(field) == "MIA 7"
  expect_spells(tab, :tricky, "MIA 7")
  expect tab.is_visible("Gentle and Classic are too small for what you wrote.")
  (before, route) = (floor(tab), solve(tab, ".board", 32 * 24))
  tab.reload()
  expect tab.value(field) == "MIA 7" and floor(tab) == before
  tab.click("Regrow")
  expect floor(tab) != before and solve(tab, ".board", 32 * 24) == route
  tab.click("Decoy bridges")
  expect solve(tab, ".board", 32 * 24) == route and tab.attribute(css(".board .deck"), "d") == ""
}

test "words move to the first grid that holds them, and one Undo takes both back" {
  set_time_limit(120s)
  tab = open_still("/")
  for button in ["Gentle", "Heart"] { tab.click(button) }

  heart = floor(tab)
  write(tab, "Grandma")
  expect_spells(tab, :fiendish, "GRANDMA")
  expect notice(tab) == "That needs more room, so the grid is now Fiendish."
  expect disabled_grids(tab) == [:gentle, :classic, :tricky]
  expect tab.is_visible("Gentle, Classic and Tricky are too small for what you wrote.")
  written = floor(tab)
  tab.reload()
  tab.click("Undo")
  expect floor(tab) == heart and tab.value(field) == "" and disabled_grids(tab) == []
  tab.click("Redo")
  expect floor(tab) == written and tab.value(field) == "GRANDMA"
}

test "a refusal says why, and leaves the maze, Undo and the field alone" {
  set_time_limit(120s)
  tab = open_still("/")
  heart = floor(tab)
  write(tab, "LEO")
  expect_spells(tab, :classic, "LEO")
  leo = floor(tab)
  for (text, reason) in [
    ("Zoë", "“ë” can't be written. Use only A to Z and 0 to 9."),
    ("Jo-Jo", "“-” can't be written. Use only A to Z and 0 to 9."),
    ("A B C", "Write two words at most."),
    (
      "CONGRATULATIONS",
      "That's too long for any grid. A word can have any 6 characters, or more if they're narrow, so “CONGRAT” would fit.",
    ),
    ("   ", ""),
  ] {
    write(tab, text)
    expect notice(tab) == reason and tab.value(field) == text and floor(tab) == leo
  }

  tab.click("Undo")
  expect floor(tab) == heart and tab.value(field) == "" and tab.is_disabled("Undo")
}

test "drawing, borrowing or Clear replaces the words, and Undo brings them back" {
  set_time_limit(120s)
  tab = open_still("/")
  tab.type(field, "GRANDMA")
  tab.press_in(field, "enter")
  written = floor(tab)
  match each("draw", "Star", "initial", "Clear") {
    "draw" => drag_through(tab, loop_corners())
    "initial" => tab.type("An initial", "L")
    button => tab.click(button)
  }

  expect tab.count(css(".board .floor")) == 0 or floor(tab) != written
  expect tab.value(field) == "" and notice(tab) == ""
  expect disabled_grids(tab) == [] and tab.count(css("#too-small")) == 0
  expect not printed_answer(tab).contains("It spells")
  tab.press("ctrl+z")
  expect floor(tab) == written and tab.value(field) == "GRANDMA" and tab.is_disabled("Gentle")
}

test "only the answer sheet has the words, and a link and a trail work as for a drawn line" {
  set_time_limit(120s)
  maker = open_still("/")
  write(maker, "OSCAR 9")
  (made, route) = (floor(maker), solve(maker, ".board", 32 * 24))
  maker.click("Print")
  expect maker.has_text(css(".preview .answer"), "It spells OSCAR 9.")
  expect not maker.has_text(css(".preview .puzzle"), "OSCAR")
  maker.click("Copy a link to the puzzle")
  code = copied_code(maker)
  expect Gift.read(code) is some(gift) and gift.title == "A maze for you" and gift.message == ""
  expect not code.upper_ascii().contains("OSCAR")

  maker.click("Print the puzzle alone")
  maker.set_printing(true)
  expect maker.is_visible("A maze for you") and not maker.screen().contains("OSCAR")
  maker.set_printing(false)

  friend = open_for_a_friend(maker)
  expect floor(friend) == made and not friend.screen().contains("OSCAR")
  drag_through(friend, route[..6])
  expect friend.is_visible("5 steps from the dot.")

  maker.click("Solve")
  drag_through(maker, route[..6])
  maker.reload()
  maker.click("Solve")
  expect maker.is_visible("5 steps from the dot.")
}

test "what's typed stays through a regrowth, and goes when a line is borrowed" {
  tab = open_still("/")
  tab.type(field, "Le")
  for button in ["Regrow", "Gentle"] { tab.click(button) }

  expect tab.value(field) == "Le"
  tab.click("Heart")
  expect tab.value(field) == ""
}

test "writing the same words again tidies the field, and is no change for Undo" {
  tab = open_still("/")
  for text in ["JO", " jo"] { write(tab, text) }

  expect tab.value(field) == "JO"
  tab.click("Undo")
  expect tab.is_disabled("Undo")
}

test "Ctrl+Z in the field leaves the maze alone" {
  tab = open_still("/")
  write(tab, "JO")
  written = floor(tab)
  tab.press_in(field, "ctrl+z")
  expect floor(tab) == written and tab.is_disabled("Redo")
}

test "another tab's words show in this one's field" {
  (one, other) = (open_still("/"), open_still("/"))
  write(one, "JO")
  expect other.value(field) == "JO" and floor(other) == floor(one)
}

test "saved words that the page wouldn't accept give way to the heart" {
  tab = open_still("/")
  heart = floor(tab)
  tab.store(
    :local,
    "design",
    each(
      `{"words":{"first":"GRANDMA"},"grid":"gentle"}`,
      `{"words":{"first":"jo"}}`,
      `{"words":{"first":""}}`,
    ),
  )

  tab.reload()
  expect floor(tab) == heart and tab.value(field) == ""
}

test "on a phone, the field and the longest refusal fit the screen" {
  tab = open_still("/")
  tab.resize(360, 640)
  write(tab, "GRANDMA")
  write(tab, "IIIIIIIIIIII 111111111111")
  expect tab.has_text(css("#words-notice"), "“IIIIIIII 11111111” would fit.")
  expect not tab.overflows_horizontally(css("html, .panel"))
}

test "a single grid that's too small is named, and so is a character that can't be seen" {
  tab = open_still("/")
  tab.click("Gentle")
  write(tab, "EMMA")
  expect_spells(tab, :classic, "EMMA")
  expect tab.has_text(css(".verdict"), "It takes 195 steps")
  expect tab.is_visible("Gentle is too small for what you wrote.")
  emma = floor(tab)
  write(tab, "A B\u{a0}C D")
  expect notice(tab)
    == "An invisible character (U+00A0) can't be written. Use only A to Z and 0 to 9."
  expect floor(tab) == emma
}
