// The "Short false turns" switch, tried on the page. Lengths are read from the corridors it draws.
import test_tabs { BrowserTab, css }
import ./grid { Grid }
import ./reading {
  drag_through, false_turn_notes, false_turns_among, floor, loop_corners, open_for_a_friend,
  open_still, pieces, solve, ways_from, write,
}

with test_tabs

const switch = "Short false turns"

fn open_switched_on() -> BrowserTab {
  tab = open_still("/")
  tab.click(switch)
  tab
}

data Measured { route: List<(Int, Int)>, reaches: List<Int>, longest: Int }

// Expects the board to have a sound maze, and Draw to give its longest false turn.
fn measure(tab: BrowserTab, grid: Grid) -> Measured {
  route = solve(tab, ".board", grid.columns * grid.rows)
  reaches = false_turns_among(ways_from(floor(tab), route[0]), route).map(it => it.reach())
  longest = reaches.max() else panic("there are no false turns")
  expect false_turn_notes(tab)[0] == "The longest false turn leads {longest} steps."
  Measured { route, reaches, longest }
}

// Expects the switch to be on and to have done its job, and returns the route's steps.
fn steps_if_short(tab: BrowserTab, grid: Grid) -> Int {
  measured = measure(tab, grid)
  expect tab.is_checked(switch) and measured.longest <= 14 and false_turn_notes(tab).size == 1
  measured.route.size - 1
}

test "the switch shortens the heart's false turns, as Echo agrees, and off brings them back" {
  set_time_limit(120s)
  tab = open_still("/")
  (first, long) = (floor(tab), measure(tab, :classic))
  expect not tab.is_checked(switch) and long.longest == 35 and false_turn_notes(tab).size == 1
  tab.click(switch)
  short = measure(tab, :classic)
  expect steps_if_short(tab, :classic) == 81 and short.route == long.route
  expect 2 * short.reaches.count(it => it >= 5) > short.reaches.size

  shown = floor(tab)
  tab.click("Echo")
  numbers = tab.texts(css(".dead-end text")).filter_map(text => text.to_int())
  expect floor(tab) == shown and numbers.sorted() == short.reaches.sorted()
  tab.click("Solve")
  expect floor(tab) == shown
  for button in ["Draw", switch] { tab.click(button) }

  expect floor(tab) == first and false_turn_notes(tab) == ["The longest false turn leads 35 steps."]
}

test "each Regrow gives new false turns that are short, with decoy bridges or without" {
  set_time_limit(120s)
  tab = open_switched_on()
  has_decoys = each(true, false)
  if not has_decoys { tab.click("Decoy bridges") }
  var seen = [floor(tab)].list()
  for _ in 0..10 {
    tab.click("Regrow")
    expect steps_if_short(tab, :classic) == 81 and not seen.has(floor(tab))
    expect (pieces(tab, ".board .deck").size == 1) == not has_decoys
    seen.push(floor(tab))
  }
}

test "the switch stays on for words, whose routes are as they were on every grid" {
  set_time_limit(120s)
  tab = open_switched_on()
  write(tab, "LEO")
  for i, grid in Grid.all {
    tab.click(grid.label)
    expect steps_if_short(tab, grid) == [96, 137, 187, 235][i]
  }

  for (text, grid) in [("40", Grid.gentle), ("FELIX HANNAH", Grid.fiendish)] {
    tab.click(grid.label)
    write(tab, text)
    _ = steps_if_short(tab, grid)
  }
}

test "a crossing keeps its bridge, and the switch outlasts a reload as one change for Undo" {
  set_time_limit(120s)
  tab = open_still("/")
  tab.click("Gentle")
  drag_through(tab, loop_corners())
  (before, route) = (floor(tab), measure(tab, :gentle).route)
  tab.click(switch)
  expect steps_if_short(tab, :gentle) == route.size - 1 and measure(tab, :gentle).route == route
  expect pieces(tab, ".board .deck").count(deck => route.count(it => it == deck.cell) == 2) == 1

  after = floor(tab)
  tab.reload()
  expect tab.is_checked(switch) and floor(tab) == after and after != before
  tab.click("Undo")
  expect not tab.is_checked(switch) and floor(tab) == before
  tab.click("Redo")
  expect tab.is_checked(switch) and floor(tab) == after
}

test "both sheets and a link have the board's short false turns" {
  set_time_limit(120s)
  maker = open_switched_on()
  write(maker, "EMMA")
  expect steps_if_short(maker, :classic) == 195
  shown = floor(maker)
  for button in ["Print", "Copy a link to the puzzle"] { maker.click(button) }

  maker.set_printing(true)
  for sheet in ["puzzle", "answer"] { expect pieces(maker, ".printout .{sheet} .floor") == shown }

  expect maker.has_text(css(".printout .answer"), "it takes 195 steps. It spells EMMA.")
  friend = open_for_a_friend(maker)
  expect floor(friend) == shown and pieces(friend, ".printout .floor") == shown
}

test "the switch stays on through Clear, for the next line" {
  tab = open_switched_on()
  tab.click("Clear")
  expect tab.is_checked(switch) and false_turn_notes(tab) == []
  for button in ["Gentle", "Cat"] { tab.click(button) }

  expect steps_if_short(tab, :gentle) == 39
}

test "a drawing that was saved before there was a switch has it off" {
  tab = open_still("/")
  saved = `{"words":{"first":"LEO"},"grid":"gentle","growth":{"seed":3,"has_decoy_bridges":false}}`
  tab.store(:local, "design", saved)
  tab.reload()
  expect not tab.is_checked(switch) and not tab.is_checked("Decoy bridges")
  expect measure(tab, :gentle).route.size == 96 + 1
}

test "if 14 steps can't reach every cell, Draw gives the true length, and says what would help" {
  set_time_limit(120s)
  (grid, longest, advice) = each(
    (Grid.gentle, 13 + 11, "Try a line"),
    (Grid.classic, 20 + 17, "Try a coarser grid, or a line"),
  )
  tab = open_switched_on()
  tab.click(grid.label)

  // It's along the top row, from the corner to the middle of the cell that has x = 190.
  drag_through(tab, [(grid.pitch / 2, grid.pitch / 2), (190, grid.pitch / 2)])
  expect measure(tab, grid).longest == longest
  expect false_turn_notes(tab)[1]
    == "Part of the sheet is too far from the line to reach in 14 steps. {advice} that covers more of the sheet."
  tab.click(switch)
  expect measure(tab, grid).longest >= longest and false_turn_notes(tab).size == 1
}

test "the switch works by keyboard, and by a tap on a phone" {
  tab = open_still("/")
  tab.focus("Decoy bridges")
  for key in ["tab", "space"] { tab.press(key) }

  expect tab.is_focused(switch) and steps_if_short(tab, :classic) == 81
  tab.press("ctrl+z")
  expect not tab.is_checked(switch)
  tab.resize(360, 640)
  tab.tap(switch)
  expect steps_if_short(tab, :classic) == 81 and not tab.overflows_horizontally(css("html, .panel"))
}

test "a coarser grid is only advised if there's one that holds the words" {
  set_time_limit(120s)
  tab = open_switched_on()
  tab.click("Tricky")
  write(tab, "MIA 7")
  expect measure(tab, :tricky).longest == 17
  expect false_turn_notes(tab)[1].ends_with(" Try a line that covers more of the sheet.")
  tab.click("Fiendish")
  expect measure(tab, :fiendish).longest == 20
  expect false_turn_notes(tab)[1]
    .ends_with(" Try a coarser grid, or a line that covers more of the sheet.")
}
