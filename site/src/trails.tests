import test_tabs { BrowserTab, css }
import ./reading {
  board, drag_through, loop_cells, loop_corners, open_still, pinch, progress, thread, ways_from,
}

with test_tabs

const link = "/#maze...2.2.eeessww.1.1.classic"
const other_link = "/#maze...2.2.eeessww.2.1.classic"

fn ten_steps_into_the_loop() -> BrowserTab {
  tab = open_still("/")
  drag_through(tab, loop_corners())
  tab.click("Solve")
  drag_through(tab, loop_corners()[..2])
  tab
}

fn go_east(tab: BrowserTab, steps: Int) {
  for _ in 0..steps { tab.press_in(board(), "right") }
}

fn reload_and_solve(tab: BrowserTab) {
  tab.reload()
  tab.click("Solve")
}

test "a trail outlasts a change of step and a reload, and shows only on its own maze" {
  tab = ten_steps_into_the_loop()
  for step in ["Echo", "Solve"] { tab.click(step) }

  expect progress(tab) == "10 steps from the dot."
  reload_and_solve(tab)
  expect progress(tab) == "10 steps from the dot."
  expect ways_from(thread(tab, ".board .pencil"), (100, 380)) == [loop_cells()[..11].list()]
  for button in ["Draw", "Regrow", "Solve"] { tab.click(button) }

  expect progress(tab) == "0 steps from the dot."
  for button in ["Draw", "Undo", "Solve"] { tab.click(button) }

  expect progress(tab) == "10 steps from the dot."
}

test "a solved maze stays solved until it's started again, but never on paper" {
  tab = open_still(link)
  drag_through(tab, [(100, 100), (220, 100), (220, 180), (140, 180)])
  tab.reload()
  expect progress(tab) == "You found it!"
  expect tab.count(css(".printout .floor")) == 1 and tab.count(css(".printout .thread")) == 0
  tab.click("Start again")
  tab.reload()
  expect progress(tab) == "0 steps from the dot."
}

test "the maker's trail and the last link's are kept apart" {
  tab = ten_steps_into_the_loop()
  tab.visit(link)
  go_east(tab, 3)
  tab.reload()
  expect progress(tab) == "3 steps from the dot."

  // Neither a look nor a pinch is a step.
  tab.visit(other_link)
  expect progress(tab) == "0 steps from the dot."
  pinch(tab, ((180, 100), (500, 300)), ((100, 100), (600, 300)))
  tab.visit(link)
  expect progress(tab) == "3 steps from the dot."

  tab.visit("/")
  tab.click("Solve")
  expect progress(tab) == "10 steps from the dot."
}

test "two tabs can solve two links at once, and the last one stepped on is kept" {
  (one, other) = (open_still(link), open_still(other_link))
  go_east(one, 3)
  go_east(other, 2)
  expect progress(one) == "3 steps from the dot."
  one.click("Start again")
  other.reload()
  expect progress(other) == "2 steps from the dot."
  go_east(one, 1)
  for tab in [one, other] { tab.reload() }

  expect progress(one) == "1 step from the dot." and progress(other) == "0 steps from the dot."
}

test "a saved trail that's damaged gives way to an empty one" {
  tab = ten_steps_into_the_loop()
  saved = tab.stored(:local, "trail") else panic("nothing was saved")
  tab.store(:local, "trail", each(saved.first_bytes(40), saved.replace(`["east",`, "[")))
  reload_and_solve(tab)
  expect progress(tab) == "0 steps from the dot."
  go_east(tab, 1)
  reload_and_solve(tab)
  expect progress(tab) == "1 step from the dot."
}

test "solving still works when nothing can be saved" {
  tab = open_still("/")
  tab.set_storage_full(true)
  drag_through(tab, loop_corners())
  tab.click("Solve")
  go_east(tab, 4)
  for step in ["Echo", "Solve"] { tab.click(step) }

  expect progress(tab) == "4 steps from the dot."
}

test "one finger's steps are kept, even if the browser cancels its touch" {
  tab = open_still("/")
  drag_through(tab, loop_corners())
  tab.click("Solve")
  drag_through(tab, [(100, 380), (220, 380)])
  tab.finger_down(board(), 220.0, 380.0)
  tab.finger_move(board(), 500.0, 380.0)
  tab.cancel_touch()
  expect progress(tab) == "10 steps from the dot."
  reload_and_solve(tab)
  expect progress(tab) == "10 steps from the dot."
}
