import test_tabs { css }
import ./reading {
  Piece, drag_through, false_turn_notes, floor, loop_cells, loop_corners, open_still, pieces, solve,
}

with test_tabs

test "an initial becomes the route, on whichever grid is chosen" {
  tab = open_still("/")
  tab.type("An initial", "L")
  route = solve(tab, ".board", 24 * 18)
  expect route.size == 22 and route[0] == (340, 100) and route[13] == (340, 620)
  tab.click("Fiendish")
  expect solve(tab, ".board", 40 * 30)[0] == (348, 108)
  expect tab.is_visible("40 × 30 cells") and tab.value("An initial") == "L"
  tab.click("Fish")
  expect tab.value("An initial") == ""
}

test "regrowing changes the side passages, and not the route" {
  tab = open_still("/")
  drag_through(tab, loop_corners())
  first = floor(tab)
  tab.click("Regrow")
  expect solve(tab, ".board", 24 * 18) == loop_cells() and floor(tab) != first
}

test "the switches hide the line, and leave only the line's own bridges" {
  tab = open_still("/")
  drag_through(tab, loop_corners())
  expect tab.count(css(".board .route.low, .sketch")) == 2 and pieces(tab, ".board .deck").size > 1
  tab.click("Show my line")
  tab.click("Decoy bridges")
  expect solve(tab, ".board", 24 * 18) == loop_cells()
  expect tab.count(css(".board .route, .sketch")) == 0
  expect pieces(tab, ".board .deck").map(piece => piece.cell) == [(300, 380)]
}

test "undo and redo go through the changes, by button or by key" {
  tab = open_still("/")
  heart = floor(tab)
  tab.click("Classic")
  expect tab.is_disabled("Undo")
  tab.click("Star")
  star = floor(tab)
  tab.click("Clear")
  expect tab.count(css(".floor")) == 0 and tab.is_disabled("Regrow")
  tab.click("Undo")
  expect floor(tab) == star
  tab.press("ctrl+z")
  expect floor(tab) == heart and tab.is_disabled("Undo")
  tab.press("ctrl+shift+z")
  expect floor(tab) == star
  tab.click("Redo")
  expect tab.count(css(".floor")) == 0 and tab.is_disabled("Redo")
}

test "the same maze is there after a reload" {
  tab = open_still("/")
  for button in ["Cat", "Gentle", "Regrow"] { tab.click(button) }

  before = floor(tab)
  tab.reload()
  expect floor(tab) == before
}

test "two tabs share a drawing, and neither can undo the other's work" {
  (one, other) = (open_still("/"), open_still("/"))
  one.click("Cat")
  other.click("Gentle")
  expect floor(one) == floor(other)
  expect one.is_disabled("Undo") and other.is_enabled("Undo")
}

test "after a reload, Undo brings back the drawing that a swipe replaced" {
  tab = open_still("/")
  drag_through(tab, loop_corners())
  tab.click("Regrow")
  drawn = floor(tab)
  drag_through(tab, [(480, 600), (480, 200)])
  tab.reload()
  expect floor(tab) != drawn
  tab.click("Undo")
  expect floor(tab) == drawn
}

test "Undo goes back ten changes from wherever it was at each reload" {
  set_time_limit(120s)
  tab = open_still("/")
  tab.click("Gentle")
  var floors = List<List<Piece>>()
  for _ in 0..13 {
    floors.push(floor(tab))
    tab.click("Regrow")
  }

  for i in reverse 1..13 {
    if i is 10 | 5 { tab.reload() }
    tab.click("Undo")
    expect floor(tab) == floors[i]
  }
}

test "a reload doesn't let one tab undo another's work" {
  (one, other) = (open_still("/"), open_still("/"))
  one.click("Cat")
  other.reload()
  expect other.is_disabled("Undo")

  // The design ends up as the first tab left it, but it's the other's work now.
  for shape in ["Star", "Cat"] { other.click(shape) }

  for tab in [one, other] { tab.reload() }

  expect one.is_disabled("Undo") and other.is_enabled("Undo")
}

test "Undo is forgotten if the drawing changed while the tab was away, or if it's damaged" {
  tab = open_still("/")
  tab.click("Cat")
  if each(true, false) {
    tab.store(:local, "design", `{"grid":"gentle"}`, is_heard: false)
  } else {
    tab.store(:session, "past", `{"earlier":[7`, is_heard: false)
  }

  tab.reload()
  expect tab.is_disabled("Undo")
}

test "a saved drawing that's damaged gives way to the heart" {
  tab = open_still("/")
  tab.store(:local, "design", `{"stroke":[{"x":-5,"y":9999}]}`)
  tab.reload()
  expect floor(tab) == floor(open_still("/", browser: "fresh"))
}

test "drawing still works when nothing can be saved" {
  tab = open_still("/")
  tab.set_storage_full(true)
  tab.type("An initial", "L")
  expect solve(tab, ".board", 24 * 18).size == 22
  tab.click("Undo")
  expect floor(tab) == floor(open_still("/", browser: "fresh"))
}

test "Draw says how far the longest false turn leads, but only if there's a maze" {
  tab = open_still("/")
  for steps in [35, 28, 33] {
    expect false_turn_notes(tab) == ["The longest false turn leads {steps} steps."]
    tab.click("Regrow")
  }

  drag_through(tab, List.filled_by(8, i => (450 + 8 * i, 200 + i % 2 * 280)))
  expect tab.count(css(".spot")) == 1 and false_turn_notes(tab) == []
  tab.click("Clear")
  expect false_turn_notes(tab) == []
}

test "a line that leaves one cell has a false turn of one step, and one that leaves none has none" {
  (last_x, note) =
    each((90, "The longest false turn leads 1 step."), (30, "There are no false turns."))
  tab = open_still("/")
  tab.click("Gentle")
  back_and_forth = List.filled_by(23, i => ([30, 930, 930, 30][i % 4], 30 + 60 * (i / 2)))
  drag_through(tab, back_and_forth + [(last_x, 690)])
  expect false_turn_notes(tab) == [note]
}
