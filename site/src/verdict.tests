import test_tabs { BrowserTab, css, open_tab }
import ./reading { open_still, drag_through, loop_cells, loop_corners, solve }

with test_tabs

fn verdict(tab: BrowserTab) -> Text { tab.texts(css(".verdict p")).join(" ") }

fn scribble(x: Int, gap: Int) -> List<(Int, Int)> {
  List.filled_by(8, i => (x + gap * i, if i % 2 == 0 { 200 } else { 480 }))
}

fn ring(tab: BrowserTab, name: Str) -> Int {
  tab.attribute(css(".spot"), name)?.to_int() else panic("no ring")
}

test "the summary counts the route's steps and its own bridges, but not the decoys" {
  tab = open_still("/")
  drag_through(tab, loop_corners())
  expect verdict(tab)
    .ends_with(" 40 steps from the dot to the star, and crosses itself by 1 bridge.")
  tab.type("An initial", "L")
  expect verdict(tab).ends_with(" 21 steps from the dot to the star, and never crosses itself.")
  tab.click("Star")
  expect verdict(tab).ends_with(" by 5 bridges.")
}

test "a crowded spot is ringed, and there's no maze until it's redrawn" {
  tab = open_still("/")
  drag_through(tab, [(100, 340)] + scribble(650, 8) + [(900, 340)])
  expect verdict(tab)
    == "Too tight in 1 spot. Please draw it again, with more room where it's ringed."
  expect 520 <= ring(tab, "x") <= 650 and 706 <= ring(tab, "x") + ring(tab, "width") <= 840
  expect 120 <= ring(tab, "y") <= 280 and 400 <= ring(tab, "y") + ring(tab, "height") <= 560
  expect tab.count(css(".floor, .verdict button")) == 0 and tab.count(css(".ink")) == 1
  drag_through(tab, loop_corners())
  expect tab.count(css(".spot")) == 0 and solve(tab, ".board", 24 * 18) == loop_cells()
}

test "a narrow N that never crosses itself is ringed, or else has no bridge" {
  tab = open_still("/")
  drag_through(
    tab,
    each(
      [(310, 400), (630, 660), (280, 300), (660, 630)],
      [(710, 510), (230, 150), (710, 440), (210, 50)],
    ),
  )
  is_ringed = tab.count(css(".spot")) > 0 and tab.count(css(".floor")) == 0
  expect is_ringed or verdict(tab).ends_with("and never crosses itself.")
}

test "two scribbles are two spots" {
  tab = open_still("/")
  drag_through(tab, scribble(150, 8) + scribble(700, 8))
  expect verdict(tab).starts_with("Too tight in 2 spots.") and tab.count(css(".spot")) == 2
}

test "a finer grid is offered if the stroke fits it" {
  tab = open_still("/")
  tab.click("Gentle")
  drag_through(tab, scribble(300, 32))
  expect tab.count(css(".spot")) == 1
  tab.click(css(".verdict button"))
  expect verdict(tab).starts_with("The line is the only way through.")
}

test "teeth that the grid can't show are ringed, and not dropped in silence" {
  tab = open_still("/")
  tab.click("Gentle")
  drag_through(tab, List.filled_by(9, i => (270 + 42 * i, 390 - i % 2 * 120)))
  expect verdict(tab).starts_with("Too tight in 1 spot.") and tab.count(css(".floor")) == 0
  expect ring(tab, "x") < 312 and 564 < ring(tab, "x") + ring(tab, "width")
  expect ring(tab, "y") < 270 < ring(tab, "y") + ring(tab, "height")
  tab.click("Or use the Classic grid, where it fits")
  expect verdict(tab).starts_with("The line is the only way through.")
}

test "a short line and a blank sheet each get a hint" {
  tab = open_still("/")
  drag_through(tab, [(100, 100), (160, 100)])
  expect verdict(tab).starts_with("That line is too short")
  tab.click("Clear")
  expect verdict(tab).starts_with("The sheet is blank.")
}

test "a narrow N is too tight for Gentle, and fits each finer grid with no bridge" {
  set_time_limit(120s)
  tab = open_still("/")
  drag_through(tab, [(310, 400), (630, 660), (280, 300), (660, 630)])
  tab.click("Gentle")
  expect verdict(tab).starts_with("Too tight in 1 spot.")
  expect tab.is_visible("Or use the Classic grid, where it fits")
  for (grid, steps) in [("Classic", 48), ("Tricky", 62), ("Fiendish", 78)] {
    tab.click(grid)
    expect verdict(tab)
      .ends_with(" {steps} steps from the dot to the star, and never crosses itself.")
  }
}

test "a one-stroke X has its own steps and bridges on each grid" {
  set_time_limit(120s)
  tab = open_still("/")
  drag_through(tab, [(200, 160), (760, 560), (480, 360), (760, 160), (200, 560)])
  for (grid, steps, bridges) in [
    ("Gentle", 43, "1 bridge"),
    ("Classic", 65, "5 bridges"),
    ("Tricky", 91, "1 bridge"),
    ("Fiendish", 119, "4 bridges"),
  ] {
    tab.click(grid)
    expect verdict(tab)
      .ends_with(" {steps} steps from the dot to the star, and crosses itself by {bridges}.")
  }
}
