import test_tabs { css }
import ./lines { cells_astray, stroke_through }
import ./reading {
  drag_through, false_turn_notes, floor, open_for_a_friend, open_still, pieces, points_of, solve,
  thread, ways_from, write,
}

with test_tabs

// A shaky figure of eight, which ends where it began.
fn figure_of_eight() -> List<(Int, Int)> {
  List.filled_by(41, i => {
    angle = F64(9 * i).to_radians()
    x = (480.0 + 350.0 * angle.cos()).to_int_clamped()
    y = (360.0 + 230.0 * (2.0 * angle).sin()).to_int_clamped()
    (x + i * 3 % 8, y + i * 7 % 10)
  })
}

test "on every grid, a drawing is the one route on screen, on paper and for a friend" {
  set_time_limit(300s)
  (grid, pitch, shape) = each(
    ("Gentle", 60, "Heart"),
    ("Classic", 40, "Fish"),
    ("Tricky", 30, "Clover"),
    ("Fiendish", 24, "Star"),
  )
  cell_count = (960 / pitch) * (720 / pitch)
  maker = open_still("/")
  maker.click(grid)
  if each(true, false) { maker.click(shape) } else { drag_through(maker, figure_of_eight()) }

  route = solve(maker, ".board", cell_count)
  made = floor(maker)
  drawing = stroke_through(points_of(maker, ".sketch"))
  expect cells_astray(stroke_through(route), drawing, pitch) <= 2.0
  expect ways_from(thread(maker, ".board .route"), route[0]) == [route]

  maker.click("Print")
  maker.click("Copy a link to the puzzle")
  maker.set_printing(true)
  for sheet in [".printout .puzzle", ".printout .answer"] {
    expect solve(maker, sheet, cell_count) == route and pieces(maker, "{sheet} .floor") == made
  }

  expect ways_from(thread(maker, ".printout .route"), route[0]) == [route]

  friend = open_for_a_friend(maker)
  expect solve(friend, ".board", cell_count) == route and floor(friend) == made

  // A quick drag skips every other cell.
  drag_through(friend, route.chunks(2).map(pair => pair[pair.size - 1]))
  expect friend.is_visible("You found it!")
  expect ways_from(thread(friend, ".board .route"), route[0]) == [route]
}

test "README.md's example gives the numbers that it says" {
  tab = open_still("/")
  expect tab.has_text(css(".verdict"), "It takes 81 steps")
  write(tab, "Emma")
  expect tab.has_text(css(".verdict"), "It takes 195 steps")
  expect false_turn_notes(tab) == ["The longest false turn leads 15 steps."]
  tab.click("Short false turns")
  expect false_turn_notes(tab) == ["The longest false turn leads 14 steps."]
  tab.click("Echo")
  expect tab.texts(css(".reading strong")) == ["32 false turns"]
  for button in ["Solve", "Print", "Card insert"] { tab.click(button) }

  tab.set_printing(true)
  expect tab.has_text(css(".printout .answer"), "it takes 195 steps. It spells EMMA.")
}

test "on a phone, each step fits the screen and leads to the top of the next" {
  tab = open_still("/")
  tab.resize(360, 640)
  for (button, heading) in [
    ("Send an echo through it", "Listen for dead ends"),
    ("Try solving it", "Find the picture"),
    ("Print it or send it", "Give it away"),
  ] {
    expect not tab.overflows_horizontally(css("html, .panel"))
    tab.click(button)
    expect tab.texts(css(".panel h2")) == [heading]
    expect tab.bounding_box(css(".board, .preview")).y >= 0.0
  }

  expect not tab.overflows_horizontally(css("html, .panel"))
}

test "random use doesn't break the page" {
  set_time_limit(120s)
  open_still("/").run_random_steps(60)
}
