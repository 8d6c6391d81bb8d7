import test_tabs { BrowserTab, css, open_tab, wait }
import ./reading {
  Drawn, Place, board, drag_through, false_turns_among, floor, loop_cells, loop_corners, place_of,
  thread, ways_from,
}

with test_tabs

fn ways(tab: BrowserTab) -> List<List<Place>> { ways_from(floor(tab), (100, 380)) }

fn drawn_turns(tab: BrowserTab) -> List<Drawn> { false_turns_among(ways(tab), loop_cells()) }

fn lit(tab: BrowserTab, kinds: [Str]) -> Set<Place> {
  Set.of(kinds.flat_map(kind => thread(tab, ".board .{kind}")).map(piece => piece.cell))
}

fn echoing() -> BrowserTab {
  tab = open_tab("/")
  tab.set_frame_rate(2)
  drag_through(tab, loop_corners())
  tab.click("Echo")
  tab
}

test "the numbers, bars and colors agree with the corridors that are drawn" {
  tab = echoing()
  wait(10s)
  turns = drawn_turns(tab)
  longest = turns.map(it => it.reach()).max() else 0
  expect tab.texts(css(".reading strong")) == ["{turns.size} false turns"]
  expect tab.has_text(css(".reading"), "The longest leads {longest} steps astray.")

  numbers = tab.texts(css(".dead-end text")).filter_map(text => text.to_int())
  expect numbers.sorted() == turns.map(it => it.reach()).sorted()
  var last_fork = 0
  for i, number in numbers {
    place = place_of(tab, ".board > svg > g:nth-of-type({i + 2})")
    turn = turns.first_where(it => it.beyond.any(way => way.size == number and way.last() == place))
      else panic("a number is out of place")
    expect turn.reach() == number and turn.fork >= last_fork
    last_fork = turn.fork
    expect tab.attribute(css(".bars > :nth-child({i + 1}) span"), "style")
      == "height: {100 * number / longest}%;"
  }

  for (kind, least, most) in [("short", 1, 4), ("middling", 5, 14), ("long", 15, 999)] {
    cells =
      turns.filter(it => least <= it.reach() <= most).flat_map(it => it.beyond.flat_map(way => way))
    expect Set.of(lit(tab, [kind]).keys().filter(cell => cell != (100, 380))) == Set.of(cells)
  }
}

test "the slider holds the echo at an exact distance, until another is sent" {
  tab = echoing()
  tab.type("Steps from the dot", "12")
  wait(2s)
  near = ways(tab).flat_map(way => way[..min(way.size, 13)].list())
  expect lit(tab, ["route", "short", "middling", "long"]) == Set.of(near)
  expect lit(tab, ["front"]) == Set.of(ways(tab).filter_map(way => way.get(12)))
  expect tab.count(css(".dead-end")) == drawn_turns(tab).count(it => it.fork + it.reach() <= 12)

  tab.click("Send another echo")
  expect (tab.value("Steps from the dot").to_int() else 12) < 12
  wait(10s)
  expect lit(tab, ["route", "short", "middling", "long"]).size == 24 * 18
}

test "pointing at a false turn shows it alone" {
  tab = echoing()
  wait(10s)
  turn =
    drawn_turns(tab).filter(it => it.fork > 1).max_by(it => it.reach()) else panic("no false turns")
  (x, y) = turn.beyond[0][turn.beyond[0].size - 1]
  tab.point_at(board(), F64(x), F64(y))
  expect tab.has_text(
    css(".reading"),
    "after {turn.fork} steps, and leads {turn.reach()} steps astray.",
  )
  expect lit(tab, ["short", "middling", "long"]) == Set.of(turn.beyond.flat_map(way => way))
  tab.hover("Draw")
  expect tab.has_text(css(".reading"), "The longest")
}

test "there's no echo without a maze, even if another tab takes it away" {
  tab = echoing()
  open_tab("/").click("Clear")
  expect tab.is_disabled("Echo")
  tab.click("Star")
  expect tab.is_enabled("Echo") and tab.is_visible("Draw one line")
}

test "the keyboard goes from bar to bar, and each says where its false turn leaves and leads" {
  tab = echoing()
  wait(10s)
  expect tab.texts(css(".reading strong")) == ["11 false turns"]
  tab.focus(css(".bars > :first-child"))
  expect tab.has_text(
    css(".reading"),
    "This one leaves the route after 1 step, and leads 18 steps astray.",
  )
  tab.press("tab")
  expect tab.has_text(css(".reading"), "after 14 steps, and leads 36 steps astray.")
}
