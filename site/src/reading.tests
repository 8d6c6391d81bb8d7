// Helpers for page tests. They use the page as a person would, and read back what it says and the
// maze in its SVG. They share no code with the page.
import test_tabs { BrowserTab, css, open_blank_tab }

pub type Place = (Int, Int)

// A piece of corridor inside the cell whose middle is `cell`.
pub data Piece { from: Place, cell: Place, to: Place }

// Opens the page with its animations off, so that a maze is whole as soon as it's drawn.
pub fn open_still(address: Str, browser: Str = "tab") -> BrowserTab {
  tab = open_blank_tab(browser: browser)
  tab.set_reduced_motion(true)
  tab.visit(address)
  tab
}

// What follows the `#` in the link that was last copied.
pub fn copied_code(tab: BrowserTab) -> Text {
  link = tab.copied() else panic("nothing was copied")
  expect link.starts_with("http")
  link.cut('#').1 else panic("the link has no code")
}

// Opens the link that the maker has copied, in another browser.
pub fn open_for_a_friend(maker: BrowserTab) -> BrowserTab {
  open_still("/#{copied_code(maker)}", browser: "friend")
}

pub const field = "A name or an age"

pub fn write(tab: BrowserTab, text: Str) {
  tab.type(field, text)
  tab.click("Write it")
}

// How far Solve says that the trail has come.
pub fn progress(tab: BrowserTab) -> Text { tab.texts(css(".panel .note strong")).join("") }

// What Draw says about the longest false turn, a paragraph at a time.
pub fn false_turn_notes(tab: BrowserTab) -> List<Text> { tab.texts(css(".longest p")) }

pub fn board() -> Text { css(".board > svg") }

pub fn drag_through(tab: BrowserTab, places: [Place]) {
  for i, (x, y) in places {
    tab.point_at(board(), F64(x), F64(y))
    if i == 0 { tab.pointer_down() }
  }

  tab.pointer_up()
}

// Puts two fingers down at the first pair of places, and moves them together to the second.
pub fn pinch(tab: BrowserTab, from: (Place, Place), to: (Place, Place), first_up: Int = 1) {
  tab.finger_down(board(), F64(from.0.0), F64(from.0.1))
  tab.finger_down(board(), F64(from.1.0), F64(from.1.1), finger: 2)
  for quarters in 1..=4 {
    for (finger, start, end) in [(1, from.0, to.0), (2, from.1, to.1)] {
      x = start.0 + (end.0 - start.0) * quarters / 4
      y = start.1 + (end.1 - start.1) * quarters / 4
      tab.finger_move(board(), F64(x), F64(y), finger: finger)
    }
  }

  tab.finger_up(finger: first_up)
  tab.finger_up(finger: 3 - first_up)
}

// A loop along the middles of the classic grid's cells. It has 40 steps, and crosses itself once.
pub fn loop_corners() -> List<Place> {
  [(100, 380), (500, 380), (500, 180), (300, 180), (300, 580), (700, 580)]
}

// The middle of every cell that the loop passes through, in order.
pub fn loop_cells() -> List<Place> {
  var cells: List<Place> = [loop_corners()[0]]
  for (to_x, to_y) in loop_corners() {
    while cells.last() is some((x, y)) and (x, y) != (to_x, to_y) {
      cells.push((x + (to_x - x).clamp(-40, 40), y + (to_y - y).clamp(-40, 40)))
    }
  }

  cells
}

fn numbers_in(text: Str) -> List<Int> {
  spaced = text.bytes.map(byte => if byte.is_digit() { byte } else { ' ' }).utf8_lossy()
  spaced.words().list().filter_map(word => word.to_int())
}

pub fn pieces(tab: BrowserTab, selector: Str) -> List<Piece> {
  pieces_in(tab.attribute(css(selector), "d") else "")
}

// The corridors of the maze that's on the board.
pub fn floor(tab: BrowserTab) -> List<Piece> { pieces(tab, ".board .floor") }

pub fn pieces_in(path: Str) -> List<Piece> {
  numbers = numbers_in(path)
  List.filled_by(numbers.size / 6, i => {
    part = numbers[6 * i..]
    Piece { from: (part[0], part[1]), cell: (part[2], part[3]), to: (part[4], part[5]) }
  })
}

// Both layers of a colored line.
pub fn thread(tab: BrowserTab, selector: Str) -> List<Piece> {
  pieces(tab, "{selector}.low") + pieces(tab, "{selector}.high")
}

pub fn place_of(tab: BrowserTab, selector: Str) -> Place {
  numbers = numbers_in(tab.attribute(css(selector), "transform") else "")
  (numbers[0], numbers[1])
}

pub fn points_of(tab: BrowserTab, selector: Str) -> List<Place> {
  numbers = numbers_in(tab.attribute(css(selector), "points") else "")
  List.filled_by(numbers.size / 2, i => (numbers[2 * i], numbers[2 * i + 1]))
}

// Every way along the pieces from `start` until it can go no further, as the cells that it passes.
pub fn ways_from(all: [Piece], start: Place) -> List<List<Place>> {
  var leaving = Map<Place, List<Piece>>()
  for piece in all {
    leaving.get_or_insert(piece.from, []).push(piece)
    leaving.get_or_insert(piece.to, []).push(Piece { ..piece, from: piece.to, to: piece.from })
  }

  doors = Set.of(all.filter(piece => piece.cell == start).flat_map(piece => [piece.from, piece.to]))
  var ways = List<List<Place>>(), pending = List<(Place, List<Place>)>()
  for door in doors {
    if door != start { pending.push((door, [start])) }
  }

  while pending.pop() is some((at, cells)) {
    if cells.size > all.size { panic("the corridors have a loop") }
    onward = leaving[at].filter(piece => cells.last() != piece.cell)
    for piece in onward { pending.push((piece.to, cells + [piece.cell])) }
    if onward.is_empty() { ways.push(cells) }
  }

  ways
}

// The cells where two corridors cross, in order. A plain corridor is one piece, and a fork is three
// or six.
pub fn crossings_in(corridors: [Piece]) -> List<Place> {
  var counts = Map<Place, Int>()
  for piece in corridors { counts.get_or_insert(piece.cell, 0) += 1 }

  counts.keys().filter(cell => counts[cell] == 2).sorted()
}

// Expects the maze that's drawn in `scope` to keep the rules, and returns its route.
pub fn solve(tab: BrowserTab, scope: Str, cell_count: Int) -> List<Place> {
  corridors = pieces(tab, "{scope} .floor")
  expect pieces(tab, "{scope} .walls") == corridors
  decks = pieces(tab, "{scope} .deck")
  expect pieces(tab, "{scope} .deck-rails") == decks
  expect decks.map(piece => piece.cell).sorted() == crossings_in(corridors)

  ways = ways_from(corridors, place_of(tab, "{scope} .entrance"))
  expect Set.of(ways.flat_map(way => way)).size == cell_count
  exit = place_of(tab, "{scope} .exit")
  through = ways.filter(way => way.has(exit))
  expect through.size == 1
  through[0]
}

// A false turn as it's drawn. `beyond` has each way to a dead end, from its first cell.
pub data Drawn { fork: Int, beyond: List<List<Place>> }

pub fn Drawn.reach(self) -> Int { @beyond.map(way => way.size).max() else 0 }

pub fn false_turns_among(ways: [List<Place>], route: [Place]) -> List<Drawn> {
  var turns = Map<(Int, Place), Drawn>()
  for way in ways.filter(it => it != route) {
    var shared = 0
    while way[shared] == route[shared] { shared += 1 }
    turns.get_or_insert((shared, way[shared]), Drawn { fork: shared - 1, beyond: [] }).beyond
      .push(way[shared..])
  }

  turns.values()
}
