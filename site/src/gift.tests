// A link holds a route and a seed, and the friend's page grows the side passages again. So these
// tests pin the mazes of links that may already have been sent. If one fails, don't record a new
// answer. Leave "maze." and "short." links as they were, and give the new kind another first part.
import sha256
import test_tabs
import ./lines { line_from }
import ./maze { Maze }
import ./reading { Piece, open_still, pieces, place_of }

// Each file has a link, and then a plan of its maze.
const sent = embed "sent/"

// In a sign's index, a way north counts 1, east 2, south 4 and west 8.
const signs = ["·", "╵", "╶", "└", "╷", "│", "┌", "├", "╴", "┘", "─", "┴", "┐", "┤", "┬", "┼"]

fn has_door(corridor: [Piece], x: Int, y: Int) -> Bool {
  corridor.any(piece => piece.from == (x, y) or piece.to == (x, y))
}

// The maze that the page draws for a link. At a bridge, the heavy stroke is the one on top.
fn plan_of(link: Str) -> List<Text> {
  tab = open_still("/{link}")
  (floor, decks) = (pieces(tab, ".board .floor"), pieces(tab, ".board .deck"))
  var marks = Map.of(decks, deck => (deck.cell, if deck.from.0 == deck.to.0 { "╂" } else { "┿" }))
  marks[place_of(tab, ".board .entrance")] = "●"
  marks[place_of(tab, ".board .exit")] = "★"

  half = floor.map(piece => piece.cell.0).min() else panic("there's no maze")
  var rows = List<Text>()
  for y in half..720 by 2 * half {
    var row = ""
    for x in half..960 by 2 * half {
      here = floor.filter(piece => piece.cell == (x, y))
      var index = 0
      for bit, (across, down) in [(0, -half), (half, 0), (0, half), (-half, 0)] {
        if has_door(here, x + across, y + down) { index += 1 << bit }
      }

      row.add(marks.get((x, y)) else signs[index])
      row.add(if has_door(here, x + half, y) { "─" } else { " " })
    }

    rows.push(row.trim())
  }

  rows
}

test "a link that's been sent still opens the same maze" with test_tabs {
  set_time_limit(120s)
  rows = sent[each(0..4)].1.utf8_lossy().lines().map(row => Text(row))
  expect plan_of(rows[0]) == rows[1..]
}

test "a link that's been sent still means the same" {
  expect Gift.read("maze.Wm_DqyBpcyA3.RnJvbSBHcmFu.3.11.neesw.4294967295.0.tricky") == Gift {
    title: "Zoë is 7",
    message: "From Gran",
    line: line_from(3, 11, "neesw"),
    growth: Growth { seed: 4_294_967_295, has_decoy_bridges: false },
    grid: :tricky,
  }
}

// A digest of 120 mazes, to catch a change that alters only a few. The lines are a loop, a zigzag,
// and one that walls in a corner and ends inside its own curl.
fn digest_of(kind: Str, grid: Str) -> Text {
  var all = ""
  for line in [
    "1.5.eeeeeeeeeeennnwwwsssssswwwww", "2.2.esesesesesenenenen", "0.3.eeennneeessswwnne",
  ] {
    for seed in 0..20 {
      for decoys in [0, 1] {
        gift = Gift.read("{kind}...{line}.{seed}.{decoys}.{grid}") else panic("unreadable")
        maze = Maze.around(gift.grid, gift.line, gift.growth) else panic("refused")
        moves = maze.passages.moves.map((it, _) => "{it.to.column},{it.to.row} {it.heading.name}")
        all.add(moves.sorted().join(" "))
      }
    }
  }

  codec.hex(sha256.sha256(all)[..8])
}

fn digest_of_mazes(grid: Str) -> Text { digest_of("maze", grid) }

test digest_of_mazes {
  "gentle"   => "b409b919df828882"
  "classic"  => "3432b757fab768b3"
  "tricky"   => "3f24ba8d71c1b773"
  "fiendish" => "5d366010b97ed59c"
}

fn digest_of_short_mazes(grid: Str) -> Text { digest_of("short", grid) }

test digest_of_short_mazes {
  "gentle"   => "7d634271bc741592"
  "classic"  => "fc6be5fd8ae8e91c"
  "tricky"   => "748f75fc8ac650b1"
  "fiendish" => "9da1354d45d00746"
}
