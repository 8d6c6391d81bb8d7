const characters = "ABCDEFGHIJKLMNOPQRSTUVWXYZ0123456789"

// Each cell shows the way that the loop goes through it.
fn plan(character: u8, width: Int, height: Int) -> List<Text> {
  cells = outline(character, width, height)
  List.filled_by(height, row => {
    List
      .filled_by(width, column => {
        at = cells.find(Cell { column, row }) else return " "
        ends = [cells[(at + 1) % cells.size], cells[(at + cells.size - 1) % cells.size]]
        piece(Heading.all.filter(side => ends.has(cells[at].next(side))))
      })
      .join("")
  })
}

fn piece(sides: [Heading]) -> Str {
  match sides {
    [:north, :east] => "╰"
    [:north, :south] => "│"
    [:north, :west] => "╯"
    [:east, :south] => "╭"
    [:east, :west] => "─"
    [:south, :west] => "╮"
    else => "?"
  }
}

fn specimen() -> Text {
  var text = ""
  for group in characters.bytes.chunks(12) {
    plans = group.map(character => plan(character, 8, 12))
    for row in 0..12 {
      text.add("{plans.map(lines => lines[row]).join("  ").trim_end()}\n")
    }

    text.add("\n")
  }

  text
}

const approved: Str = embed "font.txt"

// Only a person can tell that a character reads well, so look at any change to font.txt.
expect specimen() == approved

test "no two characters are alike" {
  shapes = characters.bytes.map(character => outline(character, 8, 12))
  expect Set.of(shapes).size == 36
}
