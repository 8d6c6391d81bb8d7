// How a line bends. Side passages hide the route by replaying stretches of its turns, so a boxy
// drawing gets boxy corridors, and a round one gets winding ones.
import random { Rng }
import ./grid { Move, Turn }

// The turn that the route takes in each cell between its ends.
pub fn turns_of(route: [Move]) -> List<Turn> {
  var turns = List<Turn>()
  for i in 1..route.size {
    if route[i - 1].heading.turn_to(route[i].heading) is some(turn) { turns.push(turn) }
  }

  turns
}

// Some turns in a row from a random place in the route, which are mirrored half of the time.
pub fn excerpt(turns: [Turn], length: Size, edit rng: Rng) -> List<Turn> {
  if turns.is_empty() { return List.filled(length, Turn.straight) }
  start = rng.below(turns.size)
  is_mirrored = rng.chance(0.5)
  List.filled_by(length, i => {
    turn = turns[(start + i) % turns.size]
    if is_mirrored { mirrored(turn) } else { turn }
  })
}

// All three turns, beginning with the one that's wanted, and then the one that's most like it.
pub fn preferring(wanted: Turn, edit rng: Rng) -> List<Turn> {
  if wanted != :straight { return [wanted, :straight, mirrored(wanted)] }
  if rng.chance(0.5) { [:straight, :left, :right] } else { [:straight, :right, :left] }
}

table mirrored(turn: Turn) -> Turn {
  :straight => :straight
  :left     => :right
  :right    => :left
}
