// A solver's trail, in the form that's saved.
import codec
import json { Json }
import sha256
import ./attempt { Attempt }
import ./grid { Heading }
import ./maze { Maze }

// `seal` is a digest of the steps and of their maze, so it fails if either is different.
pub data Bookmark { steps: List<Heading> = [], seal: Text = "" }
Bookmark is Json

pub fn Bookmark.of(attempt: Attempt) -> Bookmark {
  steps = attempt.pencil.trail.map(move => move.heading)
  Bookmark { steps, seal: seal_of(steps, attempt.maze) }
}

pub fn Bookmark.is_for(self, maze: Maze) -> Bool { @seal == seal_of(@steps, maze) }

pub fn Bookmark.resumed(self, maze: Maze) -> Attempt {
  claim identical(result.maze.value, maze)
  claim result.pencil.trail.is_empty()
    or (@is_for(maze) and result.pencil.trail.map(move => move.heading) == @steps)

  if @is_for(maze) { Attempt.along(maze, @steps) } else { Attempt(maze) }
}

fn seal_of(steps: [Heading], maze: Maze) -> Text {
  var text = "{maze.exit.column} {maze.exit.row}"
  for move, _ in maze.passages.moves {
    text.add(" {move.to.column} {move.to.row} {move.heading.name}")
  }

  text.add(": {steps.map(heading => heading.name).join(" ")}")
  codec.hex(sha256.sha256(text))
}
