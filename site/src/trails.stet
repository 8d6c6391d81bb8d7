// The trails that are kept in the browser: the maker's, and that of the last link to be tried.
import storage
import ./attempt { Attempt }
import ./bookmark { Bookmark }
import ./maze { Maze }

pub type Solver = maker | friend

// If a trail can't be saved, a notice at every step would only get in the way.
live makers = storage.slot("trail", Bookmark {}, shows_notice: false)
live friends = storage.slot("link-trail", Bookmark {}, shows_notice: false)

fn bookmark_of(solver: Solver) -> Bookmark {
  match solver {
    :maker => @makers.value
    :friend => @friends.value
  }
}

pub fn resume(solver: Solver, maze: Maze) -> Attempt { bookmark_of(solver).resumed(maze) }

pub fn save(solver: Solver, attempt: Attempt) {
  // To start one maze again isn't to take a step on it, so that leaves another maze's trail alone.
  if attempt.pencil.trail.is_empty() and not bookmark_of(solver).is_for(attempt.maze) { return }
  match solver {
    :maker => @makers.set(Bookmark.of(attempt))
    :friend => @friends.set(Bookmark.of(attempt))
  }
}
