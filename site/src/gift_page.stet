// The page for someone who's been sent a maze. It never shows the answer, and it leaves any
// drawing of their own alone.
import ./card { Card }
import ./gift { Gift }
import ./maze { Maze }
import ./sheets { PuzzleSheet }
import ./solve_step { SolveStep }

pub view GiftPage(code: Str) {
  live gift = Gift.read(code)
  live maze: Maze? = if @gift is some(sent) {
    Maze.around(sent.grid, sent.line, sent.growth)
  } else {
    none
  }

  <main class="studio">
    if @gift is some(gift) and @maze is some(maze) {
      <header>
        <hgroup>
          <h1>
            if gift.title.is_blank() { {card.usual_title} } else { {gift.title} }
          </h1>
          <p>
            if gift.message.is_blank() {
              "The way through is a secret picture."
            } else {
              {gift.message}
            }
          </p>
        </hgroup>
      </header>
      <div class="step"><SolveStep maze={maze} solver={:friend}><MakeYourOwn/></SolveStep></div>
      <div class="printout">
        <PuzzleSheet maze={maze} card={Card { title: gift.title, message: gift.message }}/>
      </div>
    } else {
      <div class="empty">
        <h1>"This link has lost its way"</h1>
        <p>"Part of it is missing or changed. Ask whoever sent it to send it again."</p>
        <MakeYourOwn/>
      </div>
    }
  </main>
}

view MakeYourOwn() {
  <a class="button primary" href="#">"Make a maze of your own"</a>
}
