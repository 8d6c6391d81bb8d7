// The two sheets of paper. The same views make the preview and the printout.
import ./card { Card }
import ./grid { sheet_height, sheet_width }
import ./maze { Maze }
import ./picture { Picture }
import ./words { Words }

pub view PuzzleSheet(maze: Maze, card: Card) {
  <article class="sheet puzzle size-{card.size.name}">
    <div class="cutout">
      if not card.title.is_blank() { <h2>{card.title}</h2> }
      if not card.message.is_blank() { <p class="message">{card.message}</p> }
      <svg viewBox="0 0 {sheet_width} {sheet_height}" role="img" aria-label="The unsolved maze">
        <Picture maze={maze}/>
      </svg>
      <p class="how">
        "Color the way from the dot ● to the star ★, and a secret picture will appear."
        if maze.has_bridges() { " At a bridge, go straight over or straight under." }
      </p>
    </div>
  </article>
}

pub view AnswerSheet(maze: Maze, card: Card, secret: Words?) {
  <article class="sheet answer size-{card.size.name}">
    <div class="cutout">
      <h2>"The answer"</h2>
      if not card.title.is_blank() { <p class="message">"to “{card.title}”"</p> }
      <svg
        viewBox="0 0 {sheet_width} {sheet_height}"
        role="img"
        aria-label="The maze with its route colored in"
      >
        <Picture maze={maze} highlights={[picture.route_of(maze)]}/>
      </svg>
      <p class="how">
        "The picture is the only way through, and it takes {maze.route.size} steps."
        if secret is some(spelled) { " " <strong>"It spells {spelled.text()}."</strong> }
      </p>
    </div>
  </article>
}
