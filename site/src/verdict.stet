// Says what became of the stroke, and what to do if it didn't fit.
import ./grid { Cell, Grid }
import ./spots
import ./studio

pub view Verdict() {
  <div role="status" class="verdict">
    match studio.fitted {
      :fitted(_) => <Summary/>
      :crowded(cells, roomier) => <Crowding cells={cells} roomier={roomier}/>
      :too_short => {
        if studio.design.stroke.is_empty() {
          <p class="note">"The sheet is blank. Big, simple shapes work best."</p>
        } else {
          <p class="note trouble">
            "That line is too short to make a maze. Please draw a longer one."
          </p>
        }
      }
    }
  </div>
}

view Summary() {
  maze = studio.maze else return
  crossings = maze.crossings()
  bridges = if crossings == 0 {
    "never crosses itself"
  } else {
    "crosses itself by {crossings.with_noun("bridge", "bridges")}"
  }

  <p class="note">
    <strong>"The line is the only way through."</strong>
    " It takes {maze.route.size} steps from the dot to the star, and {bridges}."
  </p>
}

view Crowding(cells: [Cell], roomier: Grid?) {
  <div class="note trouble">
    <p>
      <strong>"Too tight in {spots.gather(cells).size.with_noun("spot", "spots")}."</strong>
      " Please draw it again, with more room where it's ringed."
    </p>
    if roomier is some(grid) {
      <button class="link" on.click={studio.use_grid(grid)}>
        "Or use the {grid.label} grid, where it fits"
      </button>
    }
  </div>
}
