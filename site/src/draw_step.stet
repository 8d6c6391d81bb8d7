// The first step: draw a line, and choose how the maze grows round it.
import icons { Icon }
import ./draw_board { DrawBoard }
import ./grid { Grid, sheet_height, sheet_width }
import ./leash { short_reach }
import ./paths
import ./stencils { Shape }
import ./studio
import ./verdict { Verdict }
import ./words_field { WordsField }

// `children` go at the bottom of the panel.
pub view DrawStep(children: view()) {
  var shows_line = true

  <DrawBoard shows_line={@shows_line}/>
  <aside class="panel">
    <hgroup>
      <h2>"Draw one line"</h2>
      <p>"Drag anywhere on the sheet, without letting go. Cross your own line if you like."</p>
    </hgroup>
    <Verdict/>
    <WordsField/>
    <Stencils/>
    <GridChoice/>
    <div class="switches">
      <label><input type="checkbox" role="switch" checked={edit @shows_line}/>"Show my line"</label>
      <label>
        <input
          type="checkbox"
          role="switch"
          checked={studio.design.growth.has_decoy_bridges}
          on.change={studio.use_decoy_bridges(checked)}
        />
        "Decoy bridges"
      </label>
      <label>
        <input
          type="checkbox"
          role="switch"
          checked={studio.design.growth.has_short_false_turns}
          on.change={studio.use_short_false_turns(checked)}
        />
        "Short false turns"
      </label>
    </div>
    <LongestFalseTurn/>
    <Tools/>
    children()
  </aside>
}

view Stencils() {
  live letter =
    stencils.letters().first_where(it => stencils.initial(it) == studio.design.stroke) else ""

  <fieldset>
    <legend>"Or borrow a line"</legend>
    <div class="stencils">
      for shape in Shape.all {
        <button
          aria-label={shape.label}
          data-tip={shape.label}
          on.click={studio.draw(shape.stroke())}
        >
          <svg viewBox="0 0 {sheet_width} {sheet_height}" aria-hidden="true">
            <polyline points={paths.polyline(shape.stroke())}/>
          </svg>
        </button>
      }
      <select
        aria-label="An initial"
        value={@letter}
        on.change={studio.draw(stencils.initial(value) else return)}
      >
        <option value="" disabled>"An initial…"</option>
        for choice in stencils.letters() { <option value={choice}>{choice}</option> }
      </select>
    </div>
  </fieldset>
}

view GridChoice() {
  live too_small = Grid.all.filter(grid => not studio.can_use(grid))

  chosen = studio.design.grid

  <fieldset>
    <legend>"Grid " <small>"{chosen.columns} × {chosen.rows} cells"</small></legend>
    <div class="segmented">
      for grid in Grid.all {
        <button
          aria-pressed={grid == chosen}
          aria-describedby={if studio.can_use(grid) { none } else { some("too-small") }}
          disabled={not studio.can_use(grid)}
          on.click={studio.use_grid(grid)}
        >
          {grid.label}
        </button>
      }
    </div>
    if not @too_small.is_empty() {
      <small id="too-small" class="muted">{why_not(@too_small)}</small>
    }
  </fieldset>
}

fn why_not(grids: [Grid]) -> Text {
  labels = grids.map(grid => grid.label)
  last = labels[labels.size - 1]
  if labels.size == 1 { return "{last} is too small for what you wrote." }
  "{labels[..labels.size - 1].join(", ")} and {last} are too small for what you wrote."
}

view LongestFalseTurn() {
  <div role="status" class="longest">
    maze = studio.maze else return
    longest = maze.longest_false_turn()
    if longest > 0 {
      <p>"The longest false turn leads {longest.with_noun("step", "steps")}."</p>
      if studio.design.growth.has_short_false_turns and longest > short_reach { <OutOfReach/> }
    } else {
      <p>"There are no false turns."</p>
    }
  </div>
}

view OutOfReach() {
  has_coarser = Grid.all.any(it => it.columns < studio.design.grid.columns and studio.can_use(it))

  <p class="note trouble">
    "Part of the sheet is too far from the line to reach in {short_reach} steps. Try "
    if has_coarser { "a coarser grid, or " }
    "a line that covers more of the sheet."
  </p>
}

view Tools() {
  <div class="row tools">
    <button
      disabled={studio.maze is none}
      data-tip="Keep the line, and grow new side passages"
      on.click={studio.regrow()}
    >
      <Icon name={icons.sprout}/>"Regrow"
    </button>
    <button
      class="ghost icon end"
      aria-label="Undo"
      data-tip="Undo"
      disabled={not studio.can_undo}
      on.click={studio.go_back()}
    >
      <Icon name={icons.undo_2}/>
    </button>
    <button
      class="ghost icon"
      aria-label="Redo"
      data-tip="Redo"
      disabled={not studio.can_redo}
      on.click={studio.go_forward()}
    >
      <Icon name={icons.redo_2}/>
    </button>
    <button class="ghost" disabled={studio.is_blank} on.click={studio.draw([])}>
      <Icon name={icons.eraser}/>"Clear"
    </button>
  </div>
}
