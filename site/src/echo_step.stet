// The second step: watch an echo spread, to see how far each false turn leads.
import icons { Icon }
import ./board { Board, point_of }
import ./echo
import ./false_turns { FalseTurn, Length, false_turns }
import ./grid { Grid, Move }
import ./maze { Maze }
import ./motion
import ./picture { Picture }

// `children` go at the bottom of the panel.
pub view EchoStep(maze: Maze, children: view()) {
  var spread = 0
  var is_spreading = true
  var echoes_sent = 0
  var pointed_at: Move? = none

  live turns = false_turns(maze)
  live full_spread = echo.full_spread(maze)
  live chosen = @turns.first_where(turn => turn.first == @pointed_at)

  task spread_out {
    run while @is_spreading
    restart on @echoes_sent, maze

    await motion.count_up(
      @full_spread,
      0.75 * F64(maze.passages.grid.columns),
      count => @spread = count,
    )
  }

  fn send() {
    @is_spreading = true
    @pointed_at = none
    @echoes_sent += 1
  }

  fn point(event: PointerEvent) {
    cell = point_of(event).cell(maze.passages.grid)
    @pointed_at = @turns.first_where(turn => turn.moves.any(move => move.to == cell))?.first
  }

  <Board
    role="img"
    aria-label="The maze, with an echo spreading through it"
    on.pointerdown={point(event)}
    on.pointermove={point(event)}
    on.pointerleave={if not event.touch { @pointed_at = none }}
  >
    <Picture maze={maze} highlights={echo.highlights(maze, @turns, @spread, @chosen)}/>
    for turn in @turns {
      if turn.fork + turn.reach <= @spread { <DeadEnd turn={turn} grid={maze.passages.grid}/> }
    }
  </Board>
  <aside class="panel">
    <hgroup>
      <h2>"Listen for dead ends"</h2>
      <p>
        "An echo spreads from the dot. Where it dies away, a number tells how many steps that false turn leads from the route."
      </p>
    </hgroup>
    <Chart turns={@turns} spread={@spread} pointed_at={edit @pointed_at}/>
    <Reading turns={@turns} chosen={@chosen}/>
    <label>
      "Steps from the dot: {min(@spread, @full_spread)}"
      <input
        type="range"
        aria-label="Steps from the dot"
        min="0"
        max={@full_spread}
        value={@spread}
        on.input={
          @is_spreading = false
          @spread = value
        }
      />
    </label>
    <button on.click={send()}><Icon name={icons.radio}/>"Send another echo"</button>
    children()
  </aside>
}

view DeadEnd(turn: FalseTurn, grid: Grid) {
  <g class="dead-end {turn.length().class}" transform={picture.in_cell(turn.farthest.to, grid)}>
    <circle class="ripple" r="0.45"/>
    <circle r="0.45"/>
    <text transform="scale(0.04)" y="4.5">"{turn.reach}"</text>
  </g>
}

// A bar for each false turn, which rises as the echo goes down it.
view Chart(turns: [FalseTurn], spread: Int, edit pointed_at: Move?) {
  longest = turns.map(turn => turn.reach).max() else 1

  <figure>
    <div class="bars" on.pointerleave={if not event.touch { @pointed_at = none }}>
      for turn in turns {
        <button
          class="plain {turn.length().class}"
          class.chosen={turn.first == @pointed_at}
          aria-label={describe(turn)}
          on.pointerenter={@pointed_at = turn.first}
          on.focus={@pointed_at = turn.first}
          on.blur={if @pointed_at == turn.first { @pointed_at = none }}
        >
          <span style.height="{100 * (spread - turn.fork).clamp(0, turn.reach) / longest}%"></span>
        </button>
      }
    </div>
    <figcaption>
      for length in Length.all { <span class={length.class}>{length.label}</span> }
    </figcaption>
  </figure>
}

view Reading(turns: [FalseTurn], chosen: FalseTurn?) {
  <p class="note reading">
    <strong>{turns.size.with_noun("false turn", "false turns")}</strong>
    if chosen is some(turn) {
      {describe(turn)}
    } else if turns.map(turn => turn.reach).max() is some(longest) {
      "The longest leads {steps(longest)} astray. Point at one to see it alone."
    }
  </p>
}

fn describe(turn: FalseTurn) -> Text {
  place = if turn.fork == 0 { "at the dot" } else { "after {steps(turn.fork)}" }
  "This one leaves the route {place}, and leads {steps(turn.reach)} astray."
}

fn steps(count: Int) -> Text { count.with_noun("step", "steps") }
