// The sheet that takes the stroke, and shows what became of it.
import widgets/toasts
import ./board { Board, point_of }
import ./grid { Cell }
import ./motion
import ./paths
import ./wet_stroke { WetStroke }
import ./picture { Picture }
import ./spots
import ./studio

pub view DrawBoard(shows_line: Bool) {
  var wet: WetStroke? = none
  var percent_grown = 0

  task grow {
    restart on studio.maze

    await motion.count_up(100, 60.0, percent => @percent_grown = percent)
  }

  fn press(event: PointerEvent) {
    if board.is_meant(event) and @wet is none { @wet = WetStroke(event.id, point_of(event)) }
  }

  fn drop_palm() {
    if @wet is some(held) and board.fingers.is_palm(held.pointer) { @wet = none }
  }

  fn move(event: PointerEvent) {
    if board.is_pinching { @wet = none }
    if edit @wet is some(held) and held.pointer == event.id { held.move_to(point_of(event)) }
  }

  fn lift(event: PointerEvent) {
    if @wet?.pointer != event.id { return }
    lifted = @wet.take() else return
    if board.is_pinching { return }
    if lifted.is_slip() {
      toasts.show("Hold down and drag to draw a line.")
    } else {
      studio.draw(lifted.points)
      if lifted.is_cut_short {
        toasts.show("The pen ran out of ink, so the end of your line is missing.")
      }
    }
  }

  <Board
    class="drawing"
    role="img"
    aria-label="Drawing sheet"
    on.stylus={drop_palm()}
    on.pointerdown={press(event)}
    on.pointermove={move(event)}
    on.pointerup={lift(event)}
    on.pointercancel={if @wet?.pointer == event.id { @wet = none }}
    on.touchmove={board.hold_back_zoom(event)}
  >
    <path class="grid-lines" d={paths.grid_lines(studio.design.grid)}/>
    <g class="outcome" class.faded={@wet is not none}>
      if studio.maze is some(maze) {
        <Picture
          maze={maze}
          percent_grown={@percent_grown}
          highlights={if shows_line { [picture.route_of(maze)] } else { [] }}
        />
        if shows_line {
          <polyline class="sketch" points={paths.polyline(studio.design.stroke)}/>
        }
      } else {
        <polyline class="ink" points={paths.polyline(studio.design.stroke)}/>
      }
      if studio.fitted is :crowded(cells, _) {
        <CrowdedSpots cells={cells} pitch={studio.design.grid.pitch}/>
      }
      if studio.is_blank {
        <text class="invitation" x="50%" y="50%">"Draw here, in one stroke"</text>
      }
    </g>
    if @wet is some(wet) {
      <polyline class="ink wet" points={paths.polyline(wet.points)}/>
    }
  </Board>
}

view CrowdedSpots(cells: [Cell], pitch: Int) {
  for i, cell in cells key i {
    <rect
      class="crowded"
      x={cell.column * pitch}
      y={cell.row * pitch}
      width={pitch}
      height={pitch}
    />
  }
  for i, spot in spots.gather(cells) key i {
    <rect
      class="spot"
      x={(spot.left - 1) * pitch}
      y={(spot.top - 1) * pitch}
      width={(spot.right - spot.left + 3) * pitch}
      height={(spot.bottom - spot.top + 3) * pitch}
      rx={3 * pitch / 2}
    />
  }
}
