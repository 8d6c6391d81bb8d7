// The sheet that takes the stroke, and shows what became of it.
import widgets/toasts
import ./board { DragBoard }
import ./gestures { Gesture }
import ./grid { Cell }
import ./motion
import ./paths
import ./wet_stroke { WetStroke }
import ./picture { Picture }
import ./spots
import ./studio

pub view DrawBoard(shows_line: Bool) {
  var wet: WetStroke? = none
  var percent_grown = 0

  task grow {
    restart on studio.maze

    await motion.count_up(100, 60.0, percent => @percent_grown = percent)
  }

  fn follow(gesture: Gesture) {
    match gesture {
      :begin(point) => @wet = WetStroke(point)
      :drag(point) => if edit @wet is some(stroke) { stroke.move_to(point) }
      :lift => finish(@wet.take() else return)
      :pinch | :cancel | :palm => @wet = none
      :joined | :finger_taken => {}
    }
  }

  fn finish(lifted: WetStroke) {
    if lifted.is_slip() {
      toasts.show("Hold down and drag to draw a line.")
    } else {
      studio.draw(lifted.points)
      if lifted.is_cut_short {
        toasts.show("The pen ran out of ink, so the end of your line is missing.")
      }
    }
  }

  <DragBoard class="drawing" role="img" aria-label="Drawing sheet" on.gesture={follow(value)}>
    <path class="grid-lines" d={paths.grid_lines(studio.design.grid)}/>
    <g class="outcome" class.faded={@wet is not none}>
      if studio.maze is some(maze) {
        <Picture
          maze={maze}
          percent_grown={@percent_grown}
          highlights={if shows_line { [picture.route_of(maze)] } else { [] }}
        />
        if shows_line {
          <polyline class="sketch" points={paths.polyline(studio.design.stroke)}/>
        }
      } else {
        <polyline class="ink" points={paths.polyline(studio.design.stroke)}/>
      }
      if studio.fitted is :crowded(cells, _) {
        <CrowdedSpots cells={cells} pitch={studio.design.grid.pitch}/>
      }
      if studio.is_blank {
        <text class="invitation" x="50%" y="50%">"Draw here, in one stroke"</text>
      }
    </g>
    if @wet is some(wet) {
      <polyline class="ink wet" points={paths.polyline(wet.points)}/>
    }
  </DragBoard>
}

view CrowdedSpots(cells: [Cell], pitch: Int) {
  for i, cell in cells key i {
    <rect
      class="crowded"
      x={cell.column * pitch}
      y={cell.row * pitch}
      width={pitch}
      height={pitch}
    />
  }
  for i, spot in spots.gather(cells) key i {
    <rect
      class="spot"
      x={(spot.left - 1) * pitch}
      y={(spot.top - 1) * pitch}
      width={(spot.right - spot.left + 3) * pitch}
      height={(spot.bottom - spot.top + 3) * pitch}
      rx={3 * pitch / 2}
    />
  }
}
