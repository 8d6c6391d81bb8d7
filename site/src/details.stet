// The details of a stroke that are too large to smooth away.
import ./grid { Grid }
import ./loops { Loop }
import ./stroke { Ink }
import ./teeth { Tooth }
import ./track { Stop }

pub type Details { teeth: List<Tooth>, loops: List<Loop> }

pub fn Details.new(ink: Ink, grid: Grid) -> Details {
  Details { teeth: teeth.teeth(ink.dabs, grid), loops: loops.loops(ink, grid) }
}

// The samples at the tip of each tooth, and at the crossing of each loop, that a track leaves out.
pub fn Details.lost_by(self, stops: [Stop]) -> List<Int> {
  bridges = track.bridges(stops)
  @teeth.filter(tooth => not tooth.shows_in(stops)).map(tooth => tooth.tip)
    + @loops.filter(it => not it.shows_in(bridges)).flat_map(it => [it.from, it.to])
}

// A sample at each loop's crossing.
pub fn Details.crossings(self) -> List<Int> { @loops.map(it => it.from) }
