// The details of a stroke that are too large to smooth away.
import ./grid { Grid }
import ./stroke { Ink }
import ./teeth { Tooth }
import ./track { Stop }

pub type Details { teeth: List<Tooth> }

pub fn Details.new(ink: Ink, grid: Grid) -> Details { Details { teeth: teeth.teeth(ink.dabs, grid) } }

// The sample at the tip of each tooth that a track leaves out.
pub fn Details.lost_by(self, stops: [Stop]) -> List<Int> {
  @teeth.filter(tooth => not tooth.shows_in(stops)).map(tooth => tooth.tip)
}
