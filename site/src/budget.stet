// How much work fitting a stroke may take, since it holds the page while it runs. Work is counted
// and not timed, so that a drawing gets the same maze on every machine.
//
// It's counted in two units, and neither is worked out from the other.
//
// Steps stand for time. Everything in a fit spends them from one `Budget`, on whichever grid, and
// the fit gives up when that's spent. A step is one branch of the tracer's search.
//
// Repairs stand for how hard a stroke is. A repair traces one stretch that clashes again, which
// spends steps too, and more of them on a longer track. The limits on repairs stop work that's
// unlikely to help, often well before the budget is spent.

// This many steps take about a second. Work that has begun is finished, so a fit may take a few
// more.
pub const most_steps = 900_000

// What it costs to find a stroke's details, arms and meetings.
pub const steps_per_dab = 12

pub type Budget { steps: Int }

pub fn Budget.new() -> Budget { Budget { steps: 0 } }

pub fn Budget.spend(edit self, steps: Int) { @steps += steps }

pub fn Budget.is_spent(self) -> Bool { @steps >= most_steps }

// A draft's first tracing counts as one repair for each this many samples, which take as long.
pub const samples_per_repair = 25

// A draft begins no more rounds once it has made this many, since only a scribble needs more.
pub const most_repairs_in_a_draft = 150

// No nudge is tried once the first draft and its nudges have cost this many, since a long stroke
// seldom gains by more.
pub const most_repairs_in_mending = 250
