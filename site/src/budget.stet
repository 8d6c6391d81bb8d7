// How much work is left for fitting a stroke, which holds the page while it runs. Work is counted
// and not timed, so that a drawing gets the same maze on every machine.

// A step is one branch of the tracer's search, or other work that takes as long. This many take
// about a second. Work that has begun is finished, so a fit may take a few more.
pub const most_steps = 900_000

pub type Budget { steps: Int }

pub fn Budget.new() -> Budget { Budget { steps: 0 } }

pub fn Budget.spend(edit self, steps: Int) { @steps += steps }

pub fn Budget.is_spent(self) -> Bool { @steps >= most_steps }
