// Decides how many steps one gap has widened by, from the times at which it was crossed.

// When gaps widen. Each gap keeps its own count.
pub data Widening {
  // A reversal is quick if it crosses a gap no later than this after the last crossing. A minimum
  // stay delays reversals, so make this longer than the stays.
  quick: Duration = 1m,
  // How many quick reversals widen a gap by one step.
  reversals: Int = 3,
  // How many equal steps take a gap from its declared thresholds to its limits.
  steps: Int = 4,
}

internal fn Widening.is_valid(self) -> Bool { @quick >= 0s and @reversals >= 1 and @steps >= 1 }

// What one gap remembers.
pub data Bounce {
  crossed_at: Moment? = none,
  // The quick reversals that haven't yet led to a step.
  reversals: Int = 0,
  step: Int = 0,
}

pub spec fn Bounce.fits(self, widening: Widening) -> Bool {
  0 <= @reversals < widening.reversals and 0 <= @step <= widening.steps
}

// Records a crossing. A gap is crossed upward and downward in turn, so each crossing but the first
// is a reversal.
pub fn Bounce.cross(edit self, at: Moment, widening: Widening) {
  proved require @fits(widening)

  spec before = old self
  spec is_quick = before.crossed_at is some(last) and at - last <= widening.quick
  spec is_enough = is_quick and before.reversals + 1 == widening.reversals

  claim @fits(widening) and @crossed_at == at
  claim @step == if is_enough { min(before.step + 1, widening.steps) } else { before.step }

  previous = @crossed_at
  @crossed_at = at
  if not (previous is some(last) and at - last <= widening.quick) { return }

  @reversals += 1
  if @reversals == widening.reversals {
    @reversals = 0
    if @step < widening.steps { @step += 1 }
  }
}
