// Decides how many steps one gap has widened by, from the times at which it was crossed.

// When gaps widen and narrow. Each gap keeps its own count.
pub data Widening {
  // A reversal is quick if it crosses a gap no later than this after the last crossing. A minimum
  // stay delays reversals, so make this longer than the stays.
  quick: Duration = 1m,
  // How many quick reversals widen a gap by one step.
  reversals: Int = 3,
  // How many equal steps take a gap from its declared thresholds to its limits.
  steps: Int = 4,
  // Each time that this passes without a quick reversal, a gap narrows by one step, and forgets
  // the reversals that it had counted. It has to be longer than `quick`, or the time between two
  // quick reversals could count as calm, and the gap might never widen.
  calm: Duration = 10m,
}

internal fn Widening.is_valid(self) -> Bool {
  claim result == @is_sound()

  @quick >= 0s and @reversals >= 1 and @steps >= 1 and @calm > @quick
}

// The settings that are accepted.
pub spec fn Widening.is_sound(self) -> Bool {
  0 <= @quick.micros() < @calm.micros() and @reversals > 0 and @steps > 0
}

// What one gap remembers. Narrowing is worked out from the time and isn't stored, so it doesn't
// depend on how often readings come.
pub data Bounce {
  crossed_at: Moment? = none,
  // The time of the last quick reversal. The next two fields are as that left them.
  bounced_at: Moment? = none,
  // The quick reversals that haven't yet led to a step.
  reversals: Int = 0,
  step: Int = 0,
} where step >= 0

pub spec fn Bounce.fits(self, widening: Widening) -> Bool {
  widening.is_sound()
    and 0 <= @reversals < widening.reversals
    and 0 <= @step <= widening.steps
    and (if @bounced_at is none { @step == 0 })
}

// Returns how many steps wide the gap is at a time.
pub fn Bounce.step_at(self, at: Moment, widening: Widening) -> Int {
  require widening.calm > 0s
  proved require @fits(widening)

  claim 0 <= result <= @step
  claim result == @step_left(at, widening)

  max(@step - @calm_periods(at, widening), 0)
}

fn Bounce.calm_periods(self, at: Moment, widening: Widening) -> Int {
  require widening.calm > 0s

  start = @bounced_at else return 0
  if at > start { (at - start) / widening.calm } else { 0 }
}

// Records a crossing. A gap is crossed upward and downward in turn, so each crossing but the first
// is a reversal.
pub fn Bounce.cross(edit self, at: Moment, widening: Widening) {
  require widening.calm > 0s, widening.reversals > 0
  proved require @fits(widening)

  claim @fits(widening) and @follows_crossing(old self, at, widening)

  previous = @crossed_at
  @crossed_at = at
  if not (previous is some(last) and at - last <= widening.quick) { return }

  if @calm_periods(at, widening) > 0 { @reversals = 0 }
  @step = @step_at(at, widening)
  @bounced_at = at

  if @reversals < widening.reversals - 1 {
    @reversals += 1
  } else {
    @reversals = 0
    if @step < widening.steps { @step += 1 }
  }
}

// Whether this is what one crossing at this time makes of `before`.
pub spec fn Bounce.follows_crossing(self, before: Bounce, at: Moment, widening: Widening) -> Bool {
  is_quick = before.crossed_at is some(last) and at - last <= widening.quick
  if not is_quick { return self == Bounce { ..before, crossed_at: at } }

  was_calm = before.bounced_at is some(start) and at - start >= widening.calm
  count = if was_calm { 1 } else { before.reversals + 1 }
  step = before.step_left(at, widening)
  @crossed_at == at
    and @bounced_at == at
    and if count < widening.reversals {
      @reversals == count and @step == step
    } else {
      @reversals == 0 and @step == min(step + 1, widening.steps)
    }
}

// The steps that remain at a time, once each full period of calm has taken one back.
pub spec fn Bounce.step_left(self, at: Moment, widening: Widening) -> Int {
  if @bounced_at is some(start) and at >= start and widening.calm > 0s {
    max(@step - (at - start).micros() / widening.calm.micros(), 0)
  } else {
    @step
  }
}
