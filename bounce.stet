// Decides how many steps one gap has widened by, from the times at which it was crossed.

// When gaps widen and narrow. Each gap keeps its own count, and measures `quick` and `calm` on its
// own clock. A crossing stops that clock for the minimum stay of the level that it led to, or for
// the time that it takes to confirm the way back if that's longer. Time for which the level has to
// wait doesn't show that the readings have settled. An urgent level waits for no lower level's
// stay, so a fall stops its gap's clock only for its entry time.
pub data Widening {
  // A reversal is quick if it crosses a gap no later than this after the last crossing.
  quick: Duration = 1m,
  // How many quick reversals widen a gap by one step.
  reversals: Int = 3,
  // How many equal steps take a gap from its declared thresholds to its limits.
  steps: Int = 4,
  // Each time that this passes without a quick reversal, a gap narrows by one step, and forgets
  // the reversals that it had counted. It has to be longer than `quick`, or the time between two
  // quick reversals could count as calm, and the gap might never widen.
  calm: Duration = 10m,
}

internal fn Widening.is_valid(self) -> Bool {
  claim result == @is_sound()

  @quick >= 0s and @reversals >= 1 and @steps >= 1 and @calm > @quick
}

// The settings that are accepted.
pub spec fn Widening.is_sound(self) -> Bool {
  0 <= @quick.micros() < @calm.micros() and @reversals > 0 and @steps > 0
}

// What one gap remembers. Narrowing is worked out from the time and isn't stored, so it doesn't
// depend on how often readings come.
pub data Bounce {
  crossed_at: Moment? = none,
  // How long the gap's clock stops for, from that crossing. It's kept as a length, since the end of
  // a long stop may lie beyond the last Moment.
  stop: Duration = 0s,
  // How long the clock ran up to that crossing, from the last quick reversal or else from the first
  // crossing. The next two fields are as that reversal left them.
  earlier_calm: Duration = 0s,
  // The quick reversals that haven't yet led to a step.
  reversals: Int = 0,
  step: Int = 0,
} where step >= 0

// The earliest time that a Moment can hold, which is about 18,000 years before 1970.
const first_moment_micros = -(1 << 59)

pub spec fn Bounce.fits(self, widening: Widening) -> Bool {
  widening.is_sound()
    and 0 <= @reversals < widening.reversals
    and 0 <= @step <= widening.steps
    and @stop >= 0s
    and if @crossed_at is some(last) {
      // The calm is no longer than all the time there has been, so adding to it is never clamped.
      0 <= @earlier_calm.micros() <= last.micros() - first_moment_micros
    } else {
      @earlier_calm == 0s and @step == 0
    }
}

// Returns how many steps wide the gap is at a time.
pub fn Bounce.step_at(self, at: Moment, widening: Widening) -> Int {
  require widening.calm > 0s
  proved require @fits(widening)

  claim 0 <= result <= @step
  claim result == @step_left(at, widening)

  calm = @earlier_calm + @since_crossing(at)
  if calm < widening.calm { @step } else { max(@step - calm / widening.calm, 0) }
}

// Returns how long the gap's clock has run since the last crossing. It starts with the first.
fn Bounce.since_crossing(self, at: Moment) -> Duration {
  last = @crossed_at else return 0s
  max(at - last - @stop, 0s)
}

// Records a crossing that stops the gap's clock for this long. A gap is crossed upward and
// downward in turn, so each crossing but the first is a reversal.
pub fn Bounce.cross(edit self, at: Moment, stop: Duration, widening: Widening) {
  require widening.calm > 0s, widening.reversals > 0
  proved require @fits(widening), stop >= 0s

  claim @fits(widening) and @follows_crossing(old self, at, stop, widening)

  waited = @since_crossing(at)
  calm = @earlier_calm + waited
  if @crossed_at is not none and waited <= widening.quick {
    if calm >= widening.calm { @reversals = 0 }
    @step = @step_at(at, widening)
    @earlier_calm = 0s

    if @reversals < widening.reversals - 1 {
      @reversals += 1
    } else {
      @reversals = 0
      if @step < widening.steps { @step += 1 }
    }
  } else {
    @earlier_calm = calm
  }

  @crossed_at = at
  @stop = stop
}

// Whether this is what one crossing at this time, with this stop, makes of `before`.
pub spec fn Bounce.follows_crossing(
  self,
  before: Bounce,
  at: Moment,
  stop: Duration,
  widening: Widening,
) -> Bool {
  if @crossed_at != at or @stop != stop { return false }

  is_quick = before.crossed_at is some(last)
    and (at - last).micros() <= before.stop.micros() + widening.quick.micros()
  if not is_quick {
    return @reversals == before.reversals
      and @step == before.step
      and @earlier_calm.micros() == before.calm_micros(at)
  }

  count = if before.calm_micros(at) >= widening.calm.micros() { 1 } else { before.reversals + 1 }
  step = before.step_left(at, widening)
  @earlier_calm == 0s
    and if count < widening.reversals {
      @reversals == count and @step == step
    } else {
      @reversals == 0 and @step == min(step + 1, widening.steps)
    }
}

// The steps that remain at a time, once each full period of calm has taken one back.
pub spec fn Bounce.step_left(self, at: Moment, widening: Widening) -> Int {
  if widening.calm > 0s { max(@step - @calm_micros(at) / widening.calm.micros(), 0) } else { @step }
}

// The time since the last quick reversal, or else since the first crossing, less the stops.
pub spec fn Bounce.calm_micros(self, at: Moment) -> Int {
  last = @crossed_at else return 0
  @earlier_calm.micros() + max(at.micros() - (last.micros() + @stop.micros()), 0)
}
