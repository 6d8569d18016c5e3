// A plain version of the package, which works in whole units and lives through every tick, whether
// or not it has a reading. It takes only the types of its answers from the package, and none of the
// code. model.tests compares the two.
import hysteresis { Change, Gap, Reason, Run }

// What ticks and units are in real times and numbers.
pub data Scale { start: Moment, tick: Duration, zero: Int, unit: F64 }

pub fn Scale.time(self, ticks: Int) -> Moment { @start + @tick * ticks }
pub fn Scale.value(self, units: Int) -> F64 { F64(units - @zero) * @unit }

// A whole number of units, or with a nudge of -1 or 1, a number just below or above that.
pub data Reading { units: Int, nudge: Int, value: F64 }

fn Reading.reaches(self, entry: Int) -> Bool { (@units, @nudge) >= (entry, 0) }
fn Reading.is_above(self, exit: Int) -> Bool { (@units, @nudge) > (exit, 0) }

// Each step moves the entry up by `up`, and the exit down by `down`.
pub data PlainRung {
  exit: Int,
  entry: Int,
  down: Int,
  up: Int,
  stay: Int,
  is_urgent: Bool,
  entry_time: Int = 0,
  exit_time: Int = 0,
  trip_point: Int? = none,
}

pub fn Reading.trips(self, rung: PlainRung) -> Bool {
  rung.trip_point is some(point) and @reaches(point)
}

// Its times are in ticks. The gap's clock runs whenever `stopped_for` is 0.
pub data PlainGap {
  stopped_for: Int = 0,
  since_crossed: Int? = none,
  calm_for: Int = 0,
  reversals: Int = 0,
  step: Int = 0,
  // How many ticks ago its run began.
  run: Int? = none,
}

// Level 0 is the bottom, and rung i leads from level i to level i + 1.
pub data Model {
  scale: Scale,
  rungs: List<PlainRung>,
  gaps: List<PlainGap>,
  bottom_stay: Int,
  quick: Int,
  reversals: Int,
  steps: Int,
  calm: Int,
  longest_silence: Int?,
  now: Int = 0,
  latest: Int? = none,
  level: Int = 0,
  stay_left: Int = 0,
}

pub fn Model.entry(self, i: Int) -> Int { @rungs[i].entry + @rungs[i].up * @gaps[i].step }
pub fn Model.exit(self, i: Int) -> Int { @rungs[i].exit - @rungs[i].down * @gaps[i].step }

pub fn Model.time_to_cross(self, i: Int) -> Int {
  if i < @level { @rungs[i].exit_time } else { @rungs[i].entry_time }
}

pub fn Model.tick(edit self) {
  @now += 1
  if @stay_left > 0 { @stay_left -= 1 }
  is_silent = @latest is some(latest) and @longest_silence is some(ticks) and @now > latest + ticks
  for edit gap in @gaps {
    gap.run = if is_silent { none } else { gap.run.map(ticks => ticks + 1) }
    if gap.stopped_for > 0 {
      gap.stopped_for -= 1
      continue
    }

    gap.since_crossed = gap.since_crossed.map(ticks => ticks + 1)
    gap.calm_for += 1
    if gap.calm_for == @calm {
      gap.calm_for = 0
      gap.reversals = 0
      if gap.step > 0 { gap.step -= 1 }
    }
  }
}

// Returns how long a gap's clock stops for, once a change across it has set the level and the stay.
fn Model.stop(self, i: Int) -> Int {
  rung = @rungs[i]
  if i >= @level {
    return if rung.is_urgent { rung.entry_time } else { max(@stay_left, rung.entry_time) }
  }

  var longest = @stay_left
  for j in i..@level { longest = max(longest, @rungs[j].exit_time) }
  longest
}

fn Model.cross(edit self, i: Int) {
  stop = @stop(i)
  edit gap = @gaps[i]
  if gap.since_crossed is some(ticks) and ticks <= @quick {
    gap.calm_for = 0
    gap.reversals = (gap.reversals + 1) % @reversals
    if gap.reversals == 0 { gap.step = min(gap.step + 1, @steps) }
  }

  gap.run = none
  gap.since_crossed = 0
  gap.stopped_for = stop
}

pub fn Model.observe(edit self, reading: Reading) -> Change<Int>? {
  @latest = @now
  from = @level
  for i in 0..@rungs.size {
    is_across = if i < from { not reading.is_above(@exit(i)) } else { reading.reaches(@entry(i)) }
    @gaps[i].run = if is_across { some(@gaps[i].run else 0) } else { none }
  }

  var to = 0
  for i, rung in @rungs {
    is_held = @stay_left > 0
    wait = if i >= from and reading.trips(rung) { 0 } else { @time_to_cross(i) }
    is_confirmed = @gaps[i].run is some(ticks) and ticks >= wait
    keeps = i < from and (is_held or not is_confirmed)
    enters = i >= from and is_confirmed and (rung.is_urgent or not is_held)
    if keeps or enters { to = i + 1 }
  }

  if to == from { return none }
  threshold = if to > from { @entry(to - 1) } else { @exit(to) }
  run = @gaps[if to > from { to - 1 } else { to }].run else panic("a change needs a run")
  reason: Reason = if @stay_left > 0 {
    :urgent(@scale.tick * @stay_left)
  } else if to > from {
    :rose
  } else {
    :fell
  }

  @level = to
  @stay_left = if to == 0 { @bottom_stay } else { @rungs[to - 1].stay }
  for i in 0..@rungs.size {
    if (i < from) != (i < to) { @cross(i) }
  }

  Change {
    from,
    to,
    at: @scale.time(@now),
    reading: reading.value,
    threshold: @scale.value(threshold),
    reason,
    run_began: @scale.time(@now - run),
  }
}

// Starts afresh at a level that was entered at this tick, if any.
pub fn Model.start_at(edit self, level: Int, entered: Int?) {
  stay = if level == 0 { @bottom_stay } else { @rungs[level - 1].stay }
  @level = level
  @stay_left = if entered is some(tick) { max(tick + stay - @now, 0) } else { 0 }
  @latest = entered
  @gaps = List.filled(@rungs.size, PlainGap {})
}

pub fn Model.gap(self, i: Int) -> Gap {
  Gap { exit: @scale.value(@exit(i)), entry: @scale.value(@entry(i)) }
}

pub fn Model.run(self, i: Int) -> Run? {
  ticks = try @gaps[i].run
  Run { began: @scale.time(@now - ticks), left: @scale.tick * max(@time_to_cross(i) - ticks, 0) }
}

// Tries both gaps at every step, to see whether a threshold could pass another or the entries meet.
pub fn keep_their_order(lower: PlainRung, upper: PlainRung, steps: Int) -> Bool {
  for a in 0..=steps {
    for b in 0..=steps {
      low_exit = lower.exit - lower.down * a
      low_entry = lower.entry + lower.up * a
      high_exit = upper.exit - upper.down * b
      high_entry = upper.entry + upper.up * b
      if low_entry >= high_entry or low_exit > high_exit { return false }
      if (low_entry > high_exit) != (lower.entry > upper.exit) { return false }
    }
  }

  true
}
