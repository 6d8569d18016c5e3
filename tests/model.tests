// Compares the package with a plain version, which works in whole units and lives through every
// tick, whether or not it has a reading. A Scale says what those are in real times and numbers.
import hysteresis { Change, Gap, Ladder, ReadingError, Reason, Run, Rung, Tracker, Widening }
import random

data Scale { start: Moment, tick: Duration, zero: Int, unit: F64 }

fn Scale.time(self, ticks: Int) -> Moment { @start + @tick * ticks }
fn Scale.value(self, units: Int) -> F64 { F64(units - @zero) * @unit }

// Each unit is a power of two, so that steps aren't rounded and the answers have to match exactly.
fn random_scale(edit rng: random.Rng) -> Scale {
  starts = [0s, 123_457us, -90s, -1_000_001us, 24h * 365 * 18_000, -24h * 365 * 18_000]
  Scale {
    start: Moment.epoch() + one_of(edit rng, starts),
    tick: one_of(edit rng, [1s, 1us, 1ms, 333_333us, 1_700_001us, 1h]),
    zero: one_of(edit rng, [0, 30, 1000, -(1 << 40)]),
    unit: F64(1.0).ldexp(one_of(edit rng, [0, -3, -7, -60, -1000, 900])),
  }
}

fn one_of<T: Copy>(edit rng: random.Rng, choices: [T]) -> T { choices[rng.below(choices.size)] }

// A whole number of units, or with a nudge of -1 or 1, a number just below or above that.
data Reading { units: Int, nudge: Int, value: F64 }

fn Reading.reaches(self, entry: Int) -> Bool { (@units, @nudge) >= (entry, 0) }
fn Reading.is_above(self, exit: Int) -> Bool { (@units, @nudge) > (exit, 0) }

// Each step moves the entry up by `up`, and the exit down by `down`.
data PlainRung {
  exit: Int,
  entry: Int,
  down: Int,
  up: Int,
  stay: Int,
  is_urgent: Bool,
  entry_time: Int = 0,
  exit_time: Int = 0,
  trip_point: Int? = none,
}

fn Reading.trips(self, rung: PlainRung) -> Bool {
  rung.trip_point is some(point) and @reaches(point)
}

data PlainGap {
  stopped_for: Int = 0,
  since_crossed: Int? = none,
  calm_for: Int = 0,
  reversals: Int = 0,
  step: Int = 0,
  // How many ticks ago its run began.
  run: Int? = none,
}

data Model {
  scale: Scale,
  rungs: List<PlainRung>,
  gaps: List<PlainGap>,
  bottom_stay: Int,
  quick: Int,
  reversals: Int,
  steps: Int,
  calm: Int,
  longest_silence: Int?,
  now: Int = 0,
  latest: Int? = none,
  level: Int = 0,
  stay_left: Int = 0,
}

fn Model.entry(self, i: Int) -> Int { @rungs[i].entry + @rungs[i].up * @gaps[i].step }
fn Model.exit(self, i: Int) -> Int { @rungs[i].exit - @rungs[i].down * @gaps[i].step }

fn Model.time_to_cross(self, i: Int) -> Int {
  if i < @level { @rungs[i].exit_time } else { @rungs[i].entry_time }
}

fn Model.tick(edit self) {
  @now += 1
  if @stay_left > 0 { @stay_left -= 1 }
  is_silent = @latest is some(latest) and @longest_silence is some(ticks) and @now > latest + ticks
  for edit gap in @gaps {
    gap.run = if is_silent { none } else { gap.run.map(ticks => ticks + 1) }
    if gap.stopped_for > 0 {
      gap.stopped_for -= 1
      continue
    }

    gap.since_crossed = gap.since_crossed.map(ticks => ticks + 1)
    gap.calm_for += 1
    if gap.calm_for == @calm {
      gap.calm_for = 0
      gap.reversals = 0
      if gap.step > 0 { gap.step -= 1 }
    }
  }
}

fn Model.cross(edit self, i: Int) {
  var stop = @stay_left
  if i >= @level { stop = max(stop, @rungs[i].entry_time) }
  for j in i..@level { stop = max(stop, @rungs[j].exit_time) }
  if i >= @level and @rungs[i].is_urgent { stop = @rungs[i].entry_time }

  edit gap = @gaps[i]
  if gap.since_crossed is some(ticks) and ticks <= @quick {
    gap.calm_for = 0
    gap.reversals = (gap.reversals + 1) % @reversals
    if gap.reversals == 0 { gap.step = min(gap.step + 1, @steps) }
  }

  gap.run = none
  gap.since_crossed = 0
  gap.stopped_for = stop
}

fn Model.observe(edit self, reading: Reading) -> Change<Int>? {
  @latest = @now
  from = @level
  for i in 0..@rungs.size {
    is_across = if i < from { not reading.is_above(@exit(i)) } else { reading.reaches(@entry(i)) }
    @gaps[i].run = if is_across { some(@gaps[i].run else 0) } else { none }
  }

  var to = 0
  for i, rung in @rungs {
    is_held = @stay_left > 0
    wait = if i >= from and reading.trips(rung) { 0 } else { @time_to_cross(i) }
    is_confirmed = @gaps[i].run is some(ticks) and ticks >= wait
    keeps = i < from and (is_held or not is_confirmed)
    enters = i >= from and is_confirmed and (rung.is_urgent or not is_held)
    if keeps or enters { to = i + 1 }
  }

  if to == from { return none }
  threshold = if to > from { @entry(to - 1) } else { @exit(to) }
  run = @gaps[if to > from { to - 1 } else { to }].run else panic("a change needs a run")
  reason: Reason = if @stay_left > 0 {
    :urgent(@scale.tick * @stay_left)
  } else if to > from {
    :rose
  } else {
    :fell
  }

  @level = to
  @stay_left = if to == 0 { @bottom_stay } else { @rungs[to - 1].stay }
  for i in 0..@rungs.size {
    if (i < from) != (i < to) { @cross(i) }
  }

  Change {
    from,
    to,
    at: @scale.time(@now),
    reading: reading.value,
    threshold: @scale.value(threshold),
    reason,
    run_began: @scale.time(@now - run),
  }
}

// Starts afresh at a level that was entered at this tick, if any.
fn Model.start_at(edit self, level: Int, entered: Int?) {
  stay = if level == 0 { @bottom_stay } else { @rungs[level - 1].stay }
  @level = level
  @stay_left = if entered is some(tick) { max(tick + stay - @now, 0) } else { 0 }
  @latest = entered
  @gaps = List.filled(@rungs.size, PlainGap {})
}

fn Model.tracker(self) -> Tracker<Int> {
  rungs = List.filled_by(@rungs.size, i => {
    plain = @rungs[i]
    Rung<Int> {
      level: i + 1,
      entry: @scale.value(plain.entry),
      exit: @scale.value(plain.exit),
      min_stay: @scale.tick * plain.stay,
      is_urgent: plain.is_urgent,
      entry_time: @scale.tick * plain.entry_time,
      exit_time: @scale.tick * plain.exit_time,
      trip_point: plain.trip_point.map(units => @scale.value(units)),
      max_entry: if plain.up > 0 { @scale.value(plain.entry + plain.up * @steps) } else { none },
      min_exit: if plain.down > 0 { @scale.value(plain.exit - plain.down * @steps) } else { none },
    }
  })

  widening = Widening {
    quick: @scale.tick * @quick,
    reversals: @reversals,
    steps: @steps,
    calm: @scale.tick * @calm,
  }

  silence = @longest_silence.map(ticks => @scale.tick * ticks)
  Tracker.new(Ladder<Int>.new(0, rungs, @scale.tick * @bottom_stay, widening, silence))
}

fn random_rung(edit rng: random.Rng, exit: Int, entry: Int) -> PlainRung {
  PlainRung {
    exit,
    entry,
    down: rng.below(3),
    up: rng.below(3),
    stay: rng.below(2) * rng.below(8),
    is_urgent: rng.below(3) == 0,
  }
}

// Entries are 20 apart, and no threshold moves by more than 6. The gaps are either all apart, or
// each overlaps the next.
fn roomy_rungs(edit rng: random.Rng) -> List<PlainRung> {
  width = if rng.below(2) == 0 { 4 } else { 24 }
  var rungs = List<PlainRung>()
  for i in 0..=rng.below(4) {
    rungs.push(random_rung(edit rng, 20 * i + 30 - width, 20 * i + 30))
  }

  rungs
}

// Each gap shares an exit with the one below, touches it, or lies anywhere close to it.
fn crowded_rungs(edit rng: random.Rng, steps: Int) -> List<PlainRung> {
  var rungs: List<PlainRung> = [random_rung(edit rng, 26, 27 + rng.below(4))]
  for _ in 0..30 {
    lower = rungs[rungs.size - 1]
    exit = one_of(edit rng, [lower.exit, lower.entry, rng.between(lower.exit, lower.entry + 8)])
    rung = random_rung(edit rng, exit, max(exit, lower.entry) + 1 + rng.below(8))
    if rungs.size < 5 and rungs.all(below => keep_their_order(below, rung, steps)) {
      rungs.push(rung)
    }
  }

  rungs
}

// Tries both gaps at every step, to see whether a threshold could pass another or the entries meet.
fn keep_their_order(lower: PlainRung, upper: PlainRung, steps: Int) -> Bool {
  for a in 0..=steps {
    for b in 0..=steps {
      low_exit = lower.exit - lower.down * a
      low_entry = lower.entry + lower.up * a
      high_exit = upper.exit - upper.down * b
      high_entry = upper.entry + upper.up * b
      if low_entry >= high_entry or low_exit > high_exit { return false }
      if (low_entry > high_exit) != (lower.entry > upper.exit) { return false }
    }
  }

  true
}

fn random_model(edit rng: random.Rng, scale: Scale) -> Model {
  steps = 1 + rng.below(3)
  var rungs = if rng.below(2) == 0 { roomy_rungs(edit rng) } else { crowded_rungs(edit rng, steps) }

  // Half of the ladders have no entry or exit times.
  if rng.below(2) == 0 {
    for edit rung in rungs {
      rung.entry_time = rng.below(2) * rng.below(6)
      rung.exit_time = rng.below(2) * rng.below(6)
    }
  }

  // Half have no trip points. One may lie at its entry limit, or above the next level's.
  if rng.below(2) == 0 {
    for edit rung in rungs {
      if rng.below(4) > 0 {
        rung.trip_point = rung.entry + rung.up * steps + rng.below(one_of(edit rng, [4, 40]))
      }
    }
  }

  quick = rng.below(10)
  Model {
    scale,
    gaps: List.filled(rungs.size, PlainGap {}),
    rungs,
    bottom_stay: rng.below(4),
    quick,
    reversals: 1 + rng.below(3),
    steps,
    calm: quick + 1 + rng.below(20),
    longest_silence: if rng.below(2) == 0 { some(1 + rng.below(4)) } else { none },
  }
}

// At least half of the readings are at a threshold as it stands or a trip point, or at one of the
// two closest F64s.
fn Model.random_reading(self, edit rng: random.Rng) -> Reading {
  i = rng.below(@rungs.size)
  anywhere = rng.between(@rungs[0].exit - 15, @rungs[@rungs.size - 1].entry + 15)
  units = one_of(edit rng, [anywhere, @rungs[i].trip_point else anywhere, @entry(i), @exit(i)])
  nudge = one_of(edit rng, [-1, 0, 0, 1])
  exact = @scale.value(units)
  value = if nudge == 0 { exact } else { exact.nextafter(F64(nudge) * F64.infinity()) }
  Reading { units, nudge, value }
}

fn Model.pause(edit self, edit rng: random.Rng) {
  ticks = if rng.below(20) == 0 { rng.below(60) } else { rng.below(3) }
  for _ in 0..ticks { @tick() }
}

fn Model.gap(self, i: Int) -> Gap {
  Gap { exit: @scale.value(@exit(i)), entry: @scale.value(@entry(i)) }
}

fn Model.run(self, i: Int) -> Run? {
  ticks = try @gaps[i].run
  Run { began: @scale.time(@now - ticks), left: @scale.tick * max(@time_to_cross(i) - ticks, 0) }
}

fn Model.has_run(self) -> Bool { @gaps.any(gap => gap.run is not none) }

// Returns a reading that has to be refused, and why. The model is never told of it.
fn Model.bad_reading(self, edit rng: random.Rng) -> (Moment, F64, ReadingError) {
  if @latest is some(ticks) and rng.below(2) == 0 {
    latest = @scale.time(ticks)
    early_by = one_of(edit rng, [1us, @scale.tick, @scale.tick * 100])
    return (latest - early_by, @random_reading(edit rng).value, :earlier_than(latest))
  }

  // Its time has to be forgotten, even if that's far in the future.
  at = @scale.time(@now + one_of(edit rng, [-100, 0, 1, 100_000]))
  (at, one_of(edit rng, [0.0 / 0.0, F64.infinity(), -F64.infinity()]), :not_finite)
}

// Runs a tracker beside the plain version, and returns the rare cases that came up.
fn compare(seed: u32) -> Set<RareCase> {
  var rng = random.new(seed)
  scale = random_scale(edit rng)
  var model = random_model(edit rng, scale)
  var tracker = model.tracker()
  var seen = Set<RareCase>()
  restarts = rng.below(2) == 0
  for _ in 0..300 {
    if restarts and rng.below(30) == 0 {
      entered = one_of(edit rng, [none, some(model.now), some(model.now - rng.below(10))])
      model.start_at(rng.below(model.rungs.size + 1), entered)
      tracker =
        Tracker.starting_at(tracker.ladder, model.level, entered.map(tick => scale.time(tick)))
      if model.stay_left > 0 { seen.add(:started_during_a_stay) }
    }

    had_run = model.has_run()
    model.pause(edit rng)
    if had_run and not model.has_run() { seen.add(:ended_by_silence) }
    while rng.below(5) == 0 {
      (bad_at, bad_value, error) = model.bad_reading(edit rng)
      expect tracker.observe(bad_at, bad_value) fails found and found == error
      seen.add(if error is :not_finite { :not_finite } else { :too_early })
    }

    at = scale.time(model.now)
    expect tracker.stay_left(at) == scale.tick * model.stay_left
    for i in 0..model.rungs.size { expect tracker.gap(i + 1, at) == model.gap(i) }
    for i in 0..model.rungs.size { expect tracker.run(i + 1, at) == model.run(i) }

    reading = model.random_reading(edit rng)
    before = model
    change = model.observe(reading)
    expect tracker.observe(at, reading.value) == change
    expect tracker.level() == model.level
    before.note_trips(model, reading, edit seen)
    if change is some(made) {
      model.note_rare_cases(made, reading, edit seen)
      before.note_stopped_clocks(made, edit seen)
      before.note_waiting_runs(model, made, edit seen)
    }
  }

  seen
}

type RareCase =
  | not_finite
  | too_early
  | started_during_a_stay
  | cut_under_a_second
  | fell_at_shared_exit
  | moved_where_gaps_touch
  | moved_where_widened_gaps_meet
  | crossed_while_stopped
  | left_stopped
  | rose_past_a_waiting_entry
  | rose_short_of_a_waiting_entry
  | fell_short_of_a_confirmed_exit
  | urgent_after_waiting
  | ended_by_silence
  | stopped_for_an_entry_time
  | stopped_for_less_than_the_stay
  | stopped_for_a_higher_exit_time
  | tripped_partway_through_a_run
  | trip_cut_a_stay
  | trip_held_by_a_stay
  | tripped_at_a_widened_entry
  | tripped_past_a_higher_trip_point

fn Model.note_rare_cases(self, change: Change<Int>, reading: Reading, edit seen: Set<RareCase>) {
  if change.reason is :urgent(cut) and cut < 1s { seen.add(:cut_under_a_second) }
  for i in 1..@rungs.size {
    if reading.units != @exit(i) or reading.nudge != 0 { continue }
    if @exit(i) == @exit(i - 1) and change.from > i { seen.add(:fell_at_shared_exit) }
    if @exit(i) == @entry(i - 1) {
      were_apart = @rungs[i].exit > @rungs[i - 1].entry
      seen.add(if were_apart { :moved_where_widened_gaps_meet } else { :moved_where_gaps_touch })
    }
  }
}

// Looks at the clocks as a change found them.
fn Model.note_stopped_clocks(self, change: Change<Int>, edit seen: Set<RareCase>) {
  for i, gap in @gaps {
    if gap.stopped_for == 0 { continue }
    is_crossed = (i < change.from) != (i < change.to)
    seen.add(if is_crossed { :crossed_while_stopped } else { :left_stopped })
  }
}

// Looks at the runs as a change found them, and as it left them in `after`.
fn Model.note_waiting_runs(self, after: Model, change: Change<Int>, edit seen: Set<RareCase>) {
  if change.reason is :urgent(_) and @rungs[change.to - 1].entry_time > 0 {
    seen.add(:urgent_after_waiting)
  }

  for i, gap in @gaps {
    is_waiting = (gap.run else 0) < @time_to_cross(i)
    if change.from <= i < change.to and is_waiting { seen.add(:rose_past_a_waiting_entry) }
    stop = after.gaps[i].stopped_for
    if change.to <= i < change.from and stop > after.stay_left {
      seen.add(:stopped_for_an_entry_time)
    }

    if change.to <= i < change.from and 0 < stop < after.stay_left {
      seen.add(:stopped_for_less_than_the_stay)
    }

    if change.from <= i < change.to and stop > max(after.stay_left, @rungs[i].exit_time) {
      seen.add(:stopped_for_a_higher_exit_time)
    }

    if after.gaps[i].run is none { continue }
    if change.reason is :rose { seen.add(:rose_short_of_a_waiting_entry) }
    if change.reason is :fell and not is_waiting { seen.add(:fell_short_of_a_confirmed_exit) }
  }
}

// Looks at each waiting entry whose trip point a reading reached, and at what came of it in
// `after`.
fn Model.note_trips(self, after: Model, reading: Reading, edit seen: Set<RareCase>) {
  for i in @level..@rungs.size {
    served = @gaps[i].run else 0
    if not reading.trips(@rungs[i]) or served >= @rungs[i].entry_time { continue }
    if after.gaps[i].run is not none { seen.add(:trip_held_by_a_stay) }
    if after.level != i + 1 { continue }
    if @entry(i) > @rungs[i].entry and @rungs[i].trip_point == @entry(i) {
      seen.add(:tripped_at_a_widened_entry)
    }

    if served > 0 { seen.add(:tripped_partway_through_a_run) }
    if @stay_left > 0 { seen.add(:trip_cut_a_stay) }
    if @rungs[@level..i].any(rung => rung.trip_point is not none and not reading.trips(rung)) {
      seen.add(:tripped_past_a_higher_trip_point)
    }
  }
}

test "a tracker agrees with the plain version" (seed: u32) { _ = compare(seed) }

test "the comparison reaches each of the rare cases in several runs" {
  var runs = List<Set<RareCase>>()
  for seed in 0..200 { runs.push(compare(u32(seed))) }
  for rare in RareCase.all { expect runs.count(seen => seen.has(rare)) >= 3 }
}

// Tenths and hundredths aren't exact in an F64, so here a threshold may be off by a rounding, and
// the readings keep clear of that.
test "a tracker agrees with the plain version on decimal thresholds" (seed: u32) {
  var rng = random.new(seed)
  scale = Scale { ..random_scale(edit rng), zero: 30, unit: one_of(edit rng, [0.1, 0.01, 3.7]) }
  var model = random_model(edit rng, scale)
  var tracker = model.tracker()
  for _ in 0..300 {
    model.pause(edit rng)
    units = model.random_reading(edit rng).units
    nudge = one_of(edit rng, [-1, 1])
    reading = Reading { units, nudge, value: scale.value(units) + F64(nudge) * 1e-9 }

    found = tracker.observe(scale.time(model.now), reading.value)
    expected = model.observe(reading)
    if found is some(change) and expected is some(plain) {
      expect (change.threshold - plain.threshold).abs() <= 1e-12
      expect Change { ..change, threshold: plain.threshold } == plain
    } else {
      expect found == expected
    }
  }
}

test "two small rungs are accepted just when no widening could put them out of order" {
  var rungs = List<PlainRung>()
  for exit in 0..5 {
    for entry in exit + 1..=5 {
      for moves in 0..9 {
        rungs.push(PlainRung {
          exit,
          entry,
          down: moves / 3,
          up: moves % 3,
          stay: 0,
          is_urgent: false,
        })
      }
    }
  }

  var rng = random.new(1)
  var model = random_model(edit rng, random_scale(edit rng))
  model.steps = 1
  for lower in rungs {
    for upper in rungs {
      model.rungs = [lower, upper]
      expect (model.tracker() succeeds) == keep_their_order(lower, upper, 1)
    }
  }
}
