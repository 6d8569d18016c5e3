// Compares the package with a plain version, which works in whole numbers and lives through every
// second, whether or not it has a reading.
import hysteresis { Change, Gap, Ladder, Reason, Rung, Tracker, Widening }
import random

// Each step moves the entry up by `up`, and the exit down by `down`.
data PlainRung { exit: Int, entry: Int, down: Int, up: Int, stay: Int, is_urgent: Bool }

data PlainGap { since_crossed: Int? = none, calm_for: Int = 0, reversals: Int = 0, step: Int = 0 }

data Model {
  rungs: List<PlainRung>,
  gaps: List<PlainGap>,
  bottom_stay: Int,
  quick: Int,
  reversals: Int,
  steps: Int,
  calm: Int,
  now: Int = 0,
  level: Int = 0,
  stay_left: Int = 0,
}

fn Model.entry(self, i: Int) -> Int { @rungs[i].entry + @rungs[i].up * @gaps[i].step }
fn Model.exit(self, i: Int) -> Int { @rungs[i].exit - @rungs[i].down * @gaps[i].step }

fn Model.tick(edit self) {
  @now += 1
  if @stay_left > 0 { @stay_left -= 1 }
  for edit gap in @gaps {
    gap.since_crossed = gap.since_crossed.map(seconds => seconds + 1)
    gap.calm_for += 1
    if gap.calm_for == @calm {
      gap.calm_for = 0
      gap.reversals = 0
      if gap.step > 0 { gap.step -= 1 }
    }
  }
}

fn Model.cross(edit self, i: Int) {
  edit gap = @gaps[i]
  if gap.since_crossed is some(seconds) and seconds <= @quick {
    gap.calm_for = 0
    gap.reversals = (gap.reversals + 1) % @reversals
    if gap.reversals == 0 { gap.step = min(gap.step + 1, @steps) }
  }

  gap.since_crossed = 0
}

fn Model.observe(edit self, reading: Int) -> Change<Int>? {
  from = @level
  var to = 0
  for i, rung in @rungs {
    is_held = @stay_left > 0
    keeps = i < from and (is_held or reading > @exit(i))
    enters = reading >= @entry(i) and (rung.is_urgent or not is_held)
    if keeps or enters { to = i + 1 }
  }

  if to == from { return none }
  threshold = if to > from { @entry(to - 1) } else { @exit(to) }
  reason: Reason = if @stay_left > 0 {
    :urgent(@stay_left * 1s)
  } else if to > from {
    :rose
  } else {
    :fell
  }

  for i in 0..@rungs.size {
    if (i < from) != (i < to) { @cross(i) }
  }

  @level = to
  @stay_left = if to == 0 { @bottom_stay } else { @rungs[to - 1].stay }
  Change {
    from,
    to,
    at: Moment.from_seconds(@now),
    reading: F64(reading),
    threshold: F64(threshold),
    reason,
  }
}

fn Model.tracker(self) -> Tracker<Int> {
  rungs = List.filled_by(@rungs.size, i => {
    plain = @rungs[i]
    Rung<Int> {
      level: i + 1,
      entry: F64(plain.entry),
      exit: F64(plain.exit),
      min_stay: plain.stay * 1s,
      is_urgent: plain.is_urgent,
      max_entry: if plain.up > 0 { F64(plain.entry + plain.up * @steps) } else { none },
      min_exit: if plain.down > 0 { F64(plain.exit - plain.down * @steps) } else { none },
    }
  })

  widening = Widening { quick: @quick * 1s, reversals: @reversals, steps: @steps, calm: @calm * 1s }
  Tracker.new(Ladder<Int>.new(0, rungs, @bottom_stay * 1s, widening))
}

// Entries are 20 apart, and no threshold moves by more than 6. The gaps are either all apart, or
// each overlaps the next.
fn random_model(edit rng: random.Rng) -> Model {
  width = if rng.below(2) == 0 { 4 } else { 24 }
  var rungs = List<PlainRung>()
  for i in 0..=rng.below(4) {
    rungs.push(PlainRung {
      exit: 20 * i + 30 - width,
      entry: 20 * i + 30,
      down: rng.below(3),
      up: rng.below(3),
      stay: rng.below(2) * rng.below(8),
      is_urgent: rng.below(3) == 0,
    })
  }

  Model {
    gaps: List.filled(rungs.size, PlainGap {}),
    rungs,
    bottom_stay: rng.below(4),
    quick: rng.below(10),
    reversals: 1 + rng.below(3),
    steps: 1 + rng.below(3),
    calm: 1 + rng.below(20),
  }
}

test "a tracker agrees with the plain version" (seed: u32) {
  var rng = random.new(seed)
  var model = random_model(edit rng)
  var tracker = model.tracker()
  for _ in 0..300 {
    pause = if rng.below(20) == 0 { rng.below(60) } else { rng.below(3) }
    for _ in 0..pause { model.tick() }

    at = Moment.from_seconds(model.now)
    expect tracker.stay_left(at) == model.stay_left * 1s
    for i in 0..model.rungs.size {
      expect tracker.gap(i + 1, at) == Gap { exit: F64(model.exit(i)), entry: F64(model.entry(i)) }
    }

    reading = rng.below(20 * model.rungs.size + 30) - 5
    expect tracker.observe(at, F64(reading)) == model.observe(reading)
    expect tracker.level() == model.level
  }
}
