// Compares the package with the plain version in plain.tests, on the inputs from draws.tests.
import hysteresis { Change, Ladder, Rung, Tracker, Widening }
import random
import ./draws { bad_reading, one_of, pause, random_model, random_reading, random_scale }
import ./plain { Model, PlainRung, Reading, Scale, keep_their_order }
import ./rare_cases { RareCase, Seen }

// Returns a new tracker on the ladder that a plain version has.
fn tracker_for(model: Model) -> Tracker<Int> {
  scale = model.scale
  steps = model.steps
  rungs = List.filled_by(model.rungs.size, i => {
    rung = model.rungs[i]
    Rung<Int> {
      level: i + 1,
      entry: scale.value(rung.entry),
      exit: scale.value(rung.exit),
      min_stay: scale.tick * rung.stay,
      is_urgent: rung.is_urgent,
      entry_time: scale.tick * rung.entry_time,
      exit_time: scale.tick * rung.exit_time,
      trip_point: rung.trip_point.map(units => scale.value(units)),
      max_entry: if rung.up > 0 { scale.value(rung.entry + rung.up * steps) } else { none },
      min_exit: if rung.down > 0 { scale.value(rung.exit - rung.down * steps) } else { none },
    }
  })

  widening = Widening {
    quick: scale.tick * model.quick,
    reversals: model.reversals,
    steps,
    calm: scale.tick * model.calm,
  }

  silence = model.longest_silence.map(ticks => scale.tick * ticks)
  Tracker.new(Ladder<Int>.new(0, rungs, scale.tick * model.bottom_stay, widening, silence))
}

// Runs a tracker beside the plain version, and returns the rare cases that came up.
fn compare(seed: u32) -> Set<RareCase> {
  var rng = random.new(seed)
  scale = random_scale(edit rng)
  var model = random_model(edit rng, scale)
  var tracker = tracker_for(model)
  var seen = Seen {}
  restarts = rng.below(2) == 0
  for _ in 0..300 {
    if restarts and rng.below(30) == 0 {
      entered = one_of(edit rng, [none, some(model.now), some(model.now - rng.below(10))])
      model.start_at(rng.below(model.rungs.size + 1), entered)
      tracker =
        Tracker.starting_at(tracker.ladder, model.level, entered.map(tick => scale.time(tick)))
      seen.note_start(model)
    }

    before_pause = model
    pause(edit model, edit rng)
    seen.note_pause(before_pause, model)
    while rng.below(5) == 0 {
      (bad_at, bad_value, error) = bad_reading(model, edit rng)
      expect tracker.observe(bad_at, bad_value) fails found and found == error
      seen.note_refusal(error)
    }

    at = scale.time(model.now)
    expect tracker.stay_left(at) == scale.tick * model.stay_left
    for i in 0..model.rungs.size { expect tracker.gap(i + 1, at) == model.gap(i) }
    for i in 0..model.rungs.size { expect tracker.run(i + 1, at) == model.run(i) }

    reading = random_reading(model, edit rng)
    before = model
    change = model.observe(reading)
    expect tracker.observe(at, reading.value) == change
    expect tracker.level() == model.level
    seen.note_reading(before, model, reading, change)
  }

  seen.cases
}

test "a tracker agrees with the plain version" (seed: u32) { _ = compare(seed) }

test "the comparison reaches each of the rare cases in several runs" {
  var runs = List<Set<RareCase>>()
  for seed in 0..200 { runs.push(compare(u32(seed))) }
  for rare in RareCase.all { expect runs.count(seen => seen.has(rare)) >= 3 }
}

// Tenths and hundredths aren't exact in an F64, so here a threshold may be off by a rounding, and
// the readings keep clear of that.
test "a tracker agrees with the plain version on decimal thresholds" (seed: u32) {
  var rng = random.new(seed)
  scale = Scale { ..random_scale(edit rng), zero: 30, unit: one_of(edit rng, [0.1, 0.01, 3.7]) }
  var model = random_model(edit rng, scale)
  var tracker = tracker_for(model)
  for _ in 0..300 {
    pause(edit model, edit rng)
    units = random_reading(model, edit rng).units
    nudge = one_of(edit rng, [-1, 1])
    reading = Reading { units, nudge, value: scale.value(units) + F64(nudge) * 1e-9 }

    found = tracker.observe(scale.time(model.now), reading.value)
    expected = model.observe(reading)
    if found is some(change) and expected is some(exact) {
      expect (change.threshold - exact.threshold).abs() <= 1e-12
      expect Change { ..change, threshold: exact.threshold } == exact
    } else {
      expect found == expected
    }
  }
}

test "two small rungs are accepted just when no widening could put them out of order" {
  var rungs = List<PlainRung>()
  for exit in 0..5 {
    for entry in exit + 1..=5 {
      for moves in 0..9 {
        rungs.push(PlainRung {
          exit,
          entry,
          down: moves / 3,
          up: moves % 3,
          stay: 0,
          is_urgent: false,
        })
      }
    }
  }

  var rng = random.new(1)
  var model = random_model(edit rng, random_scale(edit rng))
  model.steps = 1
  for lower in rungs {
    for upper in rungs {
      model.rungs = [lower, upper]
      expect (tracker_for(model) succeeds) == keep_their_order(lower, upper, 1)
    }
  }
}
