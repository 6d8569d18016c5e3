import random
import ./tests/helpers { Load, busy, critical, ladder_of }

test "a ladder keeps what was declared" {
  ladder = ladder_of([busy, critical])
  expect ladder.bottom == :normal and ladder.rungs == [busy, critical]
}

test "a ladder may have only its bottom level" { expect ladder_of([]).rungs.is_empty() }

test "gaps may touch, overlap or share an exit" {
  expect ladder_of([busy, Rung { ..critical, exit: each(70.0, 65.0, 60.0) }]).rungs.size == 2
}

test "a level can't be declared twice" {
  again = Rung { ..critical, level: each(Load.normal, Load.busy) }
  expect ladder_of([busy, again]) fails :repeated_level(1)
}

test "thresholds have to be finite" {
  bad = each(0.0 / 0.0, F64.infinity(), -F64.infinity())
  expect ladder_of([Rung { ..busy, entry: bad }]) fails :not_finite(0)
  expect ladder_of([Rung { ..busy, exit: bad }]) fails :not_finite(0)
}

test "an exit has to be below its entry" {
  expect ladder_of([Rung { ..busy, exit: each(70.0, 71.0) }]) fails :exit_not_below_entry(0)
}

test "thresholds have to rise with the levels" {
  expect ladder_of([critical, busy]) fails :out_of_order(1)
  expect ladder_of([busy, Rung { ..critical, entry: 70.0, exit: 65.0 }]) fails :out_of_order(1)
  expect ladder_of([busy, Rung { ..critical, exit: 59.0 }]) fails :out_of_order(1)
}

test "a stay can't be negative" {
  expect ladder_of([busy, Rung { ..critical, min_stay: -1us }]) fails :negative_stay(1)
  expect Ladder.new(Load.normal, [busy], bottom_stay: -1us) fails :negative_bottom_stay
}

test "an entry time or an exit time can't be negative" {
  expect ladder_of([Rung { ..busy, entry_time: -1us }, critical]) fails :negative_time(0)
  expect ladder_of([busy, Rung { ..critical, exit_time: -1us }]) fails :negative_time(1)
}

test "a trip point has to be finite" {
  bad = each(0.0 / 0.0, F64.infinity(), -F64.infinity())
  expect ladder_of([busy, Rung { ..critical, trip_point: bad }]) fails :not_finite(1)
}

test "a trip point can't be below its entry" {
  low = Rung { ..critical, trip_point: each(89.0, F64(90.0).nextafter(0.0), 0.0) }
  expect ladder_of([busy, low]) fails :trip_point_below_entry(1)
}

test "a trip point can't be below its entry limit" {
  low = Rung { ..critical, max_entry: 94.0, trip_point: each(F64(94.0).nextafter(0.0), 90.0, 89.0) }
  expect ladder_of([busy, low]) fails :trip_point_below_limit(1)
}

test "a trip point may be at its entry limit, or at an entry that has none" {
  (trip_point, max_entry) = each((94.0, some(94.0)), (90.0, some(90.0)), (90.0, none))
  rung = Rung { ..critical, trip_point, max_entry }
  expect ladder_of([busy, rung]).rungs == [busy, rung]
}

test "trip points needn't be in order" {
  rungs = [Rung { ..busy, trip_point: each(120.0, 130.0) }, Rung { ..critical, trip_point: 120.0 }]
  expect ladder_of(rungs).rungs == rungs
}

test "limits have to be finite" {
  bad = each(0.0 / 0.0, F64.infinity(), -F64.infinity())
  expect ladder_of([Rung { ..busy, max_entry: bad }]) fails :not_finite(0)
  expect ladder_of([Rung { ..busy, min_exit: bad }]) fails :not_finite(0)
}

test "a limit can't be inside its gap" {
  expect ladder_of([Rung { ..busy, max_entry: 69.0 }]) fails :limit_inside_gap(0)
  expect ladder_of([Rung { ..busy, min_exit: 61.0 }]) fails :limit_inside_gap(0)
}

test "the limits of separate gaps may meet, but not pass" {
  wide_busy = Rung { ..busy, max_entry: 75.0 }
  expect ladder_of([wide_busy, Rung { ..critical, min_exit: 75.0 }]).rungs.size == 2
  expect ladder_of([wide_busy, Rung { ..critical, min_exit: 74.0 }]) fails :limits_cross(1)
}

test "overlapping gaps may widen while their entries and their exits stay in order" {
  long = Rung { ..critical, exit: 65.0, min_exit: 60.0 }
  expect ladder_of([Rung { ..busy, max_entry: 89.0 }, long]).rungs.size == 2
  expect ladder_of([Rung { ..busy, max_entry: 90.0 }, long]) fails :limits_cross(1)
  expect ladder_of([busy, Rung { ..long, min_exit: 59.0 }]) fails :limits_cross(1)
}

test "limits are checked against rungs that aren't neighbors" {
  rungs = [
    Rung { level: 1, entry: 10.0, exit: 0.0, max_entry: 15.0 },
    Rung { level: 2, entry: 20.0, exit: 5.0 },
    Rung { level: 3, entry: 30.0, exit: 12.0 },
  ]
  expect Ladder.new(0, rungs) fails :limits_cross(2)
}

test "widening needs a reversal, a step and some calm" {
  widening = each(
    Widening { reversals: 0 },
    Widening { steps: 0 },
    Widening { quick: -1us },
    Widening { calm: 0s },
  )
  expect Ladder.new(Load.normal, [busy], widening: widening) fails :bad_widening
}

test "calm has to be longer than quick, if only by a microsecond" {
  quick = each(0s, 1m, 15m)
  refused = Widening { quick, calm: quick - each(0s, 1us, 30s) }
  expect Ladder.new(Load.normal, [busy], widening: refused) fails :bad_widening

  accepted = Widening { quick, calm: quick + 1us }
  expect Ladder.new(Load.normal, [busy], widening: accepted).widening == accepted
}

test "a longest silence has to be above zero" {
  expect Ladder.new(Load.normal, [busy], longest_silence: each(0s, -1us)) fails :bad_silence
  expect Ladder.new(Load.normal, [busy], longest_silence: 1us).longest_silence == 1us
}

test "each error's message names its fault, and any rung that has it" {
  (error, message) = each(
    (LadderError.repeated_level(2), "rung 2 repeats a level that's lower on the ladder"),
    (LadderError.not_finite(2), "rung 2 has a number that isn't finite"),
    (LadderError.exit_not_below_entry(2), "rung 2 needs an exit that's below its entry"),
    (
      LadderError.out_of_order(2),
      "rung 2 needs a higher entry than the rungs below, and no lower an exit",
    ),
    (
      LadderError.limit_inside_gap(2),
      "rung 2 has a max_entry below its entry, or a min_exit above its exit",
    ),
    (
      LadderError.limits_cross(2),
      "the limits would let rung 2's thresholds cross those of a rung below",
    ),
    (LadderError.negative_stay(2), "rung 2 has a negative minimum stay"),
    (LadderError.negative_time(2), "rung 2 has a negative entry time or exit time"),
    (LadderError.trip_point_below_entry(2), "rung 2 has a trip point below its entry"),
    (
      LadderError.trip_point_below_limit(1),
      "rung 1 has a trip point below its entry limit, max_entry",
    ),
    (LadderError.negative_bottom_stay, "the bottom level has a negative minimum stay"),
    (
      LadderError.bad_widening,
      "widening needs reversals and steps above 0, and 0s <= quick < calm",
    ),
    (LadderError.bad_silence, "the longest silence has to be above 0s"),
  )
  expect "{error}" == message
}

test "each step is at least as wide as the last, whatever the rounding" (
  a: F64,
  b: F64,
  c: F64,
  d: F64,
  count: u8,
) {
  if not [a, b, c, d].all(x => x.is_finite()) { return }
  [lowest, exit, entry, highest] = [a, b, c, d].sorted_by(x => x) else panic("there are four")
  if exit == entry { return }

  rung = Rung { ..busy, entry, exit, max_entry: highest, min_exit: lowest }
  steps = Int(count) + 1
  for step in 0..steps {
    gap = rung.gap_after(step, steps)
    next = rung.gap_after(step + 1, steps)
    expect next.exit <= gap.exit and gap.entry <= next.entry
  }

  expect rung.gap_after(steps, steps) == Gap { exit: lowest, entry: highest }
}

// The proof of this stops at a million, and at 1,000 steps.
test "steps are equal at any scale, and however many there are" (seed: u32) {
  var rng = random.new(seed)
  scale = F64(10.0).powi(rng.between(-200, 200))
  steps = 1 + rng.below(10.pow(rng.below(19)))
  step = rng.below(steps + 1)

  rung = Rung {
    ..busy,
    exit: -0.1 * scale,
    entry: 0.3 * scale,
    min_exit: -0.8 * scale,
    max_entry: 0.9 * scale,
  }

  gap = rung.gap_after(step, steps)
  part = F64(step) / F64(steps)
  expect (gap.exit / scale - (-0.1 - 0.7 * part)).abs() <= 1e-14
  expect (gap.entry / scale - (0.3 + 0.6 * part)).abs() <= 1e-14
}

test "a limit that's too far away to subtract is reached in one step" {
  rung = Rung { ..busy, exit: -1.5e308, entry: -1e308, max_entry: 1e308 }
  expect rung.gap_after(1, 4) == Gap { exit: -1.5e308, entry: 1e308 }
}
