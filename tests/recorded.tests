// Long noisy series, whose totals were recorded so that any change to their answers is noticed.
//
// Two of the ladders have an urgent level above one with a stay, and each runs twice. A `max_entry`
// of 90 is that level's own entry, so its gap can't widen, and the totals don't depend on how long
// its clock stops. With 94 they do. If only that run fails, look at how the urgent gap widens.
import hysteresis { Ladder, Rung, Tracker, Widening }
import random
import ./helpers {
  Load, critical, critical_up_to_98, elastic_busy, lopsided_busy, second, urgent_critical_for_60s,
}

// Each is a sum over all the changes in a series.
data Totals {
  changes: Int = 0,
  // The times of the changes.
  seconds: Int = 0,
  thresholds: F64 = 0.0,
  // The time from the start of each change's run until the change.
  waited: Duration = 0s,
  // The time that urgent changes cut from stays.
  cut: Duration = 0s,
}

// Passes in 20,000 readings. Most are a few seconds apart, but one in 30 follows a longer pause.
fn totals_of(
  ladder: Ladder<Load>,
  longest_pause: Duration,
  draw_reading: fn(edit random.Rng) -> F64,
) -> Totals {
  var tracker = Tracker.new(ladder), rng = random.new(1), totals = Totals {}, time = 0
  for _ in 0..20_000 {
    time += if rng.below(30) == 0 { rng.below(longest_pause.seconds()) } else { rng.below(12) }
    change = tracker.observe(second(time), draw_reading(edit rng)) else continue
    totals.changes += 1
    totals.seconds += time
    totals.thresholds += change.threshold
    totals.waited += change.at - change.run_began
    if change.reason is :urgent(cut) { totals.cut += cut }
  }

  totals
}

fn near_the_gaps(edit rng: random.Rng) -> F64 { F64(rng.between(48, 100)) }

// Without a trip point, even the largest reading has to wait for an entry time.
fn with_extremes(edit rng: random.Rng) -> F64 {
  if rng.below(20) == 0 { F64.max_value() } else { F64(rng.between(30, 150)) }
}

test "with no stays, entry times or exit times, a long noisy series gives the recorded totals" {
  widening = Widening { quick: 10s, reversals: 2, steps: 4, calm: 100s }
  ladder = Ladder.new(Load.normal, [lopsided_busy, critical_up_to_98], widening: widening)
  expect totals_of(ladder, 300s, near_the_gaps)
    == Totals { changes: 8_746, seconds: 895_234_564, thresholds: 650_923.0, waited: 0s, cut: 0s }
}

test "with stays but no entry or exit times, a long noisy series gives the recorded totals" {
  (max_entry, recorded) = each(
    (
      90.0,
      Totals {
        changes: 3_259,
        seconds: 1_256_982_950,
        thresholds: 255_062.0,
        waited: 133_720s,
        cut: 13_194s,
      },
    ),
    (
      94.0,
      Totals {
        changes: 3_235,
        seconds: 1_247_727_605,
        thresholds: 253_017.0,
        waited: 126_369s,
        cut: 12_149s,
      },
    ),
  )
  rungs = [Rung { ..elastic_busy, min_stay: 30s }, Rung { ..urgent_critical_for_60s, max_entry }]
  ladder = Ladder.new(Load.normal, rungs, bottom_stay: 10s)
  expect totals_of(ladder, 2000s, near_the_gaps) == recorded
}

test "with times but no trip points, a long noisy series gives the recorded totals" {
  (max_entry, recorded) = each(
    (
      90.0,
      Totals {
        changes: 1_582,
        seconds: 611_173_428,
        thresholds: 119_706.0,
        waited: 18_389s,
        cut: 1_685s,
      },
    ),
    (
      94.0,
      Totals {
        changes: 1_578,
        seconds: 609_078_163,
        thresholds: 119_429.0,
        waited: 18_346s,
        cut: 1_685s,
      },
    ),
  )
  rungs = [
    Rung { ..elastic_busy, entry_time: 12s, exit_time: 5s, min_stay: 30s },
    Rung { ..critical, entry_time: 20s, is_urgent: true, max_entry },
  ]
  ladder = Ladder.new(Load.normal, rungs, bottom_stay: 10s, longest_silence: 1m)
  expect totals_of(ladder, 2000s, with_extremes) == recorded
}
