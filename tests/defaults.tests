// The defaults that README.md gives, as a caller who declares none of them meets them.
import hysteresis { Gap, Ladder, Rung, Tracker, Widening }
import ./helpers {
  Load, bounce, busy, critical, declared_busy, gap_now, levels_after, lopsided_busy,
  lopsided_one_step, second, tracker_of,
}

test "the defaults are the ones in the README's tables" {
  expect Widening {} == Widening { quick: 1m, reversals: 3, steps: 4, calm: 10m }
  expect Rung { level: 1, entry: 2.0, exit: 1.0 } == Rung {
    level: 1,
    entry: 2.0,
    exit: 1.0,
    min_stay: 0s,
    is_urgent: false,
    max_entry: none,
    min_exit: none,
    entry_time: 0s,
    exit_time: 0s,
    trip_point: none,
  }

  ladder = Ladder.new(Load.normal, [busy])
  expect ladder.bottom_stay == 0s and ladder.widening == Widening {}
  expect ladder.longest_silence is none
}

test "by default no level has a stay, and no threshold moves" {
  var tracker = tracker_of([busy])
  bounce(edit tracker, List.filled(50, 0))
  expect gap_now(tracker, :busy) == declared_busy
}

test "by default a level isn't urgent" {
  var tracker = tracker_of([Rung { ..busy, min_stay: 30s }, critical])
  expect levels_after(edit tracker, [(0, 75.0), (1, 95.0)]) == [:busy, :busy]
}

test "by default a reversal is quick for exactly a minute" {
  (late, gap) = each((0s, lopsided_one_step), (1us, declared_busy))
  var tracker = tracker_of([lopsided_busy])
  bounce(edit tracker, [0, 60, 120])
  expect tracker.observe(second(180) + late, 0.0) is not none
  expect gap_now(tracker, :busy) == gap
}

test "by default every third quick reversal is a step, and four steps reach the limits" {
  var tracker = tracker_of([lopsided_busy])

  // The first change isn't a reversal, so the one at second n is the nth.
  for time, step in [0, 0, 0, 1, 1, 1, 2, 2, 2, 3, 3, 3, 4, 4, 4, 4] {
    bounce(edit tracker, [time])
    expect gap_now(tracker, :busy) == Gap { exit: F64(60 - 2 * step), entry: F64(70 + step) }
  }
}

test "by default a step is taken back after exactly ten minutes of calm" {
  var tracker = tracker_of([lopsided_busy])
  bounce(edit tracker, [0, 1, 2, 3])
  expect tracker.gap(:busy, second(603) - 1us) == lopsided_one_step
  expect tracker.gap(:busy, second(603)) == declared_busy
}
