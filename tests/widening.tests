import hysteresis { Gap, Ladder, Rung, Tracker, Widening }
import ./load { Load, busy, change_at, critical, levels_after }

const elastic_busy = Rung { ..busy, max_entry: 74.0, min_exit: 52.0 }
const elastic_critical = Rung { ..critical, max_entry: 98.0 }

const declared = Gap { exit: 60.0, entry: 70.0 }
const one_step = Gap { exit: 58.0, entry: 71.0 }
const widest = Gap { exit: 52.0, entry: 74.0 }

fn elastic_tracker(rungs: [Rung<Load>] = [elastic_busy, elastic_critical]) -> Tracker<Load> {
  widening = Widening { quick: 10s, reversals: 2, steps: 4 }
  Tracker.new(Ladder.new(Load.normal, rungs, widening: widening))
}

// Changes the level at each of these seconds, by a reading of `high` or of 0.
fn bounce(edit tracker: Tracker<Load>, times: [Int], high: F64 = 75.0) {
  for time in times {
    _ = change_at(edit tracker, time, if tracker.level() == :normal { high } else { 0.0 })
  }
}

test "a gap widens by a step on the second quick reversal, and not before" {
  var tracker = elastic_tracker()
  bounce(edit tracker, [0, 1])
  expect tracker.gap(:busy) == declared
  bounce(edit tracker, [2])
  expect tracker.gap(:busy) == one_step
}

test "a widened gap holds readings that used to cross it" {
  var tracker = elastic_tracker()
  bounce(edit tracker, [0, 1, 2])
  expect levels_after(edit tracker, [(3, 59.0), (4, 58.0), (5, 70.5)]) == [:busy, :normal, :normal]

  // This widens the gap again, but is reported with the threshold that it passed.
  expect change_at(edit tracker, 6, 71.0).threshold == 71.0
  expect tracker.gap(:busy) == Gap { exit: 56.0, entry: 72.0 }
}

test "a reversal is quick up to exactly the declared time" {
  (times, gap) = each(([0, 10, 20], one_step), ([0, 11, 22], declared))
  var tracker = elastic_tracker()
  bounce(edit tracker, times)
  expect tracker.gap(:busy) == gap
}

test "short spikes add up, even with slow reversals between them" {
  var tracker = elastic_tracker()
  bounce(edit tracker, [0, 1, 30, 31])
  expect tracker.gap(:busy) == one_step
}

test "widening stops at the limits" {
  var tracker = elastic_tracker()
  bounce(edit tracker, List.filled_by(each(9, 100), i => i))
  expect tracker.gap(:busy) == widest
}

test "only the gaps that were crossed widen, and only on the sides that have limits" {
  (high, gap) =
    each((75.0, Gap { exit: 80.0, entry: 90.0 }), (99.0, Gap { exit: 80.0, entry: 92.0 }))
  var tracker = elastic_tracker()
  bounce(edit tracker, [0, 1, 2], high)
  expect tracker.gap(:busy) == one_step and tracker.gap(:critical) == gap
}

test "the bottom level has no gap, and nor has one that isn't on the ladder" {
  expect elastic_tracker([busy]).gap(each(Load.normal, Load.critical)) is none
}
