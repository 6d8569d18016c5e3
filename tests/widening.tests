import hysteresis { Gap, Ladder, Rung, Tracker, Widening }
import ./helpers {
  Load, bounce, busy, change_at, critical_up_to_98, declared_busy, gap_now, levels_after,
  lopsided_busy, lopsided_one_step, lopsided_widest, second, tracker_of,
}

// Its gaps widen and narrow sooner than by default.
fn brisk_tracker(rungs: [Rung<Load>] = [lopsided_busy, critical_up_to_98]) -> Tracker<Load> {
  widening = Widening { quick: 10s, reversals: 2, steps: 4, calm: 100s }
  Tracker.new(Ladder.new(Load.normal, rungs, widening: widening))
}

test "a gap widens by a step on the second quick reversal, and not before" {
  var tracker = brisk_tracker()
  bounce(edit tracker, [0, 1])
  expect gap_now(tracker, :busy) == declared_busy
  bounce(edit tracker, [2])
  expect gap_now(tracker, :busy) == lopsided_one_step
}

test "a widened gap holds readings that used to cross it" {
  var tracker = brisk_tracker()
  bounce(edit tracker, [0, 1, 2])
  expect levels_after(edit tracker, [(3, 59.0), (4, 58.0), (5, 70.5)]) == [:busy, :normal, :normal]

  // This widens the gap again, but is reported with the threshold that it passed.
  expect change_at(edit tracker, 6, 71.0).threshold == 71.0
  expect gap_now(tracker, :busy) == Gap { exit: 56.0, entry: 72.0 }
}

test "a reversal is quick up to exactly the declared time" {
  (times, gap) = each(([0, 10, 20], lopsided_one_step), ([0, 11, 22], declared_busy))
  var tracker = brisk_tracker()
  bounce(edit tracker, times)
  expect gap_now(tracker, :busy) == gap
}

test "short spikes add up, even with slow reversals between them" {
  var tracker = brisk_tracker()
  bounce(edit tracker, [0, 1, 30, 31])
  expect gap_now(tracker, :busy) == lopsided_one_step
}

test "widening stops at the limits" {
  var tracker = brisk_tracker()
  bounce(edit tracker, List.filled_by(each(9, 100), i => i))
  expect gap_now(tracker, :busy) == lopsided_widest
}

test "a generous limit makes a huge step" {
  var tracker = tracker_of([Rung { ..busy, max_entry: 1000.0 }])
  expect levels_after(edit tracker, [(0, 75.0), (1, 50.0), (2, 75.0), (3, 50.0), (4, 302.0)])
    == [:busy, :normal, :busy, :normal, :normal]
  change = change_at(edit tracker, 5, 302.5)
  expect (change.to, change.reason, change.threshold) == (:busy, :rose, 302.5)
}

test "only the gaps that were crossed widen, and only on the sides that have limits" {
  (high, gap) =
    each((75.0, Gap { exit: 80.0, entry: 90.0 }), (99.0, Gap { exit: 80.0, entry: 92.0 }))
  var tracker = brisk_tracker()
  bounce(edit tracker, [0, 1, 2], high)
  expect gap_now(tracker, :busy) == lopsided_one_step and gap_now(tracker, :critical) == gap
}

test "the bottom level has no gap, and nor has one that isn't on the ladder" {
  expect brisk_tracker([busy]).gap(each(Load.normal, Load.critical), second(0)) is none
}

test "a gap narrows by a step for each full period of calm, back to what was declared" {
  var tracker = brisk_tracker()
  bounce(edit tracker, [0, 1, 2, 3, 4])
  expect tracker.gap(:busy, second(104) - 1us) == Gap { exit: 56.0, entry: 72.0 }
  expect tracker.gap(:busy, second(104)) == lopsided_one_step
  expect tracker.gap(:busy, second(204) - 1us) == lopsided_one_step
  expect tracker.gap(:busy, second(each(204, 500_000_000_000))) == declared_busy
}

test "asked about a time before it widened, a gap is as its last crossing left it" {
  var tracker = brisk_tracker()
  bounce(edit tracker, [1000, 1001, 1002])
  expect tracker.gap(:busy, second(each(0, 1001))) == lopsided_one_step
}

test "a steady reading changes the level once the gap has narrowed past it" {
  var tracker = brisk_tracker()
  bounce(edit tracker, [0, 1, 2])
  expect levels_after(edit tracker, [(3, 59.0), (101, 59.0), (102, 59.0)])
    == [:busy, :busy, :normal]
}

test "a slow reversal doesn't disturb the calm, but a quick one starts it again" {
  (times, end) = each(([0, 1, 2, 50], 102), ([0, 1, 2, 50, 51], 151))
  var tracker = brisk_tracker()
  bounce(edit tracker, times)
  expect tracker.gap(:busy, second(end - 1)) == lopsided_one_step
  expect tracker.gap(:busy, second(end)) == declared_busy
}

test "calm forgets the reversals that were counted" {
  (times, gap) = each(([0, 1, 99, 100], lopsided_one_step), ([0, 1, 100, 101], declared_busy))
  var tracker = brisk_tracker()
  bounce(edit tracker, times)
  expect gap_now(tracker, :busy) == gap
}

test "a gap widens again from as far as it had narrowed" {
  var tracker = brisk_tracker()
  bounce(edit tracker, List.filled_by(100, i => i))
  bounce(edit tracker, [400, 401])
  expect gap_now(tracker, :busy) == lopsided_one_step
  bounce(edit tracker, [402])
  expect gap_now(tracker, :busy) == Gap { exit: 56.0, entry: 72.0 }
}

test "slow flicker widens a gap, and settings that would call it calm are refused" {
  (stay, flips_every, too_short, enough) = each(
    (10m, 10m, Widening { quick: 15m }, Widening { quick: 15m, calm: 30m }),
    (0s, 1m, Widening { calm: 1m }, Widening { calm: 1m + 1us }),
  )
  rungs = [Rung { ..lopsided_busy, min_stay: stay }]
  expect Ladder.new(Load.normal, rungs, stay, too_short) fails :bad_widening

  var tracker = Tracker.new(Ladder.new(Load.normal, rungs, stay, enough))
  bounce(edit tracker, List.filled_by(100, i => i * flips_every.seconds()))
  expect gap_now(tracker, :busy) == lopsided_widest
}
