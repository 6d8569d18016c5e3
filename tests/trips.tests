// A reading at or above a level's trip point doesn't wait for its entry time.
import hysteresis { Change, Gap, Ladder, Run, Rung, Tracker, Widening }
import ./helpers {
  Load, bounce, busy, busy_after_60s, busy_for_30s, change_at, gap_now, levels_after, second,
  tracker_of, tripping_at_120, urgent_tripping_at_100,
}

test "a reading at the trip point doesn't wait, and is reported like any other rise" {
  var tracker = tracker_of([busy_after_60s, tripping_at_120])
  below = each(119.0, F64(120.0).nextafter(0.0))
  expect levels_after(edit tracker, [(0, 95.0), (5, below)]) == [:normal, :normal]
  expect tracker.observe(second(10), 120.0) == Change<Load> {
    from: :normal,
    to: :critical,
    at: second(10),
    reading: 120.0,
    threshold: 90.0,
    reason: :rose,
    run_began: second(0),
  }
}

test "the first reading of a run can trip a level" {
  var tracker = tracker_of([busy_after_60s, tripping_at_120])
  change = change_at(edit tracker, 7, 150.0)
  expect (change.to, change.run_began) == (:critical, second(7))
}

test "a trip point doesn't shorten a higher level's entry time" {
  var tracker = tracker_of([Rung { ..busy, entry_time: 30s, trip_point: 100.0 }, tripping_at_120])
  change = change_at(edit tracker, 0, 105.0)
  expect (change.to, change.threshold) == (:busy, 70.0)
  expect tracker.run(:critical, second(0)) == Run { began: second(0), left: 60s }
  expect change_at(edit tracker, 60, 105.0).to == :critical
}

test "tripping an urgent level cuts a stay short" {
  var tracker = tracker_of([busy_for_30s, Rung { ..tripping_at_120, is_urgent: true }])
  expect change_at(edit tracker, 0, 75.0).to == :busy
  change = change_at(edit tracker, 10, 125.0)
  expect (change.to, change.reason, change.run_began) == (:critical, :urgent(20s), second(10))
}

test "a stay holds back a trip of a level that isn't urgent, and the trip isn't remembered" {
  var tracker = tracker_of([busy_for_30s, tripping_at_120])
  expect levels_after(edit tracker, [(0, 75.0), (10, 125.0)]) == [:busy, :busy]
  expect tracker.run(:critical, second(10)) == Run { began: second(10), left: 60s }
  expect tracker.observe(second(30), 119.0) is none
  (time, reading) = each((30, 120.0), (70, 95.0))
  change = change_at(edit tracker, time, reading)
  expect (change.to, change.reason, change.run_began) == (:critical, :rose, second(10))
}

test "a trip after a silence begins a run of its own" {
  rungs = [busy_after_60s, tripping_at_120]
  var tracker = Tracker.new(Ladder.new(Load.normal, rungs, longest_silence: 20s))
  expect tracker.observe(second(0), 95.0) is none
  change = change_at(edit tracker, 50, 130.0)
  expect (change.from, change.to, change.run_began) == (:normal, :critical, second(50))
}

test "a level that was tripped is left as usual, and its next entry waits" {
  var tracker = tracker_of([busy, Rung { ..tripping_at_120, exit_time: 20s }])
  expect levels_after(edit tracker, [(0, 130.0), (5, 75.0), (25, 75.0), (30, 95.0), (89, 95.0)])
    == [:critical, :critical, :busy, :busy, :busy]
  change = change_at(edit tracker, 90, 95.0)
  expect (change.to, change.run_began) == (:critical, second(30))
}

test "a trip point at the entry leaves nothing to wait for" {
  var tracker = tracker_of([busy, Rung { ..tripping_at_120, trip_point: 90.0 }])
  expect change_at(edit tracker, 0, 90.0).to == :critical
}

test "a trip passes a lower level whose own trip point is higher" {
  var tracker = tracker_of([Rung { ..busy_after_60s, trip_point: 130.0 }, tripping_at_120])
  expect change_at(edit tracker, 0, each(120.0, 130.0)).to == :critical
}

test "a refused reading trips nothing" {
  var tracker = tracker_of([tripping_at_120])
  expect tracker.observe(second(5), 95.0) is none
  expect tracker.observe(second(6), F64.infinity()) fails :not_finite
  expect tracker.observe(second(4), 150.0) fails :earlier_than(_)
  expect levels_after(edit tracker, [(7, 95.0)]) == [:normal]
}

test "a ladder whose entry could widen past its trip point is refused" {
  expect tracker_of([
    busy,
    Rung { ..urgent_tripping_at_100, max_entry: 130.0 },
  ]) fails :trip_point_below_limit(1)
}

test "a trip point at the entry limit holds when the gap is at its widest" {
  var tracker = tracker_of([busy, Rung { ..urgent_tripping_at_100, max_entry: 100.0 }])
  bounce(edit tracker, List.filled_by(14, time => time), high: 150.0)
  change = change_at(edit tracker, 14, each(105.0, 100.0))
  expect (change.from, change.to, change.reason, change.threshold)
    == (:normal, :critical, :rose, 100.0)
}

// A trip and a fall at 0s have widened the entry to 94, which is halfway to the trip point. The
// gap's clock stops for the 60s of the entry time.
fn half_widened_tracker() -> Tracker<Load> {
  rung = Rung { ..tripping_at_120, trip_point: 98.0, max_entry: 98.0 }
  widening = Widening { reversals: 1, steps: 2 }
  var tracker = Tracker.new(Ladder.new(Load.normal, [rung], widening: widening))
  bounce(edit tracker, [0, 0], 98.0)
  expect gap_now(tracker, :critical) == Gap { exit: 80.0, entry: 94.0 }
  tracker
}

test "widening doesn't move a trip point, and a trip is reported with the widened entry" {
  var tracker = half_widened_tracker()
  expect tracker.observe(second(5), each(92.0, 93.0, F64(94.0).nextafter(0.0))) is none
  expect tracker.run(:critical, second(5)) is none
  expect tracker.observe(second(10), each(94.0, F64(98.0).nextafter(0.0))) is none
  change = change_at(edit tracker, 15, 98.0)
  expect (change.to, change.threshold, change.run_began) == (:critical, 94.0, second(10))
}

test "a trip counts toward widening like any other crossing" {
  var tracker = half_widened_tracker()
  (time, entry) = each((1, 98.0), (120, 98.0), (121, 94.0))
  expect change_at(edit tracker, time, 150.0).to == :critical
  expect gap_now(tracker, :critical) == Gap { exit: 80.0, entry }
}
