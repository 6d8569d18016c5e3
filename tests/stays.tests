import hysteresis { Ladder, Reason, Rung, Tracker }
import ./helpers {
  Load, busy, busy_for_10m, busy_for_30s, change_at, critical, levels_after, second, tracker_of,
  urgent_critical_for_60s,
}

test "a stay holds the level in both directions, until exactly its end" {
  (reading, next) = each((10.0, Load.normal), (95.0, Load.critical))
  var tracker = tracker_of([busy_for_30s, critical])
  expect levels_after(edit tracker, [(0, 75.0), (29, reading)]) == [:busy, :busy]
  expect tracker.observe(second(30) - 1us, reading) is none
  expect levels_after(edit tracker, [(30, reading)]) == [next]
}

test "a reading that was held back isn't acted on later" {
  var tracker = tracker_of([busy_for_30s])
  expect levels_after(edit tracker, [(0, 75.0), (10, 5.0), (30, 65.0)]) == [:busy, :busy, :busy]
}

test "the bottom level's stay applies on a return, but not at the start" {
  var tracker = Tracker.new(Ladder.new(Load.normal, [busy], bottom_stay: 10s))
  expect levels_after(edit tracker, [(0, 5.0), (1, 75.0), (2, 5.0), (11, 75.0), (12, 75.0)])
    == [:normal, :busy, :normal, :normal, :busy]
}

test "stay_left counts down to zero" {
  var tracker = tracker_of([busy_for_30s])
  expect tracker.stay_left(second(0)) == 0s
  _ = change_at(edit tracker, 0, 75.0)
  expect [0, 12, 30, 99].map(time => tracker.stay_left(second(time))) == [30s, 18s, 0s, 0s]
}

test "an urgent level cuts a stay short, and says by how much" {
  var tracker = tracker_of([busy_for_30s, urgent_critical_for_60s])
  _ = change_at(edit tracker, 0, 75.0)
  change = change_at(edit tracker, 10, 95.0)
  expect (change.to, change.reason, change.threshold) == (:critical, :urgent(20s), 90.0)
}

test "what's left of a stay, and what's cut from it, are exact to the microsecond" {
  left = each(1us, 400ms, 1s - 1us, 1s + 1us, 30s - 1us, 30s)
  var tracker = tracker_of([busy_for_30s, urgent_critical_for_60s])
  began = second(7) + 123_456us
  _ = tracker.observe(began, 75.0)
  expect tracker.stay_left(began + 30s - left) == left
  expect tracker.observe(began + 30s - left, 95.0)?.reason == :urgent(left)
}

test "asked about a time before the stay began, stay_left still counts to its end" {
  var tracker = tracker_of([busy_for_30s])
  _ = change_at(edit tracker, 10, 75.0)
  expect tracker.stay_left(second(4)) == 36s
}

test "an urgent level that cuts nothing short just rose, and serves its own stay" {
  var tracker = tracker_of([busy_for_30s, urgent_critical_for_60s])
  expect change_at(edit tracker, 0, 95.0).reason == :rose
  expect levels_after(edit tracker, [(59, 5.0), (60, 5.0)]) == [:critical, :normal]
}

test "falling to an urgent level waits for the stay" {
  var tracker = tracker_of([Rung { ..busy, is_urgent: true }, Rung { ..critical, min_stay: 60s }])
  expect levels_after(edit tracker, [(0, 95.0), (59, 75.0), (60, 75.0)])
    == [:critical, :critical, :busy]
}

test "a jump during a stay stops at the highest urgent level" {
  rungs = [Rung { ..busy_for_30s, is_urgent: true }, critical]
  var tracker = Tracker.new(Ladder.new(Load.normal, rungs, bottom_stay: 10s))
  expect levels_after(edit tracker, [(0, 75.0), (30, 5.0), (31, 95.0), (60, 95.0), (61, 95.0)])
    == [:busy, :normal, :busy, :busy, :critical]
}

test "a jump during a stay isn't delayed by an urgent level if the higher one is urgent too" {
  rungs = [Rung { ..busy_for_30s, is_urgent: true }, urgent_critical_for_60s]
  var tracker = Tracker.new(Ladder.new(Load.normal, rungs, bottom_stay: 10s))
  expect levels_after(edit tracker, [(0, 75.0), (30, 5.0), (31, 95.0)])
    == [:busy, :normal, :critical]
}

// Passes in the same reading each second from 0s to 700s, and returns the changes.
fn steady_changes(edit tracker: Tracker<Load>, reading: F64) -> List<(Int, Load, Reason)> {
  var changes = List<(Int, Load, Reason)>()
  for time in 0..=700 {
    if tracker.observe(second(time), reading) is some(change) {
      changes.push((time, change.to, change.reason))
    }
  }

  changes
}

test "a level that's entered on the way up serves its whole stay, unless the higher one is urgent" {
  var direct = tracker_of([busy_for_10m, critical])
  expect steady_changes(edit direct, 150.0) == [(0, :critical, :rose)]

  var split = tracker_of([busy_for_10m, Rung { ..critical, entry_time: 1s }])
  expect steady_changes(edit split, 150.0) == [(0, :busy, :rose), (600, :critical, :rose)]

  var urgent = tracker_of([busy_for_10m, Rung { ..critical, entry_time: 1s, is_urgent: true }])
  expect steady_changes(edit urgent, 150.0) == [(0, :busy, :rose), (1, :critical, :urgent(599s))]
}

test "a level that's entered on the way up by its trip point serves its whole stay" {
  rungs = [
    Rung { ..busy_for_10m, entry_time: 1m, trip_point: 100.0 },
    Rung { ..critical, entry_time: 1m },
  ]
  var tracker = tracker_of(rungs)
  expect steady_changes(edit tracker, 105.0) == [(0, :busy, :rose), (600, :critical, :rose)]
}

test "a level that's entered on the way down serves its whole stay" {
  var tracker = tracker_of([Rung { ..busy_for_10m, exit_time: 1s }, critical])
  expect change_at(edit tracker, 0, 150.0).to == :critical
  expect steady_changes(edit tracker, 0.0) == [(0, :busy, :fell), (600, :normal, :fell)]
}

test "a stay that runs past the end of time never ends" {
  var tracker = tracker_of([Rung { ..busy, min_stay: Duration.from_ms(Int.max_value()) }])
  _ = change_at(edit tracker, 0, 75.0)
  expect tracker.observe(second(0) + Duration.from_ms(Int.max_value()), 5.0) is none
}
