import hysteresis { Change, Ladder, Reason, Rung, Tracker }
import ./helpers { Load, busy, change_at, critical, levels_after, second, tracker_of }

test "a change says where it went, when and why" {
  var tracker = tracker_of([busy, critical])
  expect tracker.observe(second(0), 10.0) is none
  expect tracker.observe(second(1), 75.0) == Change<Load> {
    from: :normal,
    to: :busy,
    at: second(1),
    reading: 75.0,
    threshold: 70.0,
    reason: :rose,
    run_began: second(1),
  }

  expect tracker.observe(second(2), 55.0) == Change<Load> {
    from: :busy,
    to: :normal,
    at: second(2),
    reading: 55.0,
    threshold: 60.0,
    reason: :fell,
    run_began: second(2),
  }
}

test "a gap holds the level on either side, up to its very ends" {
  var tracker = tracker_of([busy, critical])
  expect levels_after(edit tracker, [(0, 69.999), (1, 70.0), (2, 60.001), (3, 60.0), (4, 65.0)])
    == [:normal, :busy, :busy, :normal, :normal]
}

test "one change may pass several levels" {
  var tracker = tracker_of([busy, critical])
  up = change_at(edit tracker, 0, 95.0)
  expect (up.from, up.to, up.reason, up.threshold) == (:normal, :critical, :rose, 90.0)
  down = change_at(edit tracker, 1, 5.0)
  expect (down.from, down.to, down.reason, down.threshold) == (:critical, :normal, :fell, 60.0)
}

test "a jump stops at the gap that the reading is in" {
  var tracker = tracker_of([busy, critical])
  expect levels_after(edit tracker, [(0, 85.0), (1, 95.0), (2, 65.0)]) == [:busy, :critical, :busy]
}

test "a shared exit holds the upper level until both are left" {
  var tracker = tracker_of([busy, Rung { ..critical, exit: 60.0 }])
  expect levels_after(edit tracker, [(0, 95.0), (1, 65.0), (2, 60.0), (3, 75.0)])
    == [:critical, :critical, :normal, :busy]
}

test "a ladder of one level never changes" {
  var tracker = tracker_of([])
  expect tracker.observe(second(0), each(F64.max_value(), -F64.max_value())) is none
}

test "levels may be text" {
  var tracker = Tracker.new(Ladder<Text>.new("dry", [Rung { level: "wet", entry: 1.0, exit: 0.0 }]))
  expect tracker.observe(second(0), 1.0)?.to == "wet"
}

test "negated readings and thresholds follow a battery as it runs down and is charged" {
  var tracker = Tracker.new(Ladder<Text>.new("fine", [
    Rung { level: "low", entry: -20.0, exit: -25.0 },
    Rung { level: "empty", entry: -5.0, exit: -10.0 },
  ]))

  var changes = List<(Int, Text, Reason)>()
  for time, reading in [-21.0, -20.0, -5.0, -9.0, -10.0, -25.0] {
    if tracker.observe(second(time), reading) is some(change) {
      changes.push((time, change.to, change.reason))
    }
  }

  expect changes == [(1, "low", :rose), (2, "empty", :rose), (4, "low", :fell), (5, "fine", :fell)]
}
