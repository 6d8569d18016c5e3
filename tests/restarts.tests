// A program that restarts carries on from the level that it had reached.
import hysteresis { Rung, Tracker }
import ./load { Load, busy, change_at, critical, levels_after, tracker_of }

const staying_critical = Rung { ..critical, min_stay: 10m }

test "a restart keeps an alarm and its stay" {
  var before = tracker_of([busy, staying_critical])
  expect change_at(edit before, 0, 95.0).to == :critical

  var tracker = Tracker.new(before.ladder)
  expect levels_after(edit tracker, [(10, 85.0), (599, 50.0), (600, 50.0)])
    == [:critical, :critical, :normal]
}
