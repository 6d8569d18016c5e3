// A program that restarts carries on from the level that it had reached.
import hysteresis { Change, Gap, Ladder, Run, Rung, StartError, Tracker, Widening }
import ./helpers {
  Load, busy, change_at, critical, critical_for_10m, ladder_of, levels_after, second, tracker_of,
}

test "a restart keeps an alarm and its stay" {
  var before = tracker_of([busy, critical_for_10m])
  expect change_at(edit before, 0, 95.0).to == :critical

  var tracker = Tracker.starting_at(before.ladder, before.level(), before.changed_at)
  expect levels_after(edit tracker, [(10, 85.0), (599, 50.0), (600, 50.0)])
    == [:critical, :critical, :normal]
}

test "a start with a time counts the stay from then, and refuses an earlier reading" {
  var tracker = Tracker.starting_at(ladder_of([busy, critical_for_10m]), :critical, second(0))
  expect tracker.observe(second(0) - each(1s, 1us), 85.0) fails :earlier_than(time)
    and time == second(0)
  expect tracker.stay_left(second(10)) == 590s
  expect levels_after(edit tracker, [(10, 85.0), (599, 50.0)]) == [:critical, :critical]
  expect tracker.observe(second(600), 50.0) == Change<Load> {
    from: :critical,
    to: :normal,
    at: second(600),
    reading: 50.0,
    threshold: 60.0,
    reason: :fell,
    run_began: second(599),
  }
}

test "a start without a time has no stay, is no crossing and begins no run" {
  rungs = [busy, Rung { ..critical_for_10m, exit_time: 20s, max_entry: 94.0 }]
  ladder = Ladder.new(Load.normal, rungs, widening: Widening { reversals: 1 })
  var tracker = Tracker.starting_at(ladder, :critical)
  expect tracker.run(each(Load.busy, Load.critical), second(10)) is none
  expect tracker.observe(second(10), 75.0) is none
  change = change_at(edit tracker, 30, 75.0)
  expect (change.from, change.to, change.reason) == (:critical, :busy, :fell)
  expect tracker.gap(:critical, second(30)) == Gap { exit: 80.0, entry: 90.0 }
}

test "a start at a level that isn't on the ladder is refused" {
  entered_at = each(none, some(second(0)))
  expect Tracker.starting_at(ladder_of([busy]), :critical, entered_at) fails :not_on_ladder
}

expect "{StartError.not_on_ladder}" == "the level to start at isn't on the ladder"

test "an urgent level cuts short the stay that a tracker started with" {
  ladder = ladder_of([Rung { ..busy, min_stay: 10m }, Rung { ..critical, is_urgent: true }])
  var tracker = Tracker.starting_at(ladder, :busy, second(0))
  change = change_at(edit tracker, 100, 95.0)
  expect (change.from, change.to, change.reason) == (:busy, :critical, :urgent(500s))
}

test "a tracker that starts at the bottom level with a time serves its stay" {
  ladder = Ladder.new(Load.normal, [busy, critical], bottom_stay: 1m)
  var tracker = Tracker.starting_at(ladder, :normal, second(0))
  expect levels_after(edit tracker, [(59, 75.0), (60, 75.0)]) == [:normal, :busy]
}

test "widening and runs don't survive a restart" {
  rungs = [Rung { ..busy, max_entry: 78.0 }, Rung { ..critical, entry_time: 20s }]
  ladder = Ladder.new(Load.normal, rungs, widening: Widening { reversals: 1 })
  var before = Tracker.new(ladder)
  expect levels_after(edit before, [(0, 75.0), (1, 50.0), (2, 95.0)]) == [:busy, :normal, :busy]
  expect before.gap(:busy, second(22)) == Gap { exit: 60.0, entry: 74.0 }

  var tracker = Tracker.starting_at(ladder, before.level(), before.changed_at)
  expect tracker.observe(second(22), 95.0) is none
  expect tracker.gap(:busy, second(22)) == Gap { exit: 60.0, entry: 70.0 }
  expect tracker.run(:critical, second(22)) == Run { began: second(22), left: 20s }
}

test "starting at the current level with no time carries on after a timestamp far in the future" {
  var tracker = tracker_of([busy, critical_for_10m])
  expect change_at(edit tracker, 1_000_000_000, 95.0).to == :critical
  expect tracker.observe(second(5), 85.0) fails :earlier_than(_)

  tracker = Tracker.starting_at(tracker.ladder, tracker.level())
  expect levels_after(edit tracker, [(5, 85.0), (10, 75.0)]) == [:critical, :busy]
}

test "a restart on a ladder with a shorter stay serves the new stay, from the saved time" {
  var before = tracker_of([busy, critical_for_10m])
  expect change_at(edit before, 0, 95.0).to == :critical

  ladder = ladder_of([busy, Rung { ..critical, min_stay: 2m }])
  var tracker = Tracker.starting_at(ladder, before.level(), before.changed_at)
  expect tracker.stay_left(second(30)) == 90s
  expect tracker.observe(second(119), 75.0) is none
  change = change_at(edit tracker, 120, 75.0)
  expect (change.to, change.reason, change.run_began) == (:busy, :fell, second(119))
}

test "a trip is refused before the start time, and at that very time cuts the whole stay" {
  ladder = ladder_of([
    Rung { ..busy, min_stay: 10m },
    Rung { ..critical, is_urgent: true, entry_time: 60s, trip_point: 120.0 },
  ])
  var tracker = Tracker.starting_at(ladder, :busy, second(100))
  expect tracker.observe(second(99), 0.0 / 0.0) fails :not_finite
  expect tracker.observe(second(99), 120.0) fails :earlier_than(time) and time == second(100)
  change = change_at(edit tracker, 100, 120.0)
  expect (change.from, change.to, change.reason) == (:busy, :critical, :urgent(10m))
}

test "a return to the level that a tracker started at is a reversal, and its stay stops the clock" {
  rungs = [Rung { ..critical, is_urgent: true, min_stay: 5m, max_entry: 94.0 }]
  ladder = Ladder.new(Load.normal, rungs, widening: Widening { reversals: 1 })
  var tracker = Tracker.starting_at(ladder, :critical)
  expect levels_after(edit tracker, [(0, 50.0), (1, 95.0)]) == [:normal, :critical]
  expect tracker.gap(:critical, second(900)) == Gap { exit: 80.0, entry: 91.0 }
  expect tracker.gap(:critical, second(901)) == Gap { exit: 80.0, entry: 90.0 }
}
