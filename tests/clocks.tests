// Each gap judges `quick` and `calm` by a clock of its own, which stops for a stay or for the
// time that it takes to go back.
import hysteresis { Gap, Ladder, Rung, Tracker, Widening }
import ./helpers {
  Load, bounce, busy, change_at, critical, critical_up_to_94, critical_up_to_98, declared_busy,
  declared_critical, elastic_busy, elastic_one_step, elastic_two_steps, elastic_widest, gap_now,
  levels_after, second, tracker_of, urgent_up_to_94,
}

// Normal and busy, with the same stay.
fn tracker_with_stays(stay: Duration) -> Tracker<Load> {
  Tracker.new(Ladder.new(Load.normal, [Rung { ..elastic_busy, min_stay: stay }], stay))
}

// Every quick reversal widens a gap by a step.
fn eager_tracker(rungs: [Rung<Load>]) -> Tracker<Load> {
  Tracker.new(Ladder.new(Load.normal, rungs, widening: Widening { reversals: 1 }))
}

// Passes in each reading at its second. Each has to change the level.
fn change_by(edit tracker: Tracker<Load>, readings: [(Int, F64)]) {
  for (time, reading) in readings { _ = change_at(edit tracker, time, reading) }
}

test "a level that reverses as soon as its stays allow has its gap widened" {
  var tracker = tracker_with_stays(2m)
  change_by(edit tracker, [(0, 71.0), (120, 59.0), (240, 71.0), (360, 59.0)])
  expect gap_now(tracker, :busy) == elastic_one_step
  expect tracker.observe(second(480), 71.0) is none
}

test "calm starts when the stay ends" {
  var tracker = tracker_with_stays(2m)
  change_by(edit tracker, [(0, 71.0), (120, 59.0), (240, 71.0), (360, 59.0)])
  expect tracker.observe(second(480), 71.0) is none
  expect tracker.gap(:busy, each(second(1079), second(1080) - 1us)) == elastic_one_step
  expect tracker.gap(:busy, second(1080)) == declared_busy
}

test "a reversal is quick until exactly `quick` after the stay" {
  (last, gap) = each((540, elastic_one_step), (541, declared_busy))
  var tracker = tracker_with_stays(2m)
  change_by(edit tracker, [(0, 71.0), (180, 59.0), (360, 71.0), (last, 59.0)])
  expect gap_now(tracker, :busy) == gap
}

test "quick falls add up between slow rises, though each stay is as long as `calm`" {
  var tracker = Tracker.new(Ladder.new(Load.normal, [Rung { ..elastic_busy, min_stay: 10m }]))
  for reading in [(0, 71.0), (600, 59.0), (720, 71.0), (1320, 59.0), (1440, 71.0)] {
    change_by(edit tracker, [reading])
    expect gap_now(tracker, :busy) == declared_busy
  }

  expect tracker.gap(:busy, second(2040)) == declared_busy
  change_by(edit tracker, [(2040, 59.0)])
  expect gap_now(tracker, :busy) == elastic_one_step
}

test "a reversal during the stop is quick, and the rest of that stop is dropped" {
  upper = Rung { ..urgent_up_to_94, entry_time: 5m, trip_point: 95.0 }
  var tracker = eager_tracker([Rung { ..elastic_busy, min_stay: 5m }, upper])
  expect change_at(edit tracker, 0, 95.0).to == :critical
  expect change_at(edit tracker, 100, 75.0).to == :busy
  expect gap_now(tracker, :critical) == declared_critical

  change = change_at(edit tracker, 300, 95.0)
  expect (change.to, change.reason) == (:critical, :urgent(100s))
  expect tracker.gap(:critical, second(each(300, 899))) == Gap { exit: 80.0, entry: 91.0 }
  expect tracker.gap(:critical, second(900)) == declared_critical
}

test "a lower level's stay doesn't keep an urgent level's gap wide" {
  rungs = [Rung { ..busy, min_stay: 1h }, Rung { ..critical_up_to_98, is_urgent: true }]
  var tracker = tracker_of(rungs)
  change_by(edit tracker, [(0, 91.0), (1, 75.0), (2, 91.0), (3, 75.0)])
  for time in 4..603 { expect tracker.observe(second(time), 91.0) is none }
  change = change_at(edit tracker, 603, 91.0)
  expect (change.from, change.to, change.reason, change.threshold)
    == (:busy, :critical, :urgent(50m), 90.0)
}

test "a lower level's stay doesn't make a return to an urgent level quick" {
  (time, entry) = each((160, 91.0), (161, 90.0), (300, 90.0))
  var tracker = eager_tracker([Rung { ..busy, min_stay: 5m }, urgent_up_to_94])
  expect levels_after(edit tracker, [(0, 95.0), (100, 75.0), (time, 95.0)])
    == [:critical, :busy, :critical]
  expect gap_now(tracker, :critical) == Gap { exit: 80.0, entry }
}

test "a fall stops an urgent level's clock for its entry time, and the other gaps' for the stay" {
  rungs = [elastic_busy, Rung { ..urgent_up_to_94, entry_time: 20s }]
  var tracker = Tracker.new(Ladder.new(Load.normal, rungs, 1h, Widening { reversals: 1 }))
  expect levels_after(edit tracker, [(0, 95.0), (20, 95.0), (30, 50.0)])
    == [:busy, :critical, :normal]
  expect tracker.gap(:critical, second(649)) == Gap { exit: 80.0, entry: 91.0 }
  expect tracker.gap(:critical, second(650)) == declared_critical
  expect tracker.gap(:busy, second(4229)) == elastic_one_step
  expect tracker.gap(:busy, second(4230)) == declared_busy
}

test "a change that doesn't cross a gap doesn't stop its clock" {
  var tracker = eager_tracker([elastic_busy, Rung { ..critical_up_to_94, min_stay: 1h }])
  change_by(edit tracker, [(0, 71.0), (10, 59.0), (20, 73.0)])
  expect gap_now(tracker, :busy) == elastic_two_steps
  expect change_at(edit tracker, 30, 95.0).to == :critical
  expect [619, 620, 1219, 1220].map(time => tracker.gap(:busy, second(time))) == [
    some(elastic_two_steps),
    some(elastic_one_step),
    some(elastic_one_step),
    some(declared_busy),
  ]
}

test "a change that doesn't cross a gap doesn't restart its clock, even if it cuts a stay short" {
  var tracker = eager_tracker([Rung { ..elastic_busy, min_stay: 10m }, urgent_up_to_94])
  expect change_at(edit tracker, 0, 71.0).to == :busy
  expect change_at(edit tracker, 10, 95.0).to == :critical
  expect change_at(edit tracker, 300, 50.0).to == :normal
  expect gap_now(tracker, :busy) == elastic_one_step
    and gap_now(tracker, :critical) == declared_critical
}

test "a slow reversal stops the clock too, and keeps the calm so far" {
  var tracker = eager_tracker([Rung { ..elastic_busy, min_stay: 5m }])
  change_by(edit tracker, [(0, 71.0), (300, 59.0), (500, 73.0)])
  expect tracker.gap(:busy, second(1200) - 1us) == elastic_one_step
  expect tracker.gap(:busy, second(1200)) == declared_busy
}

test "asked about a time before its last crossing, a gap is as that crossing left it" {
  var tracker = eager_tracker([elastic_busy])
  bounce(edit tracker, [0, 1, 2, 700])
  expect tracker.gap(:busy, second(each(-5, 2, 699, 700))) == elastic_one_step
}

test "stays of any length let a gap reach its limits" {
  stay = each(1s, 1m + 1s, 10m, 24h, 24h * 365 * 1000)
  var tracker = tracker_with_stays(stay)
  bounce(edit tracker, List.filled_by(13, i => i * stay.seconds()), high: 78.0)
  expect gap_now(tracker, :busy) == elastic_widest
}

test "a stay that runs past the end of time keeps the calm so far, and adds none" {
  forever = Duration.from_ms(Int.max_value())
  var tracker = eager_tracker([elastic_busy, Rung { ..critical_up_to_94, min_stay: forever }])
  change_by(edit tracker, [(0, 71.0), (1, 59.0), (2, 73.0), (3, 50.0), (700, 95.0)])
  expect tracker.gap(:busy, each(second(700), second(700) + forever)) == elastic_two_steps
}

test "a level that goes up a rung at a time and falls all the way needn't widen either gap" {
  rungs = [Rung { ..elastic_busy, min_stay: 10m }, Rung { ..critical_up_to_94, min_stay: 10m }]
  var tracker = Tracker.new(Ladder.new(Load.normal, rungs, 10m))
  change_by(edit tracker, List.filled_by(60, i => (i * 600, [71.0, 95.0, 50.0][i % 3])))
  expect gap_now(tracker, :busy) == declared_busy
    and gap_now(tracker, :critical) == declared_critical
}

// Passes in each reading at both of its seconds. Only the second of them changes the level.
fn confirm_by(edit tracker: Tracker<Load>, runs: [(Int, Int, F64)]) {
  for (first, last, reading) in runs {
    expect tracker.observe(second(first), reading) is none
    _ = change_at(edit tracker, last, reading)
  }
}

test "waiting for confirmation isn't calm, and doesn't make a reversal slow" {
  var tracker = tracker_of([Rung { ..elastic_busy, entry_time: 2m, exit_time: 2m }])
  confirm_by(edit tracker, [(0, 120, 71.0), (130, 250, 59.0), (260, 380, 71.0), (390, 510, 59.0)])
  expect tracker.gap(:busy, each(second(510), second(1229), second(1230) - 1us)) == elastic_one_step
  expect tracker.gap(:busy, second(1230)) == declared_busy
}

test "after a rise, a gap's clock stops for the longest exit time up to the new level" {
  var tracker = eager_tracker([elastic_busy, Rung { ..critical, exit_time: 5m }])
  expect change_at(edit tracker, 0, 95.0).to == :critical
  confirm_by(edit tracker, [(10, 310, 20.0)])
  expect tracker.level() == :normal
  expect tracker.gap(:busy, second(each(310, 909))) == elastic_one_step
  expect tracker.gap(:busy, second(910)) == declared_busy
}

test "exit times below the gap or above the new level don't stop its clock" {
  var upper = eager_tracker([Rung { ..elastic_busy, exit_time: 1h }, critical_up_to_94])
  change_by(edit upper, [(0, 95.0), (61, 75.0)])
  expect gap_now(upper, :critical) == declared_critical

  var lower = eager_tracker([elastic_busy, Rung { ..critical, exit_time: 1h }])
  change_by(edit lower, [(0, 75.0), (61, 20.0)])
  expect gap_now(lower, :busy) == declared_busy
}

test "after a fall, each gap's clock stops for its own entry time or the stay, whichever is longer" {
  rungs = [Rung { ..elastic_busy, entry_time: 1m }, Rung { ..critical_up_to_94, entry_time: 5m }]
  var tracker = Tracker.new(Ladder.new(Load.normal, rungs, 2m, Widening { reversals: 1 }))
  confirm_by(edit tracker, [(0, 300, 95.0)])
  change_by(edit tracker, [(300, 20.0)])
  expect tracker.gap(:busy, second(1020) - 1us) == elastic_one_step
  expect tracker.gap(:busy, second(1020)) == declared_busy
  expect tracker.gap(:critical, second(1200) - 1us) == Gap { exit: 80.0, entry: 91.0 }
  expect tracker.gap(:critical, second(1200)) == declared_critical
}

test "each reading of a run meets the threshold as it was at its own time" {
  var tracker = eager_tracker([Rung { ..elastic_busy, entry_time: 30s }])
  confirm_by(edit tracker, [(0, 30, 71.0)])
  change_by(edit tracker, [(40, 59.0)])
  expect tracker.gap(:busy, second(669)) == elastic_one_step
  expect levels_after(edit tracker, [(600, 71.0), (669, 71.0)]) == [:normal, :normal]
  confirm_by(edit tracker, [(670, 700, 71.0)])
}

test "entry and exit times of any length let a gap reach its limits" {
  time = each(1s, 1m + 1s, 10m, 24h, 24h * 365 * 1000)
  var tracker = tracker_of([Rung { ..elastic_busy, entry_time: time, exit_time: time }])
  wait = time.seconds()
  confirm_by(edit tracker, List.filled_by(13, i => (i * wait, (i + 1) * wait, [78.0, 0.0][i % 2])))
  expect gap_now(tracker, :busy) == elastic_widest
}
