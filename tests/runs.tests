// A run is an unbroken series of readings across a gap from the level.
import hysteresis { Change, Ladder, Run, Rung, Tracker }
import ./helpers {
  Load, busy, busy_after_10s_for_60s, busy_for_60s, change_at, critical, critical_after_30s,
  levels_after, second, tracker_of,
}

test "a change is dated from the first reading of its run, though a stay held that back" {
  (reading, next) = each((50.0, 60.0), (95.0, 90.0))
  var tracker = tracker_of([busy_for_60s, critical])
  _ = levels_after(edit tracker, [(0, 75.0), (30, reading), (45, next)])
  expect change_at(edit tracker, 60, reading).run_began == second(30)
}

test "a reading that isn't across a gap ends its run, even one inside it or at the same time" {
  var tracker = tracker_of([busy_for_60s, critical])
  _ = levels_after(edit tracker, [
    (0, 75.0),
    (30, 50.0),
    (40, each(60.001, 75.0, 95.0)),
    (40, 50.0),
  ])
  expect change_at(edit tracker, 60, 50.0).run_began == second(40)
}

test "a run carries on through refused readings" {
  var tracker = tracker_of([busy_for_60s])
  _ = levels_after(edit tracker, [(0, 75.0), (30, 50.0)])
  expect tracker.observe(second(40), F64.infinity()) fails :not_finite
  expect tracker.observe(second(29), 75.0) fails :earlier_than(_)
  expect change_at(edit tracker, 60, 50.0).run_began == second(30)
}

test "a crossing ends a run, so the way back has one of its own" {
  var tracker = tracker_of([busy])
  for time, reading in [75.0, 50.0, 75.0] {
    expect change_at(edit tracker, time, reading).run_began == second(time)
  }
}

test "a rise waits for an unbroken run that lasts the entry time" {
  var tracker = tracker_of([Rung { ..busy, entry_time: 30s }])
  expect levels_after(edit tracker, [(0, 75.0), (20, 69.0)]) == [:normal, :normal]
  expect tracker.run(:busy, second(20)) is none
  expect tracker.observe(second(25), 70.0) is none
  expect tracker.observe(second(40), 0.0 / 0.0) fails :not_finite
  expect tracker.observe(second(54), 75.0) is none
  expect tracker.run(:busy, second(54)) == Run { began: second(25), left: 1s }
  expect tracker.observe(second(55), 71.0) == Change<Load> {
    from: :normal,
    to: :busy,
    at: second(55),
    reading: 71.0,
    threshold: 70.0,
    reason: :rose,
    run_began: second(25),
  }

  expect tracker.run(:busy, second(55)) is none
}

test "one short dip a minute holds off an urgent alarm until the dips end" {
  var tracker = tracker_of([Rung { ..critical, is_urgent: true, entry_time: 60s }])
  for time in 0..660 {
    is_dip = time % 60 == 59 and time < 600
    expect tracker.observe(second(time), if is_dip { 89.9 } else { 110.0 }) is none
  }

  change = change_at(edit tracker, 660, 110.0)
  expect (change.to, change.reason, change.run_began) == (:critical, :rose, second(600))
}

test "a run is confirmed after exactly its time, and only by a reading" {
  var tracker = tracker_of([Rung { ..busy, entry_time: 30s, exit_time: 10s }])
  expect tracker.observe(second(0), 75.0) is none
  expect tracker.observe(second(30) - 1us, 75.0) is none
  expect tracker.observe(second(30), 75.0)?.to == :busy
  expect tracker.observe(second(30), 50.0) is none
  expect tracker.observe(second(40) - 1us, 50.0) is none
  (reading, level) = each((50.0, Load.normal), (65.0, Load.busy))
  expect levels_after(edit tracker, [(40, reading)]) == [level]
}

test "a rise goes to the highest confirmed entry, though one between isn't confirmed" {
  var tracker = tracker_of([Rung { ..busy, entry_time: 60s }, Rung { ..critical, entry_time: 10s }])
  expect levels_after(edit tracker, [(0, 75.0), (5, 95.0)]) == [:normal, :normal]
  change = change_at(edit tracker, 15, 95.0)
  expect (change.from, change.to, change.run_began) == (:normal, :critical, second(5))
}

test "an urgent level serves its entry time, and then cuts a stay short" {
  var tracker = tracker_of([busy_after_10s_for_60s, Rung { ..critical_after_30s, is_urgent: true }])
  expect levels_after(edit tracker, [(0, 95.0), (10, 95.0), (20, 95.0)]) == [:normal, :busy, :busy]
  change = change_at(edit tracker, 30, 95.0)
  expect (change.to, change.reason, change.run_began) == (:critical, :urgent(40s), second(0))
}

test "a level that isn't urgent waits for the stay as well, and its run carries on" {
  var tracker = tracker_of([busy_after_10s_for_60s, critical_after_30s])
  expect levels_after(edit tracker, [(0, 95.0), (10, 95.0), (20, 95.0), (30, 95.0)])
    == [:normal, :busy, :busy, :busy]
  expect tracker.run(:critical, second(30)) == Run { began: second(0), left: 0s }
  change = change_at(edit tracker, 70, 95.0)
  expect (change.to, change.reason, change.run_began) == (:critical, :rose, second(0))
}

test "a fall waits for every exit on the way" {
  var tracker = tracker_of([Rung { ..busy, exit_time: 10s }, Rung { ..critical, exit_time: 60s }])
  expect levels_after(edit tracker, [(0, 95.0), (100, 20.0), (110, 20.0)])
    == [:critical, :critical, :critical]
  change = change_at(edit tracker, 160, 20.0)
  expect (change.from, change.to, change.threshold, change.run_began)
    == (:critical, :normal, 60.0, second(100))
}

test "a fall goes as far as the exits are confirmed, and the rest of the way later" {
  var tracker = tracker_of([Rung { ..busy, exit_time: 60s }, Rung { ..critical, exit_time: 10s }])
  expect levels_after(edit tracker, [(0, 95.0), (100, 20.0)]) == [:critical, :critical]
  for (time, level) in [(110, Load.busy), (160, Load.normal)] {
    change = change_at(edit tracker, time, 20.0)
    expect (change.to, change.run_began) == (level, second(100))
  }
}

test "an exit time can be served during a stay" {
  var tracker = tracker_of([Rung { ..busy_for_60s, exit_time: 20s }])
  expect levels_after(edit tracker, [(0, 75.0), (30, 50.0), (55, 50.0)]) == [:busy, :busy, :busy]
  change = change_at(edit tracker, 60, 50.0)
  expect (change.to, change.run_began) == (:normal, second(30))
}

test "an entry time that runs past the end of time is never served" {
  forever = Duration.from_ms(Int.max_value())
  var tracker = tracker_of([Rung { ..busy, entry_time: forever }])
  expect tracker.observe(second(0), 75.0) is none
  expect tracker.observe(second(0) + forever, 75.0) is none
}

test "what's left of a run counts down to zero between readings, and the level stays put" {
  var tracker = tracker_of([busy_after_10s_for_60s])
  _ = tracker.observe(second(0), 75.0)
  (at, left) = each((second(0), 10s), (second(10) - 1us, 1us), (second(10), 0s), (second(99), 0s))
  expect tracker.run(:busy, at) == Run { began: second(0), left }
  expect tracker.level() == :normal
}

test "the run of a level that has been reached is toward its exit" {
  var tracker = tracker_of([Rung { ..busy, entry_time: 1h, exit_time: 10s }, critical])
  expect levels_after(edit tracker, [(0, 95.0), (5, 20.0)]) == [:critical, :busy]
  expect tracker.run(:busy, second(8)) == Run { began: second(5), left: 7s }
  expect tracker.run(:critical, second(8)) is none
}

test "there's no run before any reading, for the bottom level, or for one that isn't on the ladder" {
  var tracker = tracker_of([busy_after_10s_for_60s])
  expect tracker.run(:busy, second(0)) is none
  _ = tracker.observe(second(0), 95.0)
  expect tracker.run(each(Load.normal, Load.critical), second(0)) is none
}

test "asked about a time before the last reading, a run is as that reading left it" {
  var tracker = tracker_of([busy_after_10s_for_60s])
  _ = levels_after(edit tracker, [(5, 75.0), (9, 75.0)])
  expect tracker.run(:busy, second(each(0, 5, 8, 9))) == Run { began: second(5), left: 6s }
}

fn tracker_with_silence(rung: Rung<Load>) -> Tracker<Load> {
  Tracker.new(Ladder.new(Load.normal, [rung], longest_silence: 20s))
}

test "a run ends when the time since the last reading exceeds the longest silence" {
  var tracker = tracker_with_silence(Rung { ..busy, entry_time: 30s })
  expect tracker.observe(second(0), 75.0) is none
  expect tracker.run(:busy, second(20)) == Run { began: second(0), left: 10s }
  expect tracker.run(:busy, each(second(20) + 1us, second(21))) is none
  expect levels_after(edit tracker, [(21, 75.0), (41, 75.0)]) == [:normal, :normal]
  change = change_at(edit tracker, 51, 75.0)
  expect (change.to, change.run_began) == (:busy, second(21))
}

test "a refused reading doesn't break a silence" {
  var tracker = tracker_with_silence(Rung { ..busy, exit_time: 30s })
  expect levels_after(edit tracker, [(0, 75.0), (10, 50.0)]) == [:busy, :busy]
  expect tracker.observe(second(25), 0.0 / 0.0) fails :not_finite
  expect tracker.observe(second(40), 50.0) is none
  expect tracker.run(:busy, second(40)) == Run { began: second(40), left: 30s }
}

test "readings that are further apart than the longest silence only confirm a time of zero" {
  (entry_time, level) = each((1us, Load.normal), (0s, Load.busy))
  var tracker = tracker_with_silence(Rung { ..busy, entry_time })
  expect levels_after(edit tracker, List.filled_by(9, i => (21 * i, 75.0))) == List.filled(9, level)
}

test "by default no silence ends a run" {
  var tracker = tracker_of([busy_after_10s_for_60s])
  expect tracker.observe(second(0), 75.0) is none
  expect change_at(edit tracker, 500_000_000_000, 75.0).run_began == second(0)
}
