// A run is an unbroken series of readings across a gap from the level.
import hysteresis { Rung }
import ./load { busy, change_at, critical, levels_after, second, tracker_of }

const staying_busy = Rung { ..busy, min_stay: 60s }

test "a change is dated from the first reading of its run, though a stay held that back" {
  (reading, next) = each((50.0, 60.0), (95.0, 90.0))
  var tracker = tracker_of([staying_busy, critical])
  _ = levels_after(edit tracker, [(0, 75.0), (30, reading), (45, next)])
  expect change_at(edit tracker, 60, reading).run_began == second(30)
}

test "any other reading ends a run, even one inside the gap or at the same time" {
  var tracker = tracker_of([staying_busy, critical])
  _ = levels_after(edit tracker, [
    (0, 75.0),
    (30, 50.0),
    (40, each(60.001, 75.0, 95.0)),
    (40, 50.0),
  ])
  expect change_at(edit tracker, 60, 50.0).run_began == second(40)
}

test "a run carries on through refused readings" {
  var tracker = tracker_of([staying_busy])
  _ = levels_after(edit tracker, [(0, 75.0), (30, 50.0)])
  expect tracker.observe(second(40), F64.infinity()) fails :not_finite
  expect tracker.observe(second(29), 75.0) fails :earlier_than(_)
  expect change_at(edit tracker, 60, 50.0).run_began == second(30)
}

test "a crossing ends a run, so the way back has one of its own" {
  var tracker = tracker_of([busy])
  for time, reading in [75.0, 50.0, 75.0] {
    expect change_at(edit tracker, time, reading).run_began == second(time)
  }
}
