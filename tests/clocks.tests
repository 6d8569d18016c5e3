// Each gap judges `quick` and `calm` by a clock of its own, which stops for a stay.
import hysteresis { Gap, Ladder, Rung, Tracker }
import ./load { Load, busy, change_at, gap_now, second }

const elastic_busy = Rung { ..busy, max_entry: 78.0, min_exit: 52.0 }

const one_step = Gap { exit: 58.0, entry: 72.0 }

// Normal and busy, with the same stay.
fn tracker_with_stays(stay: Duration) -> Tracker<Load> {
  Tracker.new(Ladder.new(Load.normal, [Rung { ..elastic_busy, min_stay: stay }], stay))
}

// Passes in each reading at its second. Each has to change the level.
fn change_by(edit tracker: Tracker<Load>, readings: [(Int, F64)]) {
  for (time, reading) in readings { _ = change_at(edit tracker, time, reading) }
}

test "a level that reverses as soon as its stays allow has its gap widened" {
  var tracker = tracker_with_stays(2m)
  change_by(edit tracker, [(0, 71.0), (120, 59.0), (240, 71.0), (360, 59.0)])
  expect gap_now(tracker, :busy) == one_step
  expect tracker.observe(second(480), 71.0) is none
}
