// The ladder that the examples in these tests share.
import hysteresis { Change, Gap, Ladder, Rung, Tracker }

pub type Load = normal | busy | critical

pub const busy = Rung<Load> { level: :busy, entry: 70.0, exit: 60.0 }
pub const critical = Rung<Load> { level: :critical, entry: 90.0, exit: 80.0 }

pub fn tracker_of(rungs: [Rung<Load>]) -> Tracker<Load> {
  Tracker.new(Ladder.new(Load.normal, rungs))
}

pub fn second(n: Int) -> Moment { Moment.from_seconds(n) }

// Passes in each reading at its second, and returns the level after each.
pub fn levels_after(edit tracker: Tracker<Load>, readings: [(Int, F64)]) -> List<Load> {
  var levels = List<Load>()
  for (time, reading) in readings {
    _ = tracker.observe(second(time), reading)
    levels.push(tracker.level())
  }

  levels
}

pub fn change_at(edit tracker: Tracker<Load>, time: Int, reading: F64) -> Change<Load> {
  tracker.observe(second(time), reading) else panic("the level didn't change")
}

// Changes the level at each of these seconds, by a reading of `high` or of 0.
pub fn bounce(edit tracker: Tracker<Load>, times: [Int], high: F64 = 75.0) {
  for time in times {
    _ = change_at(edit tracker, time, if tracker.level() == :normal { high } else { 0.0 })
  }
}

pub fn gap_now(tracker: Tracker<Load>, level: Load) -> Gap? {
  tracker.gap(level, tracker.latest else second(0))
}
