// What the tests share. Every rung and gap that has a name is declared here, so that a name means
// the same in each file.
import hysteresis { Change, Gap, Ladder, Rung, Tracker }

pub type Load = normal | busy | critical

pub const busy = Rung<Load> { level: :busy, entry: 70.0, exit: 60.0 }
pub const critical = Rung<Load> { level: :critical, entry: 90.0, exit: 80.0 }

pub const declared_busy = Gap { exit: 60.0, entry: 70.0 }
pub const declared_critical = Gap { exit: 80.0, entry: 90.0 }

// In these names, "for" gives the minimum stay, and "after" gives the entry time.
pub const busy_for_30s = Rung { ..busy, min_stay: 30s }
pub const busy_for_60s = Rung { ..busy, min_stay: 60s }
pub const busy_for_10m = Rung { ..busy, min_stay: 10m }
pub const busy_after_60s = Rung { ..busy, entry_time: 60s }
pub const busy_after_10s_for_60s = Rung { ..busy, entry_time: 10s, min_stay: 60s }
pub const critical_for_10m = Rung { ..critical, min_stay: 10m }
pub const critical_after_30s = Rung { ..critical, entry_time: 30s }
pub const urgent_critical_for_60s = Rung { ..critical, min_stay: 60s, is_urgent: true }

pub const tripping_at_120 = Rung { ..critical, entry_time: 60s, trip_point: 120.0 }
pub const urgent_tripping_at_100 = Rung { ..tripping_at_120, trip_point: 100.0, is_urgent: true }

// Each of four steps moves both of this rung's thresholds by 2.
pub const elastic_busy = Rung { ..busy, max_entry: 78.0, min_exit: 52.0 }
pub const elastic_one_step = Gap { exit: 58.0, entry: 72.0 }
pub const elastic_two_steps = Gap { exit: 56.0, entry: 74.0 }
pub const elastic_widest = Gap { exit: 52.0, entry: 78.0 }

// Each of four steps moves this one's exit by 2, and its entry by only 1.
pub const lopsided_busy = Rung { ..busy, max_entry: 74.0, min_exit: 52.0 }
pub const lopsided_one_step = Gap { exit: 58.0, entry: 71.0 }
pub const lopsided_widest = Gap { exit: 52.0, entry: 74.0 }

// Only these rungs' entries widen.
pub const critical_up_to_94 = Rung { ..critical, max_entry: 94.0 }
pub const critical_up_to_98 = Rung { ..critical, max_entry: 98.0 }
pub const urgent_up_to_94 = Rung { ..critical_up_to_94, is_urgent: true }

pub fn ladder_of(rungs: [Rung<Load>]) -> Ladder<Load> { Ladder.new(Load.normal, rungs) }

pub fn tracker_of(rungs: [Rung<Load>]) -> Tracker<Load> { Tracker.new(ladder_of(rungs)) }

pub fn second(n: Int) -> Moment { Moment.from_seconds(n) }

// Passes in each reading at its second, and returns the level after each.
pub fn levels_after(edit tracker: Tracker<Load>, readings: [(Int, F64)]) -> List<Load> {
  var levels = List<Load>()
  for (time, reading) in readings {
    _ = tracker.observe(second(time), reading)
    levels.push(tracker.level())
  }

  levels
}

pub fn change_at(edit tracker: Tracker<Load>, time: Int, reading: F64) -> Change<Load> {
  tracker.observe(second(time), reading) else panic("the level didn't change")
}

// Changes the level at each of these seconds, by a reading of `high` or of 0.
pub fn bounce(edit tracker: Tracker<Load>, times: [Int], high: F64 = 75.0) {
  for time in times {
    _ = change_at(edit tracker, time, if tracker.level() == :normal { high } else { 0.0 })
  }
}

pub fn gap_now(tracker: Tracker<Load>, level: Load) -> Gap? {
  tracker.gap(level, tracker.latest else second(0))
}
