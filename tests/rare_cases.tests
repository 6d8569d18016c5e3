// Notes the rare cases that come up in the plain version, so that model.tests can show that its
// comparison reaches them all.
import hysteresis { Change }
import ./plain { Model, Reading }

pub type RareCase =
  | not_finite
  | too_early
  | started_during_a_stay
  | cut_under_a_second
  | fell_at_shared_exit
  | moved_where_gaps_touch
  | moved_where_widened_gaps_meet
  | crossed_while_stopped
  | left_stopped
  | rose_past_a_waiting_entry
  | rose_short_of_a_waiting_entry
  | fell_short_of_a_confirmed_exit
  | urgent_after_waiting
  | ended_by_silence
  | stopped_for_an_entry_time
  | stopped_for_less_than_the_stay
  | stopped_for_a_higher_exit_time
  | tripped_partway_through_a_run
  | trip_cut_a_stay
  | trip_held_by_a_stay
  | tripped_at_a_widened_entry
  | tripped_past_a_higher_trip_point

pub fn has_run(model: Model) -> Bool { model.gaps.any(gap => gap.run is not none) }

pub fn note_rare_cases(
  model: Model,
  change: Change<Int>,
  reading: Reading,
  edit seen: Set<RareCase>,
) {
  if change.reason is :urgent(cut) and cut < 1s { seen.add(:cut_under_a_second) }
  for i in 1..model.rungs.size {
    if reading.units != model.exit(i) or reading.nudge != 0 { continue }
    if model.exit(i) == model.exit(i - 1) and change.from > i { seen.add(:fell_at_shared_exit) }
    if model.exit(i) == model.entry(i - 1) {
      were_apart = model.rungs[i].exit > model.rungs[i - 1].entry
      seen.add(if were_apart { :moved_where_widened_gaps_meet } else { :moved_where_gaps_touch })
    }
  }
}

// Looks at the clocks as a change found them.
pub fn note_stopped_clocks(model: Model, change: Change<Int>, edit seen: Set<RareCase>) {
  for i, gap in model.gaps {
    if gap.stopped_for == 0 { continue }
    is_crossed = (i < change.from) != (i < change.to)
    seen.add(if is_crossed { :crossed_while_stopped } else { :left_stopped })
  }
}

// Looks at the runs as a change found them, and as it left them in `after`.
pub fn note_waiting_runs(
  model: Model,
  after: Model,
  change: Change<Int>,
  edit seen: Set<RareCase>,
) {
  if change.reason is :urgent(_) and model.rungs[change.to - 1].entry_time > 0 {
    seen.add(:urgent_after_waiting)
  }

  for i, gap in model.gaps {
    is_waiting = (gap.run else 0) < model.time_to_cross(i)
    if change.from <= i < change.to and is_waiting { seen.add(:rose_past_a_waiting_entry) }
    stop = after.gaps[i].stopped_for
    if change.to <= i < change.from and stop > after.stay_left {
      seen.add(:stopped_for_an_entry_time)
    }

    if change.to <= i < change.from and 0 < stop < after.stay_left {
      seen.add(:stopped_for_less_than_the_stay)
    }

    if change.from <= i < change.to and stop > max(after.stay_left, model.rungs[i].exit_time) {
      seen.add(:stopped_for_a_higher_exit_time)
    }

    if after.gaps[i].run is none { continue }
    if change.reason is :rose { seen.add(:rose_short_of_a_waiting_entry) }
    if change.reason is :fell and not is_waiting { seen.add(:fell_short_of_a_confirmed_exit) }
  }
}

// Looks at each waiting entry whose trip point a reading reached, and at what came of it in
// `after`.
pub fn note_trips(model: Model, after: Model, reading: Reading, edit seen: Set<RareCase>) {
  for i in model.level..model.rungs.size {
    served = model.gaps[i].run else 0
    if not reading.trips(model.rungs[i]) or served >= model.rungs[i].entry_time { continue }
    if after.gaps[i].run is not none { seen.add(:trip_held_by_a_stay) }
    if after.level != i + 1 { continue }
    if model.entry(i) > model.rungs[i].entry and model.rungs[i].trip_point == model.entry(i) {
      seen.add(:tripped_at_a_widened_entry)
    }

    if served > 0 { seen.add(:tripped_partway_through_a_run) }
    if model.stay_left > 0 { seen.add(:trip_cut_a_stay) }
    if model.rungs[model.level..i].any(
      rung => rung.trip_point is not none and not reading.trips(rung)
    ) {
      seen.add(:tripped_past_a_higher_trip_point)
    }
  }
}
