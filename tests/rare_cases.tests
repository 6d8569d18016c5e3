// Notes the rare cases that come up in the plain version, so that model.tests can show that its
// comparison reaches them all.
import hysteresis { Change, ReadingError }
import ./plain { Model, Reading }

pub type RareCase =
  // Between accepted readings
  | started_during_a_stay
  | ended_by_silence
  | not_finite
  | too_early
  // Stays that are cut
  | cut_under_a_second
  | urgent_after_waiting
  // Thresholds that meet
  | fell_at_shared_exit
  | moved_where_gaps_touch
  | moved_where_widened_gaps_meet
  // Stopped clocks
  | crossed_while_stopped
  | left_stopped
  | stopped_for_an_entry_time
  | stopped_for_less_than_the_stay
  | stopped_for_a_higher_exit_time
  // Waiting runs
  | rose_past_a_waiting_entry
  | rose_short_of_a_waiting_entry
  | fell_short_of_a_confirmed_exit
  // Trips
  | tripped_partway_through_a_run
  | trip_cut_a_stay
  | trip_held_by_a_stay
  | tripped_at_a_widened_entry
  | tripped_past_a_higher_trip_point

pub data Seen { cases: Set<RareCase> = Set() }

pub fn Seen.note_start(edit self, started: Model) {
  if started.stay_left > 0 { @cases.add(:started_during_a_stay) }
}

pub fn Seen.note_pause(edit self, before: Model, after: Model) {
  if has_run(before) and not has_run(after) { @cases.add(:ended_by_silence) }
}

fn has_run(model: Model) -> Bool { model.gaps.any(gap => gap.run is not none) }

pub fn Seen.note_refusal(edit self, error: ReadingError) {
  @cases.add(if error is :not_finite { :not_finite } else { :too_early })
}

// Looks at an accepted reading, and at any change that it made.
pub fn Seen.note_reading(
  edit self,
  before: Model,
  after: Model,
  reading: Reading,
  made: Change<Int>?,
) {
  @note_trips(before, after, reading)
  change = made else return
  @note_cut_stay(before, change)
  @note_meeting_thresholds(after, reading, change)
  @note_stopped_clocks(before, after, change)
  @note_waiting_runs(before, after, change)
}

fn Seen.note_cut_stay(edit self, before: Model, change: Change<Int>) {
  :urgent(cut) = change.reason else return
  if cut < 1s { @cases.add(:cut_under_a_second) }
  if before.rungs[change.to - 1].entry_time > 0 { @cases.add(:urgent_after_waiting) }
}

// Looks for a reading that's exactly on an exit, where that meets a threshold of the gap below.
fn Seen.note_meeting_thresholds(edit self, after: Model, reading: Reading, change: Change<Int>) {
  for i in 1..after.rungs.size {
    if reading.units != after.exit(i) or reading.nudge != 0 { continue }
    if after.exit(i) == after.exit(i - 1) and change.from > i { @cases.add(:fell_at_shared_exit) }
    if after.exit(i) == after.entry(i - 1) {
      were_apart = after.rungs[i].exit > after.rungs[i - 1].entry
      @cases.add(if were_apart { :moved_where_widened_gaps_meet } else { :moved_where_gaps_touch })
    }
  }
}

// Looks at the clocks that a change found stopped, and at how long it stopped them for.
fn Seen.note_stopped_clocks(edit self, before: Model, after: Model, change: Change<Int>) {
  for i, gap in before.gaps {
    rose = change.from <= i < change.to
    fell = change.to <= i < change.from
    if gap.stopped_for > 0 {
      @cases.add(if rose or fell { :crossed_while_stopped } else { :left_stopped })
    }

    stop = after.gaps[i].stopped_for
    if fell and stop > after.stay_left { @cases.add(:stopped_for_an_entry_time) }
    if fell and 0 < stop < after.stay_left { @cases.add(:stopped_for_less_than_the_stay) }
    if rose and stop > max(after.stay_left, before.rungs[i].exit_time) {
      @cases.add(:stopped_for_a_higher_exit_time)
    }
  }
}

// Looks at the runs that a change passed, and at those that it stopped short of.
fn Seen.note_waiting_runs(edit self, before: Model, after: Model, change: Change<Int>) {
  for i, gap in before.gaps {
    is_waiting = (gap.run else 0) < before.time_to_cross(i)
    if change.from <= i < change.to and is_waiting { @cases.add(:rose_past_a_waiting_entry) }
    if after.gaps[i].run is none { continue }
    if change.reason is :rose { @cases.add(:rose_short_of_a_waiting_entry) }
    if change.reason is :fell and not is_waiting { @cases.add(:fell_short_of_a_confirmed_exit) }
  }
}

// Looks at each waiting entry whose trip point a reading reached, and at what came of it.
fn Seen.note_trips(edit self, before: Model, after: Model, reading: Reading) {
  for i in before.level..before.rungs.size {
    rung = before.rungs[i]
    served = before.gaps[i].run else 0
    if not reading.trips(rung) or served >= rung.entry_time { continue }
    if after.gaps[i].run is not none { @cases.add(:trip_held_by_a_stay) }
    if after.level != i + 1 { continue }
    if before.entry(i) > rung.entry and rung.trip_point == before.entry(i) {
      @cases.add(:tripped_at_a_widened_entry)
    }

    if served > 0 { @cases.add(:tripped_partway_through_a_run) }
    if before.stay_left > 0 { @cases.add(:trip_cut_a_stay) }
    passed = before.rungs[before.level..i]
    if passed.any(lower => lower.trip_point is not none and not reading.trips(lower)) {
      @cases.add(:tripped_past_a_higher_trip_point)
    }
  }
}
