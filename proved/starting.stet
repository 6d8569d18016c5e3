// The rules about how a ladder and a tracker begin.
part of proved

// A ladder that declares only its levels and thresholds gets the defaults that README.md gives.
pub fn plain_ladder(bottom: Int, level: Int, exit: F64, entry: F64) -> Ladder<Int> {
  claim succeeds == (level != bottom and exit.is_finite() and entry.is_finite() and exit < entry)
  claim if succeeds {
    result.bottom_stay == 0s
      and result.longest_silence is none
      and result.widening == Widening { quick: 1m, reversals: 3, steps: 4, calm: 10m }
      and result.rungs[0].min_stay == 0s
      and not result.rungs[0].is_urgent
      and result.rungs[0].max_entry is none
      and result.rungs[0].min_exit is none
      and result.rungs[0].entry_time == 0s
      and result.rungs[0].exit_time == 0s
      and result.rungs[0].trip_point is none
  }

  Ladder.new(bottom, [Rung { level, entry, exit }])
}

// What's claimed of a tracker that starts at any level holds for one from `Tracker.new` too.
pub fn new_starts_at_the_bottom(ladder: Ladder<Int>) -> Tracker<Int> {
  claim succeeds and identical(result, Tracker.new(ladder))

  Tracker.starting_at(ladder, ladder.bottom)
}

// A restart drops no alarm and no stay. Whatever a tracker has been through, the one that takes
// over from it is at the same level, with as much of the stay left at any time.
pub fn restart(before: Tracker<Int>) -> Tracker<Int> {
  claim succeeds and result.level() == before.level()
  claim succeeds and every at: Moment { result.stay_left(at) == before.stay_left(at) }

  Tracker.starting_at(before.ladder, before.level(), before.changed_at)
}
