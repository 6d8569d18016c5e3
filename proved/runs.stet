// The rules about entry times, exit times and trip points.
part of proved

// Stray readings don't move the level. It never rises to a level, or falls through its exit, before
// the readings have stayed at or beyond that threshold for its whole time, with no silence that's
// too long. Only a rise on a reading at or above that level's own trip point is let off. This keeps
// its own account of the readings, which takes no notice of the level or of runs.
pub fn never_moves_early(
  ladder: Ladder<Int>,
  first_level: Int,
  entered_at: Moment?,
  i: Size,
  readings: [(Moment, F64)],
) -> Bool {
  require i < ladder.rungs.size

  claim result

  rung = ladder.rungs[i]
  var tracker = Tracker.starting_at(ladder, first_level, entered_at) catch _ { return true }
  var latest = entered_at, high_since: Moment? = none, low_since: Moment? = none
  for (at, reading) in readings {
    invariant tracker.latest == latest and identical(tracker.ladder, ladder)
    invariant if (tracker.height > i) != (tracker.called_for > i) {
      (if tracker.height > i { low_since } else { high_since }) is some(since)
        and since <= tracker.run_starts[i]
    }

    invariant if high_since is some(since) { latest is some(last) and since <= last }
    invariant if low_since is some(since) { latest is some(last) and since <= last }

    gap = tracker.gap(rung.level, at) else return false
    height = tracker.height
    _ = tracker.observe(at, reading) catch _ { continue }
    if latest is some(last) and ladder.longest_silence is some(longest) and at - last > longest {
      high_since = none
      low_since = none
    }

    latest = at
    high_since = if reading >= gap.entry { some(high_since else at) } else { none }
    low_since = if reading <= gap.exit { some(low_since else at) } else { none }
    trips = rung.trip_point is some(point) and reading >= point
    if height <= i and tracker.height == i + 1 and not trips {
      if not (high_since is some(since) and at - since >= rung.entry_time) { return false }
    }

    if tracker.height <= i < height {
      if not (low_since is some(since) and at - since >= rung.exit_time) { return false }
    }
  }

  true
}

// An extreme reading is never left waiting for an entry time. If it reaches a level's trip point,
// only a stay can hold it back, however the gaps have widened.
pub fn a_trip_never_waits(edit tracker: Tracker<Int>, at: Moment, reading: F64) {
  spec before = old tracker

  claim if succeeds {
    every i, rung in before.ladder.rungs {
      trips = rung.trip_point is some(point) and reading >= point
      is_free = before.stay_left(at) == 0s or rung.is_urgent
      if trips and is_free { tracker.height > i }
    }
  }

  _ = tracker.observe(at, reading)
}

// A reading that reaches no trip point goes by the runs alone, whatever came before it, and so does
// every reading on a ladder without them. The level rises to the highest one that the stay allows,
// of those whose entry it reaches with no time left, and to no other.
pub fn without_a_trip_the_runs_decide(edit tracker: Tracker<Int>, at: Moment, reading: F64) {
  spec before = old tracker

  require tracker.ladder.rungs.all(rung => reading < (rung.trip_point else F64.infinity()))

  claim if succeeds {
    every i in before.height..before.ladder.rungs.size {
      rung = before.ladder.rungs[i]
      is_due = before.gap(rung.level, at) is some(gap)
        and reading >= gap.entry
        and (before.run(rung.level, at)?.left else rung.entry_time) == 0s
        and (before.stay_left(at) == 0s or rung.is_urgent)
      if is_due { tracker.height > i } else { tracker.height != i + 1 }
    }
  }

  _ = tracker.observe(at, reading)
}

// Without entry or exit times, no reading waits to be confirmed, whatever the runs and the longest
// silence are, and only a stay stops a gap's clock.
pub fn without_times_one_reading_decides(edit tracker: Tracker<Int>, at: Moment, reading: F64) {
  spec before = old tracker

  require tracker.ladder.rungs.all(rung => rung.entry_time == 0s and rung.exit_time == 0s)

  claim if succeeds {
    every i, rung in before.ladder.rungs {
      is_free = before.stay_left(at) == 0s
      before.gap(rung.level, at) is some(gap)
        and (if reading >= gap.entry and (is_free or rung.is_urgent) { tracker.height > i })
        and (if reading <= gap.exit and is_free { tracker.height <= i })
    }
  }

  claim every i, state in tracker.bounces {
    if (tracker.height > i) != (before.height > i) { state.stop == held_for(tracker, i, at) }
  }

  _ = tracker.observe(at, reading)
}
