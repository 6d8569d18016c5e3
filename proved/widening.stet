// The rules about how far a gap widens, and when.
part of proved

// Whatever a tracker has been through, a gap covers the declared one and is within its limits.
pub proof fn gaps_keep_their_limits(tracker: Tracker<Int>, i: Size, at: Moment) {
  require i < tracker.ladder.rungs.size

  spec rung = tracker.ladder.rungs[i]

  claim tracker.gap(rung.level, at) is some(gap)
    and gap_at_limits(rung).exit <= gap.exit <= rung.exit
    and rung.exit < rung.entry
    and rung.entry <= gap.entry <= gap_at_limits(rung).entry
}

// The thresholds of two levels never pass each other.
pub proof fn thresholds_never_cross(tracker: Tracker<Int>, i: Size, j: Size, at: Moment) {
  require i < j < tracker.ladder.rungs.size

  spec lower = tracker.ladder.rungs[i]
  spec upper = tracker.ladder.rungs[j]

  claim tracker.gap(lower.level, at) is some(low)
    and tracker.gap(upper.level, at) is some(high)
    and low.entry < high.entry
    and low.exit <= high.exit
    and (low.entry <= high.exit) == (lower.entry <= upper.exit)
}

// A level that doesn't bounce isn't made harder to reach or leave. Until a gap itself has seen
// enough quick reversals it's as declared, at any time and whatever happens to the other gaps.
pub fn only_bouncing_widens(
  ladder: Ladder<Int>,
  first_level: Int,
  entered_at: Moment?,
  i: Size,
  readings: [(Moment, F64)],
  asked_at: Moment,
) -> Bool {
  require i < ladder.rungs.size

  claim result

  var tracker = Tracker.starting_at(ladder, first_level, entered_at) catch _ { return true }
  var crossing: Crossing? = none
  var quick_reversals = 0
  for (at, reading) in readings {
    invariant if crossing is some(last) {
      last.is_last_of(tracker.bounces[i])
    } else {
      tracker.bounces[i].crossed_at is none
    }

    invariant if quick_reversals < ladder.widening.reversals {
      tracker.bounces[i].step == 0 and tracker.bounces[i].reversals <= quick_reversals
    }

    was_above = tracker.height > i
    _ = tracker.observe(at, reading) catch _ { continue }
    if (tracker.height > i) == was_above { continue }
    if crossing is some(last) and last.is_reversed_quickly(at, ladder.widening) {
      quick_reversals += 1
    }

    crossing = Crossing.of(tracker, i, at)
  }

  rung = ladder.rungs[i]
  quick_reversals >= ladder.widening.reversals
    or tracker.gap(rung.level, asked_at) == declared_gap(rung)
}

// A level can't keep bouncing while its gap has room to widen. After `reversals` times `steps`
// quick reversals in a row, the gap is at its limits, on any ladder that was accepted.
pub fn bouncing_reaches_the_limits(
  edit tracker: Tracker<Int>,
  i: Size,
  readings: [(Moment, F64)],
) -> Bool {
  require i < tracker.ladder.rungs.size

  claim result

  rung = tracker.ladder.rungs[i]
  widening = tracker.ladder.widening
  var crossing: Crossing? = none
  var in_a_row = 0
  for (at, reading) in readings {
    invariant if crossing is some(last) { last.is_last_of(tracker.bounces[i]) }
    invariant if in_a_row > 0 {
      state = tracker.bounces[i]
      crossing is not none and state.earlier_calm == 0s and has_counted(state, widening, in_a_row)
    }

    was_above = tracker.height > i
    _ = tracker.observe(at, reading) catch _ { continue }
    if (tracker.height > i) == was_above { continue }
    is_quick = crossing is some(last) and last.is_reversed_quickly(at, widening)
    in_a_row = if is_quick { in_a_row + 1 } else { 0 }
    crossing = Crossing.of(tracker, i, at)
  }

  if in_a_row < i128(widening.reversals) * widening.steps { return true }
  crossing is some(last) and tracker.gap(rung.level, last.at) == gap_at_limits(rung)
}

// No stay can switch widening off, whatever `quick` and `calm` are. If each reading comes as soon
// as the stay allows and takes the level across the gap, enough of them take the gap to its limits.
pub fn stays_never_prevent_widening(
  edit tracker: Tracker<Int>,
  i: Size,
  first_time: Moment,
  readings: [F64],
) -> Bool {
  require i < tracker.ladder.rungs.size

  claim result

  rung = tracker.ladder.rungs[i]
  widening = tracker.ladder.widening
  var at = first_time
  for done, reading in readings {
    invariant if done > 0 {
      state = tracker.bounces[i]
      state.crossed_at == at
        and tracker.changed_at == at
        and state.stop >= held_for(tracker, i, at)
        and (if done > 1 { state.earlier_calm == 0s })
        and has_counted(state, widening, done - 1)
    }

    at += held_for(tracker, i, at)
    was_above = tracker.height > i
    _ = tracker.observe(at, reading) catch _ { return true }
    if (tracker.height > i) == was_above { return true }
  }

  // The first crossing isn't a reversal.
  readings.size <= i128(widening.reversals) * widening.steps
    or tracker.gap(rung.level, at) == gap_at_limits(rung)
}

// No entry time or exit time can switch widening off. A reading at the moment of a crossing starts
// the way back, and the tracker says how long that will take. If the gap is crossed again by then,
// and that happens `reversals` times `steps` times in a row, it's at its limits, whatever other
// readings came between.
pub fn times_never_prevent_widening(
  edit tracker: Tracker<Int>,
  i: Size,
  readings: [(Moment, F64)],
) -> Bool {
  require i < tracker.ladder.rungs.size

  claim result

  rung = tracker.ladder.rungs[i]
  widening = tracker.ladder.widening
  var crossed_at: Moment? = none
  var new_height = 0, wait = 0s, in_a_row = 0
  for (at, reading) in readings {
    invariant if crossed_at is some(last) {
      state = tracker.bounces[i]
      0 <= new_height <= tracker.ladder.rungs.size
        and state.crossed_at == last
        and state.stop >= wait
        and state.stop >= tracker.ladder.time_to_go_back(i, new_height)
    }

    invariant if in_a_row > 0 {
      state = tracker.bounces[i]
      crossed_at is not none and state.earlier_calm == 0s and has_counted(state, widening, in_a_row)
    }

    was_above = tracker.height > i
    _ = tracker.observe(at, reading) catch _ { continue }
    if (tracker.height > i) != was_above {
      in_a_row = if crossed_at is some(last) and at - last <= wait { in_a_row + 1 } else { 0 }
      crossed_at = at
      new_height = tracker.height
      wait = held_for(tracker, i, at)
    } else if crossed_at == at and tracker.height == new_height {
      wait = max(wait, left_on_the_way_back(tracker, i, at))
    }
  }

  if in_a_row < i128(widening.reversals) * widening.steps { return true }
  crossed_at is some(last) and tracker.gap(rung.level, last) == gap_at_limits(rung)
}
