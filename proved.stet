// The rules that span several calls, worded in terms of what a caller sees. Nothing imports this.
import ./bounce { Bounce }
import ./hysteresis { Change, Gap, Ladder, Rung, Tracker, Widening }
import ./ladder { steps_are_in_order }

// Passes in any series of readings, good or bad, and returns the changes.
pub fn follow(edit tracker: Tracker<Int>, readings: [(Moment, F64)]) -> List<Change<Int>> {
  spec first_level = (old tracker).level()
  spec ladder = old tracker.ladder

  claim is_chain(first_level, result, tracker.level())
  claim every i in 1..result.size {
    respects_stay(ladder, result[i - 1].to, result[i - 1].at, result[i])
  }

  claim every i in 1..result.size {
    reports_cut(ladder, result[i - 1].to, result[i - 1].at, result[i])
  }

  // The same goes for a stay that the tracker was started with.
  claim if result.size > 0 and old tracker.changed_at is some(entered) {
    respects_stay(ladder, first_level, entered, result[0])
      and reports_cut(ladder, first_level, entered, result[0])
  }

  var changes = List<Change<Int>>()
  for (at, reading) in readings {
    // The stay that the tracker is serving began with the last change that it reported.
    invariant if changes.size > 0 { tracker.changed_at == changes[changes.size - 1].at }
    invariant if changes.size == 0 { tracker.changed_at == old tracker.changed_at }

    outcome = tracker.observe(at, reading) catch _ { continue }
    if outcome is some(change) { changes.push(change) }
  }

  changes
}

// Every change starts where the previous one ended, and together they lead from the first level to
// the last.
spec fn is_chain(first_level: Int, changes: [Change<Int>], last_level: Int) -> Bool {
  if changes.size == 0 { return first_level == last_level }
  changes[0].from == first_level
    and changes[changes.size - 1].to == last_level
    and every i in 1..changes.size { changes[i].from == changes[i - 1].to }
}

// The level lasted its minimum stay, unless `next` went to an urgent one.
spec fn respects_stay(ladder: Ladder<Int>, level: Int, entered: Moment, next: Change<Int>) -> Bool {
  lasted = next.at - entered
  (any rung in ladder.rungs { rung.level == next.to and rung.is_urgent })
    or ((if level == ladder.bottom { lasted >= ladder.bottom_stay })
      and every rung in ladder.rungs {
        if rung.level == level { lasted >= rung.min_stay }
      })
}

// The reason for `next` is :urgent just when it cut short the level's stay, and then it gives
// exactly the time that was cut.
spec fn reports_cut(ladder: Ladder<Int>, level: Int, entered: Moment, next: Change<Int>) -> Bool {
  (if level == ladder.bottom { accounts_for(ladder.bottom_stay, entered, next) })
    and every rung in ladder.rungs {
      if rung.level == level { accounts_for(rung.min_stay, entered, next) }
    }
}

spec fn accounts_for(stay: Duration, entered: Moment, next: Change<Int>) -> Bool {
  lasted = next.at.micros() - entered.micros()
  match next.reason {
    :urgent(cut) => lasted >= 0 and cut > 0s and lasted + cut.micros() == stay.micros()
    :rose | :fell => lasted >= stay.micros()
  }
}

// What's claimed below of a tracker that starts at any level holds for one from `Tracker.new` too.
pub fn new_starts_at_the_bottom(ladder: Ladder<Int>) -> Tracker<Int> {
  claim succeeds and identical(result, Tracker.new(ladder))

  Tracker.starting_at(ladder, ladder.bottom)
}

// A restart drops no alarm and no stay. Whatever a tracker has been through, the one that takes
// over from it is at the same level, with as much of the stay left at any time.
pub fn restart(before: Tracker<Int>) -> Tracker<Int> {
  claim succeeds and result.level() == before.level()
  claim succeeds and every at: Moment { result.stay_left(at) == before.stay_left(at) }

  Tracker.starting_at(before.ladder, before.level(), before.changed_at)
}

// Whatever a tracker has been through, a gap covers the declared one and is within its limits.
pub proof fn gaps_keep_their_limits(tracker: Tracker<Int>, i: Size, at: Moment) {
  require i < tracker.ladder.rungs.size

  spec rung = tracker.ladder.rungs[i]

  claim tracker.gap(rung.level, at) is some(gap)
    and gap_at_limits(rung).exit <= gap.exit <= rung.exit
    and rung.exit < rung.entry
    and rung.entry <= gap.entry <= gap_at_limits(rung).entry
}

// Nor do the thresholds of two levels ever pass each other.
pub proof fn thresholds_never_cross(tracker: Tracker<Int>, i: Size, j: Size, at: Moment) {
  require i < j < tracker.ladder.rungs.size

  spec lower = tracker.ladder.rungs[i]
  spec upper = tracker.ladder.rungs[j]

  claim tracker.gap(lower.level, at) is some(low)
    and tracker.gap(upper.level, at) is some(high)
    and low.entry < high.entry
    and low.exit <= high.exit
    and (low.entry <= high.exit) == (lower.entry <= upper.exit)
}

// Time alone never widens a gap, so a reading that would cross it now would also cross it later.
pub proof fn waiting_never_widens(tracker: Tracker<Int>, i: Size, at: Moment, later: Moment) {
  require i < tracker.ladder.rungs.size, at <= later

  spec rung = tracker.ladder.rungs[i]

  claim tracker.gap(rung.level, at) is some(gap)
    and tracker.gap(rung.level, later) is some(next)
    and gap.exit <= next.exit
    and next.entry <= gap.entry

  widening = tracker.ladder.widening
  state = tracker.bounces[i]
  steps_are_in_order(
    rung,
    state.step_left(later, widening),
    state.step_left(at, widening),
    widening.steps,
  )
}

// No gap stays wide for good. Once the level has been still for the ladder's longest stay, entry
// time or exit time, plus `calm` times `steps`, or if it has never changed, every gap is as
// declared.
pub proof fn calm_restores_every_gap(tracker: Tracker<Int>, i: Size, at: Moment) {
  spec widening = tracker.ladder.widening

  require i < tracker.ladder.rungs.size
  require if tracker.changed_at is some(changed) {
    (at - changed).micros()
      >= tracker.ladder.longest_wait().micros() + widening.calm.micros() * widening.steps
  }

  spec rung = tracker.ladder.rungs[i]

  claim tracker.gap(rung.level, at) == declared_gap(rung)
}

// A gap's last crossing as a caller sees it, and how long that stopped its clock for.
data Crossing { at: Moment, stop: Duration }

// The stop is the longer of the stay that then holds the level back and the time needed to go back.
fn Crossing.of(tracker: Tracker<Int>, i: Size, at: Moment) -> Crossing {
  require i < tracker.ladder.rungs.size

  claim result.at == at
  claim result.stop
    == max(held_for(tracker, i, at), tracker.ladder.time_to_go_back(i, tracker.height))

  rungs = tracker.ladder.rungs
  var way_back = if tracker.height > i { rungs[i].exit_time } else { rungs[i].entry_time }
  for j in i + 1..tracker.height {
    invariant way_back == tracker.ladder.time_to_go_back(i, min(j, tracker.height))

    way_back = max(way_back, rungs[j].exit_time)
  }

  Crossing { at, stop: max(held_for(tracker, i, at), way_back) }
}

// Returns how long the stay keeps the level from crossing a gap. No stay keeps it from rising to an
// urgent level.
fn held_for(tracker: Tracker<Int>, i: Size, at: Moment) -> Duration {
  require i < tracker.ladder.rungs.size

  if tracker.height <= i and tracker.ladder.rungs[i].is_urgent { 0s } else { tracker.stay_left(at) }
}

// Whether crossing the gap again at this time is quick, on a clock that has stopped for that long.
fn Crossing.is_reversed_quickly(self, at: Moment, widening: Widening) -> Bool {
  at.micros() <= @at.micros() + @stop.micros() + widening.quick.micros()
}

spec fn Crossing.is_last_of(self, state: Bounce) -> Bool {
  state.crossed_at == @at and state.stop == @stop
}

// Nor does a gap wait for other gaps, or for a stay that didn't stop its clock. Once that clock has
// run for `calm` times `steps` since the gap's own last crossing, it's as declared.
pub fn calm_restores_each_gap_by_its_own_clock(
  edit tracker: Tracker<Int>,
  i: Size,
  readings: [(Moment, F64)],
  asked_at: Moment,
) -> Bool {
  require i < tracker.ladder.rungs.size

  claim result

  rung = tracker.ladder.rungs[i]
  widening = tracker.ladder.widening
  var crossing: Crossing? = none
  for (at, reading) in readings {
    invariant if crossing is some(last) { last.is_last_of(tracker.bounces[i]) }

    was_above = tracker.height > i
    _ = tracker.observe(at, reading) catch _ { continue }
    if (tracker.height > i) != was_above { crossing = Crossing.of(tracker, i, at) }
  }

  last = crossing else return true
  (asked_at - last.at).micros() - last.stop.micros() < i128(widening.calm.micros()) * widening.steps
    or tracker.gap(rung.level, asked_at) == declared_gap(rung)
}

// No lower level's stay holds off an urgent alarm by keeping its gap wide. Once the level has
// fallen out of an urgent one, that gap is as declared within its entry time plus `calm` times
// `steps`, whatever the stays are and however the level moves below it.
pub fn no_stay_keeps_an_urgent_gap_wide(
  edit tracker: Tracker<Int>,
  i: Size,
  readings: [(Moment, F64)],
  asked_at: Moment,
) -> Bool {
  require i < tracker.ladder.rungs.size, tracker.ladder.rungs[i].is_urgent

  claim result

  rung = tracker.ladder.rungs[i]
  widening = tracker.ladder.widening
  var fell_at: Moment? = none
  for (at, reading) in readings {
    invariant if fell_at is some(fall) {
      tracker.bounces[i].crossed_at == fall and tracker.bounces[i].stop <= rung.entry_time
    }

    was_above = tracker.height > i
    _ = tracker.observe(at, reading) catch _ { continue }
    if tracker.height > i { fell_at = none } else if was_above { fell_at = at }
  }

  fall = fell_at else return true
  (asked_at - fall).micros() - rung.entry_time.micros()
      < i128(widening.calm.micros()) * widening.steps
    or tracker.gap(rung.level, asked_at) == declared_gap(rung)
}

// A level that doesn't bounce isn't made harder to reach or leave. Until a gap itself has seen
// enough quick reversals it's as declared, at any time and whatever happens to the other gaps.
pub fn only_bouncing_widens(
  ladder: Ladder<Int>,
  first_level: Int,
  entered_at: Moment?,
  i: Size,
  readings: [(Moment, F64)],
  asked_at: Moment,
) -> Bool {
  require i < ladder.rungs.size

  claim result

  var tracker = Tracker.starting_at(ladder, first_level, entered_at) catch _ { return true }
  var crossing: Crossing? = none
  var quick_reversals = 0
  for (at, reading) in readings {
    invariant if crossing is some(last) {
      last.is_last_of(tracker.bounces[i])
    } else {
      tracker.bounces[i].crossed_at is none
    }

    invariant if quick_reversals < ladder.widening.reversals {
      tracker.bounces[i].step == 0 and tracker.bounces[i].reversals <= quick_reversals
    }

    was_above = tracker.height > i
    _ = tracker.observe(at, reading) catch _ { continue }
    if (tracker.height > i) == was_above { continue }
    if crossing is some(last) and last.is_reversed_quickly(at, ladder.widening) {
      quick_reversals += 1
    }

    crossing = Crossing.of(tracker, i, at)
  }

  rung = ladder.rungs[i]
  quick_reversals >= ladder.widening.reversals
    or tracker.gap(rung.level, asked_at) == declared_gap(rung)
}

// Nor can a level keep bouncing while its gap has room to widen. After `reversals` times `steps`
// quick reversals in a row, the gap is at its limits, on any ladder that was accepted.
pub fn bouncing_reaches_the_limits(
  edit tracker: Tracker<Int>,
  i: Size,
  readings: [(Moment, F64)],
) -> Bool {
  require i < tracker.ladder.rungs.size

  claim result

  rung = tracker.ladder.rungs[i]
  widening = tracker.ladder.widening
  var crossing: Crossing? = none
  var in_a_row = 0
  for (at, reading) in readings {
    invariant if crossing is some(last) { last.is_last_of(tracker.bounces[i]) }
    invariant if in_a_row > 0 {
      state = tracker.bounces[i]
      crossing is not none and state.earlier_calm == 0s and has_counted(state, widening, in_a_row)
    }

    was_above = tracker.height > i
    _ = tracker.observe(at, reading) catch _ { continue }
    if (tracker.height > i) == was_above { continue }
    is_quick = crossing is some(last) and last.is_reversed_quickly(at, widening)
    in_a_row = if is_quick { in_a_row + 1 } else { 0 }
    crossing = Crossing.of(tracker, i, at)
  }

  if in_a_row < i128(widening.reversals) * widening.steps { return true }
  crossing is some(last) and tracker.gap(rung.level, last.at) == gap_at_limits(rung)
}

// No stay can switch widening off, whatever `quick` and `calm` are. If each reading comes as soon
// as the stay allows and takes the level across the gap, enough of them take the gap to its limits.
pub fn stays_never_prevent_widening(
  edit tracker: Tracker<Int>,
  i: Size,
  first_time: Moment,
  readings: [F64],
) -> Bool {
  require i < tracker.ladder.rungs.size

  claim result

  rung = tracker.ladder.rungs[i]
  widening = tracker.ladder.widening
  var at = first_time
  for done, reading in readings {
    invariant if done > 0 {
      state = tracker.bounces[i]
      state.crossed_at == at
        and tracker.changed_at == at
        and state.stop >= held_for(tracker, i, at)
        and (if done > 1 { state.earlier_calm == 0s })
        and has_counted(state, widening, done - 1)
    }

    at += held_for(tracker, i, at)
    was_above = tracker.height > i
    _ = tracker.observe(at, reading) catch _ { return true }
    if (tracker.height > i) == was_above { return true }
  }

  // The first crossing isn't a reversal.
  readings.size <= i128(widening.reversals) * widening.steps
    or tracker.gap(rung.level, at) == gap_at_limits(rung)
}

// Nor can an entry time or an exit time. A reading at the moment of a crossing starts the way back,
// and the tracker says how long that will take. If the gap is crossed again by then, and that
// happens `reversals` times `steps` times in a row, it's at its limits, whatever other readings
// came between.
pub fn times_never_prevent_widening(
  edit tracker: Tracker<Int>,
  i: Size,
  readings: [(Moment, F64)],
) -> Bool {
  require i < tracker.ladder.rungs.size

  claim result

  rung = tracker.ladder.rungs[i]
  widening = tracker.ladder.widening
  var crossed_at: Moment? = none
  var new_height = 0, wait = 0s, in_a_row = 0
  for (at, reading) in readings {
    invariant if crossed_at is some(last) {
      state = tracker.bounces[i]
      0 <= new_height <= tracker.ladder.rungs.size
        and state.crossed_at == last
        and state.stop >= wait
        and state.stop >= tracker.ladder.time_to_go_back(i, new_height)
    }

    invariant if in_a_row > 0 {
      state = tracker.bounces[i]
      crossed_at is not none and state.earlier_calm == 0s and has_counted(state, widening, in_a_row)
    }

    was_above = tracker.height > i
    _ = tracker.observe(at, reading) catch _ { continue }
    if (tracker.height > i) != was_above {
      in_a_row = if crossed_at is some(last) and at - last <= wait { in_a_row + 1 } else { 0 }
      crossed_at = at
      new_height = tracker.height
      wait = held_for(tracker, i, at)
    } else if crossed_at == at and tracker.height == new_height {
      wait = max(wait, left_on_the_way_back(tracker, i, at))
    }
  }

  if in_a_row < i128(widening.reversals) * widening.steps { return true }
  crossed_at is some(last) and tracker.gap(rung.level, last) == gap_at_limits(rung)
}

// Returns the most that the tracker says is left of any run that's needed to cross a gap.
fn left_on_the_way_back(tracker: Tracker<Int>, i: Size, at: Moment) -> Duration {
  require i < tracker.ladder.rungs.size

  claim result <= tracker.ladder.time_to_go_back(i, tracker.height)

  var most = 0s
  for j in i..max(i + 1, tracker.height) {
    if tracker.run(tracker.ladder.rungs[j].level, at) is some(run) { most = max(most, run.left) }
  }

  most
}

// Stray readings don't move the level. It never rises to a level, or falls through its exit, before
// the readings have stayed at or beyond that threshold for its whole time, with no silence that's
// too long. Only a rise on a reading at or above that level's own trip point is let off. This keeps
// its own account of the readings, which takes no notice of the level or of runs.
pub fn never_moves_early(
  ladder: Ladder<Int>,
  first_level: Int,
  entered_at: Moment?,
  i: Size,
  readings: [(Moment, F64)],
) -> Bool {
  require i < ladder.rungs.size

  claim result

  rung = ladder.rungs[i]
  var tracker = Tracker.starting_at(ladder, first_level, entered_at) catch _ { return true }
  var latest = entered_at, high_since: Moment? = none, low_since: Moment? = none
  for (at, reading) in readings {
    invariant tracker.latest == latest and identical(tracker.ladder, ladder)
    invariant if (tracker.height > i) != (tracker.called_for > i) {
      (if tracker.height > i { low_since } else { high_since }) is some(since)
        and since <= tracker.run_starts[i]
    }

    invariant if high_since is some(since) { latest is some(last) and since <= last }
    invariant if low_since is some(since) { latest is some(last) and since <= last }

    gap = tracker.gap(rung.level, at) else return false
    height = tracker.height
    _ = tracker.observe(at, reading) catch _ { continue }
    if latest is some(last) and ladder.longest_silence is some(longest) and at - last > longest {
      high_since = none
      low_since = none
    }

    latest = at
    high_since = if reading >= gap.entry { some(high_since else at) } else { none }
    low_since = if reading <= gap.exit { some(low_since else at) } else { none }
    trips = rung.trip_point is some(point) and reading >= point
    if height <= i and tracker.height == i + 1 and not trips {
      if not (high_since is some(since) and at - since >= rung.entry_time) { return false }
    }

    if tracker.height <= i < height {
      if not (low_since is some(since) and at - since >= rung.exit_time) { return false }
    }
  }

  true
}

// Without entry or exit times, no reading waits to be confirmed, whatever the runs and the longest
// silence are, and only a stay stops a gap's clock.
pub fn without_times_one_reading_decides(edit tracker: Tracker<Int>, at: Moment, reading: F64) {
  spec before = old tracker

  require tracker.ladder.rungs.all(rung => rung.entry_time == 0s and rung.exit_time == 0s)

  claim if succeeds {
    every i, rung in before.ladder.rungs {
      is_free = before.stay_left(at) == 0s
      before.gap(rung.level, at) is some(gap)
        and (if reading >= gap.entry and (is_free or rung.is_urgent) { tracker.height > i })
        and (if reading <= gap.exit and is_free { tracker.height <= i })
    }
  }

  claim every i, state in tracker.bounces {
    if (tracker.height > i) != (before.height > i) { state.stop == held_for(tracker, i, at) }
  }

  _ = tracker.observe(at, reading)
}

// An extreme reading is never left waiting for an entry time. If it reaches a level's trip point,
// only a stay can hold it back, however the gaps have widened.
pub fn a_trip_never_waits(edit tracker: Tracker<Int>, at: Moment, reading: F64) {
  spec before = old tracker

  claim if succeeds {
    every i, rung in before.ladder.rungs {
      trips = rung.trip_point is some(point) and reading >= point
      is_free = before.stay_left(at) == 0s or rung.is_urgent
      if trips and is_free { tracker.height > i }
    }
  }

  _ = tracker.observe(at, reading)
}

// A reading that reaches no trip point goes by the runs alone, whatever came before it, and so does
// every reading on a ladder without them. The level rises to the highest one that the stay allows,
// of those whose entry it reaches with no time left, and to no other.
pub fn without_a_trip_the_runs_decide(edit tracker: Tracker<Int>, at: Moment, reading: F64) {
  spec before = old tracker

  require tracker.ladder.rungs.all(rung => reading < (rung.trip_point else F64.infinity()))

  claim if succeeds {
    every i in before.height..before.ladder.rungs.size {
      rung = before.ladder.rungs[i]
      is_due = before.gap(rung.level, at) is some(gap)
        and reading >= gap.entry
        and (before.run(rung.level, at)?.left else rung.entry_time) == 0s
        and (before.stay_left(at) == 0s or rung.is_urgent)
      if is_due { tracker.height > i } else { tracker.height != i + 1 }
    }
  }

  _ = tracker.observe(at, reading)
}

// The package adds no flicker of its own. If the reading stays the same, the level never goes up
// and then down, or down and then up, however the gaps widen and narrow in between.
pub fn steady_reading_never_reverses(
  edit tracker: Tracker<Int>,
  reading: F64,
  times: [Moment],
) -> Bool {
  claim result

  var has_risen = false, has_fallen = false
  for at in times {
    invariant if has_risen {
      tracker.height > 0 and reading >= tracker.ladder.rungs[tracker.height - 1].entry
    }

    invariant if has_fallen {
      tracker.height < tracker.ladder.rungs.size
        and reading <= tracker.ladder.rungs[tracker.height].exit
    }

    height = tracker.height
    _ = tracker.observe(at, reading) catch _ { continue }
    if tracker.height > height { has_risen = true }
    if tracker.height < height { has_fallen = true }
  }

  not (has_risen and has_fallen)
}

// A ladder that declares only its levels and thresholds gets the defaults that README.md gives.
pub fn plain_ladder(bottom: Int, level: Int, exit: F64, entry: F64) -> Ladder<Int> {
  claim succeeds == (level != bottom and exit.is_finite() and entry.is_finite() and exit < entry)
  claim if succeeds {
    result.bottom_stay == 0s
      and result.longest_silence is none
      and result.widening == Widening { quick: 1m, reversals: 3, steps: 4, calm: 10m }
      and result.rungs[0].min_stay == 0s
      and not result.rungs[0].is_urgent
      and result.rungs[0].max_entry is none
      and result.rungs[0].min_exit is none
      and result.rungs[0].entry_time == 0s
      and result.rungs[0].exit_time == 0s
      and result.rungs[0].trip_point is none
  }

  Ladder.new(bottom, [Rung { level, entry, exit }])
}

fn declared_gap(rung: Rung<Int>) -> Gap { Gap { exit: rung.exit, entry: rung.entry } }

// This doesn't call `Rung.widest`, which is part of the code that the rules check.
fn gap_at_limits(rung: Rung<Int>) -> Gap {
  Gap { exit: rung.min_exit else rung.exit, entry: rung.max_entry else rung.entry }
}

// Whether a gap has widened as far as this many quick reversals in a row would take it.
spec fn has_counted(state: Bounce, widening: Widening, reversals: Int) -> Bool {
  state.step == widening.steps or state.step * widening.reversals + state.reversals >= reversals
}
