// The rules about how a gap returns to what was declared.
part of proved

// Time alone never widens a gap, so a reading that would cross it now would also cross it later.
pub proof fn waiting_never_widens(tracker: Tracker<Int>, i: Size, at: Moment, later: Moment) {
  require i < tracker.ladder.rungs.size, at <= later

  spec rung = tracker.ladder.rungs[i]

  claim tracker.gap(rung.level, at) is some(gap)
    and tracker.gap(rung.level, later) is some(next)
    and gap.exit <= next.exit
    and next.entry <= gap.entry

  widening = tracker.ladder.widening
  state = tracker.bounces[i]
  steps_are_in_order(
    rung,
    state.step_left(later, widening),
    state.step_left(at, widening),
    widening.steps,
  )
}

// A gap doesn't wait for other gaps, or for a stay that didn't stop its clock. Once that clock has
// run for `calm` times `steps` since the gap's own last crossing, it's as declared.
pub fn calm_restores_each_gap_by_its_own_clock(
  edit tracker: Tracker<Int>,
  i: Size,
  readings: [(Moment, F64)],
  asked_at: Moment,
) -> Bool {
  require i < tracker.ladder.rungs.size

  claim result

  rung = tracker.ladder.rungs[i]
  widening = tracker.ladder.widening
  var crossing: Crossing? = none
  for (at, reading) in readings {
    invariant if crossing is some(last) { last.is_last_of(tracker.bounces[i]) }

    was_above = tracker.height > i
    _ = tracker.observe(at, reading) catch _ { continue }
    if (tracker.height > i) != was_above { crossing = Crossing.of(tracker, i, at) }
  }

  last = crossing else return true
  (asked_at - last.at).micros() - last.stop.micros() < i128(widening.calm.micros()) * widening.steps
    or tracker.gap(rung.level, asked_at) == declared_gap(rung)
}

// No gap stays wide for good. Once the level has been still for the ladder's longest stay, entry
// time or exit time, plus `calm` times `steps`, or if it has never changed, every gap is as
// declared.
pub proof fn calm_restores_every_gap(tracker: Tracker<Int>, i: Size, at: Moment) {
  spec widening = tracker.ladder.widening

  require i < tracker.ladder.rungs.size
  require if tracker.changed_at is some(changed) {
    (at - changed).micros()
      >= tracker.ladder.longest_wait().micros() + widening.calm.micros() * widening.steps
  }

  spec rung = tracker.ladder.rungs[i]

  claim tracker.gap(rung.level, at) == declared_gap(rung)
}

// No lower level's stay holds off an urgent alarm by keeping its gap wide. Once the level has
// fallen out of an urgent one, that gap is as declared within its entry time plus `calm` times
// `steps`, whatever the stays are and however the level moves below it.
pub fn no_stay_keeps_an_urgent_gap_wide(
  edit tracker: Tracker<Int>,
  i: Size,
  readings: [(Moment, F64)],
  asked_at: Moment,
) -> Bool {
  require i < tracker.ladder.rungs.size, tracker.ladder.rungs[i].is_urgent

  claim result

  rung = tracker.ladder.rungs[i]
  widening = tracker.ladder.widening
  var fell_at: Moment? = none
  for (at, reading) in readings {
    invariant if fell_at is some(fall) {
      tracker.bounces[i].crossed_at == fall and tracker.bounces[i].stop <= rung.entry_time
    }

    was_above = tracker.height > i
    _ = tracker.observe(at, reading) catch _ { continue }
    if tracker.height > i { fell_at = none } else if was_above { fell_at = at }
  }

  fall = fell_at else return true
  (asked_at - fall).micros() - rung.entry_time.micros()
      < i128(widening.calm.micros()) * widening.steps
    or tracker.gap(rung.level, asked_at) == declared_gap(rung)
}
