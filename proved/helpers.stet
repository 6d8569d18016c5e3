// The terms that the rules are worded in. They're kept apart from the package's own helpers, so
// that one slip can't change both a rule and the code that it checks.
part of proved

// Every change starts where the previous one ended, and together they lead from the first level to
// the last.
spec fn is_chain(first_level: Int, changes: [Change<Int>], last_level: Int) -> Bool {
  if changes.size == 0 { return first_level == last_level }
  changes[0].from == first_level
    and changes[changes.size - 1].to == last_level
    and every i in 1..changes.size { changes[i].from == changes[i - 1].to }
}

// The level lasted its minimum stay, unless `next` went to an urgent one.
spec fn respects_stay(ladder: Ladder<Int>, level: Int, entered: Moment, next: Change<Int>) -> Bool {
  lasted = next.at - entered
  (any rung in ladder.rungs { rung.level == next.to and rung.is_urgent })
    or ((if level == ladder.bottom { lasted >= ladder.bottom_stay })
      and every rung in ladder.rungs {
        if rung.level == level { lasted >= rung.min_stay }
      })
}

// The reason for `next` is :urgent just when it cut short the level's stay, and then it gives
// exactly the time that was cut.
spec fn reports_cut(ladder: Ladder<Int>, level: Int, entered: Moment, next: Change<Int>) -> Bool {
  (if level == ladder.bottom { accounts_for(ladder.bottom_stay, entered, next) })
    and every rung in ladder.rungs {
      if rung.level == level { accounts_for(rung.min_stay, entered, next) }
    }
}

spec fn accounts_for(stay: Duration, entered: Moment, next: Change<Int>) -> Bool {
  lasted = next.at.micros() - entered.micros()
  match next.reason {
    :urgent(cut) => lasted >= 0 and cut > 0s and lasted + cut.micros() == stay.micros()
    :rose | :fell => lasted >= stay.micros()
  }
}

fn declared_gap(rung: Rung<Int>) -> Gap { Gap { exit: rung.exit, entry: rung.entry } }

// This doesn't call `Rung.widest`, which is part of the code that the rules check.
fn gap_at_limits(rung: Rung<Int>) -> Gap {
  Gap { exit: rung.min_exit else rung.exit, entry: rung.max_entry else rung.entry }
}

// Whether a gap has widened as far as this many quick reversals in a row would take it.
spec fn has_counted(state: Bounce, widening: Widening, reversals: Int) -> Bool {
  state.step == widening.steps or state.step * widening.reversals + state.reversals >= reversals
}

// Returns how long the stay keeps the level from crossing a gap. No stay keeps it from rising to an
// urgent level.
fn held_for(tracker: Tracker<Int>, i: Size, at: Moment) -> Duration {
  require i < tracker.ladder.rungs.size

  if tracker.height <= i and tracker.ladder.rungs[i].is_urgent { 0s } else { tracker.stay_left(at) }
}

// Returns the most that the tracker says is left of any run that's needed to cross a gap.
fn left_on_the_way_back(tracker: Tracker<Int>, i: Size, at: Moment) -> Duration {
  require i < tracker.ladder.rungs.size

  claim result <= tracker.ladder.time_to_go_back(i, tracker.height)

  var most = 0s
  for j in i..max(i + 1, tracker.height) {
    if tracker.run(tracker.ladder.rungs[j].level, at) is some(run) { most = max(most, run.left) }
  }

  most
}

// A gap's last crossing as a caller sees it, and how long that stopped its clock for.
data Crossing { at: Moment, stop: Duration }

// The stop is the longer of the stay that then holds the level back and the time needed to go back.
fn Crossing.of(tracker: Tracker<Int>, i: Size, at: Moment) -> Crossing {
  require i < tracker.ladder.rungs.size

  claim result.at == at
  claim result.stop
    == max(held_for(tracker, i, at), tracker.ladder.time_to_go_back(i, tracker.height))

  rungs = tracker.ladder.rungs
  var way_back = if tracker.height > i { rungs[i].exit_time } else { rungs[i].entry_time }
  for j in i + 1..tracker.height {
    invariant way_back == tracker.ladder.time_to_go_back(i, min(j, tracker.height))

    way_back = max(way_back, rungs[j].exit_time)
  }

  Crossing { at, stop: max(held_for(tracker, i, at), way_back) }
}

// Whether crossing the gap again at this time is quick, on a clock that has stopped for that long.
fn Crossing.is_reversed_quickly(self, at: Moment, widening: Widening) -> Bool {
  at.micros() <= @at.micros() + @stop.micros() + widening.quick.micros()
}

spec fn Crossing.is_last_of(self, state: Bounce) -> Bool {
  state.crossed_at == @at and state.stop == @stop
}
