// Turns noisy readings into the caller's own ordered levels, such as normal, busy and critical.

pub module

must only panic explicitly

import ./bounce { Bounce }
import ./ladder

pub type Ladder<Level: Owned + Copy + Equal> = ladder.Ladder<Level>
pub type Rung<Level> = ladder.Rung<Level>
pub type Widening = bounce.Widening
pub type Gap = ladder.Gap
pub type LadderError = ladder.LadderError

pub type Reason =
  // The readings confirmed the new level's entry.
  | rose
  // The readings confirmed each exit, down to that of the level just above the new one.
  | fell
  // The readings confirmed an urgent level's entry, and cut this much off the old level's stay.
  | urgent(Duration)

pub data Change<Level> {
  from: Level,
  to: Level,
  at: Moment,
  reading: F64,
  // The entry or exit that the reason speaks of, as far as it had widened by then.
  threshold: F64,
  reason: Reason,
  // When the run of readings at or beyond that threshold began.
  run_began: Moment,
}

// An unbroken series of readings across a gap from the level.
pub data Run {
  began: Moment,
  // What remains of the entry time if the level is below the gap, or of the exit time if it's
  // above. It takes no account of trip points.
  left: Duration,
}

pub type ReadingError = not_finite | earlier_than(Moment)

pub ReadingError is Shown {
  fn text(self) -> Text {
    match self {
      :not_finite => "the reading isn't a finite number"
      :earlier_than(latest) => "the reading is earlier than the one before it, at {latest}"
    }
  }
}

pub type StartError = | not_on_ladder

pub StartError is Shown {
  fn text(self) -> Text { "the level to start at isn't on the ladder" }
}

// Follows one series of readings up and down a ladder.
//
// A gap's run is an unbroken series of readings across that gap from the level. Thresholds keep
// their order, so the gaps that have a run are just those between `height` and `called_for`,
// until a silence ends them all.
//
// The sizes are in a `where` as well as a claim. An importer's release proves each index again for
// its own type of level, without the type's claims. test/importer.sh checks that it can.
pub type Tracker<Level: Owned + Copy + Equal> {
  pub readonly ladder: Ladder<Level>,
  // One for each rung. The invariants in proved/ read it.
  internal readonly bounces: List<Bounce>,
  // One for each rung. It only has a meaning while that gap has a run.
  internal readonly run_starts: List<Moment>,
  // The height that the last accepted reading called for, whether or not the level got there.
  internal readonly called_for: Size = 0,
  // How many rungs above the bottom the level is. Gap i lies between heights i and i + 1.
  pub readonly height: Size = 0,
  // When the level was entered: the time of the last change, or else any that the tracker was
  // started with. Without one, there's no stay to serve.
  pub readonly changed_at: Moment? = none,
  // The time of the last reading that was accepted, or else any that the tracker was started with.
  pub readonly latest: Moment? = none,
}
  where height <= ladder.rungs.size
    and bounces.size == ladder.rungs.size
    and run_starts.size == ladder.rungs.size
  claim @height <= @ladder.rungs.size and @bounces.size == @ladder.rungs.size
  claim @called_for <= @ladder.rungs.size and @run_starts.size == @ladder.rungs.size
  claim every i, began in @run_starts {
    if (@height > i) != (@called_for > i) { @latest is some(latest) and began <= latest }
  }
  claim every state in @bounces { state.fits(@ladder.widening) }
  claim if @changed_at is some(changed) { @latest is some(latest) and changed <= latest }
  claim every state in @bounces {
    if state.crossed_at is some(crossed) { @changed_at is some(changed) and crossed <= changed }
  }
  claim every state in @bounces { state.stop <= @ladder.longest_wait() }

// Starts at the bottom level.
pub fn Tracker.new(take ladder: Ladder<Level>) -> Tracker<Level> {
  claim identical(result.ladder, old ladder)
  claim result.changed_at is none and result.latest is none
  claim result.height == 0 and identical(result.level(), old ladder.bottom)
  claim result.called_for == 0
  claim every state in result.bounces {
    state == Bounce { crossed_at: none, stop: 0s, earlier_calm: 0s, reversals: 0, step: 0 }
  }

  bounces = List.filled(ladder.rungs.size, Bounce {})
  run_starts = List.filled(ladder.rungs.size, Moment.epoch())
  Tracker { ladder, bounces, run_starts }
}

// Starts at any level of the ladder, as after a restart. If it's given the time when that level was
// entered, the stay counts from then, and earlier readings are refused. Otherwise there's no stay
// to serve.
pub fn Tracker.starting_at(
  take ladder: Ladder<Level>,
  level: Level,
  entered_at: Moment? = none,
) -> Tracker<Level> fails StartError {
  claim succeeds
    == (level == old ladder.bottom or (old ladder.rungs).any(rung => rung.level == level))
  claim if succeeds {
    identical(result.ladder, old ladder) and result.level() == level
  }

  claim if succeeds {
    result.changed_at == entered_at and result.latest == entered_at
  }

  // Starting isn't a crossing, so every gap is as declared. Nor does it begin a run.
  claim if succeeds {
    every state in result.bounces {
      state == Bounce { crossed_at: none, stop: 0s, earlier_calm: 0s, reversals: 0, step: 0 }
    }
  }

  claim if succeeds { result.called_for == result.height }

  height = ladder.height_of(level) else fail :not_on_ladder
  Tracker {
    ..Tracker.new(ladder),
    height,
    called_for: height,
    changed_at: entered_at,
    latest: entered_at,
  }
}

pub fn Tracker.level(self) -> Level {
  claim identical(
    result,
    if @height == 0 { @ladder.bottom } else { @ladder.rungs[@height - 1].level },
  )

  @ladder.level_at(@height)
}

// Returns how much of the level's minimum stay remains at a time. Only a reading changes the level,
// so if yours are rare, pass one in when this runs out.
pub fn Tracker.stay_left(self, at: Moment) -> Duration {
  spec stay = @ladder.declared_stay(@height)

  claim (result > 0s) == (@changed_at is some(start) and at - start < stay)

  // It's exact to the microsecond: the time served and the time left add up to the stay.
  claim result >= 0s
  claim if result > 0s and @changed_at is some(start) and at >= start {
    (at - start).micros() + result.micros() == stay.micros()
  }

  // Waiting for that long leads to the stay's end, even from a time before it began.
  claim if result > 0s and @changed_at is some(start) { result == stay - (at - start) }

  start = @changed_at else return 0s
  max(@ladder.min_stay_at(@height) - (at - start), 0s)
}

// Returns the thresholds that a level would have for a next reading at this time. It returns none
// for the bottom level, and for one that isn't on the ladder. No history is kept, so for a time
// before the gap's last crossing, it returns the gap as that left it.
pub fn Tracker.gap(self, level: Level, at: Moment) -> Gap? {
  claim (result is not none) == @ladder.rungs.any(rung => rung.level == level)
  claim every i, rung in @ladder.rungs {
    if rung.level == level { result == @gap_at(i, at) }
  }

  @gap_at(try @ladder.rungs.find_where(rung => rung.level == level), at)
}

fn Tracker.gap_at(self, i: Size, at: Moment) -> Gap {
  require i < @ladder.rungs.size

  // Each gap is as wide as its own crossings have made it.
  claim result == @ladder.rungs[i].gap_after(
    @bounces[i].step_left(at, @ladder.widening),
    @ladder.widening.steps,
  )

  step = @bounces[i].step_at(at, @ladder.widening)
  @ladder.rungs[i].gap_after(step, @ladder.widening.steps)
}

// Returns the run across a level's gap at a time, if there is one. No history is kept, so for a
// time before the last reading, it answers for the time of that reading.
pub fn Tracker.run(self, level: Level, at: Moment) -> Run? {
  spec now = max(at, @latest else at)

  claim if result is not none { @ladder.rungs.any(rung => rung.level == level) }
  claim every i, rung in @ladder.rungs {
    if rung.level == level { result?.began == @run_start(i, at) }
  }

  // What's left is exact to the microsecond, and zero once the time has been served.
  claim every i, rung in @ladder.rungs {
    if rung.level == level and result is some(run) {
      run.left.micros() == max(run.began.micros() + @time_to_cross(i).micros() - now.micros(), 0)
    }
  }

  i = try @ladder.rungs.find_where(rung => rung.level == level)
  began = try @run_start(i, at)
  Run { began, left: @run_left(i, max(at, try @latest)) }
}

// Returns when a gap's run began, if it still has one at a time.
internal fn Tracker.run_start(self, i: Size, at: Moment) -> Moment? {
  require i < @ladder.rungs.size

  if (@height > i) == (@called_for > i) or @is_silent(at) { none } else { @run_starts[i] }
}

// Whether the time since the last accepted reading exceeds the longest silence.
fn Tracker.is_silent(self, at: Moment) -> Bool {
  claim result
    == (@ladder.longest_silence is some(longest)
      and @latest is some(latest)
      and at.micros() > latest.micros() + longest.micros())

  @ladder.longest_silence is some(longest) and @latest is some(latest) and at - latest > longest
}

// Whether a reading is across a gap from the level.
spec fn Tracker.is_across(self, i: Size, at: Moment, reading: F64) -> Bool {
  if @height > i { reading <= @gap_at(i, at).exit } else { reading >= @gap_at(i, at).entry }
}

// The time that was declared for crossing a gap from the current level.
internal spec fn Tracker.time_to_cross(self, i: Size) -> Duration {
  if @height > i { @ladder.rungs[i].exit_time } else { @ladder.rungs[i].entry_time }
}

// Whether a next reading would be across a gap, and either come at least the declared time after
// the first of its run, or reach the trip point from a lower level.
spec fn Tracker.confirms(self, i: Size, at: Moment, reading: F64) -> Bool {
  is_served = at.micros() >= (@run_start(i, at) else at).micros() + @time_to_cross(i).micros()
  trips = @height <= i and @ladder.rungs[i].trip_point is some(point) and reading >= point
  @is_across(i, at, reading) and (is_served or trips)
}

// Whether the gaps are as they were in `before`, but for one crossing of each that lies on the way
// between these two heights.
spec fn Tracker.has_crossed(self, before: Tracker<Level>, from: Int, to: Int, at: Moment) -> Bool {
  @bounces.size == before.bounces.size and every i, state in @bounces {
    if (from > i) != (to > i) {
      state.follows_crossing(before.bounces[i], at, @ladder.clock_stop(i, to), @ladder.widening)
    } else {
      state == before.bounces[i]
    }
  }
}

// Takes in a reading, and returns the change that it causes, if any. One change may pass several
// levels. Readings have to come in order of time, though they may share one.
pub fn Tracker.observe(edit self, at: Moment, reading: F64) -> Change<Level>? fails ReadingError {
  spec before = old self
  spec is_held = before.stay_left(at) > 0s

  claim never panics
  claim terminates

  // Only a bad reading is refused, and it changes nothing.
  claim fails == (not reading.is_finite() or (before.latest is some(latest) and at < latest))
  claim if fails { identical(self, before) } else { @latest == at }
  claim identical(@ladder, before.ladder)
  claim (fails :not_finite) == not reading.is_finite()
  claim if fails :earlier_than(latest) { before.latest == latest }

  // Every change is reported, and runs from the level before the call to the level after it.
  claim if succeeds { (result is none) == (@height == before.height) }
  claim if succeeds and result is some(change) {
    identical(change.from, before.level())
      and identical(change.to, @level())
      and change.from != change.to
      and change.at == at
      and change.reading == reading
  }

  // Its reason, its threshold and the start of that threshold's run are the true ones.
  claim if succeeds and result is some(change) {
    match change.reason {
      :rose => @height > before.height and not is_held
      :urgent(cut) => @height > before.height and is_held and cut == before.stay_left(at)
      :fell => @height < before.height
    }
  }

  claim if succeeds and result is some(change) {
    if @height > before.height {
      change.threshold == before.gap_at(@height - 1, at).entry
        and change.run_began == (before.run_start(@height - 1, at) else at)
    } else {
      change.threshold == before.gap_at(@height, at).exit
        and change.run_began == (before.run_start(@height, at) else at)
    }
  }

  // Only a change starts a stay.
  claim @changed_at == if @height == before.height { before.changed_at } else { some(at) }

  // A reading across a gap begins a run or carries it on. Any other ends it, as does a crossing.
  claim if succeeds {
    every i in 0..@ladder.rungs.size {
      if before.is_across(i, at, reading) and (@height > i) == (before.height > i) {
        @run_start(i, at) == (before.run_start(i, at) else at)
      } else {
        @run_start(i, at) is none
      }
    }
  }

  // A reading inside a gap leaves the level on the same side of it.
  claim every i in 0..@ladder.rungs.size {
    if before.gap_at(i, at).exit < reading < before.gap_at(i, at).entry {
      (@height > i) == (before.height > i)
    }
  }

  // The level only rises to one whose entry is confirmed. Once the stay is over, it's the highest.
  claim if @height > before.height { before.confirms(@height - 1, at, reading) }
  claim if succeeds and not is_held {
    every i in before.height..@ladder.rungs.size {
      if before.confirms(i, at, reading) { @height > i }
    }
  }

  // It only falls through exits that are confirmed. Once the stay is over, it falls as far as they
  // all are.
  claim every i in @height..before.height { before.confirms(i, at, reading) }
  claim if succeeds and not is_held and 0 < @height <= before.height {
    not before.confirms(@height - 1, at, reading)
  }

  // Nor does it ever move across a gap and away from the reading.
  claim every i in 0..@ladder.rungs.size {
    if not before.is_across(i, at, reading) { (@height > i) == (before.height > i) }
  }

  // A stay is only cut short by rising to an urgent level whose entry was reached.
  claim if is_held and @height != before.height {
    @height > before.height
      and @ladder.rungs[@height - 1].is_urgent
      and reading >= before.gap_at(@height - 1, at).entry
  }

  // An urgent level whose entry is confirmed never has to wait.
  claim if succeeds {
    every i in before.height..@ladder.rungs.size {
      if @ladder.rungs[i].is_urgent and before.confirms(i, at, reading) { @height > i }
    }
  }

  // A change counts as one crossing of each gap that it passes, and stops that gap's clock for the
  // longer of the new level's stay and the time needed to go back. After a fall, the stay doesn't
  // count for an urgent level's gap. Nothing else touches a gap.
  claim @has_crossed(before, before.height, @height, at)

  if not reading.is_finite() { fail :not_finite }
  if @latest is some(latest) and at < latest { fail :earlier_than(latest) }

  called_for = @height_for(at, reading)
  @note_runs(at, called_for)
  if called_for == @height { return none }

  stay_left = @stay_left(at)
  target = @confirmed_height(at, reading, called_for, stay_left > 0s)
  if target == @height { return none }

  from = @level()
  (reason, threshold, run_began) = @reason_for(target, at, stay_left)
  if target > @height { @rise_to(target, at) } else { @fall_to(target, at) }
  Change { from, to: @level(), at, reading, threshold, reason, run_began }
}

// Returns the height that a reading calls for. For most readings this is nearly all the work, and
// without `inline` those take about 13% longer.
inline fn Tracker.height_for(self, at: Moment, reading: F64) -> Size {
  claim result <= @ladder.rungs.size
  claim every i in 0..@ladder.rungs.size {
    ((@height > i) != (result > i)) == @is_across(i, at, reading)
  }

  var height = @height
  while height < @ladder.rungs.size and reading >= @gap_at(height, at).entry { height += 1 }
  while height > 0 and reading <= @gap_at(height - 1, at).exit { height -= 1 }
  height
}

// Accepts a reading that calls for this height. Each gap on the way there begins a run or carries
// one on, and any other run ends.
fn Tracker.note_runs(edit self, at: Moment, called_for: Size) {
  require called_for <= @ladder.rungs.size
  proved require at >= (@latest else at)

  claim every i, began in @run_starts {
    if (@height > i) != (called_for > i) { began == ((old self).run_start(i, at) else at) }
  }

  // Most readings lie beyond no gap, and have no runs to note.
  if called_for != @height {
    // The last reading's runs go as far as `reached`. Those between the level and `kept` carry on.
    reached = if @is_silent(at) { @height } else { @called_for }
    kept = reached.clamp(min(@height, called_for), max(@height, called_for))
    for i in min(kept, called_for)..max(kept, called_for) { @run_starts[i] = at }
  }

  @called_for = called_for
  @latest = at
}

// Returns how far toward `called_for` the level may go, once a reading's runs have been noted.
fn Tracker.confirmed_height(
  self,
  at: Moment,
  reading: F64,
  called_for: Size,
  is_held: Bool,
) -> Size {
  require called_for <= @ladder.rungs.size

  claim result <= @ladder.rungs.size

  // It stops short of no urgent level that's confirmed. This keeps the proof of `observe` quick.
  claim every i in max(result, @height)..called_for {
    rung = @ladder.rungs[i]
    if rung.is_urgent { @run_left(i, at) > 0s and not rung.is_tripped_by(reading) }
  }

  // A level above `called_for` can't be tripped, since no entry widens past its trip point.
  for i in reverse @height..called_for {
    is_confirmed = @run_left(i, at) == 0s or @ladder.rungs[i].is_tripped_by(reading)
    if is_confirmed and (@ladder.rungs[i].is_urgent or not is_held) { return i + 1 }
  }

  if is_held { return @height }
  var height = @height
  while height > called_for and @run_left(height - 1, at) == 0s { height -= 1 }
  height
}

// Returns how much of its time a gap's run has yet to serve.
fn Tracker.run_left(self, i: Size, at: Moment) -> Duration {
  require i < @ladder.rungs.size

  time = if @height > i { @ladder.rungs[i].exit_time } else { @ladder.rungs[i].entry_time }
  max(time - (at - @run_starts[i]), 0s)
}

// Says why the level is moving to this height, which threshold it passes last, and when that
// threshold's run began.
fn Tracker.reason_for(
  self,
  target: Size,
  at: Moment,
  stay_left: Duration,
) -> (Reason, F64, Moment) {
  require target <= @ladder.rungs.size, target != @height

  if target < @height {
    return (:fell, @gap_at(target, at).exit, @run_starts[target])
  }

  reason: Reason = if stay_left > 0s { :urgent(stay_left) } else { :rose }
  (reason, @gap_at(target - 1, at).entry, @run_starts[target - 1])
}

// Moves up to this height, and records a crossing of each gap on the way.
fn Tracker.rise_to(edit self, target: Size, at: Moment) {
  require target <= @ladder.rungs.size
  proved require @height < target <= @called_for, @latest == at

  claim @height == target and @changed_at == at
  claim @has_crossed(old self, old @height, target, at)

  // Going back across a gap takes its own exit time, and that of each gap up to the new level.
  // Starting from the top finds the longest of those for every gap in one pass.
  stay = @ladder.min_stay_at(target)
  var stop = stay
  for i in reverse @height..target {
    invariant stop == if i < target { @ladder.clock_stop(i, target) } else { stay }

    // The prover can do without this, but slowly, and every importer's release proves it again.
    invariant @has_crossed(old self, i, target, at)

    stop = max(stop, @ladder.rungs[i].exit_time)
    @bounces[i].cross(at, stop, @ladder.widening)
  }

  @height = target
  @changed_at = at
}

// Moves down to this height, and records a crossing of each gap on the way.
fn Tracker.fall_to(edit self, target: Size, at: Moment) {
  require target <= @ladder.rungs.size
  proved require @called_for <= target < @height, @latest == at

  claim @height == target and @changed_at == at
  claim @has_crossed(old self, old @height, target, at)

  stay = @ladder.min_stay_at(target)
  for i in target..@height {
    // This is here to keep importers' releases quick, like the one in rise_to.
    invariant @has_crossed(old self, i, target, at)

    @bounces[i].cross(at, @ladder.rungs[i].wait_to_enter(stay), @ladder.widening)
  }

  @height = target
  @changed_at = at
}
