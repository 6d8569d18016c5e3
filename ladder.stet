// What the user declares, and the checks that it has to pass.

part proofs/steps

import ./bounce { Widening }

// A level above the bottom one, with the gap that separates it from the level below.
pub data Rung<Level> {
  level: Level,
  // A reading at or above this enters the level.
  entry: F64,
  // A reading at or below this leaves it.
  exit: F64,
  // How long the level lasts at least, once it's entered.
  min_stay: Duration = 0s,
  // Whether rising to this level may cut short the minimum stay of a level below it.
  is_urgent: Bool = false,
  // How far widening may raise the entry, and lower the exit. Without a limit, it doesn't move.
  max_entry: F64? = none,
  min_exit: F64? = none,
  // How long readings have to stay at or above the entry before the level is entered, and at or
  // below the exit before it's left.
  entry_time: Duration = 0s,
  exit_time: Duration = 0s,
  // A reading at or above this doesn't wait for the entry time. Widening never moves it, so it
  // can't be below `max_entry`, or the gap could grow to cover it.
  trip_point: F64? = none,
}

// The readings above `exit` and below `entry`, which never move the level across it.
pub data Gap { exit: F64, entry: F64 }

// Returns the gap at its limits.
pub fn Rung.widest(self) -> Gap {
  claim identical(result.exit, if @min_exit is some(limit) { limit } else { @exit })
  claim identical(result.entry, if @max_entry is some(limit) { limit } else { @entry })

  Gap { exit: @min_exit else @exit, entry: @max_entry else @entry }
}

internal fn Rung.is_tripped_by(self, reading: F64) -> Bool {
  @trip_point is some(point) and reading >= point
}

// Returns how long a rise to this level has to wait, from the start of a lower level's stay. It
// takes no account of trip points.
internal fn Rung.wait_to_enter(self, lower_stay: Duration) -> Duration {
  if @is_urgent { @entry_time } else { max(lower_stay, @entry_time) }
}

// Returns the gap after `step` of the `steps` that lead to its limits.
internal fn Rung.gap_after(self, step: Int, steps: Int) -> Gap {
  proved require is_sound_rung(self), 0 <= step <= steps

  claim (@min_exit else @exit) <= result.exit <= @exit
  claim @entry <= result.entry <= (@max_entry else @entry)
  claim if step == 0 { result == Gap { exit: @exit, entry: @entry } }
  claim if step > 0 and step == steps {
    result == Gap { exit: @min_exit else @exit, entry: @max_entry else @entry }
  }

  if step == 0 { return Gap { exit: @exit, entry: @entry } }
  widest = @widest()
  if step == steps { return widest }

  // Rounding or overflow could otherwise take a threshold past its limit.
  Gap {
    exit: between(@exit, widest.exit, step, steps).clamp(widest.exit, @exit),
    entry: between(@entry, widest.entry, step, steps).clamp(@entry, widest.entry),
  }
}

fn between(from: F64, to: F64, step: Int, steps: Int) -> F64 {
  from + (to - from) / F64(steps) * F64(step)
}

// Each number is a position in the list of rungs, counted from 0.
pub type LadderError =
  | repeated_level(Int)
  | not_finite(Int)
  | exit_not_below_entry(Int)
  | out_of_order(Int)
  | limit_inside_gap(Int)
  | limits_cross(Int)
  | negative_stay(Int)
  | negative_time(Int)
  | trip_point_below_entry(Int)
  | trip_point_below_limit(Int)
  | negative_bottom_stay
  | bad_widening
  | bad_silence

pub LadderError is Shown {
  fn text(self) -> Text {
    match self {
      :repeated_level(i) => "rung {i} repeats a level that's lower on the ladder"
      :not_finite(i) => "rung {i} has a number that isn't finite"
      :exit_not_below_entry(i) => "rung {i} needs an exit that's below its entry"
      :out_of_order(i) => "rung {i} needs a higher entry than the rungs below, and no lower an exit"
      :limit_inside_gap(i) =>
        "rung {i} has a max_entry below its entry, or a min_exit above its exit"
      :limits_cross(i) => "the limits would let rung {i}'s thresholds cross those of a rung below"
      :negative_stay(i) => "rung {i} has a negative minimum stay"
      :negative_time(i) => "rung {i} has a negative entry time or exit time"
      :trip_point_below_entry(i) => "rung {i} has a trip point below its entry"
      :trip_point_below_limit(i) => "rung {i} has a trip point below its entry limit, max_entry"
      :negative_bottom_stay => "the bottom level has a negative minimum stay"
      :bad_widening => "widening needs reversals and steps above 0, and 0s <= quick < calm"
      :bad_silence => "the longest silence has to be above 0s"
    }
  }
}

// Levels in order, with thresholds that have been checked. The bottom level has no thresholds,
// since there's nothing below it. The `where` is for importers, as Tracker's is.
pub type Ladder<Level: Owned + Copy + Equal> {
  pub readonly bottom: Level,
  pub readonly rungs: List<Rung<Level>>,
  pub readonly bottom_stay: Duration,
  pub readonly widening: Widening,
  pub readonly longest_silence: Duration?,
} where widening.calm > 0s and widening.reversals > 0
  claim is_sound(@bottom, @rungs) and @bottom_stay >= 0s and @widening.is_sound()
  claim is_sound_silence(@longest_silence)

// Checks a ladder, whose rungs are given from the lowest to the highest. `bottom_stay` is the
// bottom level's minimum stay. Every run ends once more than `longest_silence` has passed since the
// last accepted reading.
pub fn Ladder.new(
  take bottom: Level,
  rungs: [Rung<Level>],
  bottom_stay: Duration = 0s,
  widening: Widening = Widening {},
  longest_silence: Duration? = none,
) -> Ladder<Level> fails LadderError {
  claim succeeds
    == (is_sound(old bottom, rungs)
      and bottom_stay >= 0s
      and widening.is_sound()
      and is_sound_silence(longest_silence))
  claim if succeeds {
    identical(result.bottom, old bottom)
      and identical(result.rungs, rungs)
      and result.bottom_stay == bottom_stay
      and result.widening == widening
      and result.longest_silence == longest_silence
  }

  claim if fails error {
    is_true_error(error, old bottom, rungs, bottom_stay, widening, longest_silence)
  }

  if bottom_stay < 0s { fail :negative_bottom_stay }
  if not widening.is_valid() { fail :bad_widening }
  if longest_silence is some(silence) and silence <= 0s { fail :bad_silence }
  for i, rung in rungs {
    rung.check(i)

    below = rungs[..i]
    if rung.level == bottom or below.any(lower => lower.level == rung.level) {
      fail :repeated_level(i)
    }

    if not below.all(lower => lower.is_below(rung)) { fail :out_of_order(i) }
    if not below.all(lower => lower.stays_clear_of(rung)) { fail :limits_cross(i) }
  }

  Ladder { bottom, rungs, bottom_stay, widening, longest_silence }
}

// Returns the level that's this many rungs above the bottom.
internal fn Ladder.level_at(self, height: Size) -> read Level {
  require height <= @rungs.size

  if height == 0 { @bottom } else { @rungs[height - 1].level }
}

// Returns how many rungs above the bottom a level is, if it's on the ladder.
internal fn Ladder.height_of(self, level: Level) -> Size? {
  claim if result is some(height) { height <= @rungs.size }

  if level == @bottom { return 0 }
  i = try @rungs.find_where(rung => rung.level == level)
  i + 1
}

internal fn Ladder.min_stay_at(self, height: Size) -> Duration {
  require height <= @rungs.size

  if height == 0 { @bottom_stay } else { @rungs[height - 1].min_stay }
}

// The minimum stay that was declared for the level at this height.
internal spec fn Ladder.declared_stay(self, height: Int) -> Duration {
  if height == 0 { @bottom_stay } else { @rungs[height - 1].min_stay }
}

// How long a change to this height stops the clock of gap `i`, if it crosses that gap.
internal spec fn Ladder.clock_stop(self, i: Int, height: Int) -> Duration {
  way_back = @time_to_go_back(i, height)
  if height <= i and @rungs[i].is_urgent { way_back } else { max(@declared_stay(height), way_back) }
}

// How long it takes to confirm the way back across gap `i`, from this height.
internal spec fn Ladder.time_to_go_back(self, i: Int, height: Int) -> Duration {
  require 0 <= i < @rungs.size, 0 <= height <= @rungs.size

  claim if height <= i {
    result == @rungs[i].entry_time
  } else {
    (every j in i..height { result >= @rungs[j].exit_time })
      and any j in i..height { result == @rungs[j].exit_time }
  }

  decreases height - i

  if height <= i { return @rungs[i].entry_time }
  if height == i + 1 { return @rungs[i].exit_time }
  max(@rungs[i].exit_time, @time_to_go_back(i + 1, height))
}

// The longest stay, entry time or exit time.
internal spec fn Ladder.longest_wait(self) -> Duration {
  claim result >= @bottom_stay and every rung in @rungs { result >= rung.longest_wait() }
  claim result == @bottom_stay or any rung in @rungs { result == rung.longest_wait() }

  max(@bottom_stay, @rungs.map(rung => rung.longest_wait()).max() else @bottom_stay)
}

spec fn Rung.longest_wait(self) -> Duration { max(@min_stay, max(@entry_time, @exit_time)) }

// Checks what doesn't depend on the other rungs.
fn Rung.check(self, position: Int) fails LadderError {
  claim succeeds == is_sound_rung(self)

  widest = @widest()
  if not (@entry.is_finite()
      and @exit.is_finite()
      and widest.entry.is_finite()
      and widest.exit.is_finite()) {
    fail :not_finite(position)
  }

  if @exit >= @entry { fail :exit_not_below_entry(position) }
  if widest.entry < @entry or widest.exit > @exit { fail :limit_inside_gap(position) }
  if @min_stay < 0s { fail :negative_stay(position) }
  if @entry_time < 0s or @exit_time < 0s { fail :negative_time(position) }
  if @trip_point is some(point) {
    if not point.is_finite() { fail :not_finite(position) }
    if @max_entry is some(limit) and point < limit { fail :trip_point_below_limit(position) }
    if point < @entry { fail :trip_point_below_entry(position) }
  }
}

// Equal entries would leave no reading that rises to the lower level. Equal exits are useful, to
// hold a level until the reading is low enough to leave both.
fn Rung.is_below(self, upper: Rung<Level>) -> Bool { @entry < upper.entry and @exit <= upper.exit }

// Whether the two rungs' thresholds keep their order, however far each gap widens. Gaps that are
// declared to overlap can only overlap more.
fn Rung.stays_clear_of(self, upper: Rung<Level>) -> Bool {
  @widest().entry < upper.entry
    and @exit <= upper.widest().exit
    and (@entry > upper.exit or @widest().entry <= upper.widest().exit)
}

// The ladders that are accepted.
pub spec fn is_sound<Level: Equal>(bottom: Level, rungs: [Rung<Level>]) -> Bool {
  every i, rung in rungs {
    is_sound_rung(rung) and rung.level != bottom and every j in 0..i {
      rungs[j].level != rung.level and is_sound_pair(rungs[j], rung)
    }
  }
}

pub spec fn is_sound_rung<Level>(rung: Rung<Level>) -> Bool {
  lowest = rung.min_exit else rung.exit
  highest = rung.max_entry else rung.entry
  lowest.is_finite()
    and highest.is_finite()
    and lowest <= rung.exit < rung.entry <= highest
    and rung.min_stay >= 0s
    and rung.entry_time >= 0s
    and rung.exit_time >= 0s
    and (if rung.trip_point is some(point) { point.is_finite() and point >= highest })
}

pub spec fn is_sound_pair<Level>(lower: Rung<Level>, upper: Rung<Level>) -> Bool {
  highest = lower.max_entry else lower.entry
  lowest = upper.min_exit else upper.exit
  highest < upper.entry
    and lower.exit <= lowest
    and (if lower.entry <= upper.exit { highest <= lowest })
}

spec fn is_sound_silence(longest: Duration?) -> Bool {
  if longest is some(silence) { silence > 0s } else { true }
}

// An error names a fault that's really there, and the lowest rung that has one.
spec fn is_true_error<Level: Equal>(
  error: LadderError,
  bottom: Level,
  rungs: [Rung<Level>],
  bottom_stay: Duration,
  widening: Widening,
  longest_silence: Duration?,
) -> Bool {
  match error {
    :negative_bottom_stay => bottom_stay < 0s
    :bad_widening => not widening.is_sound()
    :bad_silence => not is_sound_silence(longest_silence)
    :repeated_level(i) => is_sound_below(bottom, rungs, i)
      and (rungs[i].level == bottom or any j in 0..i { rungs[j].level == rungs[i].level })
    :not_finite(i) => is_sound_below(bottom, rungs, i) and not is_finite_rung(rungs[i])
    :exit_not_below_entry(i) => is_sound_below(bottom, rungs, i) and rungs[i].exit >= rungs[i].entry
    :limit_inside_gap(i) => is_sound_below(bottom, rungs, i) and has_limit_inside(rungs[i])
    :negative_stay(i) => is_sound_below(bottom, rungs, i) and rungs[i].min_stay < 0s
    :negative_time(i) =>
      is_sound_below(bottom, rungs, i) and (rungs[i].entry_time < 0s or rungs[i].exit_time < 0s)
    :trip_point_below_entry(i) => is_sound_below(bottom, rungs, i)
      and rungs[i].trip_point is some(point)
      and point < rungs[i].entry
    :trip_point_below_limit(i) => is_sound_below(bottom, rungs, i)
      and rungs[i].trip_point is some(point)
      and rungs[i].max_entry is some(limit)
      and point < limit
    :out_of_order(i) => is_sound_below(bottom, rungs, i)
      and any j in 0..i { not is_in_order(rungs[j], rungs[i]) }
    :limits_cross(i) => is_sound_below(bottom, rungs, i)
      and (every j in 0..i { is_in_order(rungs[j], rungs[i]) })
      and any j in 0..i { not is_sound_pair(rungs[j], rungs[i]) }
  }
}

spec fn is_sound_below<Level: Equal>(bottom: Level, rungs: [Rung<Level>], i: Int) -> Bool {
  0 <= i < rungs.size and is_sound(bottom, rungs[..i])
}

spec fn is_finite_rung<Level>(rung: Rung<Level>) -> Bool {
  rung.entry.is_finite()
    and rung.exit.is_finite()
    and (if rung.max_entry is some(limit) { limit.is_finite() })
    and (if rung.min_exit is some(limit) { limit.is_finite() })
    and (if rung.trip_point is some(point) { point.is_finite() })
}

spec fn has_limit_inside<Level>(rung: Rung<Level>) -> Bool {
  (rung.max_entry is some(highest) and highest < rung.entry)
    or (rung.min_exit is some(lowest) and lowest > rung.exit)
}

spec fn is_in_order<Level>(lower: Rung<Level>, upper: Rung<Level>) -> Bool {
  lower.entry < upper.entry and lower.exit <= upper.exit
}
