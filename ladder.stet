// What the user declares, and the checks that it has to pass.

// A level above the bottom one, with the gap that separates it from the level below.
pub data Rung<Level> {
  level: Level,
  // A reading at or above this enters the level.
  entry: F64,
  // A reading at or below this leaves it.
  exit: F64,
}

// Each number is a position in the list of rungs, counted from 0.
pub type LadderError =
  | repeated_level(Int)
  | not_finite(Int)
  | exit_not_below_entry(Int)
  | out_of_order(Int)

pub LadderError is Shown {
  fn text(self) -> Text {
    match self {
      :repeated_level(i) => "rung {i} repeats a level that's lower on the ladder"
      :not_finite(i) => "rung {i} has a number that isn't finite"
      :exit_not_below_entry(i) => "rung {i} needs an exit that's below its entry"
      :out_of_order(i) => "rung {i} needs a higher entry than the rungs below, and no lower an exit"
    }
  }
}

// Levels in order, with thresholds that have been checked. The bottom level has no thresholds,
// since there's nothing below it.
pub type Ladder<Level: Owned + Copy + Equal> {
  pub readonly bottom: Level,
  pub readonly rungs: List<Rung<Level>>,
}
  claim is_sound(@bottom, @rungs)

// Checks a ladder, whose rungs are given from the lowest to the highest.
pub fn Ladder.new(take bottom: Level, rungs: [Rung<Level>]) -> Ladder<Level> fails LadderError {
  claim succeeds == is_sound(old bottom, rungs)
  claim if succeeds {
    identical(result.bottom, old bottom) and identical(result.rungs, rungs)
  }

  for i, rung in rungs {
    invariant is_sound(bottom, rungs[..i])

    if not (rung.entry.is_finite() and rung.exit.is_finite()) { fail :not_finite(i) }
    if rung.exit >= rung.entry { fail :exit_not_below_entry(i) }

    below = rungs[..i]
    if rung.level == bottom or below.any(lower => lower.level == rung.level) {
      fail :repeated_level(i)
    }

    if not below.all(lower => lower.is_below(rung)) { fail :out_of_order(i) }
  }

  Ladder { bottom, rungs }
}

// Returns the level that's this many rungs above the bottom.
internal fn Ladder.level_at(self, height: Size) -> read Level {
  require height <= @rungs.size

  if height == 0 { @bottom } else { @rungs[height - 1].level }
}

// Equal entries would leave no reading that rises to the lower level. Equal exits are useful, to
// hold a level until the reading is low enough to leave both.
fn Rung.is_below(self, upper: Rung<Level>) -> Bool { @entry < upper.entry and @exit <= upper.exit }

// The ladders that are accepted.
pub spec fn is_sound<Level: Equal>(bottom: Level, rungs: [Rung<Level>]) -> Bool {
  every i, rung in rungs {
    rung.entry.is_finite()
      and rung.exit.is_finite()
      and rung.exit < rung.entry
      and rung.level != bottom
      and every j in 0..i {
        rungs[j].level != rung.level and rungs[j].entry < rung.entry and rungs[j].exit <= rung.exit
      }
  }
}
