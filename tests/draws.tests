// Draws the ladders, pauses and readings that model.tests gives to both versions.
import hysteresis { ReadingError }
import random
import ./plain { Model, PlainGap, PlainRung, Reading, Scale, keep_their_order }

// Each unit is a power of two, so that steps aren't rounded and the answers have to match exactly.
pub fn random_scale(edit rng: random.Rng) -> Scale {
  starts = [0s, 123_457us, -90s, -1_000_001us, 24h * 365 * 18_000, -24h * 365 * 18_000]
  Scale {
    start: Moment.epoch() + one_of(edit rng, starts),
    tick: one_of(edit rng, [1s, 1us, 1ms, 333_333us, 1_700_001us, 1h]),
    zero: one_of(edit rng, [0, 30, 1000, -(1 << 40)]),
    unit: F64(1.0).ldexp(one_of(edit rng, [0, -3, -7, -60, -1000, 900])),
  }
}

pub fn one_of<T: Copy>(edit rng: random.Rng, choices: [T]) -> T { choices[rng.below(choices.size)] }

fn random_rung(edit rng: random.Rng, exit: Int, entry: Int) -> PlainRung {
  PlainRung {
    exit,
    entry,
    down: rng.below(3),
    up: rng.below(3),
    stay: rng.below(2) * rng.below(8),
    is_urgent: rng.below(3) == 0,
  }
}

// Entries are 20 apart, and no threshold moves by more than 6. The gaps are either all apart, or
// each overlaps the next.
fn roomy_rungs(edit rng: random.Rng) -> List<PlainRung> {
  width = if rng.below(2) == 0 { 4 } else { 24 }
  var rungs = List<PlainRung>()
  for i in 0..=rng.below(4) {
    rungs.push(random_rung(edit rng, 20 * i + 30 - width, 20 * i + 30))
  }

  rungs
}

// Each gap shares an exit with the one below, touches it, or lies anywhere close to it.
fn crowded_rungs(edit rng: random.Rng, steps: Int) -> List<PlainRung> {
  var rungs: List<PlainRung> = [random_rung(edit rng, 26, 27 + rng.below(4))]
  for _ in 0..30 {
    lower = rungs[rungs.size - 1]
    exit = one_of(edit rng, [lower.exit, lower.entry, rng.between(lower.exit, lower.entry + 8)])
    rung = random_rung(edit rng, exit, max(exit, lower.entry) + 1 + rng.below(8))
    if rungs.size < 5 and rungs.all(below => keep_their_order(below, rung, steps)) {
      rungs.push(rung)
    }
  }

  rungs
}

pub fn random_model(edit rng: random.Rng, scale: Scale) -> Model {
  steps = 1 + rng.below(3)
  var rungs = if rng.below(2) == 0 { roomy_rungs(edit rng) } else { crowded_rungs(edit rng, steps) }

  // Half of the ladders have no entry or exit times.
  if rng.below(2) == 0 {
    for edit rung in rungs {
      rung.entry_time = rng.below(2) * rng.below(6)
      rung.exit_time = rng.below(2) * rng.below(6)
    }
  }

  // Half have no trip points. One may lie at its entry limit, or above the next level's.
  if rng.below(2) == 0 {
    for edit rung in rungs {
      if rng.below(4) > 0 {
        rung.trip_point = rung.entry + rung.up * steps + rng.below(one_of(edit rng, [4, 40]))
      }
    }
  }

  quick = rng.below(10)
  Model {
    scale,
    gaps: List.filled(rungs.size, PlainGap {}),
    rungs,
    bottom_stay: rng.below(4),
    quick,
    reversals: 1 + rng.below(3),
    steps,
    calm: quick + 1 + rng.below(20),
    longest_silence: if rng.below(2) == 0 { some(1 + rng.below(4)) } else { none },
  }
}

// At least half of the readings are at a threshold as it stands or a trip point, or at one of the
// two closest F64s.
pub fn random_reading(model: Model, edit rng: random.Rng) -> Reading {
  i = rng.below(model.rungs.size)
  anywhere = rng.between(model.rungs[0].exit - 15, model.rungs[model.rungs.size - 1].entry + 15)
  units = one_of(edit rng, [
    anywhere,
    model.rungs[i].trip_point else anywhere,
    model.entry(i),
    model.exit(i),
  ])
  nudge = one_of(edit rng, [-1, 0, 0, 1])
  exact = model.scale.value(units)
  value = if nudge == 0 { exact } else { exact.nextafter(F64(nudge) * F64.infinity()) }
  Reading { units, nudge, value }
}

pub fn pause(edit model: Model, edit rng: random.Rng) {
  ticks = if rng.below(20) == 0 { rng.below(60) } else { rng.below(3) }
  for _ in 0..ticks { model.tick() }
}

// Returns a reading that has to be refused, and why. The model is never told of it.
pub fn bad_reading(model: Model, edit rng: random.Rng) -> (Moment, F64, ReadingError) {
  if model.latest is some(ticks) and rng.below(2) == 0 {
    latest = model.scale.time(ticks)
    early_by = one_of(edit rng, [1us, model.scale.tick, model.scale.tick * 100])
    return (latest - early_by, random_reading(model, edit rng).value, :earlier_than(latest))
  }

  // Its time has to be forgotten, even if that's far in the future.
  at = model.scale.time(model.now + one_of(edit rng, [-100, 0, 1, 100_000]))
  (at, one_of(edit rng, [0.0 / 0.0, F64.infinity(), -F64.infinity()]), :not_finite)
}
