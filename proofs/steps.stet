// What rounding can and can't do to the steps between a gap and its limits.
part of ladder

// A later step is never narrower than an earlier one, for any thresholds and any number of steps.
internal proof fn steps_are_in_order(rung: Rung<Int>, step: Int, later: Int, steps: Int) {
  require is_sound_rung(rung), 0 <= step <= later <= steps

  claim rung.gap_after(step, steps).entry <= rung.gap_after(later, steps).entry
  claim rung.gap_after(step, steps).exit >= rung.gap_after(later, steps).exit

  if 0 < step and later < steps {
    between_rises(rung.entry, rung.widest().entry, step, later, steps)
    between_falls(rung.exit, rung.widest().exit, step, later, steps)
  }
}

proof fn between_rises(from: F64, to: F64, step: Int, later: Int, steps: Int) {
  require from.is_finite(), to.is_finite(), from <= to, 0 < step <= later <= steps

  claim between(from, to, step, steps) <= between(from, to, later, steps)
}

proof fn between_falls(from: F64, to: F64, step: Int, later: Int, steps: Int) {
  require from.is_finite(), to.is_finite(), from >= to, 0 < step <= later <= steps

  claim between(from, to, step, steps) >= between(from, to, later, steps)
}

// The steps are equal, apart from rounding. The prover needs ranges to bound that.
pub proof fn steps_are_equal(rung: Rung<Int>, step: Int, steps: Int) {
  spec lowest = rung.min_exit else rung.exit
  spec highest = rung.max_entry else rung.entry

  require is_sound_rung(rung), -1e6 <= lowest, highest <= 1e6
  require 0 <= step <= steps, 1 <= steps <= 1000

  claim is_part_way(rung.gap_after(step, steps).entry, rung.entry, highest, step, steps)
  claim is_part_way(rung.gap_after(step, steps).exit, rung.exit, lowest, step, steps)
}

spec fn is_part_way(x: F64, from: F64, to: F64, step: Int, steps: Int) -> Bool {
  (x - (from + (to - from) * F64(step) / F64(steps))).abs() <= 1e-8
}
