// The rules about levels and stays.
part of proved

// Over any series of readings, good or bad, every change starts where the previous one ended. Only
// an urgent level cuts a stay short, and its change says by how much.
pub fn follow(edit tracker: Tracker<Int>, readings: [(Moment, F64)]) -> List<Change<Int>> {
  spec first_level = (old tracker).level()
  spec ladder = old tracker.ladder

  claim is_chain(first_level, result, tracker.level())
  claim every i in 1..result.size {
    respects_stay(ladder, result[i - 1].to, result[i - 1].at, result[i])
  }

  claim every i in 1..result.size {
    reports_cut(ladder, result[i - 1].to, result[i - 1].at, result[i])
  }

  // The same goes for a stay that the tracker was started with.
  claim if result.size > 0 and old tracker.changed_at is some(entered) {
    respects_stay(ladder, first_level, entered, result[0])
      and reports_cut(ladder, first_level, entered, result[0])
  }

  var changes = List<Change<Int>>()
  for (at, reading) in readings {
    // The stay that the tracker is serving began with the last change that it reported.
    invariant if changes.size > 0 { tracker.changed_at == changes[changes.size - 1].at }
    invariant if changes.size == 0 { tracker.changed_at == old tracker.changed_at }

    outcome = tracker.observe(at, reading) catch _ { continue }
    if outcome is some(change) { changes.push(change) }
  }

  changes
}

// The package adds no flicker of its own. If the reading stays the same, the level never goes up
// and then down, or down and then up, however the gaps widen and narrow in between.
pub fn steady_reading_never_reverses(
  edit tracker: Tracker<Int>,
  reading: F64,
  times: [Moment],
) -> Bool {
  claim result

  var has_risen = false, has_fallen = false
  for at in times {
    invariant if has_risen {
      tracker.height > 0 and reading >= tracker.ladder.rungs[tracker.height - 1].entry
    }

    invariant if has_fallen {
      tracker.height < tracker.ladder.rungs.size
        and reading <= tracker.ladder.rungs[tracker.height].exit
    }

    height = tracker.height
    _ = tracker.observe(at, reading) catch _ { continue }
    if tracker.height > height { has_risen = true }
    if tracker.height < height { has_fallen = true }
  }

  not (has_risen and has_fallen)
}
