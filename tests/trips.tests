// A reading at or above a level's trip point doesn't wait for its entry time.
import hysteresis { Ladder, Rung, Tracker }
import random
import ./load { Load, busy, critical, second }

// The totals were recorded from a version that had no trip points.
test "with times but no trip points, a long noisy series gives the recorded changes" {
  rungs = [
    Rung { ..busy, entry_time: 12s, exit_time: 5s, min_stay: 30s, max_entry: 78.0, min_exit: 52.0 },
    Rung { ..critical, entry_time: 20s, is_urgent: true, max_entry: 94.0 },
  ]
  var tracker = Tracker.new(Ladder.new(Load.normal, rungs, bottom_stay: 10s, longest_silence: 1m))
  var rng = random.new(1)
  var time = 0, changes = 0, times = 0, thresholds = 0.0, waits = 0s, cuts = 0s
  for _ in 0..20_000 {
    time += if rng.below(30) == 0 { rng.below(2000) } else { rng.below(12) }
    reading = if rng.below(20) == 0 { F64.max_value() } else { F64(rng.between(30, 150)) }
    if tracker.observe(second(time), reading) is some(change) {
      changes += 1
      times += time
      thresholds += change.threshold
      waits += change.at - change.run_began
      if change.reason is :urgent(cut) { cuts += cut }
    }
  }

  expect (changes, times, thresholds, waits, cuts)
    == (1_578, 609_078_163, 119_434.0, 18_346s, 1_685s)
}
