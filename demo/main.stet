// Follows an hour of a server's load, which hovers around "busy", spikes once, and then settles.
import hysteresis { Change, Ladder, Rung, Tracker, Widening }
import random

type Load = normal | busy | critical

fn load_ladder() -> Ladder<Load> {
  rungs = [
    Rung<Load> {
      level: :busy,
      entry: 70.0,
      exit: 66.0,
      max_entry: 78.0,
      min_exit: 58.0,
      min_stay: 30s,
    },
    Rung<Load> { level: :critical, entry: 90.0, exit: 80.0, min_stay: 2m, is_urgent: true },
  ]

  widening = Widening { quick: 2m, reversals: 2, steps: 4, calm: 5m }
  Ladder.new(Load.normal, rungs, bottom_stay: 10s, widening: widening)
}

// The load in percent, without its noise.
table true_load(second: Int) -> F64 {
  120..=1199  => 68.0
  1200..=1214 => 84.0
  1215..=1259 => 95.0
  1260..=1499 => 72.0
  else        => 40.0
}

fn explain(change: Change<Load>) -> Text {
  reading = change.reading.to_fixed(1)
  match change.reason {
    :rose => "{reading} reached {change.threshold}"
    :fell => "{reading} dropped to {change.threshold}"
    :urgent(cut) => "{reading} reached {change.threshold}, which cut the stay short by {cut}"
  }
}

fn main() {
  var tracker = Tracker.new(load_ladder()), noise = random.new(1)
  var changes = 0, plain_changes = 0, plain_level = 0
  var shown_gap = tracker.gap(:busy, Moment.epoch())

  for second in 0..3600 by 5 {
    at = Moment.from_seconds(second)
    clock = "{(second / 60).zero_pad(2)}:{(second % 60).zero_pad(2)}"
    reading = true_load(second) + (noise.float() - 0.5) * 10.0

    if tracker.observe(at, reading) is some(change) {
      Console.print("{clock}  {change.from} -> {change.to}: {explain(change)}")
      changes += 1
    }

    if tracker.gap(:busy, at) is some(gap) and gap != shown_gap {
      Console.print("{clock}    busy is now entered at {gap.entry}, and left at {gap.exit}")
      shown_gap = gap
    }

    // For comparison, this is the level by the entry thresholds alone.
    level = tracker.ladder.rungs.count(rung => reading >= rung.entry)
    if level != plain_level { plain_changes += 1 }
    plain_level = level
  }

  Console.print("{changes} changes, where plain thresholds would have made {plain_changes}")
}
