# hysteresis
Turns noisy readings into your own ordered levels, such as normal, busy and critical, without
flicker. Each level is entered at one threshold and left at a lower one, and lasts for a minimum
stay. If the level keeps bouncing anyway, the gap between the two widens, and it narrows again after
calm. The package reads no clock and does no input or output.

Add it to a project with `stet add PATH/TO/THIS/FOLDER local/hysteresis`, and then:

```stet
import local/hysteresis { Ladder, Rung, Tracker }

type Load = normal | busy | critical

fn main() {
  ladder = Ladder<Load>.new(:normal, [
    Rung { level: :busy, entry: 70.0, exit: 60.0, max_entry: 78.0, min_exit: 52.0, min_stay: 30s },
    Rung { level: :critical, entry: 90.0, exit: 80.0, min_stay: 2m, is_urgent: true },
  ])

  var tracker = Tracker.new(ladder)
  for (second, reading) in [(0, 72.0), (5, 55.0), (10, 95.0), (200, 85.0), (210, 40.0)] {
    if tracker.observe(Moment.from_seconds(second), reading) is some(change) {
      Console.print("{second}s: {change.from} -> {change.to}, {change.reason} at {change.threshold}")
    }
  }
}
```
```text
0s: normal -> busy, rose at 70
10s: busy -> critical, urgent(20s) at 90
210s: critical -> normal, fell at 60
```
The dip at 5s falls within busy's stay, and the 85 is inside critical's gap. demo/main.stet shows a
gap widening and narrowing over an hour. Run it with `stet run demo/main.stet`.

## Declaring a ladder
`Ladder.new(bottom, rungs, bottom_stay = 0s, widening = Widening {})` takes the bottom level, which
has no thresholds, and a `Rung` for each level above it, lowest first. A level can be any value that
you can copy and compare, such as a case, a Text or a number. It has to equal itself, which a NaN
doesn't, and that isn't checked. If low readings are the bad ones, as with a battery, negate the
readings and the thresholds.

| Rung | Meaning | Default |
|-|-|-|
| `level` | Your own value | |
| `entry` | A reading at or above this enters the level | |
| `exit` | A reading at or below this leaves it | |
| `min_stay` | How long the level lasts at least | `0s` |
| `is_urgent` | Whether rising to it may cut a lower level's stay short | `false` |
| `max_entry`, `min_exit` | How far widening may move each threshold. **Without a limit, it doesn't move** | none |

| Widening | Meaning | Default |
|-|-|-|
| `quick` | A reversal is quick if it comes within this of the gap's last crossing, on the gap's own clock | `1m` |
| `reversals` | How many quick reversals widen a gap by one step | 3 |
| `steps` | How many equal steps lead from the declared thresholds to the limits | 4 |
| `calm` | Each time that this passes without a quick reversal, the gap narrows by one step and its count starts again. It has to be longer than `quick` | `10m` |

Time for which a stay holds the level doesn't show that the readings have settled, so each gap
measures `quick` and `calm` on a clock of its own. When a change crosses the gap, that clock stops for
the minimum stay of the level that the change led to. If the gap is crossed again during the stop,
that reversal is quick, and the new level's stay replaces what was left of the stop. A change that
doesn't cross the gap leaves its clock alone, even if it cuts a stay short. Stays, `stay_left` and the
times in a change are in real time.

A jump during a stay stops at the highest urgent level that it reaches, and that level's own stay
begins. So marking a level urgent can delay a higher one, unless that one is marked urgent too.

Each exit has to be below its entry. Going up the ladder, entries have to rise and exits mustn't
fall. Gaps may overlap, but the limits mustn't let one threshold pass another, or two entries meet.
Otherwise `Ladder.new` fails with a `LadderError` that names the rung, counting from 0.
It compares every pair of rungs, which takes a few milliseconds for 1,000 of them, and about five
seconds for 40,000. A reading takes constant time, plus a little for each gap that it lies beyond.

## Following readings
| Call | What it does |
|-|-|
| `Tracker.new(ladder)` | Starts at the bottom level, with no stay to serve |
| `observe(at, reading)` | Returns a `Change { from, to, at, reading, threshold, reason }`, or none. The reason is `:rose`, `:fell` or `:urgent(time_cut)`. One change may pass several levels |
| `level()` | Returns the current level |
| `stay_left(at)` | Returns what remains of the stay. Only a reading changes the level, so if yours are rare, pass one in when this runs out |
| `gap(level, at)` | Returns the `Gap { exit, entry }` that a next reading at that time would meet. It keeps no history, so it can't tell you what a gap used to be |

`observe` fails with `:not_finite` for a NaN or an infinity, and with `:earlier_than(latest)` if time
goes back. So one timestamp from far in the future shuts out the readings before it. The wall clock
can jump, so for live readings take `began = Clock.now()` and `zero = Clock.monotonic()` once, and
stamp each with `began + (Clock.monotonic() - zero)`.

## What's proved
For any ladder and any readings, where a gap is what `gap` returns at the time of the reading:

**Levels and stays**
- A reading inside a gap never changes the level across that gap. Once the stay is over, a reading
  outside a gap always puts the level on its side of it.
- A stay is only cut short by rising to an urgent level, and a reading that reaches an urgent level's
  entry never waits.
- Every change is reported with its true reason, and starts where the previous one ended.
- From the start of a stay, `stay_left` and the time in `:urgent` are exact to the microsecond.
- A steady reading never makes the level reverse.

**Widening**
- A gap always covers the declared one and stays within its limits, and no threshold passes another.
- A change counts as one crossing of each gap that it passes, and nothing else touches a gap. Each
  gap's reversals and steps follow the `Widening` table, on its own clock.
- A gap is as declared until it has itself seen `reversals` quick reversals. After `reversals` times
  `steps` of them in a row, it's at its limits.
- A level that keeps reversing across a gap as soon as its stays allow takes that gap to its limits,
  however long the stays are.
- Waiting never widens a gap. It's as declared once its clock has run for `calm` times `steps` since
  it was last crossed. So every gap is, once the level has been still for the ladder's longest stay
  plus `calm` times `steps`.
- Each step is within 1e-8 of where equal steps would put it, if the thresholds and limits are
  between minus and plus a million and there are at most 1,000 steps.

**What's refused**
- Only a reading that isn't finite or is out of order is refused, with the error given above, and it
  changes nothing. `observe` always ends, and never panics.
- `Ladder.new` accepts a ladder exactly when its levels are distinct, its thresholds and limits are
  finite and in order, no stay is negative, `quick` is at least 0 and shorter than `calm`, and
  `reversals` and `steps` are above 0. An error names a fault that's really there, and if it names a
  rung, the lowest bad one.
- The defaults are the ones in the tables above.

The claims are on the functions themselves, in proved.stet for series of readings, and in
proofs/steps.stet for rounding. They're proved with Int for the levels, and assume that memory
doesn't run out. The code only copies levels and compares them for equality.

## What's only tested
- Other types of level: cases and Text.
- That steps are equal beyond the range above, at scales from 1e-200 to 1e200.
- That `:limits_cross` is no stricter than it has to be, by trying every pair of small rungs.
- That a ladder with no stays gives the changes that real time would, on one recorded series.
- The errors' messages.
- That a program which adds the package can be released, even under `must not panic`, and that the
  example above prints what's shown (test/importer.sh).

Which error a rung with several faults gets isn't promised, and the times given above were measured
by hand.

tests/model.tests also compares the whole package with a plain version. It runs on ticks from a
microsecond to an hour, on fractional thresholds and the closest numbers on either side of them, with
refused readings mixed in, with gaps that are apart, touch, overlap or share an exit, and with changes
that come while a gap's clock is stopped.
