# hysteresis
Turns noisy readings into your own ordered levels, such as normal, busy and critical, without
flicker. Each level is entered at one threshold and left at a lower one, and lasts for a minimum
stay. A threshold can also ask that the readings stay beyond it for a time, so that one stray sample
moves nothing, and a trip point lets an extreme reading skip that wait. If the level keeps bouncing
anyway, the gap between the two thresholds widens, and it narrows again after calm. The package reads
no clock and does no input or output.

Add it to a project with `stet add PATH/TO/THIS/FOLDER local/hysteresis`, and then:

```stet
import local/hysteresis { Ladder, Rung, Tracker }

type Load = normal | busy | critical

fn main() {
  ladder = Ladder<Load>.new(:normal, [
    Rung { level: :busy, entry: 70.0, exit: 60.0, max_entry: 78.0, min_exit: 52.0, min_stay: 30s },
    Rung { level: :critical, entry: 90.0, exit: 80.0, min_stay: 2m, is_urgent: true },
  ])

  var tracker = Tracker.new(ladder)
  for (second, reading) in [(0, 72.0), (5, 55.0), (10, 95.0), (200, 85.0), (210, 40.0)] {
    if tracker.observe(Moment.from_seconds(second), reading) is some(change) {
      Console.print("{second}s: {change.from} -> {change.to}, {change.reason} at {change.threshold}")
    }
  }
}
```
```text
0s: normal -> busy, rose at 70
10s: busy -> critical, urgent(20s) at 90
210s: critical -> normal, fell at 60
```
The dip at 5s falls within busy's stay, and the 85 is inside critical's gap. demo/main.stet shows a
gap widening and narrowing over an hour. Run it with `stet run demo/main.stet`.

## Declaring a ladder
`Ladder.new(bottom, rungs, bottom_stay = 0s, widening = Widening {}, longest_silence = none)` takes
the bottom level, which has no thresholds, and a `Rung` for each level above it, lowest first. A level
can be any value that you can copy and compare, such as a case, a Text or a number. It has to equal
itself, which a NaN doesn't, and that isn't checked. If low readings are the bad ones, as with a
battery, negate the readings and the thresholds.

| Rung | Meaning | Default |
|-|-|-|
| `level` | Your own value | |
| `entry` | A reading at or above this enters the level | |
| `exit` | A reading at or below this leaves it | |
| `entry_time`, `exit_time` | How long readings have to stay at or beyond that threshold first | `0s` |
| `trip_point` | A reading at or above this doesn't wait for the entry time | none |
| `min_stay` | How long the level lasts at least | `0s` |
| `is_urgent` | Whether rising to it may cut a lower level's stay short | `false` |
| `max_entry`, `min_exit` | How far widening may move each threshold. **Without a limit, it doesn't move** | none |

| Widening | Meaning | Default |
|-|-|-|
| `quick` | A reversal is quick if it comes within this of the gap's last crossing, on the gap's own clock | `1m` |
| `reversals` | How many quick reversals widen a gap by one step | 3 |
| `steps` | How many equal steps lead from the declared thresholds to the limits | 4 |
| `calm` | Each time that this passes without a quick reversal, the gap narrows by one step and its count starts again. It has to be longer than `quick` | `10m` |

Time for which the level has to wait doesn't show that the readings have settled, so each gap
measures `quick` and `calm` on a clock of its own. When a change crosses the gap, that clock stops for
the longer of the new level's minimum stay and the time needed to go back. After a fall, that's the
gap's own entry time. After a rise, it's the longest exit time from the gap's level up to the new one.
An urgent level doesn't wait for a lower level's stay, so a fall across its own gap stops that clock
only for its entry time.

If the gap is crossed again during the stop, that reversal is quick, and a new stop replaces what was
left. A change that doesn't cross the gap leaves its clock alone, even if it cuts a stay short. Stays,
runs, silences and the times in a change are in real time.

**A level that's entered on the way serves its whole stay.** So whatever splits one move into two, such as
an entry time, an exit time, or a lower level's trip point or urgency, can delay the second by that long.
If busy stays 10m, an entry time of 1s on critical makes a steady high reading wait at busy for all 10m.
On the way up, marking the higher level urgent avoids the wait.

Each exit has to be below its entry. Going up the ladder, entries have to rise and exits mustn't
fall. Gaps may overlap, but the limits mustn't let one threshold pass another, or two entries meet.
Otherwise `Ladder.new` fails with a `LadderError` that names the rung, counting from 0. It also
refuses a negative stay or time, a trip point that isn't finite or is below its entry or its `max_entry`,
and a longest silence that isn't above zero.
It compares every pair of rungs, which takes a few milliseconds for 1,000 of them, and five or six
seconds for 40,000. A reading takes constant time, plus a little for each gap that it lies beyond.

## Confirming a reading
This ladder is critical only after 15 seconds at 90 or more, and shows when that's pending:

```stet
import local/hysteresis { Ladder, Rung, Tracker }

type Load = normal | critical

fn main() {
  critical = Rung<Load> { level: :critical, entry: 90.0, exit: 80.0, entry_time: 15s }
  var tracker = Tracker.new(Ladder<Load>.new(:normal, [critical], longest_silence: 30s))
  for (second, reading) in [(0, 99.0), (5, 40.0), (10, 95.0), (20, 92.0), (25, 97.0)] {
    at = Moment.from_seconds(second)
    if tracker.observe(at, reading) is some(change) {
      Console.print("{second}s: {change.to}, since {change.run_began.seconds()}s")
    } else if tracker.level() == :normal and tracker.run(:critical, at) is some(run) {
      Console.print("{second}s: critical pending, {run.left} to go")
    }
  }
}
```
```text
0s: critical pending, 15s to go
10s: critical pending, 15s to go
20s: critical pending, 5s to go
25s: critical, since 10s
```
A gap's *run* is an unbroken series of readings across it from the level: at or above its entry if the
level is below, and at or below its exit if the level is above. Each reading meets the threshold as
widened at its own time. A reading *confirms* its run if it comes at least the entry or exit time after
the run's first, so a time of zero confirms the first. A reading in a run toward an entry also confirms
it by reaching that level's [trip point](#skipping-the-entry-time).

- Any other accepted reading ends the run, even one inside the gap. So does a change that crosses the
  gap, or going longer than `longest_silence` without an accepted reading.
- A run carries on through stays, refused readings, and changes that don't cross its gap.
- The level rises to the highest level whose entry is confirmed, whether or not those between are. It
  falls only as far as every exit on the way is confirmed.
- Stays still hold, and being urgent doesn't shorten an entry time.

**A longest silence that's shorter than the time between your readings prevents confirmation.** Each
reading then begins a new run, so no entry or exit time above zero is ever served. Leave room for a
late reading. With no longest silence, two stray samples confirm a run however far apart they are, if
nothing came between them.

A gap's clock stops for the declared time, but not for the wait until a run's first reading or the one
that confirms it. So for widening to work, make `quick` at least twice the time between readings.

## Skipping the entry time
This ladder is critical after a minute at 90, or straight away at 120:

```stet
import local/hysteresis { Ladder, Rung, Tracker }

type Heat = normal | critical

fn main() {
  ladder = Ladder<Heat>.new(:normal, [
    Rung { level: :critical, entry: 90.0, exit: 80.0, entry_time: 1m, trip_point: 120.0 },
  ])

  var tracker = Tracker.new(ladder)
  for (second, reading) in [(0, 90.0), (5, 100.0), (10, 110.0), (15, 120.0)] {
    if tracker.observe(Moment.from_seconds(second), reading) is some(change) {
      since = change.run_began.seconds()
      Console.print("{second}s: {change.to} at {reading}, {change.threshold} or more since {since}s")
    }
  }
}
```
```text
15s: critical at 120, 90 or more since 0s
```
- The level moves as it does for any confirmed entry, so a stay still holds it back unless it's urgent.
  The change is reported like any other rise, with the entry as its threshold.
- A trip applies to that reading alone. A later one below the trip point waits for the entry time,
  counted from the start of its run. What `run` says is left takes no account of trip points.
- Different levels' trip points needn't be in order, and they have no effect on leaving a level.
- Widening never switches a trip point off, because a rung whose trip point is below its `max_entry` is
  refused. The two may be equal.

## Following readings
| Call | What it does |
|-|-|
| `Tracker.new(ladder)` | Starts at the bottom level, with no stay to serve |
| `Tracker.starting_at(ladder, level, entered_at = none)` | Starts at any level, as [after a restart](#restarting). It fails with the `StartError` `:not_on_ladder` if the ladder has no such level |
| `observe(at, reading)` | Returns a `Change { from, to, at, reading, threshold, reason, run_began }`, or none. The reason is `:rose`, `:fell` or `:urgent(time_cut)`. One change may pass several levels. `run_began` is when the run began for the threshold that it names |
| `level()` | Returns the current level |
| `stay_left(at)` | Returns what remains of the stay. Only a reading changes the level, so if yours are rare, pass one in when this runs out |
| `run(level, at)` | Returns the `Run { began, left }` across that level's gap, or none. It's toward the entry if the tracker is below that level, and otherwise toward the exit. `left` is zero once the time is served, but it still takes a reading to move the level. For a time before the last reading, it answers for that reading's time |
| `gap(level, at)` | Returns the `Gap { exit, entry }` that a next reading at that time would meet. It keeps no history, so it can't tell you what a gap used to be |

`observe` fails with `:not_finite` for a NaN or an infinity, and with `:earlier_than(latest)` if time
goes back. So one timestamp from far in the future shuts out the readings before it, until you
[start again](#restarting). The wall clock can jump, so for live readings take `began = Clock.now()` and
`zero = Clock.monotonic()` once, and stamp each with `began + (Clock.monotonic() - zero)`.

## Restarting
To keep an alarm through a restart, save `level()` and `changed_at` after each change, and start the next
tracker from them:

```stet
import local/hysteresis { Ladder, Rung, Tracker }

type Load = normal | critical

fn main() {
  critical = Rung<Load> { level: :critical, entry: 90.0, exit: 80.0, min_stay: 10m }
  ladder = Ladder<Load>.new(:normal, [critical])
  var before = Tracker.new(ladder)
  _ = before.observe(Moment.from_seconds(0), 95.0)
  (saved_level, saved_time) = (before.level(), before.changed_at)

  // The program restarts here.
  var tracker = Tracker.starting_at(ladder, saved_level, saved_time)
  for (second, reading) in [(10, 85.0), (599, 50.0), (600, 50.0)] {
    at = Moment.from_seconds(second)
    _ = tracker.observe(at, reading)
    Console.print("{second}s: {tracker.level()}, with {tracker.stay_left(at).seconds()}s to stay")
  }
}
```
```text
10s: critical, with 590s to stay
599s: critical, with 1s to stay
600s: normal, with 0s to stay
```
- With a time, the stay counts from then, and an earlier reading fails with `:earlier_than` that time.
  Without one, there's no stay to serve.
- Starting is neither a change nor a crossing, and the first change starts from that level.
- **Widening and runs don't survive a restart.** Every gap is as declared, and an entry or exit time that
  was partly served starts again.

To carry on after a timestamp far in the future, start at the current level with no time:
`tracker = Tracker.starting_at(tracker.ladder, tracker.level())`.

## What's proved
For any ladder, any starting level and any readings, where a gap is what `gap` returns at the time of
the reading:

**Levels and stays**
- A reading inside a gap never changes the level across that gap. Once the stay is over, a reading
  always takes the level up to the highest entry that it confirms, or down as far as it confirms every
  exit on the way.
- A stay is only cut short by rising to an urgent level, and a reading that confirms an urgent level's
  entry never waits.
- Every change is reported with its true reason, and starts where the previous one ended.
- From the start of a stay, `stay_left` and the time in `:urgent` are exact to the microsecond.
- While the reading stays the same, the level never goes both up and down. It can still move one way,
  as when a gap narrows past the reading.

**Runs**
- The level never rises to a level, or falls through an exit, before the readings have stayed at or
  beyond that threshold for its whole time, with no silence longer than the longest. The one exception
  is a rise on a reading at or above that level's own trip point. Passing a level on the way up, or
  falling into it, doesn't wait for its entry time.
- An accepted reading at or above a level's trip point takes the level at least that high at once,
  however the gaps have widened, if the stay is over or that level is urgent.
- A reading that reaches no trip point waits for the entry time as usual, even if an earlier one did
  reach a trip point.
- Runs begin, carry on and end as described above. `run` and `run_began` give their true start, and
  what's left is exact to the microsecond.
- On a ladder without entry or exit times, no reading waits to be confirmed, and only a stay stops a
  gap's clock.

**Widening**
- A gap always covers the declared one and stays within its limits, and no threshold passes another.
- A change counts as one crossing of each gap that it passes, and nothing else touches a gap. Each
  gap's reversals and steps follow the `Widening` table, on its own clock.
- A gap is as declared until it has itself seen `reversals` quick reversals. After `reversals` times
  `steps` of them in a row, it's at its limits.
- A level that keeps reversing across a gap as soon as its stays, entry times and exit times allow
  takes that gap to its limits, however long those are. That leaves out any wait for a reading, so if
  `quick` is less than twice the time between readings, the gap may never widen. Each change also has to
  cross that gap, so going round three levels needn't widen it.
- Waiting never widens a gap. It's as declared once its clock has run for `calm` times `steps` since
  it was last crossed. So every gap is, once the level has been still for the ladder's longest stay,
  entry time or exit time, plus `calm` times `steps`.
- Once the level has fallen out of an urgent one, and until it returns, no stay keeps that gap wide.
  It's as declared within its entry time plus `calm` times `steps`, however long the stays are.
- Each step is within 1e-8 of where equal steps would put it, if the thresholds and limits are
  between minus and plus a million and there are at most 1,000 steps.

**Starting**
- `starting_at` accepts just the ladder's levels, and starts at that level, with every gap as declared
  and no runs. The stay counts from the time that's given, and there's none without one.
- A tracker that's started from another's `level()` and `changed_at` has the same level, and as much of
  its stay left.

**What's refused**
- Only a reading that isn't finite or is out of order is refused, with the error given above, and it
  changes nothing. `observe` always ends, and never panics.
- `Ladder.new` accepts a ladder exactly when its levels are distinct, its thresholds and limits are
  finite and in order, each trip point is finite and at or above its entry and any `max_entry`, no stay
  or time is negative, `quick` is at least 0 and shorter than `calm`, and `reversals`, `steps` and any
  longest silence are above 0. An error names a fault that's really there, and if it names a rung, the
  lowest bad one.
- The defaults are the ones given above.

The claims are on the functions themselves, in proved.stet for series of readings, and in
proofs/steps.stet for rounding. They're proved with Int for the levels, and assume that memory
doesn't run out. The code only copies levels and compares them for equality.

## What's only tested
- Other types of level: cases and Text.
- That steps are equal beyond the range above, at scales from 1e-200 to 1e200.
- That `:limits_cross` is no stricter than it has to be, by trying every pair of small rungs.
- That a ladder without trip points gives the changes that it did before those were added, that the
  same goes for entry and exit times, and that if it has no stays either, it gives the ones that real
  time would. Each is checked on one recorded series. The first two leave out an urgent level whose gap
  can widen, if a level below it has a stay.
- The errors' messages.
- That a program which adds the package can be released, even under `must not panic`, and that the
  examples above print what's shown (test/importer.sh).

Which error a rung with several faults gets isn't promised, and the times given above were measured
by hand.

tests/model.tests also compares the whole package with a plain version. It runs on ticks from a
microsecond to an hour, on fractional thresholds and the closest numbers on either side of them, with
refused readings mixed in, with gaps that are apart, touch, overlap or share an exit, with changes
that come while a gap's clock is stopped, with entry times, exit times, silences and trip points, and
with starts at any level.
