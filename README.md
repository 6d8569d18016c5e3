# hysteresis
This package turns noisy readings into your own ordered levels, such as normal, busy and critical. It's
for programs that would otherwise flicker between two levels whenever a reading hovers near the boundary.

You declare a *ladder* of levels. Each level is entered at one threshold and left at a lower one, and a
reading in the *gap* between the two doesn't move the level across it. You pass timestamped readings to a
*tracker*, which returns each change of level with its reason. The package reads no clock and does no
input or output.

Add it to a project with `stet add PATH/TO/THIS/FOLDER local/hysteresis`. This program follows a server's
load, and prints the lines below it:

```stet
import local/hysteresis { Ladder, Rung, Tracker }

type Load = normal | busy | critical

fn main() {
  ladder = Ladder<Load>.new(:normal, [
    Rung { level: :busy, entry: 70.0, exit: 60.0, max_entry: 78.0, min_exit: 52.0, min_stay: 30s },
    Rung { level: :critical, entry: 90.0, exit: 80.0, min_stay: 2m, is_urgent: true },
  ])

  var tracker = Tracker.new(ladder)
  for (second, reading) in [(0, 72.0), (5, 55.0), (10, 95.0), (200, 85.0), (210, 40.0)] {
    if tracker.observe(Moment.from_seconds(second), reading) is some(change) {
      Console.print("{second}s: {change.from} -> {change.to}, {change.reason} at {change.threshold}")
    }
  }
}
```
```text
0s: normal -> busy, rose at 70
10s: busy -> critical, urgent(20s) at 90
210s: critical -> normal, fell at 60
```
Busy lasts for at least 30 seconds, so the dip at 5s changes nothing. Critical is urgent, so at 10s it cuts
the last 20 of those short. The 85 at 200s is inside critical's gap.

A ladder can also [ask that readings be confirmed](#confirming-a-reading), and
[widen a gap](#widening-a-gap) when the level keeps bouncing across it. Read the [warnings](#warnings)
before you rely on a ladder for an alarm.

## Declaring a ladder
`Ladder.new(bottom, rungs, bottom_stay = 0s, widening = Widening {}, longest_silence = none)` takes
the bottom level, which has no thresholds, and a `Rung` for each level above it, lowest first. A level
can be any value that you can copy and compare, such as a case, a Text or a number. If low readings are
the bad ones, as with a battery, negate the readings and the thresholds.

A ladder needs only its first two arguments, and a rung only its first three fields. The later sections
explain the rest.

| Rung | Meaning | Default |
|-|-|-|
| `level` | This is your own value. | |
| `entry` | A reading at or above this enters the level. | |
| `exit` | A reading at or below this leaves it. | |
| `min_stay` | The level lasts at least this long. | `0s` |
| `is_urgent` | If this is true, rising to the level may cut a lower level's stay short. | `false` |
| `entry_time`, `exit_time` | Readings have to stay at or beyond that threshold for this long first. | `0s` |
| `trip_point` | A reading at or above this doesn't wait for the entry time. | none |
| `max_entry`, `min_exit` | Widening may move each threshold as far as this limit. | none |

Each exit has to be below its entry. Going up the ladder, entries have to rise and exits mustn't
fall. Gaps may overlap, but the limits mustn't let one threshold pass another, or two entries meet.
Otherwise `Ladder.new` fails with a `LadderError` that names the rung, counting from 0. It also
refuses a negative stay or time, a trip point that isn't finite or is below its entry or its `max_entry`,
and a longest silence that isn't above zero.

## Following readings
| Call | What it does |
|-|-|
| `Tracker.new(ladder)` | It starts at the bottom level, with no stay to serve. |
| `Tracker.starting_at(ladder, level, entered_at = none)` | It starts at any level, as [after a restart](#restarting). It fails with the `StartError` `:not_on_ladder` if the ladder has no such level. |
| `observe(at, reading)` | It takes in a reading, and returns the change that this causes, or none. |
| `level()` | It returns the current level. |
| `stay_left(at)` | It returns what remains of the level's minimum stay. |
| `gap(level, at)` | It returns the `Gap { exit, entry }` that a next reading at that time would meet. It keeps no history, so it can't tell you what a gap used to be. |

A change is a `Change { from, to, at, reading, threshold, reason, run_began }`, and one change may pass
several levels. Its reason is `:rose`, `:fell` or `:urgent(time_cut)`. `threshold` is the last entry or exit
that it passed, and `run_began` says since when the readings had been at or beyond that.

`observe` fails with `:not_finite` for a NaN or an infinity, and with `:earlier_than(latest)` if time
goes back. A reading that's refused changes nothing. A reading takes constant time, plus a little for each
gap that it lies beyond.

## Staying at a level
Once a level is entered, it lasts for its `min_stay`, or for `bottom_stay` if it's the bottom one. A reading
that the stay holds back isn't acted on later, so it takes another one after the stay to move the level.

Only a rise to an urgent level cuts a stay short. An urgent level serves its own stay like any other, and a
fall into one has to wait.

## Confirming a reading
An entry time or an exit time keeps one stray reading from moving the level. This ladder is critical only
after 15 seconds at 90 or more, and the program shows when that's pending:

```stet
import local/hysteresis { Ladder, Rung, Tracker }

type Load = normal | critical

fn main() {
  critical = Rung<Load> { level: :critical, entry: 90.0, exit: 80.0, entry_time: 15s }
  var tracker = Tracker.new(Ladder<Load>.new(:normal, [critical], longest_silence: 30s))
  for (second, reading) in [(0, 99.0), (5, 40.0), (10, 95.0), (20, 92.0), (25, 97.0)] {
    at = Moment.from_seconds(second)
    if tracker.observe(at, reading) is some(change) {
      Console.print("{second}s: {change.to}, since {change.run_began.seconds()}s")
    } else if tracker.level() == :normal and tracker.run(:critical, at) is some(run) {
      Console.print("{second}s: critical pending, {run.left} to go")
    }
  }
}
```
```text
0s: critical pending, 15s to go
10s: critical pending, 15s to go
20s: critical pending, 5s to go
25s: critical, since 10s
```
A gap's *run* is an unbroken series of readings across it from the level. They're at or above its entry if
the level is below, and at or below its exit if the level is above. A reading *confirms* its run if it comes
at least the entry or exit time after the run's first, so a time of zero confirms the first.

- Any other accepted reading ends the run, even one inside the gap. So does a change that crosses the
  gap, or going longer than `longest_silence` without an accepted reading.
- A run carries on through stays, refused readings, and changes that don't cross its gap.
- The level rises to the highest level whose entry is confirmed, whether or not those between are. It
  falls only as far as every exit on the way is confirmed.
- Stays still hold, and being urgent doesn't shorten an entry time.

`run(level, at)` returns the `Run { began, left }` across that level's gap, or none. The run is toward the
entry if the tracker is below that level, and otherwise toward the exit. `left` is zero once the time is
served. For a time before the last reading, `run` answers for that reading's time.

## Skipping the entry time
A reading that reaches a level's *trip point* confirms that level's entry at once. This ladder is critical
after a minute at 90, or straight away at 120:

```stet
import local/hysteresis { Ladder, Rung, Tracker }

type Heat = normal | critical

fn main() {
  ladder = Ladder<Heat>.new(:normal, [
    Rung { level: :critical, entry: 90.0, exit: 80.0, entry_time: 1m, trip_point: 120.0 },
  ])

  var tracker = Tracker.new(ladder)
  for (second, reading) in [(0, 90.0), (5, 100.0), (10, 110.0), (15, 120.0)] {
    if tracker.observe(Moment.from_seconds(second), reading) is some(change) {
      since = change.run_began.seconds()
      Console.print("{second}s: {change.to} at {reading}, {change.threshold} or more since {since}s")
    }
  }
}
```
```text
15s: critical at 120, 90 or more since 0s
```
- The level moves as it does for any confirmed entry, so a stay still holds it back unless it's urgent.
  The change is reported like any other rise, with the entry as its threshold.
- A trip applies to that reading alone. A later one below the trip point waits for the entry time,
  counted from the start of its run. What `run` says is left takes no account of trip points.
- Different levels' trip points needn't be in order, and they have no effect on leaving a level.

## Widening a gap
If the level keeps bouncing across a gap, the gap widens in steps. Its entry moves up toward `max_entry`,
and its exit moves down toward `min_exit`. After calm, it narrows again to what was declared. To see that
happen over an hour of readings, run `stet run demo/main.stet`.

A change *crosses* each gap that it passes, and every crossing of a gap but the first is a *reversal*. The
ladder's `Widening` says how each gap responds to its own reversals.

| Widening | Meaning | Default |
|-|-|-|
| `quick` | A reversal is quick if it comes within this of the gap's last crossing. | `1m` |
| `reversals` | This many quick reversals widen the gap by one step. | 3 |
| `steps` | This many equal steps lead from the declared thresholds to the limits. | 4 |
| `calm` | Each time that this passes without a quick reversal, the gap narrows by one step and its count starts again. It has to be longer than `quick`. | `10m` |

A slow reversal resets neither the count nor the calm so far. Each reading of a run meets the threshold
as it stands at that reading's own time. Widening never moves a trip point or switches it off, since a trip
point can't be below its `max_entry`. The two may be equal.

### A gap's clock
Suppose that busy stays for 10 minutes. A level that leaves it the moment that those are over is bouncing
as fast as it can, and those 10 minutes weren't calm. So each gap measures `quick` and `calm` on a clock of
its own, which leaves out the time for which the level has to wait.

When a change crosses the gap, that clock stops for the longer of the new level's minimum stay and the time
needed to go back.

- After a rise, the time needed to go back is the longest exit time from the gap's level up to the new one.
- After a fall, it's the gap's own entry time. An urgent level doesn't wait for a lower level's stay, so a
  fall across its gap stops that clock only for its entry time.

If the gap is crossed again during the stop, that reversal is quick, and a new stop replaces what was
left. A change that doesn't cross the gap leaves its clock alone, even if it cuts a stay short. Stays,
runs, silences and the times in a change are in real time.

## Restarting
To keep an alarm through a restart, save `level()` and `changed_at` after each change, and start the next
tracker from them:

```stet
import local/hysteresis { Ladder, Rung, Tracker }

type Load = normal | critical

fn main() {
  critical = Rung<Load> { level: :critical, entry: 90.0, exit: 80.0, min_stay: 10m }
  ladder = Ladder<Load>.new(:normal, [critical])
  var before = Tracker.new(ladder)
  _ = before.observe(Moment.from_seconds(0), 95.0)
  (saved_level, saved_time) = (before.level(), before.changed_at)

  // The program restarts here.
  var tracker = Tracker.starting_at(ladder, saved_level, saved_time)
  for (second, reading) in [(10, 85.0), (599, 50.0), (600, 50.0)] {
    at = Moment.from_seconds(second)
    _ = tracker.observe(at, reading)
    Console.print("{second}s: {tracker.level()}, with {tracker.stay_left(at).seconds()}s to stay")
  }
}
```
```text
10s: critical, with 590s to stay
599s: critical, with 1s to stay
600s: normal, with 0s to stay
```
If you give a time, the stay counts from then, and an earlier reading fails with `:earlier_than` that time.
Without one, there's no stay to serve. Starting is neither a change nor a crossing, and the first change
starts from that level.

## Warnings
The examples here have the thresholds from the first program. Busy is entered at 70 and left at 60, and
critical is entered at 90 and left at 80.

### An alarm can come late, or never
- **One short dip ends a run, so regular dips can prevent an alarm for good.** If critical has an entry time
  of 60s, a day of 110 each second with one 89.9 a minute never enters it, even if it's urgent. Regular
  spikes can keep a level with an exit time from being left in the same way.
- **A sensor that overflows to infinity is refused, and never trips.** If infinity means "too high" for your
  sensor, pass in `F64.max_value()` in its place.
- **A level that's entered on the way serves its whole stay.** So whatever splits one move into two, such as
  an entry time, an exit time, or a lower level's trip point or urgency, can delay the second by that long.
  If busy stays 10m, an entry time of 1s on critical makes a steady high reading wait at busy for all 10m.
  On the way up, marking the higher level urgent avoids the wait.
- **A trip that a stay holds back is forgotten.** If the readings drop again before the stay ends, that
  level is never reported. Marking it urgent avoids that too.
- **Only a reading changes the level.** If yours are rare, pass one in when `stay_left` or a run's `left`
  runs out.
- **A longest silence that's shorter than the time between your readings prevents confirmation.** Each
  reading then begins a new run, so no entry or exit time above zero is ever served. Leave room for a
  late reading.
- **One timestamp from far in the future shuts out the readings before it.** To carry on, start again at the
  current level with no time: `tracker = Tracker.starting_at(tracker.ladder, tracker.level())`. The wall clock
  can jump, so for live readings take `began = Clock.now()` and `zero = Clock.monotonic()` once, and stamp
  each with `began + (Clock.monotonic() - zero)`.

### A gap can widen more than you meant, or less
- **Lone spikes count as bouncing.** The end of a short spike is a quick reversal. With the default
  `Widening`, one second of 80 every 9 minutes takes busy's gap to its limits within two hours, and keeps it
  there.
- **A generous limit makes a huge step.** A `max_entry` of 1000 doesn't mean "no limit". With the default
  `Widening`, three quick reversals take busy's entry from 70 to 302.5.
- **A threshold without a limit doesn't move.** A rung needs a `max_entry` or a `min_exit` to widen at all.
- **A `quick` of twice the time between readings is only a minimum.** A gap's clock keeps running while it
  waits for a run's first reading, and for the one that confirms it, so with less the gap may never widen.
  Noisy readings can need much more, since they take longer to form a run. With noisy readings every 30s,
  and entry and exit times of 30s, a `quick` of 1m gave 1,727 changes in a week, against 1,741 with 0s. Try
  yours on a recording of real readings.
- **Going round three or more levels needn't widen any gap.** A change that doesn't cross a gap leaves its
  clock running. That includes a rise or a fall that unequal times split into several changes.

### Other things to watch for
- **With no longest silence, two stray readings confirm a run** however far apart they are, if no accepted
  reading came between them.
- **Widening and runs don't survive a restart.** Every gap is as declared, and an entry or exit time that
  was partly served starts again.
- **A level has to equal itself.** A NaN doesn't, and that isn't checked.
- **`Ladder.new` compares every pair of rungs.** That takes a few milliseconds for 1,000 of them, and five or
  six seconds for 40,000.

## What's proved
These promises hold for any ladder, any starting level and any readings. In them, a gap is what `gap` returns
at the time of the reading. They're proved with Int for the levels, and assume that memory doesn't run out.
The code only copies levels and compares them for equality.

After each promise are the functions whose claims prove it. `Tracker`'s are in hysteresis.stet, `Ladder`'s in
ladder.stet and `Bounce`'s in bounce.stet. The others are in the file that the heading names.

### Levels and stays (proved/levels.stet)
- A reading inside a gap never changes the level across that gap. Once the stay is over, a reading
  always takes the level up to the highest entry that it confirms, or down as far as it confirms every
  exit on the way. (`Tracker.observe`)
- A stay is only cut short by rising to an urgent level, and a reading that confirms an urgent level's
  entry never waits. (`Tracker.observe`, `follow`)
- Every change is reported with its true reason, and starts where the previous one ended.
  (`Tracker.observe`, `follow`)
- From the start of a stay, `stay_left` and the time in `:urgent` are exact to the microsecond.
  (`Tracker.stay_left`, `follow`)
- While the reading stays the same, the level never goes both up and down. It can still move one way,
  as when a gap narrows past the reading. (`steady_reading_never_reverses`)
- Only a reading that isn't finite or is out of order is refused, with the error given above, and it
  changes nothing. `observe` always ends, and never panics. (`Tracker.observe`)

### Runs and trip points (proved/runs.stet)
- Runs begin, carry on and end as described above. `run` and `run_began` give their true start, and
  what's left is exact to the microsecond. (`Tracker.observe`, `Tracker.run`)
- The level never rises to a level, or falls through an exit, before the readings have stayed at or
  beyond that threshold for its whole time, with no silence longer than the longest. The one exception
  is a rise on a reading at or above that level's own trip point. (`never_moves_early`)
- Passing a level on the way up, or falling into it, doesn't wait for its entry time. (`Tracker.observe`)
- An accepted reading at or above a level's trip point takes the level at least that high at once,
  however the gaps have widened, if the stay is over or that level is urgent. (`a_trip_never_waits`)
- A reading that reaches no trip point waits for the entry time as usual, even if an earlier one did
  reach a trip point. (`without_a_trip_the_runs_decide`)
- On a ladder without entry or exit times, no reading waits to be confirmed, and only a stay stops a
  gap's clock. (`without_times_one_reading_decides`)

### Widening (proved/widening.stet)
- A gap always covers the declared one and stays within its limits, and no threshold passes another.
  (`gaps_keep_their_limits`, `thresholds_never_cross`)
- A change counts as one crossing of each gap that it passes, and nothing else touches a gap. Each
  gap's reversals and steps follow the `Widening` table, on its own clock. (`Tracker.observe`,
  `Tracker.gap_at`, `Bounce.cross`)
- A gap is as declared until it has itself seen `reversals` quick reversals. After `reversals` times
  `steps` of them in a row, it's at its limits. (`only_bouncing_widens`, `bouncing_reaches_the_limits`)
- A level that keeps reversing across a gap as soon as its stays, entry times and exit times allow
  takes that gap to its limits, however long those are. That leaves out any wait for a reading, and each
  change has to cross that gap. (`stays_never_prevent_widening`, `times_never_prevent_widening`)
- Each step is within 1e-8 of where equal steps would put it, if the thresholds and limits are
  between minus and plus a million and there are at most 1,000 steps. (`steps_are_equal`, which is in
  proofs/steps.stet)

### Narrowing (proved/narrowing.stet)
- Waiting never widens a gap. (`waiting_never_widens`)
- A gap is as declared once its clock has run for `calm` times `steps` since it was last crossed.
  (`calm_restores_each_gap_by_its_own_clock`)
- Every gap is as declared once the level has been still for the ladder's longest stay, entry time or
  exit time, plus `calm` times `steps`. (`calm_restores_every_gap`)
- Once the level has fallen out of an urgent one, and until it returns, no stay keeps that gap wide.
  It's as declared within its entry time plus `calm` times `steps`, however long the stays are.
  (`no_stay_keeps_an_urgent_gap_wide`)

### Declaring and starting (proved/starting.stet)
- A ladder is accepted exactly when its levels are distinct, its thresholds and limits are finite and in
  order, each trip point is finite and at or above its entry and any `max_entry`, no stay or time is
  negative, `quick` is at least 0 and shorter than `calm`, and `reversals`, `steps` and any longest
  silence are above 0. An error names a fault that's really there, and if it names a rung, the lowest
  bad one. (`Ladder.new`)
- The defaults for a ladder, a rung and `Widening` are the ones given above. (`plain_ladder`)
- `starting_at` accepts just the ladder's levels, and starts at that level, with every gap as declared
  and no runs. The stay counts from the time that's given, and there's none without one. `Tracker.new`
  does the same for the bottom level, with no time. (`Tracker.starting_at`, `Tracker.stay_left`,
  `new_starts_at_the_bottom`)
- A tracker that's started from another's `ladder`, `level()` and `changed_at` has the same level, and as
  much of its stay left. (`restart`)

## What's only tested
- Levels can be cases or Text, as well as Int.
- Steps are equal beyond the range that's proved, at scales from 1e-200 to 1e200.
- The error `:limits_cross` is no stricter than it has to be. The test tries every pair of small rungs.
- Each error has the right message.
- A few long noisy series give the totals that were recorded for them (tests/recorded.tests).
- A program that adds the package can be released, even under `must not panic`, and the four programs
  above print what's shown (test/importer.sh).
- The whole package agrees with a slow, plain version of the rules (tests/plain.tests), on random ladders
  and readings. Those have ticks from a microsecond to an hour, fractional thresholds, and readings at the
  closest numbers on either side of them. Their gaps are apart, touch, overlap or share an exit. They also
  have refused readings, changes that come while a gap's clock is stopped, entry times, exit times,
  silences, trip points and starts at any level.

Which error a rung with several faults gets isn't promised. The running times and the week's counts of
changes that are given above were measured by hand.
