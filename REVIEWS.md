# Reviews

## 2027-01-06, at 68860a3 (trip points)
**No bug found.**

### What was tried
All of it went through programs that add the package, as a user would.
- 1.2 million readings on 6,000 random ladders, against a Python model of README.md and NOTES.md. Every
  change and refusal matched, and so did `level`, `stay_left`, `gap` and `run` after each reading. There
  were 125,710 changes, of which 31,292 were trips and 9,386 cut a stay. They had readings on each
  threshold and trip point and the closest numbers beside them, tied times, refused readings, silences,
  overlapping gaps, scales from 1e-300 to 1e300, the longest Duration, and the first and last Moment.
- Levels that are floats, Bools, optionals, records, cases with values, tuples and lists, in a program
  released under `must not panic`. Also a copied tracker, and a ladder with no rungs.
- Ladders of 10 to 40,000 rungs with Text levels. 300,000 changes took under a second on each, and
  `Ladder.new` took 7s on the largest.
- The gaps that README.md and NOTES.md name. Those that could hurt are below.

### For the owner to decide
Each of these was seen, and follows the written rules. Busy has entry 70 and exit 60, critical has entry
90 and exit 80, and anything that isn't given is the default. The worst come first.

1. **Widening can switch off a trip point.** Critical is urgent, with an entry time of 60s, a trip point
   of 100 and a `max_entry` of 130. 150 and 0 alternate each second from 0s to 13s, and then the reading
   stays at 105. The alarm comes at 1873s, after 31 minutes above the trip point. This is NOTES.md's open
   question. Refusing a `max_entry` above the trip point would keep both SPEC.md's rule and the ticket's.
2. **One timestamp far in the future ends all alarms.** After a reading at 1,000,000,000s, 150 at 5s and
   at 10s are refused. The caller is told, but can only start again at the bottom level.
3. **A stay holds back a trip, which is then forgotten.** Busy stays 10m, and critical trips at 120 but
   isn't urgent. After 75 at 0s, 200 each second from 10s to 589s, and then 75, critical is never reported.
4. **A trip point on a lower level can delay a higher one.** Both entry times are 60s, busy stays 10m, and
   the reading is a steady 105. Critical comes at 60s. Give busy a trip point of 100, and it comes at 600s.
   README.md warns of this only for marking a level urgent, which did the same.
5. **One stray sample at a trip point can leave the level raised for good.** Busy's entry time is 10m, and
   critical trips at 120. After one 120, a steady 65 falls to busy at 1s, and is still there a day later.
6. **A longest silence that's shorter than the time between readings lets a trip in, but never out.**
   Critical trips at 120, and its exit time and the longest silence are 20s. After 130 at 0s, a day of 0
   every 30s leaves the level at critical. With no longest silence, the risk is the opposite: 95 at 0s and
   95 a day later serve a 60s entry time.
7. **Slow readings can flicker for ever without widening.** Busy has limits of 78 and 52, and entry and
   exit times of 30s. Readings a minute apart repeat 70, 70, 60, 60. A day has 720 changes, and the gap is
   still as declared.
8. **So can going round three levels.** Busy has the same limits, a stay of 2m and an exit time of 10s.
   Readings come every 5s, and are 59 except for a 91 every 140s. After 244 changes in 14,000s, busy's gap
   is as declared, though one step would take its exit below 59.

## 2027-01-06, at 9d45551 (second look)
**No bug found.**

### What was tried
This looked where the review above didn't, through a program that adds the package.
- 1.5 million readings on 3,000 random ladders, against the same with days for microseconds, a start
  before 1970, and values 1,024 times as large. All 187,037 changes matched.
- README.md's advice. With `max_entry` at or below the trip point, no urgent trip was missed. With `quick`
  at exactly twice the time between readings, 20,941 of 21,086 bouncing gaps reached their limits. The
  rest had changes that didn't cross the gap, as in case 8. Negated readings and live timestamps work.
- Eight tasks feeding one tracker, 100,000 trackers in a Map, a restart, and a batch that's passed twice.
- Empty, accented, megabyte and NaN levels, -0, and the largest Int for `steps` and `reversals`. A
  reading that changes nothing costs more only with the gaps that it lies beyond: 5us for 1,000.
- All of that built as JavaScript too, which gave the same answers.
- Editing a tracker's fields from outside, which doesn't compile. The demo runs, and both `stet release` of
  the package and `stet prove deps` in an importer pass.

### For the owner to decide
These follow the written rules too, and use the same busy and critical. The worst come first.

9. **A lower level's stay can hold off an urgent alarm, by keeping its gap wide.** Critical is the only
   rung, is urgent and has a `max_entry` of 98. The bottom stay is 8h. The readings are 91, 0, 91 and 0
   from 0s to 3s, and then 91 each second. The entry has widened to 92 and the stay stops its clock, so
   the next alarm comes at 29,403s. Without the stay, it comes at 603s. A stay on busy does the same.
10. **A restart drops an alarm and its stay.** Critical stays 10m, and 95 at 0s enters it. After a restart,
    85 at 10s reports normal to busy, though it's inside critical's gap, and no change ever leaves critical.
    A tracker can't be saved as JSON or bytes, or started at a level, so the caller would have to replay
    the readings. README.md doesn't mention restarts.
11. **An entry time of one second can cost a whole stay.** Busy stays 10m, and the reading is a steady
    150. Critical comes at 0s. Give it an entry time of 1s, and it comes at 600s. Unlike case 4, this needs
    no trip point or urgent level. On the way down, an exit time of 1s on busy delays normal by 600s.
12. **Short dips can prevent an alarm for good.** Critical is urgent, with an entry time of 60s. A day of 110
    each second, with one 89.9 a minute, never enters it. Likewise, with an exit time of 60s, a day of 0
    with one 80.1 a minute never leaves it.
13. **A sensor that overflows to infinity never trips.** Critical has an entry time of 60s and a trip point
    of 120, and the longest silence is 20s. An hour that alternates 30s of 110 with 30s of infinity gives
    1,800 refusals and no alarm. With no longest silence, two 95s a minute apart do enter critical,
    though all 59 readings between them were refused.
14. **Lone spikes count as bouncing.** Busy has limits of 78 and 52. The reading is 0, except for one second
    of 80 every 9m. Each spike's end is a quick reversal, so within two hours the gap is at its limits.
    While such spikes go on, it stays there, and 77 between them never enters busy.
15. **A generous limit makes a huge step.** With a `max_entry` of 1000 on busy, meant as "no limit", three
    quick reversals take its entry from 70 to 302.5.

## 2027-01-06, the owner's decisions
- The ladder in case 1 is refused, and in case 9 the stay no longer stops the urgent gap's clock.
- `Tracker.starting_at` is the way to carry on in cases 2 and 10.
- Cases 4 and 11 keep their answers, and README.md gives the general limit. The rest stay as they are.
