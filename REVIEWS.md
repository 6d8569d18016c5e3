# Reviews

## 2027-01-06, at 68860a3 (trip points)
**No bug found.**

### What was tried
All of it went through programs that add the package, as a user would.
- 1.2 million readings on 6,000 random ladders, against a Python model of README.md and NOTES.md. Every
  change and refusal matched, and so did `level`, `stay_left`, `gap` and `run` after each reading. There
  were 125,710 changes, of which 31,292 were trips and 9,386 cut a stay. They had readings on each
  threshold and trip point and the closest numbers beside them, tied times, refused readings, silences,
  overlapping gaps, scales from 1e-300 to 1e300, the longest Duration, and the first and last Moment.
- Levels that are floats, Bools, optionals, records, cases with values, tuples and lists, in a program
  released under `must not panic`. Also a copied tracker, and a ladder with no rungs.
- Ladders of 10 to 40,000 rungs with Text levels. 300,000 changes took under a second on each, and
  `Ladder.new` took 7s on the largest.
- The gaps that README.md and NOTES.md name. Those that could hurt are below.

### For the owner to decide
Each of these was seen, and follows the written rules. Busy has entry 70 and exit 60, critical has entry
90 and exit 80, and anything that isn't given is the default. The worst come first.

1. **Widening can switch off a trip point.** Critical is urgent, with an entry time of 60s, a trip point
   of 100 and a `max_entry` of 130. 150 and 0 alternate each second from 0s to 13s, and then the reading
   stays at 105. The alarm comes at 1873s, after 31 minutes above the trip point. This is NOTES.md's open
   question. Refusing a `max_entry` above the trip point would keep both SPEC.md's rule and the ticket's.
2. **One timestamp far in the future ends all alarms.** After a reading at 1,000,000,000s, 150 at 5s and
   at 10s are refused. The caller is told, but can only start again at the bottom level.
3. **A stay holds back a trip, which is then forgotten.** Busy stays 10m, and critical trips at 120 but
   isn't urgent. After 75 at 0s, 200 each second from 10s to 589s, and then 75, critical is never reported.
4. **A trip point on a lower level can delay a higher one.** Both entry times are 60s, busy stays 10m, and
   the reading is a steady 105. Critical comes at 60s. Give busy a trip point of 100, and it comes at 600s.
   README.md warns of this only for marking a level urgent, which did the same.
5. **One stray sample at a trip point can leave the level raised for good.** Busy's entry time is 10m, and
   critical trips at 120. After one 120, a steady 65 falls to busy at 1s, and is still there a day later.
6. **A longest silence that's shorter than the time between readings lets a trip in, but never out.**
   Critical trips at 120, and its exit time and the longest silence are 20s. After 130 at 0s, a day of 0
   every 30s leaves the level at critical. With no longest silence, the risk is the opposite: 95 at 0s and
   95 a day later serve a 60s entry time.
7. **Slow readings can flicker for ever without widening.** Busy has limits of 78 and 52, and entry and
   exit times of 30s. Readings a minute apart repeat 70, 70, 60, 60. A day has 720 changes, and the gap is
   still as declared.
8. **So can going round three levels.** Busy has the same limits, a stay of 2m and an exit time of 10s.
   Readings come every 5s, and are 59 except for a 91 every 140s. After 244 changes in 14,000s, busy's gap
   is as declared, though one step would take its exit below 59.
