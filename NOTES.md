# Notes

## Open questions about the spec
None.

## Rules that must always hold
1. A reading inside a gap never changes the level across that gap.
2. Widening never makes thresholds cross, or takes one beyond its declared limit.
3. Only a level marked urgent may cut a minimum stay short.
4. Every change starts where the previous one ended, and no change goes unreported.
5. Once the stay is over, a reading that confirms an entry always takes the level at least that high,
   and one that confirms every exit on the way down to a level always takes it at least that low.
   An accepted reading at or above a level's trip point takes the level at least that high at once, however
   the gaps have widened, if the stay is over or that level is urgent.
6. A gap widens only after repeated quick reversals. Enough of them in a row always take it to its
   limits, and enough calm restores it as declared.
7. A reading that's refused changes nothing.
8. A level that keeps reversing across a gap as soon as its stays, entry times and exit times allow has
   that gap widened to its limits, however long those are.
9. Once the level has been still for the ladder's longest stay, entry time or exit time, plus `calm`
   times `steps`, every gap is as declared.
10. On a ladder with no stays, entry times or exit times, the readings give the changes that `quick` and
    `calm` in real time would.
11. The level never rises to a level, or falls through an exit, before the readings have stayed at or
    beyond that threshold for its whole time. The one exception is a rise on a reading at or above that
    level's own trip point.
12. On a ladder without entry or exit times, no reading waits to be confirmed, and only a stay stops a
    gap's clock. So runs and the longest silence make no difference to when or where the level moves.
13. A trip point makes no difference to a reading below it.
14. Once the level has fallen out of an urgent one, no lower level's stay keeps that gap wide.
15. Every rule holds whichever level a tracker starts at, and its first change starts from that level.

## Other rules
- To cut a stay short, the level that's entered has to be urgent, and entered from below. Being at an
  urgent level doesn't shorten its own stay, and falling into one waits.
- A reading that equals a threshold is outside the gap, at both ends.
- Gaps may overlap. Thresholds "cross" if widening takes any of them past any other.
- `calm` has to be longer than `quick`, so that no wait is both bouncing and calm.
- A tracker that's started with a time accepts a reading at that very time. Until its first reading,
  `latest` is that time, and so is `changed_at` until its first change.
- A reading that a stay held back counts toward its run, but isn't acted on later. After the stay, it
  takes another reading of that run to move the level.
- Nor is a reading at a trip point remembered. If a stay held it back, a later one below the trip point
  still waits for the entry time.
- A refused reading neither ends a run nor breaks a silence.
- Readings that share a time all count, in order. So one of them can end a run and the next begin another.
- Asked about a time before the last accepted reading, `run` answers for the time of that reading.
- Asked about a time before the last change, `stay_left` counts from then to the stay's end, so it can
  be more than the stay.
- Asked about a time before a gap's last crossing, `gap` returns the gap as that crossing left it.
  For any later time it's exact, even if there have been readings since.
- A jump during a stay stops at the highest urgent level whose entry is confirmed, and that level's stay
  begins.
- A jump past a level doesn't serve that level's stay. Nor does a fall into a level wait for its entry time.
- A trip point confirms only its own level's entry. The rise passes the levels below, whatever their
  entry times and trip points are.
- A trip point doesn't shorten the stop of a gap's clock. So tripping again within the entry time after a
  fall is a quick reversal.
- Going round three or more levels needn't widen a gap, since a change that doesn't cross a gap leaves
  its clock running. That includes a rise or a fall that unequal times split into several changes.
- One change that passes several gaps counts as a crossing of each. An urgent change counts too.
- A slow reversal resets neither the count of quick ones nor the calm so far. Like any crossing, it
  stops the gap's clock.
- Time without any readings counts as calm, while the gap's clock runs. So does time in a run: the
  crossing before it has already stopped the clock for the time that's needed to go back.
- A steady reading can change the level, when a gap narrows past it.
- An urgent level's entry widens like any other, if it's given a `max_entry`.
- A limit so far from its threshold that the distance overflows an F64 is reached in one step.
