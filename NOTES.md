# Notes

## Open questions about the spec
None.

## Rules that must always hold
They hold whichever level a tracker starts at.

1. A reading inside a gap never changes the level across that gap.
2. Widening never takes a threshold past another, or beyond its declared limit.
3. Only a rise to a level marked urgent may cut a minimum stay short.
4. Every change starts where the previous one ended, or else where the tracker started, and no change goes
   unreported.
5. Once the stay is over, a reading that confirms an entry always takes the level at least that high,
   and one that confirms every exit on the way down to a level always takes it at least that low.
   An accepted reading at or above a level's trip point takes the level at least that high at once, however
   the gaps have widened, if the stay is over or that level is urgent.
6. The level never rises to a level, or falls through an exit, before the readings have stayed at or
   beyond that threshold for its whole time. The one exception is a rise on a reading at or above that
   level's own trip point.
7. A gap widens only after repeated quick reversals, and waiting neither prevents that nor makes it last.
   Enough of them in a row always take it to its limits, and a reversal that comes as soon as the stays,
   entry times and exit times allow is quick, however long those are. Every gap is as declared once the
   level has been still for the longest of those, plus `calm` times `steps`. Once the level has fallen out
   of an urgent one, no lower level's stay keeps that gap wide.
8. A reading that's refused changes nothing.

## Other rules
- In a tracker that's started with a time, `latest` is that time until the first reading, and `changed_at`
  is that time until the first change.
- Readings that share a time all count, in order. So one of them can end a run and the next begin another.
- Asked about a time before the last change, `stay_left` counts from then to the stay's end, so it can
  be more than the stay.
- Asked about a time before a gap's last crossing, `gap` returns the gap as that crossing left it.
  For any later time it's exact, even if there have been readings since.
- A jump during a stay stops at the highest urgent level whose entry is confirmed.
- A jump past a level doesn't serve that level's stay.
- A trip point doesn't shorten the stop of a gap's clock. So tripping again within the entry time after a
  fall is a quick reversal.
- Time without any readings counts as calm, while the gap's clock runs. So does time in a run: the
  crossing before it has already stopped the clock for the time that's needed to go back.
- An urgent level's entry widens like any other, if it's given a `max_entry`.
- A limit so far from its threshold that the distance overflows an F64 is reached in one step.
