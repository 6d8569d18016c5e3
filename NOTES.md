# Notes

## Open questions about the spec
- **Does rule 8 cover a level that goes round three or more levels?** Taken to be no: it's about
  changes that each cross the same gap, since any other change leaves that gap's clock running. So with
  stays of 10m and the default `Widening`, going from normal to busy to critical to normal, each as soon
  as it's allowed, widens neither gap.

## Rules that must always hold
1. A reading inside a gap never changes the level across that gap.
2. Widening never makes thresholds cross, or takes one beyond its declared limit.
3. Only a level marked urgent may cut a minimum stay short.
4. Every change starts where the previous one ended, and no change goes unreported.
5. Once the stay is over, a reading that's beyond a threshold always moves the level.
6. A gap widens only after repeated quick reversals. Enough of them in a row always take it to its
   limits, and enough calm restores it as declared.
7. A reading that's refused changes nothing.
8. A level that keeps reversing as soon as its stays allow has its gap widened to the limits, however
   long those stays are.
9. Once the level has been still for the ladder's longest stay plus `calm` times `steps`, every gap is
   as declared.
10. On a ladder with no stays, the readings give the changes that `quick` and `calm` in real time would.

## Other rules
- To cut a stay short, the level that's entered has to be urgent, and entered from below. Being at an
  urgent level doesn't shorten its own stay, and falling into one waits.
- A reading that equals a threshold is outside the gap, at both ends.
- Gaps may overlap. Thresholds "cross" if widening takes any of them past any other.
- `calm` has to be longer than `quick`, so that no wait is both bouncing and calm.
- A tracker doesn't recover from a timestamp far in the future. It refuses every earlier reading, and
  the caller has to start a new tracker, at the bottom level.
- A reading that a stay held back is forgotten. The first reading after the stay decides by itself.
- Asked about a time before the last change, `stay_left` counts from then to the stay's end, so it can
  be more than the stay.
- Asked about a time before a gap's last crossing, `gap` returns the gap as that crossing left it.
  For any later time it's exact, even if there have been readings since.
- A jump during a stay stops at the highest urgent level that it reaches, and that level's stay begins.
- A jump past a level doesn't serve that level's stay.
- One change that passes several gaps counts as a crossing of each. An urgent change counts too.
- A slow reversal resets neither the count of quick ones nor the calm so far. Like any crossing, it
  stops the gap's clock for the new level's stay.
- Time without any readings counts as calm, while the gap's clock runs.
- A steady reading can change the level, when a gap narrows past it.
- An urgent level's entry widens like any other, if it's given a `max_entry`.
- A limit so far from its threshold that the distance overflows an F64 is reached in one step.
