// The rules that span several calls, worded in terms of what a caller sees. Nothing imports this.
//
// "What's proved" in README.md names the functions behind each promise. Each of the first five
// parts has the rules under one of its headings, in that order. The last has the helpers that they
// use. A rule about a single call is on that function, in hysteresis.stet, ladder.stet or
// bounce.stet.

part proved/levels, proved/runs, proved/widening, proved/narrowing, proved/starting, proved/helpers

import ./bounce { Bounce }
import ./hysteresis { Change, Gap, Ladder, Rung, Tracker, Widening }
import ./ladder { steps_are_in_order }
