// The rules that span several calls, worded in terms of what a caller sees. Nothing imports this.
//
// The first five parts hold only rules, and the last has the helpers that they use.
// A rule about a single call is on that function, in hysteresis.stet, ladder.stet or bounce.stet.

part proved/levels, proved/runs, proved/widening, proved/narrowing, proved/starting, proved/helpers

import ./bounce { Bounce }
import ./hysteresis { Change, Gap, Ladder, Rung, Tracker, Widening }
import ./ladder { steps_are_in_order }
