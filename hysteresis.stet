// Turns noisy readings into the caller's own ordered levels, such as normal, busy and critical.

pub module

must only panic explicitly

import ./ladder

pub type Ladder<Level: Owned + Copy + Equal> = ladder.Ladder<Level>
pub type Rung<Level> = ladder.Rung<Level>
pub type LadderError = ladder.LadderError
