type Load = normal | busy | critical

const busy = Rung<Load> { level: :busy, entry: 70.0, exit: 60.0 }
const critical = Rung<Load> { level: :critical, entry: 90.0, exit: 80.0 }

fn ladder_of(rungs: [Rung<Load>]) -> Ladder<Load> { Ladder.new(Load.normal, rungs) }

test "a ladder keeps what was declared" {
  ladder = ladder_of([busy, critical])
  expect ladder.bottom == :normal and ladder.rungs == [busy, critical]
}

test "a ladder may have only its bottom level" { expect ladder_of([]).rungs.is_empty() }

test "gaps may touch, overlap or share an exit" {
  expect ladder_of([busy, Rung { ..critical, exit: each(70.0, 65.0, 60.0) }]).rungs.size == 2
}

test "a level can't be declared twice" {
  again = Rung { ..critical, level: each(Load.normal, Load.busy) }
  expect ladder_of([busy, again]) fails :repeated_level(1)
}

test "thresholds have to be finite" {
  bad = each(0.0 / 0.0, F64.infinity(), -F64.infinity())
  expect ladder_of([Rung { ..busy, entry: bad }]) fails :not_finite(0)
  expect ladder_of([Rung { ..busy, exit: bad }]) fails :not_finite(0)
}

test "an exit has to be below its entry" {
  expect ladder_of([Rung { ..busy, exit: each(70.0, 71.0) }]) fails :exit_not_below_entry(0)
}

test "thresholds have to rise with the levels" {
  expect ladder_of([critical, busy]) fails :out_of_order(1)
  expect ladder_of([busy, Rung { ..critical, entry: 70.0, exit: 65.0 }]) fails :out_of_order(1)
  expect ladder_of([busy, Rung { ..critical, exit: 59.0 }]) fails :out_of_order(1)
}

test "a stay can't be negative" {
  expect ladder_of([busy, Rung { ..critical, min_stay: -1us }]) fails :negative_stay(1)
  expect Ladder.new(Load.normal, [busy], bottom_stay: -1us) fails :negative_bottom_stay
}

expect "{LadderError.exit_not_below_entry(2)}" == "rung 2 needs an exit that's below its entry"
