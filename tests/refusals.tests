// A reading that isn't finite, or is out of order, is refused and changes nothing.
import hysteresis { ReadingError }
import ./helpers { busy, levels_after, second, tracker_of }

test "a reading that isn't finite is refused, and its time is forgotten" {
  var tracker = tracker_of([busy])
  bad = each(0.0 / 0.0, F64.infinity(), -F64.infinity())
  expect tracker.observe(second(9), bad) fails :not_finite
  expect levels_after(edit tracker, [(0, 65.0)]) == [:normal]
}

test "readings may share a time, but can't go back" {
  var tracker = tracker_of([busy])
  expect levels_after(edit tracker, [(5, 75.0), (5, 55.0)]) == [:busy, :normal]
  expect tracker.observe(second(4), 75.0) fails :earlier_than(latest) and latest == second(5)
  expect tracker.level() == :normal
}

expect "{ReadingError.earlier_than(second(0))}"
  == "the reading is earlier than the one before it, at 1970-01-01T00:00:00.000Z"

expect "{ReadingError.not_finite}" == "the reading isn't a finite number"
