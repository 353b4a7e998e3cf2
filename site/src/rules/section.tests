import ./outline { Source }
import ./pots { angle, mm, reading, sherd }

fn refusal(vessel: Vessel) -> (Problem, Source?)? {
  _ = Section(vessel) catch fault { return (fault.problem, fault.at?.source) }
  none
}

test "thickness is measured square to a sloping wall" {
  // The wall rises 4 for each 3 outward, so 5 mm inward is 4 across and 3 up.
  section = Section(sherd([reading(40, 60, 5), reading(0, 30, 10)]))
  expect section.inside.first()?.point == mm(56, 43)
  expect section.inside.last()?.point == mm(22, 6)
}

test "the inside runs straight past a cordon" {
  section = Section(sherd([reading(40, 50, 5), angle(20, 58, none), reading(0, 50, 5)]))
  expect passes_through(section.outside, mm(58, 20))
  expect section.inside.all(vertex => vertex.point.x == 45_000)
}

test "a wall is rejected once its outside touches its inside, and not before" {
  expect refusal(sherd([reading(40, 50, 5), angle(20, 45.1, none), reading(0, 50, 5)])) is none
  expect refusal(sherd([reading(40, 50, 5), angle(20, 45, none), reading(0, 50, 5)]))
    == (:crossed, :reading(1))
  expect refusal(sherd([reading(40, 50, 5), angle(20, 43, none), reading(0, 50, 5)]))
    == (:crossed, :reading(1))
}

test "an outside that loops over itself is rejected" {
  looped = [angle(40, 50, 5), angle(10, 70, none), angle(30, 70, none), angle(0, 50, 5)]
  expect refusal(sherd(looped)) is some((:tangled, _))
}

test "mistakes in the readings are traced to the reading" {
  expect refusal(sherd([])) == (:too_few_readings, none)
  expect refusal(sherd([reading(5, 50, 5), reading(5, 40, 5)])) == (:too_few_readings, none)
  expect refusal(sherd([reading(40, 50, 5), reading(60, 50, 5), reading(0, 50, 5)]))
    == (:out_of_order, :reading(1))
  expect refusal(sherd([reading(40, 50, 5), reading(0, 50, 5), reading(0, 50, 4)]))
    == (:repeated, :reading(2))
  expect refusal(sherd([reading(40, 50, none), reading(0, 50, 5)])) == (:wall_needed, :reading(0))
  expect refusal(sherd([reading(40, 50, 5), reading(0, 50, none)])) == (:wall_needed, :reading(1))
  expect refusal(sherd([reading(40, 10, 5), reading(0, 10, 11)])) == (:past_axis, :reading(1))
}
