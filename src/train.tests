import ./fixtures { planned_line }

test "the same line limits a weak engine by its grade, and a long one by its spur" {
  route = planned_line([:lengths(2, 2), :lengths(2, 4), :spur(2), :lengths(2, 3)]).pieces
  expect Engine.tank.limit_on(route) == Limit { wagons: 5, stretch: 2 }
  expect Engine.mogul.limit_on(route) == Limit { wagons: 8, stretch: 4 }
  expect Engine.mallet.limit_on(route) == Limit { wagons: 6, stretch: 4 }
}

test "the shortest spur counts, but only for trains that go as far as it" {
  route = planned_line([:lengths(8, 1), :spur(4), :lengths(3, 1), :spur(1), :lengths(1, 1)]).pieces
  expect Train(:mogul, route, waiting: 99).wagons == 3
  expect Train(:mogul, route[..12], waiting: 99).wagons == 18
  expect Train(:mogul, route[..8], waiting: 99).wagons == 24
  expect Train(:mogul, route[..8], waiting: 7).wagons == 7
}

test "on the quay, only the engine's pull limits it" {
  expect Engine.tank.limit_on([]) == Limit { wagons: 28, stretch: none }
}

test "a trip takes time to load, to run, to climb and to reverse" {
  expect round_trip_hours([]) == 4
  expect round_trip_hours(planned_line([:lengths(5, 3), :spur(4), :lengths(2, 1)]).pieces) == 13
  expect round_trip_hours(planned_line([:lengths(6, 0)]).pieces) == 7
  expect round_trip_hours(planned_line([:lengths(6, 6)]).pieces) == 13
}
