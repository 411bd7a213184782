import ../fixtures { planned_line }

test "a contract's loads go to the weakest engine that can take them, until its hours run out" {
  route = planned_line([:lengths(6, 2), :lengths(1, 3)]).pieces
  (hours, mogul_trains) = each((32, 2), (33, 3))
  var shifts = [Engine.mallet, :tank, :mogul].map(engine => Shift(Assignment { engine }, hours))
  expect haul_loads(edit shifts, :one, route, wanted: 4) == 4
  expect shifts.map(shift => loads(shift))
    == [List.filled(4 - mogul_trains, 12), [], List.filled(mogul_trains, 12)]
}
