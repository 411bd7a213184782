import ./fixtures { last_reply, planned_line, unload_one_train }

test "a stretch lists its earthworks" {
  spur = Piece {
    start: cliff.harbour,
    heading: :east,
    shape: :spur(4),
    grounds: [:crag, :meadow, :crag, :ravine],
  }

  expect works([spur]) == "1 trestle, 2 cuttings"
}

test "the plan prices each kind of ground as the rules say" {
  // At sea level, columns J, K, P and Q are scree, L and M are crag, and O is a ravine.
  expect last_reply("survey 2; survey 3; lay 18 0")
    .contains("to T 0 ft  £800  252 wagons  4 embankments, 1 trestle, 2 cuttings\n")
  expect last_reply("survey 2; to J 0; spur 3")
    .contains("spur at J 0 ft  £840  64 wagons  1 embankment, 2 cuttings\n")
}

test "the plan's needs leave out what has been paid for and hauled" {
  var line = planned_line([:lengths(3, 3)])
  expect summary(line).ends_with("It needs £60 and 30 wagons of supplies.")
  for _ in 0..2 { unload_one_train(edit line) }
  expect summary(line)
    == "The plan ends at E 90 ft, heading east. It needs £20 and 13 wagons of supplies."
}
