import ./fixtures { planned_line, unload_one_train }

test "a stretch lists its earthworks" {
  spur = Piece {
    start: cliff.harbour,
    heading: :east,
    shape: :spur(4),
    grounds: [:crag, :meadow, :crag, :ravine],
  }

  expect works([spur]) == "1 trestle, 2 cuttings"
}

test "the plan's needs leave out what has been paid for and hauled" {
  var line = planned_line([:lengths(3, 3)])
  expect plan_summary(line).ends_with("It needs £60 and 30 wagons of supplies.")
  for _ in 0..2 { unload_one_train(edit line) }
  expect plan_summary(line)
    == "The plan ends at E 90 ft, heading east. It needs £20 and 13 wagons of supplies."
}

expect catalog()[1].words().list() == ["Tank", "£200", "£30", "1", "14", "9", "7", "5", "4", "4"]
expect shed(Company(1))[1] == "  1 Tank       50% of its hours       £100"
