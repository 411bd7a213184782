import ./fixtures { company_after, planned_line, play, sawmill, unload_one_train }

test "a season's report shows progress, earnings, and what limited each train" {
  var firm = company_after(sawmill)
  spring = firm.play_season()
  expect season(firm, spring).join("\n") == """
    == Spring of year 1 ==
      Engine  Cargo     Trains  Wagons  Hours  Earned  Limit  Set by the
      1 Tank  supplies       1      10      4             28  level quay
      1 Tank  supplies      12      60     94              7  3% grade from B 0 ft to C 30 ft
    The crew finished 7 pieces of track. Nothing more is planned.
    The line has reached the Sawmill! Its freight starts next season.
    Freight earned £0. Track cost £140 and bills £150, which leaves £1,670.
    """
  summer = firm.play_season()
  expect season(firm, summer)
    .has("  1 Tank  Sawmill       3      16     33    £144      7  3% grade from B 0 ft to C 30 ft")
}

test "freight that no engine could carry is reported" {
  var firm = company_after(sawmill)
  _ = firm.play_season()
  _ = firm.sell(1)
  outcome = firm.play_season()
  expect town_news(firm, outcome) == ["Turned away at the Sawmill: 16 wagons, worth £144."]
}

test "with an empty shed, no trains run and the bills are just the overheads" {
  var firm = Company(1)
  expect play(edit firm, "sell 1").lines
    == ["Your shed is empty.", "You sold a Tank, and have £2,100."]
  expect play(edit firm, "next").lines[1..4] == [
    "  No trains ran.",
    "The crew finished 0 pieces of track. Nothing more is planned.",
    "Freight earned £0. Track cost £0 and bills £120, which leaves £1,980.",
  ]
}

test "a stretch lists its earthworks" {
  spur = Piece {
    start: cliff.harbour,
    heading: :east,
    shape: :spur(4),
    grounds: [:crag, :meadow, :crag, :ravine],
  }

  expect works([spur]) == "1 trestle, 2 cuttings"
}

test "the plan's needs leave out what has been paid for and hauled" {
  var line = planned_line([:lengths(3, 3)])
  expect plan_summary(line).ends_with("It needs £60 and 30 wagons of supplies.")
  for _ in 0..2 { unload_one_train(edit line) }
  expect plan_summary(line)
    == "The plan ends at E 90 ft, heading east. It needs £20 and 13 wagons of supplies."
}

expect catalog()[1].words().list() == ["Tank", "£200", "£30", "1", "14", "9", "7", "5", "4", "4"]
expect shed(Company(1))[1] == "  1 Tank       50% of its hours       £100"
