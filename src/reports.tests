import ./fixtures { planned_line, sawmill_company }

expect pounds(-1200) == "-£1,200"

test "a limit names the whole run of its grade, or its spur" {
  route = planned_line([:lengths(2, 2), :lengths(2, 4), :spur(2), :lengths(2, 3)]).pieces
  expect limit_cells(:tank, route) == ["5", "4% grade from D 40 ft to F 120 ft"]
  expect limit_cells(:mogul, route) == ["8", "10-place spur at F 120 ft"]
}

test "a season's report shows progress, earnings, and what limited each train" {
  var firm = sawmill_company()
  spring = firm.play_season()
  expect season(firm, spring).join("\n") == """
    == Spring of year 1 ==
      Engine  Cargo     Trains  Wagons  Hours  Earned  Limit  Set by the
      1 Tank  supplies       1      10      4             28  level quay
      1 Tank  supplies      12      60     90              7  3% grade from B 0 ft to C 30 ft
    The crew finished 7 pieces of track. Nothing more is planned.
    The line has reached the Sawmill! Its freight starts next season.
    Freight earned £0. Track cost £140 and bills £150, which leaves £2,070.
    """
  summer = firm.play_season()
  expect season(firm, summer)
    .has("  1 Tank  Sawmill       3      16     33    £144      7  3% grade from B 0 ft to C 30 ft")
}

test "freight that no engine could carry is reported" {
  var firm = sawmill_company()
  _ = firm.play_season()
  _ = firm.sell(1)
  outcome = firm.play_season()
  expect town_news(firm, outcome) == ["Turned away at the Sawmill: 16 wagons, worth £144."]
}
