test "slopes are numbered from the bottom left" {
  expect harbour.slope() == 1
  expect Spot { column: 6, height: 290 }.slope() == 1
  expect Spot { column: 7, height: 290 }.slope() == 2
  expect Spot { column: 6, height: 300 }.slope() == 4
  expect Spot { column: 20, height: 1190 }.slope() == 12
  expect Spot { column: 0, height: 1200 }.slope() is none
}

test "a survey shows its own slope and no other" (number: Int, slope: Slope) {
  var cliff = Cliff(number)
  cliff.survey(slope)
  for row in 0..row_count {
    for column in 0..column_count {
      spot = Spot { column, height: row * row_height }
      expect (cliff.ground_at(spot) is not none) == (spot.slope() == 1 or spot.slope() == slope)
    }
  }
}

test "each town stands on a meadow, above the one before it" (number: Int) {
  var cliff = Cliff(number), below = 0
  for slope in 1..=slope_count { cliff.survey(slope) }
  for platform in cliff.platforms {
    expect cliff.ground_at(platform.spot) == :meadow
    expect below < platform.spot.height < plateau_height
    below = platform.spot.height
  }
}
