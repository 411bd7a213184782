import ./fixtures { finish_pieces, line_of_shapes, planned_line }

test "the map shows surveyed ground and towns, and numbers the other slopes" {
  lines = draw(Cliff(1), Line())
  expect lines.has(
    " 450          ?4                   ?5       [Q]         ?6           Quarry N 460"
  )
  expect lines.has(
    "   0  . [H] .  .  .  .  .                                            Harbour B 0"
  )
}

test "the map shows each piece's grade and heading, and whether it's finished" {
  var line = planned_line([:lengths(3, 1), :spur(2), :lengths(2, 3), :spur(1)])
  finish_pieces(edit line, 2)
  lines = draw(Cliff(1), line)
  expect lines.has("  50  . [--<3-<3- .  .  .")
  expect lines.any(text => text.starts_with("   0  . [H]=1>=1>-1>-----]"))
}

test "a slope's number stands beside a town that's in the middle of it" {
  var face = Cliff(33)
  expect draw(face, Line())
    .has(" 450          ?4                ?5 [Q]                  ?6           Quarry K 460")

  face.survey(5)
  expect not draw(face, Line()).any(text => text.contains("?5"))
}

test "two towns can each move a slope's number" {
  expect draw(Cliff(837), Line()).join("\n").contains(each("?5 [Q]", "?8 [M]"))
}

// Reads the map back, and returns the row and the column of each cell that holds the mark.
fn cells_with(mark: Str, lines: [Text]) -> List<(Int, Int)> {
  var found = List<(Int, Int)>()
  for row in 0..=24 {
    text = lines[25 - row].pad_end(68)
    for column in 0..21 {
      if text[5 + 3 * column..8 + 3 * column].trim() == mark { found.push((row, column)) }
    }
  }

  found
}

fn check_marks(face: Cliff, line: Line) {
  lines = draw(face, line)
  towns = face.platforms.map(platform => (platform.spot.height / 50, platform.spot.column))
  for i, mark in ["[S]", "[Q]", "[M]"] { expect cells_with(mark, lines) == [towns[i]] }

  for slope in 1..=12 {
    numbers = cells_with("?{slope}", lines)
    expect numbers.size == if face.is_surveyed(slope) { 0 } else { 1 }
    for (row, column) in numbers {
      expect row / 6 * 3 + column / 7 + 1 == slope

      middle = (row / 6 * 6 + 3, column / 7 * 7 + 3)
      expect (row, column) == middle or towns.has(middle)
    }
  }
}

test "the opening map shows each town in its place, and each unsurveyed slope's number once" {
  for number in 1..=300 { check_marks(Cliff(number), Line()) }
}

test "nothing hides a number or a town, whatever is surveyed and laid" (
  number: Int,
  slopes: List<cliff.Slope>,
  shapes: List<track.Shape>,
) {
  var face = Cliff(number)
  for slope in slopes { face.survey(slope) }
  check_marks(face, line_of_shapes(face, shapes))
}
