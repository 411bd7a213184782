import ./fixtures { finish_pieces, planned_line }

test "the map shows surveyed ground and towns, and numbers the other slopes" {
  lines = draw(Cliff(1), Line())
  expect lines.has(
    " 450          ?4                   ?5       [Q]         ?6           Quarry N 460"
  )
  expect lines.has(
    "   0  . [H] .  .  .  .  .                                            Harbour B 0"
  )
}

test "the map shows each piece's grade and heading, and whether it's finished" {
  var line = planned_line([:lengths(3, 1), :spur(2), :lengths(2, 3), :spur(1)])
  finish_pieces(edit line, 2)
  lines = draw(Cliff(1), line)
  expect lines.has("  50  . [--<3-<3- .  .  .")
  expect lines.any(text => text.starts_with("   0  . [H]=1>=1>-1>-----]"))
}

test "a slope's number stands beside a town that's in the middle of it" {
  var face = Cliff(33)
  expect draw(face, Line())
    .has(" 450          ?4                ?5 [Q]                  ?6           Quarry K 460")

  face.survey(5)
  expect not draw(face, Line()).any(text => text.contains("?5"))
}

test "two towns can each move a slope's number" {
  expect draw(Cliff(837), Line()).join("\n").contains(each("?5 [Q]", "?8 [M]"))
}
