import ./fixtures { finish_pieces, planned_line }

test "the map shows surveyed ground and towns, and numbers the other slopes" {
  lines = draw(Cliff(1), Line())
  expect lines.has(
    " 450          ?4                   ?5       [Q]         ?6           Quarry N 460"
  )
  expect lines.has(
    "   0  . [H] .  .  .  .  .                                            Harbour B 0"
  )
}

test "the map shows each piece's grade and heading, and whether it's finished" {
  var line = planned_line([:lengths(3, 1), :spur(2), :lengths(2, 3), :spur(1)])
  finish_pieces(edit line, 2)
  lines = draw(Cliff(1), line)
  expect lines.has("  50  . [--<3-<3- .  .  .")
  expect lines.any(text => text.starts_with("   0  . [H]=1>=1>-1>-----]"))
}
