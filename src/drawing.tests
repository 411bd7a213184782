test "the map shows surveyed ground and towns, and numbers the other slopes" {
  lines = draw(Cliff(1))
  expect lines.has(
    " 450          ?4                   ?5       [Q]         ?6           Quarry N 460"
  )
  expect lines.has(
    "   0  . [H] .  .  .  .  .                                            Harbour B 0"
  )
}
