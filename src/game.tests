// Plays commands that are separated by semicolons, and returns the reply to the last one.
fn play(edit firm: Company, script: Str) -> Reply {
  var reply = Reply { lines: [] }
  for typed in script.split(';') { reply = respond(edit firm, typed) }
  reply
}

fn last_reply(script: Str) -> Text {
  var firm = Company(1)
  play(edit firm, script).lines.join("\n")
}

test "the opening that the welcome suggests joins the sawmill on every cliff" (number: Int) {
  var firm = Company(number)
  expect play(edit firm, "survey 2; to sawmill; next").lines
    .any(line => line.contains("reached the Sawmill"))
}

test "a command that's refused partway plans nothing" {
  var firm = Company(1)
  expect play(edit firm, "lay 9 2").lines == ["That crosses slope 2. Type `survey 2` first."]
  expect firm.line.pieces.is_empty()
}

test "planning shows what it does to trains, and warns of a town that it misses" {
  expect last_reply("lay 2 2; spur 1").ends_with("to there: Tank 4, Mogul 3, Mallet 1.")
  expect last_reply("lay 4 4").ends_with("past the Sawmill, at I 150 ft, without joining it.")
  expect not last_reply("survey 2; to sawmill; lay 1 3").contains("Warning")
}

test "a forecast changes nothing, and comes true" {
  var firm = Company(1)
  foretold = play(edit firm, "survey 2; to sawmill; forecast").lines
  expect play(edit firm, "next").lines[..foretold.size - 1] == foretold[1..]
}

test "a run of seasons stops when the plan is built" {
  expect last_reply("lay 2 2; next 9").contains("(season 2 of 24)")
}

test "a run of seasons stops before the money runs out, and one more ends the game" {
  var firm = Company(1)
  reply = play(edit firm, "buy mallet; sell 1; sell 1; lay 1 1; next 20")
  expect reply.lines.has("Warning: as things stand, the money will run out this season.")
  expect not reply.is_last
  expect play(edit firm, "next").is_last and firm.ending() == :bankrupt
}

test "the supply share is set for every engine, or for one" {
  var firm = Company(1)
  _ = play(edit firm, "buy tank; buy tank; supply 80; supply 10 2")
  expect firm.shed.map(assignment => assignment.supply_share) == [80, 10, 80]
}

test "a purchase that would leave the bills unpaid brings a warning" {
  expect not last_reply("buy mallet; buy mallet; survey 2").contains(ruin_warning)
  expect last_reply("buy mallet; buy mallet; survey 2; survey 3").contains(ruin_warning)
}

expect last_reply("to plateau") == "Choose where to meet the plateau, as in `to K 1200`."

test "no run of commands crashes the game, or disturbs finished track" (orders: List<Command>) {
  var firm = Company(1)
  _ = play(edit firm, "survey 2; survey 3; to sawmill; lay 6 2; next")
  for order in orders {
    if not firm.is_trading() { break }
    finished = copy firm.line.finished()
    _ = obey(edit firm, order) catch _ {}
    expect firm.line.finished().first_items(finished.size) == finished
  }
}

test "the plan prices each kind of ground as the rules say" {
  // At sea level, columns J, K, P and Q are scree, L and M are crag, and O is a ravine.
  expect last_reply("survey 2; survey 3; lay 18 0")
    .contains("to T 0 ft  £800  252 wagons  4 embankments, 1 trestle, 2 cuttings\n")
  expect last_reply("survey 2; to J 0; spur 3")
    .contains("spur at J 0 ft  £840  64 wagons  1 embankment, 2 cuttings\n")
}
