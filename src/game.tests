import ./fixtures {
  busy_summer, checked_forecast, company_after, last_reply, play, quarry, sawmill, whole_line,
}

// Planning

test "planning shows what it does to trains" {
  expect last_reply("lay 2 2; spur 1").ends_with("to there: Tank 4, Mogul 3, Mallet 1.")
}

test "planning counts the track that's already there" {
  expect last_reply("lay 2 2; spur 1; lay 1 1").ends_with("to there: Tank 4, Mogul 3, Mallet 1.")
}

test "`spur` plans as many columns as it's told to" {
  columns = each(1..=4)
  expect last_reply("lay 1 1; spur {columns}").starts_with("  {5 * columns}-place spur at C 10 ft")
}

// The script starts from a plan that ends at T 1080 ft, heading west, with every slope surveyed.
fn last_reply_near_the_top(script: Str) -> Text {
  surveys = List.filled_by(cliff.slope_count, i => "survey {i + 1}").join("; ")
  last_reply("{surveys}; lay 18 6; spur 1; {script}")
}

test "`to` meets the plateau in the column that's asked for, even by a climb of under 1%" {
  expect last_reply_near_the_top("lay 2 4; to K 1200").contains("The plan ends at K 1200 ft")
}

test "`undo` drops as many pieces as it's told to" {
  count = each(1..=4)
  var firm = company_after("lay 5 1; undo {count}")
  expect firm.line.pieces.size == 5 - count
}

test "`undo all` drops the whole plan, apart from a piece that the crew has begun" {
  expect last_reply("lay 3 2; undo all")
    == "Nothing is planned. The line ends at B 0 ft, heading east."
  expect last_reply("{busy_summer}; undo all") == """
    The plan ends at O 210 ft, heading east. It needs £0 and 9 wagons of supplies.
    The crew has begun that piece, so it stays.
    """
}

// The shed

test "`sell` sells the engine with that number" {
  (script, left) = each(
    ("sell 1", [Engine.mogul, :mallet]),
    ("sell 2", [Engine.tank, :mallet]),
    ("sell 3", [Engine.tank, :mogul]),
  )

  var firm = company_after("buy mogul; buy mallet; {script}")
  expect firm.shed.map(assignment => assignment.engine) == left
  _ = play(edit firm, "sell 1")
  expect firm.shed.map(assignment => assignment.engine) == left[1..]
}

test "the supply share is set for every engine, or for one" {
  var firm = company_after("buy tank; buy tank; supply 80; supply 10 2")
  expect firm.shed.map(assignment => assignment.supply_share) == [80, 10, 80]
}

// Playing seasons

test "a forecast changes nothing, and comes true" {
  expect checked_forecast(sawmill).lines[0] == "If you played this season now:"
}

test "`next` plays as many seasons as it's told to" {
  count = each(1..=5)
  expect last_reply("sell 1; lay 1 1; next {count}").contains("(season {count + 1} of 24)")
}

test "a run of seasons stops when the plan is built" {
  expect last_reply("lay 2 2; next 9").contains("(season 2 of 24)")
}

test "a run of seasons stops before a contract opens that could be taken over the plan" {
  var firm = company_after("{sawmill}; buy mogul; next; {quarry}; next 9")
  expect (firm.seasons_played, firm.cash) == (2, 204)
}

test "a run of seasons stops for an engine that isn't owned, but not for a load that none can take" {
  var firm = company_after("{sawmill}; {quarry}; sell 1; next 9")
  expect firm.season_number() == 3

  // Contract 2 is still open, 3 is too long for the spur, and the plan is short of the others'
  // towns.
  _ = play(edit firm, "next 9")
  expect firm.season_number() == 12
}

// Refusals

test "a command that's refused partway plans nothing" {
  var firm = Company(1)
  expect play(edit firm, "lay 9 2").lines == ["That crosses slope 2. Type `survey 2` first."]
  expect firm.line.pieces.is_empty()
}

test "track that can't be laid is refused with just its reason" {
  (script, reason) = each(
    ("spur 1", "A spur has to follow a length of track."),
    ("to B 10", "That isn't ahead of the line. It takes a spur to turn back."),
    ("to D 15", "The line never goes down, and it climbs in steps of 10 ft."),
    ("to D 130", "That would be steeper than 6%. Gain height with a switchback."),
    ("lay 1 1; spur 1; lay 1 0", "The line has to climb as it leaves a spur."),
  )

  expect last_reply(script) == reason
}

test "no track can be added to a plan that reaches the plateau" {
  expect last_reply("{whole_line}; {each("lay 1 0", "spur 1")}")
    == "The line would run on past the plateau."
}

test "a command that overshoots the plateau is told by how much" {
  expect last_reply_near_the_top(each("to K 1530", "lay 9 5"))
    == "That would overshoot the plateau by 330 ft. Heights have to match."
}

test "a command that runs off the face doesn't ask for surveys first" {
  expect last_reply("lay 19 0").starts_with("That runs off the cliff face.")
}

expect last_reply("to plateau") == "Choose where to meet the plateau, as in `to K 1200`."

test "a survey, a share or a purchase that can't be had is refused with its reason" {
  var firm = Company(1)
  expect play(edit firm, "survey 1").lines == ["That slope has been surveyed already."]
  expect play(edit firm, "supply 50 2").lines
    == ["You have no engine with that number. Type `engines` to see them."]
  expect play(edit firm, "buy mallet; buy mallet").lines.last()
    == "You bought a Mallet, and have £400."
  expect play(edit firm, "buy tank").lines == ["The shed holds only 3 engines. Sell one first."]
  expect play(edit firm, "sell 1").lines.last() == "You sold a Tank, and have £500."
  expect play(edit firm, "buy mallet").lines == ["That costs £800, which is more than you have."]
}

test "a count of 0 is told how to type the command, and changes nothing" {
  var firm = company_after("lay 2 1")
  expect play(edit firm, "next 0").lines == ["Type `next [COUNT]` to play one season, or several."]
  expect play(edit firm, "undo 0").lines
    == ["Type `undo [COUNT or all]` to drop pieces from the end of the plan."]
  expect (firm.season_number(), firm.line.planned().size) == (1, 2)
}

test "any other form of `fill` is told how to type it, and changes nothing" {
  var firm = company_after(each("fill on", "fill off"))
  before = copy firm
  expect play(edit firm, each("fill", "fill 50", "fill on 1", "fill off 1")).lines == [
    "Type `fill on, fill off` to choose whether supply trains fill up for the pieces that follow.",
  ]
  expect (firm.is_filling, firm.cash) == (before.is_filling, before.cash)
}

// Any commands at all

test "no run of commands crashes the game, or disturbs finished track" (orders: List<Command>) {
  var firm = company_after("{sawmill}; survey 3; lay 6 2; next")
  for order in orders {
    if not firm.is_trading() { break }
    finished = copy firm.line.finished()
    {
      _ = obey(edit firm, order)
      _ = warnings.after(order, firm)
    } catch _ {}

    expect firm.line.finished().first_items(finished.size) == finished
  }
}
