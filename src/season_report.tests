import ./fixtures {
  busy_summer, company_after, last_reply, last_season, plan_to_plateau, play, sawmill, whole_line,
}
import ./model

test "a season's report shows progress, earnings, and what limited each train" {
  var firm = company_after(sawmill)
  spring = firm.play_season()
  expect describe(firm, spring).join("\n") == """
    == Spring of year 1 ==
      Engine  Cargo     Trains  Wagons  Hours  Earned  Limit  Set by the
      1 Tank  supplies       1      10      4             28  level quay
      1 Tank  supplies      12      60     94              7  3% grade from B 0 ft to C 30 ft
    The crew finished 7 pieces of track. Nothing more is planned.
    The line has reached the Sawmill! Its freight starts next season.
    Freight earned £0. Track cost £140 and bills £150, which leaves £1,670.
    """
  summer = firm.play_season()
  expect describe(firm, summer)
    .has("  1 Tank  Sawmill       3      16     33    £144      7  3% grade from B 0 ft to C 30 ft")
}

test "with an empty shed, no trains run and the bills are just the overheads" {
  var firm = Company(1)
  expect play(edit firm, "sell 1").lines
    == ["Your shed is empty.", "You sold a Tank, and have £2,100."]
  expect play(edit firm, "next").lines[1..4] == [
    "  No trains ran.",
    "The crew finished 0 pieces of track. Nothing more is planned.",
    "Freight earned £0. Track cost £0 and bills £120, which leaves £1,980.",
  ]
}

test "planned track doesn't count as progress" {
  reply = last_reply("{sawmill}; sell 1; next")
  expect reply.contains("finished 0 pieces of track. The next is waiting for 10 wagons")

  (progress, _) = reply.cut_text("\nContract 1 can be accepted now")
  expect progress.ends_with("The railhead is at B 0 ft, with 1200 ft to climb.")
  expect not progress.contains("Sawmill")
}

test "a report says when the crew is waiting for money" {
  waste = "buy mallet; sell 2; ".repeat(3)
  expect last_reply("lay 1 0; next; {waste}survey 2; to M 0; next")
    .contains("finished 9 pieces of track. The next is waiting for £160.")
}

test "freight that no engine could carry is reported" {
  var firm = company_after(sawmill)
  _ = firm.play_season()
  _ = firm.sell(1)
  outcome = firm.play_season()
  expect town_news(firm, outcome) == ["Turned away at the Sawmill: 16 wagons, worth £144."]
}

test "a report counts the freight that supplies crowded out" {
  expect last_reply(busy_summer).contains("Turned away at the Sawmill: 9 wagons, worth £81.")
}

test "reaching the plateau in season 24 promises no freight" {
  expect last_reply("{last_season}; supply 100; {each("forecast", "next")}")
    .contains("\nThe line has reached the Plateau!\n")
}

test "reaching a town as the money runs out promises no freight" {
  // On this cliff, the last piece to the sawmill is paid for a season before it's finished.
  var firm = Company(-10160347177)
  _ = play(edit firm, "{sawmill}; next; buy mallet; buy mogul")
  expect play(edit firm, each("forecast", "next")).lines.has("The line has reached the Sawmill!")
}

// Forecasts a season and plays it. Returns whether it reached a town.
fn check_promises(edit firm: Company) -> Bool {
  lines = play(edit firm, "forecast").lines + play(edit firm, "next").lines
  arrivals = lines.filter(line => line.starts_with("The line has reached"))
  promises = lines.filter(line => line.contains("next season"))
  expect if firm.is_trading() { promises == arrivals } else { promises.is_empty() }
  not arrivals.is_empty()
}

test "freight from the upper towns is promised in season 23, but not in season 24" {
  var firm = Company(1)
  (town, target) = each((Town.quarry, "quarry"), (Town.mine, "mine"), (Town.plateau, "Q 1200"))

  // The line waits one piece short of the town. With no sawmill, the money wouldn't last.
  _ = play(edit firm, "{whole_line}; fill on; supply 70")
  while model.distance_to(town, firm.line.pieces, firm.face) is not none { firm.unplan(1) }
  arrival = each(23, 24)
  while firm.season_number() < arrival { _ = firm.play_season() }

  _ = play(edit firm, "to {target}; buy mallet; supply 100")
  expect check_promises(edit firm)
}

test "whenever the money runs out, no report promises another season" {
  var ruined_on_arrival = 0
  for number in 1..=40 {
    // Work begins in the winter, when it often stops partway through the piece to the sawmill.
    var firm = Company(number)
    _ = play(edit firm, "next; next; next")
    plan_to_plateau(edit firm, 3, 2)
    while firm.is_trading() {
      var spendthrift = copy firm
      while spendthrift.cash >= 500 { _ = play(edit spendthrift, "buy tank; sell 2") }
      _ = play(edit spendthrift, "buy tank; buy tank")
      if check_promises(edit spendthrift) and spendthrift.cash < 0 { ruined_on_arrival += 1 }
      _ = check_promises(edit firm)
    }
  }

  expect ruined_on_arrival > 0
}
