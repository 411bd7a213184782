import ./fixtures { checked_forecast, last_reply, play, quarry, sawmill, table_rows }
import ./game

test "every cliff offers the same eleven contracts" (number: Int) {
  var firm = Company(number)
  expect table_rows(play(edit firm, "contracts"), "State") == [
    "1 1–4 Sawmill 4 12 £600 open",
    "2 3–6 Quarry 4 9 £800 coming",
    "3 5–8 Quarry 6 12 £1,600 coming",
    "4 7–10 Mine 8 6 £800 coming",
    "5 9–12 Mine 6 9 £1,600 coming",
    "6 11–14 Plateau 20 4 £1,600 coming",
    "7 13–16 Plateau 10 9 £2,400 coming",
    "8 15–18 Mine 10 12 £2,800 coming",
    "9 17–20 Plateau 12 14 £4,000 coming",
    "10 19–22 Plateau 30 6 £2,800 coming",
    "11 21–24 Plateau 10 16 £4,800 coming",
  ]
}

test "`contracts` says which engines could take each load over the plan, or why none could" {
  var firm = Company(1)
  expect play(edit firm, "{sawmill}; buy mogul; next; {quarry}; contracts").lines[12..16] == [
    "A Mogul or a Mallet could take contract 1, at 11 hours a trip.",
    "A Mogul or a Mallet could take contract 2, at 22 hours a trip.",
    "None could take contract 3: the Mallet takes 11, set by the 15-place spur at P 380 ft.",
    "The plan doesn't reach contract 4's town, the Mine.",
  ]
}

test "of the kinds that take equally many, `contracts` names the cheapest" {
  // A Mogul takes 6 up the grade, and a Mallet takes 6 on the spur.
  expect last_reply("survey 2; lay 1 6; lay 7 1; spur 2; to sawmill; contracts")
    .contains("contract 1: the Mogul takes 6, set by the 6% grade from B 0 ft to C 60 ft.")
}

test "track beyond a contract's town doesn't limit its load" {
  expect last_reply("{sawmill}; spur 1; contracts")
    .contains("A Mogul or a Mallet could take contract 1, at 11 hours a trip.")
}

expect any_of([:mallet]) == "A Mallet"
expect any_of(Engine.all) == "A Tank, a Mogul or a Mallet"

fn invitations(script: Str) -> List<Text> {
  var firm = Company(1)
  play(edit firm, script).lines.filter(line => line.contains("can be accepted"))
}

test "the status names just the contracts that can be accepted now" {
  first =
    "Contract 1 can be accepted now: 4 trains of 12 wagons to the Sawmill, by season 4, for £600."
  second =
    "Contract 2 can be accepted now: 4 trains of 9 wagons to the Quarry, by season 6, for £800."
  expect game.opening(Company(1)).has(first)
  expect invitations("report") == [first]
  expect invitations("accept 1; report").is_empty()
  expect invitations("next; next") == [first, second]
  expect invitations("next; next; next; next; accept 3; report") == [second]
}

// What the coming season's report says of the contracts in hand.
fn coming_news(script: Str) -> List<Text> {
  checked_forecast(script).lines.filter(line => line.starts_with("Contract"))
}

test "each contract in hand gets one line, until it's over" {
  script = "{sawmill}; buy mogul; next; {quarry}; next; next; accept 2; accept 1"
  expect coming_news(script) == [
    "Contract 1 is fulfilled, and pays £450.",
    "Contract 2 has run 3 of 4 trains, and is due by season 6. The hours ran out.",
  ]
  expect coming_news("{script}; next") == ["Contract 2 is fulfilled, and pays £600."]
  expect coming_news("{script}; next; next").is_empty()
}

test "a town that's joined during a season wasn't open for its contract" {
  expect coming_news("{sawmill}; {each("", "buy mogul")}; accept 1")
    == ["Contract 1 has run 0 of 4 trains, and is due by season 4. The Sawmill wasn't open."]
}

test "a contract that fails is given the first reason that applies" {
  (first, last, reason) = each(
    ("", "", "The Sawmill wasn't open."),
    (sawmill, "", "No engine in the shed could take the load."),
    (sawmill, "sell 1", "No engine in the shed could take the load."),
    (sawmill, "buy mogul", "The hours ran out."),
  )

  script = "{first}; accept 1; next; next; next; {last}; {sawmill}; {quarry}; supply 100"
  expect coming_news(script) == ["Contract 1 has failed, and forfeits £300. {reason}"]
  expect coming_news("{script}; next").is_empty()
}
