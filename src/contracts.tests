// Contracts, as the player meets them.
import ./company { Company }
import ./fixtures { last_reply, play, table_rows }

const sawmill = "survey 2; to sawmill"
const quarry = "survey 3; survey 5; survey 6; to P 380; spur 3; to quarry"

// The state that `contracts` gives for each of the first few.
fn listed_states(edit firm: Company, count: Size) -> List<Text> {
  rows = table_rows(play(edit firm, "contracts"), "State")
  expect rows.size == 11
  rows[..count].map(row => row.words().list()[6..].join(" "))
}

test "every cliff offers the same eleven contracts" (number: Int) {
  var firm = Company(number)
  expect table_rows(play(edit firm, "contracts"), "State") == [
    "1 1–4 Sawmill 4 12 £600 open",
    "2 3–6 Quarry 4 9 £800 coming",
    "3 5–8 Quarry 6 12 £1,600 coming",
    "4 7–10 Mine 8 6 £800 coming",
    "5 9–12 Mine 6 9 £1,600 coming",
    "6 11–14 Plateau 20 4 £1,600 coming",
    "7 13–16 Plateau 10 9 £2,400 coming",
    "8 15–18 Mine 10 12 £2,800 coming",
    "9 17–20 Plateau 12 14 £4,000 coming",
    "10 19–22 Plateau 30 6 £2,800 coming",
    "11 21–24 Plateau 10 16 £4,800 coming",
  ]
}

test "`contracts` says which engines could take each load over the plan, or why none could" {
  var firm = Company(1)
  expect play(edit firm, "{sawmill}; buy mogul; next; {quarry}; contracts").lines[12..16] == [
    "A Mogul or a Mallet could take contract 1, at 11 hours a trip.",
    "A Mogul or a Mallet could take contract 2, at 22 hours a trip.",
    "None could take contract 3: the Mallet takes 11, set by the 15-place spur at P 380 ft.",
    "The plan doesn't reach contract 4's town, the Mine.",
  ]
}

test "of the kinds that take equally many, `contracts` names the cheapest" {
  // A Mogul takes 6 up the grade, and a Mallet takes 6 on the spur.
  expect last_reply("survey 2; lay 1 6; lay 7 1; spur 2; to sawmill; contracts")
    .contains("contract 1: the Mogul takes 6, set by the 6% grade from B 0 ft to C 60 ft.")
}

test "track beyond a contract's town doesn't limit its load" {
  expect last_reply("{sawmill}; spur 1; contracts")
    .contains("A Mogul or a Mallet could take contract 1, at 11 hours a trip.")
}

test "a contract that isn't accepted lapses after its last season, and costs nothing" {
  var firm = Company(1)
  _ = play(edit firm, "next; next; next")
  expect listed_states(edit firm, 3) == ["open", "open", "coming"]
  _ = play(edit firm, "next")
  expect listed_states(edit firm, 3) == ["lapsed", "open", "open"]
  expect not play(edit firm, "contracts").lines.any(line => line.contains("contract 1'"))
  expect firm.cash == 2000 - 4 * 150
}
