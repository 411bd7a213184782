// Contracts, as the player meets them.
import ./company { Company }
import ./fixtures { last_reply, play, table_rows }

const sawmill = "survey 2; to sawmill"
const quarry = "survey 3; survey 5; survey 6; to P 380; spur 3; to quarry"

// The state that `contracts` gives for each of the first few.
fn listed_states(edit firm: Company, count: Size) -> List<Text> {
  rows = table_rows(play(edit firm, "contracts"), "State")
  expect rows.size == 11
  rows[..count].map(row => row.words().list()[6..].join(" "))
}

test "every cliff offers the same eleven contracts" (number: Int) {
  var firm = Company(number)
  expect table_rows(play(edit firm, "contracts"), "State") == [
    "1 1–4 Sawmill 4 12 £600 open",
    "2 3–6 Quarry 4 9 £800 coming",
    "3 5–8 Quarry 6 12 £1,600 coming",
    "4 7–10 Mine 8 6 £800 coming",
    "5 9–12 Mine 6 9 £1,600 coming",
    "6 11–14 Plateau 20 4 £1,600 coming",
    "7 13–16 Plateau 10 9 £2,400 coming",
    "8 15–18 Mine 10 12 £2,800 coming",
    "9 17–20 Plateau 12 14 £4,000 coming",
    "10 19–22 Plateau 30 6 £2,800 coming",
    "11 21–24 Plateau 10 16 £4,800 coming",
  ]
}

test "`contracts` says which engines could take each load over the plan, or why none could" {
  var firm = Company(1)
  expect play(edit firm, "{sawmill}; buy mogul; next; {quarry}; contracts").lines[12..16] == [
    "A Mogul or a Mallet could take contract 1, at 11 hours a trip.",
    "A Mogul or a Mallet could take contract 2, at 22 hours a trip.",
    "None could take contract 3: the Mallet takes 11, set by the 15-place spur at P 380 ft.",
    "The plan doesn't reach contract 4's town, the Mine.",
  ]
}

test "of the kinds that take equally many, `contracts` names the cheapest" {
  // A Mogul takes 6 up the grade, and a Mallet takes 6 on the spur.
  expect last_reply("survey 2; lay 1 6; lay 7 1; spur 2; to sawmill; contracts")
    .contains("contract 1: the Mogul takes 6, set by the 6% grade from B 0 ft to C 60 ft.")
}

test "track beyond a contract's town doesn't limit its load" {
  expect last_reply("{sawmill}; spur 1; contracts")
    .contains("A Mogul or a Mallet could take contract 1, at 11 hours a trip.")
}

test "a contract that isn't accepted lapses after its last season, and costs nothing" {
  var firm = Company(1)
  _ = play(edit firm, "next; next; next")
  expect listed_states(edit firm, 3) == ["open", "open", "coming"]
  _ = play(edit firm, "next")
  expect listed_states(edit firm, 3) == ["lapsed", "open", "open"]
  expect not play(edit firm, "contracts").lines.any(line => line.contains("contract 1'"))
  expect firm.cash == 2000 - 4 * 150
}

test "accepting pays a quarter of the fee at once" {
  var firm = Company(1)
  expect play(edit firm, "{sawmill}; buy mallet; buy mogul; accept 1").lines == [
    "You accepted contract 1: 4 trains of 12 wagons to the Sawmill, by season 4.",
    "It pays £150 now, and you have £910.",
  ]
  expect firm.books.contracts == 150
}

test "a contract that the shed couldn't take over the plan is accepted with a warning" {
  (script, cash, reason) = each(
    ("to sawmill", "£2,110", "the Tank takes 7, set by the 3% grade from B 0 ft to C 30 ft"),
    ("to sawmill; sell 1", "£2,210", "the shed is empty"),
    ("buy mogul", "£1,710", "the plan doesn't reach the Sawmill"),
  )

  expect last_reply("survey 2; {script}; accept 1").lines()[1..] == [
    "It pays £150 now, and you have {cash}.",
    "Warning: no engine in the shed could take the load, since {reason}.",
  ]
}

test "only an open contract can be accepted, and a refusal changes nothing" {
  unknown = "There's no contract with that number. Type `contracts` to see them."
  (script, number, reason) = each(
    ("", 2, "Contract 2 doesn't open until season 3."),
    ("next", 2, "Contract 2 doesn't open until season 3."),
    ("", 0, unknown),
    ("", 12, unknown),
    ("", Int.min_value(), unknown),
    ("accept 1", 1, "Contract 1 has been accepted already."),
    ("next; next; next; next", 1, "Contract 1 lapsed after season 4."),
  )

  var firm = Company(1)
  _ = play(edit firm, script)
  before = (play(edit firm, "report"), play(edit firm, "contracts"))
  expect play(edit firm, "accept {number}").lines == [reason]
  expect (play(edit firm, "report"), play(edit firm, "contracts")) == before
}

// The rows for contracts in the last reply's table of trains, as far as their hours.
fn contract_trains(script: Str) -> List<Text> {
  var firm = Company(1)
  table_rows(play(edit firm, script), "Set by the")
    .filter(row => row.contains("contract"))
    .map(row => row.words().list()[..7].join(" "))
}

test "contract trains start the season after their town is joined, and the last brings the fee" {
  var firm = Company(1)
  spring = play(edit firm, "{sawmill}; buy mallet; buy mogul; accept 1; next")
  expect table_rows(spring, "Set by the").all(row => row.contains("supplies"))
  expect firm.cash == 480
  expect listed_states(edit firm, 1) == ["accepted, 0 of 4 trains run"]

  expect table_rows(play(edit firm, "next"), "Set by the") == [
    "2 Mallet Sawmill 1 16 11 £144 18 3% grade from B 0 ft to C 30 ft",
    "3 Mogul contract 1 4 48 44 12 3% grade from B 0 ft to C 30 ft",
  ]
  expect firm.cash == 784
  expect listed_states(edit firm, 1) == ["fulfilled"]
  expect table_rows(play(edit firm, "report"), "£2,000")[..2] == ["Freight £144", "Contracts £600"]

  expect play(edit firm, "accept 1").lines == ["Contract 1 has been accepted already."]
  _ = play(edit firm, "next; next; next")
  expect firm.cash == 784 + 3 * (144 - 290)
}

test "of engines with equal pull, the first in the shed runs a contract's trains" {
  expect contract_trains("{sawmill}; buy mogul; buy mogul; accept 1; next; next")
    == ["2 Mogul contract 1 4 48 44"]
}

test "the lowest contract runs first, and trains add up across seasons" {
  var firm = Company(1)
  _ = play(edit firm, "{sawmill}; buy mogul; next; {quarry}; next; next; accept 2; accept 1")
  expect firm.cash == 438

  winter = play(edit firm, "next")
  expect table_rows(winter, "Set by the").filter(row => row.starts_with("2 Mogul")) == [
    "2 Mogul contract 1 4 48 44 12 3% grade from B 0 ft to C 30 ft",
    "2 Mogul contract 2 3 27 66 9 4% grade from I 150 ft to K 230 ft",
  ]
  expect winter.lines.has("Freight earned £339. Track cost £0 and bills £200, which leaves £1,027.")
  expect listed_states(edit firm, 2) == ["fulfilled", "accepted, 3 of 4 trains run"]

  expect table_rows(play(edit firm, "next"), "Set by the")
    .has("2 Mogul contract 2 1 9 22 9 4% grade from I 150 ft to K 230 ft")
  expect firm.cash == 1779
}
