// Contracts, as the player meets them.
import ./company { Company }
import ./fixtures {
  company_after, compare_with_model, gentle_line, last_reply, play, quarry, sawmill, table_rows,
}
import ./model
import ./season_report
import ./traffic { Percent }

// The state that `contracts` gives for each of the first few.
fn listed_states(edit firm: Company, count: Size) -> List<Text> {
  rows = table_rows(play(edit firm, "contracts"), "State")
  expect rows.size == 11
  rows[..count].map(row => row.words().list()[6..].join(" "))
}

test "a contract that isn't accepted lapses after its last season, and costs nothing" {
  var firm = company_after("next; next; next")
  expect listed_states(edit firm, 3) == ["open", "open", "coming"]
  _ = play(edit firm, "next")
  expect listed_states(edit firm, 3) == ["lapsed", "open", "open"]
  expect not play(edit firm, "contracts").lines.any(line => line.contains("contract 1'"))
  expect firm.cash == 2000 - 4 * 150
}

test "accepting pays a quarter of the fee at once" {
  var firm = Company(1)
  expect play(edit firm, "{sawmill}; buy mallet; buy mogul; accept 1").lines == [
    "You accepted contract 1: 4 trains of 12 wagons to the Sawmill, by season 4.",
    "It pays £150 now, and you have £910.",
  ]
  expect firm.books.contracts == 150
}

test "only an open contract can be accepted, and a refusal changes nothing" {
  unknown = "There's no contract with that number. Type `contracts` to see them."
  (script, number, reason) = each(
    ("", 2, "Contract 2 doesn't open until season 3."),
    ("next", 2, "Contract 2 doesn't open until season 3."),
    ("", 0, unknown),
    ("", 12, unknown),
    ("", Int.min_value(), unknown),
    ("accept 1", 1, "Contract 1 has been accepted already."),
    ("next; next; next; next", 1, "Contract 1 lapsed after season 4."),
  )

  var firm = company_after(script)
  before = (play(edit firm, "report"), play(edit firm, "contracts"))
  expect play(edit firm, "accept {number}").lines == [reason]
  expect (play(edit firm, "report"), play(edit firm, "contracts")) == before
}

// The rows for contracts in the last reply's table of trains, as far as their hours.
fn contract_trains(script: Str) -> List<Text> {
  var firm = Company(1)
  table_rows(play(edit firm, script), "Set by the")
    .filter(row => row.contains("contract"))
    .map(row => row.words().list()[..7].join(" "))
}

test "contract trains start the season after their town is joined, and the last brings the fee" {
  var firm = Company(1)
  spring = play(edit firm, "{sawmill}; buy mallet; buy mogul; accept 1; next")
  expect table_rows(spring, "Set by the").all(row => row.contains("supplies"))
  expect firm.cash == 480
  expect listed_states(edit firm, 1) == ["accepted, 0 of 4 trains run"]

  expect table_rows(play(edit firm, "next"), "Set by the") == [
    "2 Mallet Sawmill 1 16 11 £144 18 3% grade from B 0 ft to C 30 ft",
    "3 Mogul contract 1 4 48 44 12 3% grade from B 0 ft to C 30 ft",
  ]
  expect firm.cash == 784
  expect listed_states(edit firm, 1) == ["fulfilled"]
  expect table_rows(play(edit firm, "report"), "£2,000")[..2] == ["Freight £144", "Contracts £600"]

  expect play(edit firm, "accept 1").lines == ["Contract 1 has been accepted already."]
  _ = play(edit firm, "next; next; next")
  expect firm.cash == 784 + 3 * (144 - 290)
}

test "of engines with equal pull, the first in the shed runs a contract's trains" {
  expect contract_trains("{sawmill}; buy mogul; buy mogul; accept 1; next; next")
    == ["2 Mogul contract 1 4 48 44"]
}

test "the lowest contract runs first, and trains add up across seasons" {
  var firm = company_after("{sawmill}; buy mogul; next; {quarry}; next; next; accept 2; accept 1")
  expect firm.cash == 438

  winter = play(edit firm, "next")
  expect table_rows(winter, "Set by the").filter(row => row.starts_with("2 Mogul")) == [
    "2 Mogul contract 1 4 48 44 12 3% grade from B 0 ft to C 30 ft",
    "2 Mogul contract 2 3 27 66 9 4% grade from I 150 ft to K 230 ft",
  ]
  expect winter.lines.has("Freight earned £339. Track cost £0 and bills £200, which leaves £1,027.")
  expect listed_states(edit firm, 2) == ["fulfilled", "accepted, 3 of 4 trains run"]

  expect table_rows(play(edit firm, "next"), "Set by the")
    .has("2 Mogul contract 2 1 9 22 9 4% grade from I 150 ft to K 230 ft")
  expect firm.cash == 1779
}

test "a contract that's still short after its last season forfeits half its fee, once" {
  var firm = company_after("{sawmill}; accept 1")
  for cash in [1820, 1814, 1808, 1502, 1496] {
    expect not table_rows(play(edit firm, "next"), "Set by the")
      .any(row => row.contains("contract"))
    expect firm.cash == cash
  }

  expect listed_states(edit firm, 1) == ["failed"]
  books = table_rows(play(edit firm, "report"), "£2,000")
  expect books.has("Contracts £150") and books.has("Forfeits -£300")
  expect play(edit firm, "accept 1").lines == ["Contract 1 has been accepted already."]
}

test "a contract that has failed runs no more trains" {
  expect contract_trains("{sawmill}; accept 1; next; next; next; next; buy mogul; next").is_empty()
}

test "in a contract's last season, the crew keeps its forfeit back until it's fulfilled" {
  (share, trains, spent, cash): (Int, List<Text>, Int, Str) = each(
    (50, ["2 Mogul contract 1 4 48 44"], 440, "£1,092"),
    (70, ["2 Mogul contract 1 3 36 33"], 440, "£342"),
    (100, [], 600, "£101"),
  )

  script = "{sawmill}; buy mogul; next; next; next; accept 1; {quarry}; supply {share}; forecast"
  expect contract_trains(script) == trains
  expect last_reply(script).ends_with("Track cost £{spent} and bills £200, which leaves {cash}.")
}

test "the crew may spend a contract's balance and its forfeit, once it's fulfilled" {
  var firm = company_after("{sawmill}; next; next; next; buy mallet; buy mogul; accept 1; {quarry}")
  expect firm.cash - firm.bills() == 198
  outcome = firm.play_season()
  expect outcome.spent > 198 - 300 + outcome.earned + 450
}

// The model keeps its own record of the contracts in hand, from the start of the game.
data CheckedGame { firm: Company = Company(1), orders: List<model.Order> = [] }

fn CheckedGame.accept(edit self, number: Int) {
  order = model.new_order(number, @firm.season_number()) else panic("the contract is open")
  cash_before = @firm.cash
  _ = @firm.accept(number)
  expect 4 * (@firm.cash - cash_before) == order.fee
  @orders.push(order)
}

fn CheckedGame.play_season(edit self) {
  expected = model.next_season(@firm, @orders)
  outcome = @firm.play_season()
  compare_with_model(expected, @firm, outcome)
  expect season_report.describe(@firm, outcome).filter(line => line.starts_with("Contract"))
    == expected.news
  @orders = expected.orders
}

// How many seasons after it opens a contract is accepted. At 4 it has lapsed.
type Delay = Int where 0 <= it <= 4

fn CheckedGame.play_gentle_season(edit self, delays: [Delay; 11]) {
  season_number = @firm.season_number()
  for i, delay in delays {
    if delay < 4 and season_number == 2 * i + 1 + delay { @accept(i + 1) }
  }

  _ = play(edit @firm, gentle_line(season_number))
  @play_season()
}

test "a gentle line with long spurs fulfils all the contracts, but for the two with most trains" {
  var checked = CheckedGame {}
  while checked.firm.is_trading() {
    checked.play_gentle_season([0, 0, 0, 0, 0, 4, 0, 0, 0, 4, 0])
  }

  expect checked.firm.contracts_that_are(:fulfilled)
    == Contract.all.filter(contract => contract.trains < 20)
  expect (checked.firm.books.contracts, checked.firm.books.forfeits) == (19_400, 0)
}

type ShedChange = replace_first(Engine) | supply(Percent) | fill(Bool) | nothing

test "whenever contracts are accepted, a whole game has the model's trains, cash and news" (
  delays: [Delay; 11],
  changes: [ShedChange; 24],
) {
  var checked = CheckedGame {}
  while checked.firm.is_trading() {
    _ = play(edit checked.firm, match changes[checked.firm.seasons_played] {
      :replace_first(engine) if checked.firm.cash > 2000 => "sell 1; buy {engine.name}"
      :supply(share) => "supply {share}"
      :fill(is_on) => if is_on { "fill on" } else { "fill off" }
      :replace_first(_) | :nothing => ""
    })

    checked.play_gentle_season(delays)
  }
}

test "a forfeit in season 24 loses a game that would have been won" {
  var checked = CheckedGame {}
  for _ in 0..23 {
    checked.play_gentle_season([0, 0, 0, 0, 0, 4, 4, 4, 4, 4, 4])
  }

  _ = play(edit checked.firm, "sell 1; sell 1; sell 1")
  while checked.firm.cash > 1000 { _ = play(edit checked.firm, "buy mallet; sell 1") }

  (command, ending) = each(("", company.Ending.completed), ("accept 11", company.Ending.bankrupt))
  expect play(edit checked.firm, "{command}; next").is_last
  expect checked.firm.ending() == ending
}
