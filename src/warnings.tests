import ./commands { Verb }
import ./fixtures { company_after, last_reply, last_season, late_start, play, quarry, sawmill }
import ./model

const overspent = "buy mallet; buy mallet; survey 2; survey 3"

// In the first of these, only a Mogul could save contract 1. In the second, it's due this season.
const tank_only = "{sawmill}; accept 1; {quarry.replace("spur 3", "spur 1")}"
const contract_due = "{sawmill}; buy mogul; next; next; next; accept 1; {quarry}"

const sawmill_warning = "Warning: the plan misses the Sawmill, at I 150 ft, for good."

const contract_warning =
  "Warning: as things stand, contract 1 will fail this season, and forfeit £300."

const concession_warning = "Warning: as things stand, the concession will end this season, with the line short of the plateau."
const ruin_warning = "Warning: as things stand, the money will run out this season."

fn warnings_after(edit firm: Company, script: Str) -> List<Text> {
  play(edit firm, script).lines.filter(line => line.starts_with("Warning"))
}

// A load that the shed couldn't take

test "a contract that the shed couldn't take over the plan is accepted with a warning" {
  (script, cash, reason) = each(
    ("to sawmill", "£2,110", "the Tank takes 7, set by the 3% grade from B 0 ft to C 30 ft"),
    ("to sawmill; sell 1", "£2,210", "the shed is empty"),
    ("buy mogul", "£1,710", "the plan doesn't reach the Sawmill"),
  )

  expect last_reply("survey 2; {script}; accept 1").lines()[1..] == [
    "It pays £150 now, and you have {cash}.",
    "Warning: no engine in the shed could take the load, since {reason}.",
  ]
}

// Missed towns

test "planning warns of a town that it misses" {
  expect last_reply("lay 4 4").ends_with("the plan misses the Sawmill, at I 150 ft, for good.")
  expect not last_reply("{sawmill}; lay 1 3").contains("Warning")
}

test "a plan that loses a town without climbing above it brings a warning" {
  // These pass under the sawmill, cross it with a spur, and turn away just below it.
  plan = each("to J 150", "lay 5 3; spur 3", "to H 140; spur 1")
  expect last_reply("survey 2; {plan}").contains("Warning")
}

test "a town that undoing the plan can't save brings no warning" {
  expect not last_reply("survey 2; to J 150; next; lay 1 1").contains("Warning")
}

test "a town that the railhead has already passed brings no warning" {
  expect last_reply("lay 4 4; plan").contains("Warning")
  expect not last_reply("lay 4 4; next; plan").contains("Warning")
}

test "`undo` warns of a town for as long as the plan misses it" {
  var firm = Company(1)
  expect play(edit firm, "lay 4 6; undo").lines == [
    "The plan ends at E 180 ft, heading east. It needs £60 and 30 wagons of supplies.",
    sawmill_warning,
  ]
  expect play(edit firm, "undo").lines
    == ["The plan ends at D 120 ft, heading east. It needs £40 and 20 wagons of supplies."]
  expect play(edit firm, "{sawmill}; next").lines.any(line => line.contains("reached the Sawmill"))
  expect firm.cash == 1670
}

// The warnings for the towns that the plan would lose and the work that's begun hasn't yet, by a
// search of all the track that could follow.
fn towns_at_stake(firm: Company) -> List<Text> {
  begun = firm.line.pieces[..firm.line.begun_count()]
  firm.face.platforms
    .filter(platform => {
      not model.can_ever_join(platform, firm.line.pieces, firm.face)
        and model.can_ever_join(platform, begun, firm.face)
    })
    .map(
      lost => "Warning: the plan misses the {lost.town.title}, at {lost.spot.label()}, for good."
    )
}

fn check_missed_towns(edit firm: Company) {
  expect warnings_after(edit firm, "plan") == towns_at_stake(firm)
}

test "every way of nearing a town is warned of just when it would lose the town" {
  var firm = Company(1)
  approach = each("to G 130", "to G 150", "to J 120; spur 1", "to K 130; spur 1")
  _ = play(edit firm, "survey 2; {approach}; lay {each(1..=3)} {each(0..=2)}")
  if each(false, true) { _ = play(edit firm, "spur 1") }
  check_missed_towns(edit firm)

  _ = play(edit firm, "next; lay 1 1")
  check_missed_towns(edit firm)
}

test "on any cliff, the warnings are of just the towns that can still be saved" (
  number: Int,
  steps: List<track.Shape?>,
) {
  var firm = Company(number)
  for slope in 2..=9 { firm.survey(slope) }
  for step in steps {
    _ = play(edit firm, match step {
      some(:length(grade)) => "lay 1 {grade}"
      some(:spur(columns)) => "spur {columns}"
      none => "next"
    })

    if not firm.is_trading() { break }
    check_missed_towns(edit firm)
  }
}

// Forfeits

test "a run of seasons stops before a forfeit, in time to buy the engine that avoids it" {
  var firm = Company(1)
  expect warnings_after(edit firm, "{tank_only}; next 4") == [contract_warning]
  expect (firm.seasons_played, firm.cash) == (3, 988)

  var unheeding = copy firm
  _ = play(edit unheeding, "next")
  expect (unheeding.books.forfeits, unheeding.cash) == (300, 642)

  expect warnings_after(edit firm, "buy mogul").is_empty()
  expect play(edit firm, "next").lines.has("Contract 1 is fulfilled, and pays £450.")
  expect firm.cash == 922
}

test "a contract that's sure to fail at once is accepted with a warning" {
  expect last_reply("next; next; next; {sawmill}; buy mogul; accept 1").lines()[1..]
    == ["It pays £150 now, and you have £1,260.", contract_warning]
}

test "the warning about a contract comes and goes with the hours that supplies take" {
  var firm = Company(1)
  expect warnings_after(edit firm, contract_due).is_empty()
  expect warnings_after(edit firm, "supply 70") == [contract_warning]
  expect warnings_after(edit firm, "undo all").is_empty()
}

// The concession

test "a run of seasons stops before the concession is lost, and one more loses it" {
  var firm = Company(1)
  expect warnings_after(edit firm, "{late_start}; next 24").is_empty()
  expect firm.season_number() == 19
  expect warnings_after(edit firm, "next 24") == [concession_warning]
  expect (firm.season_number(), firm.cash) == (24, 2874)
  expect play(edit firm, each("next", "next 24")).is_last
  expect firm.ending() == :unfinished and firm.cash == 3091
}

test "`forecast` ends with the warning about the concession" {
  expect last_reply("{last_season}; forecast").ends_with("leaves £3,091.\n{concession_warning}")
}

test "a last season that would reach the plateau brings no warning" {
  var firm = Company(1)
  expect warnings_after(edit firm, "{last_season}; supply 100").is_empty()
  expect warnings_after(edit firm, "forecast").is_empty()
  expect play(edit firm, "next").is_last
  expect firm.ending() == :completed and firm.cash == 3006
}

// Money

test "a run of seasons stops before the money runs out, and one more ends the game" {
  var firm = Company(1)
  reply = play(edit firm, "buy mallet; sell 1; sell 1; lay 1 1; next 20")
  expect reply.lines.has(ruin_warning)
  expect not reply.is_last
  expect play(edit firm, "next").is_last and firm.ending() == :bankrupt
}

test "a purchase that would leave the bills unpaid brings a warning" {
  expect not last_reply("buy mallet; buy mallet; survey 2").contains(ruin_warning)
  expect last_reply(overspent).contains(ruin_warning)
}

test "every form of `undo` warns that the money will run out, even with nothing to drop" {
  var firm = Company(1)
  for typed in ["{overspent}; lay 2 1", "undo", "undo all", "undo 2"] {
    expect play(edit firm, typed).lines.last() == ruin_warning
  }

  expect play(edit firm, "next").is_last and firm.cash == -10
}

test "`fill` brings the warning if the money is about to run out" {
  typed = each("fill on", "fill off")
  expect last_reply("{overspent}; {typed}") == "{last_reply(typed)}\n{ruin_warning}"
}

test "the warning about money counts a piece that filling began sooner" {
  // In the winter, only a filled train gets as far as the £160 cutting.
  script = "lay 1 3; next; next; next; survey 2; survey 3; lay 12 1{"; buy mallet; sell 2".repeat(2)}; survey 4"
  expect last_reply("{script}; fill on; next").contains(ruin_warning)
  expect not last_reply("{script}; next").contains(ruin_warning)
}

test "a forfeit can ruin the company, and the warning about money counts it" {
  var firm = Company(1)
  expect play(edit firm, "accept 1; next; next; next; buy mallet; buy mogul").lines
    .has(ruin_warning)
  expect firm.cash == 500

  reply = play(edit firm, "lay 1 1; next")
  expect reply.lines.has("Freight earned £0. Track cost £0 and bills £290, which leaves -£90.")
  expect reply.is_last and firm.ending() == :bankrupt
}

test "accepting a contract whose forfeit would ruin the company brings the warning about money" {
  script = "next; next; next; buy mallet; buy mogul"
  expect not last_reply(script).contains(ruin_warning)
  expect last_reply("{script}; accept 1").ends_with(ruin_warning)
}

test "the warning about money counts a balance that the season will bring" {
  var firm = Company(1)
  surveys = "survey 3; survey 4; survey 5; survey 6; survey 7"
  _ = play(edit firm, "{sawmill}; buy mallet; sell 2; buy mallet; buy mogul; next; accept 1")
  expect not play(edit firm, surveys).lines.has(ruin_warning)
  expect firm.cash + 144 < firm.bills()
}

// Several warnings at once

test "the warning about a contract comes before the one about money" {
  expect last_reply("accept 1; next; next; next; buy mallet; buy mogul")
    .ends_with("{contract_warning}\n{ruin_warning}")
}

test "accepting a hopeless contract in season 24 brings four warnings, in order" {
  var firm = company_after("{sawmill}{"; next".repeat(23)}; buy mallet; buy mallet")
  expect play(edit firm, "accept 11").lines[1..] == [
    "It pays £1,200 now, and you have £1,938.",
    "Warning: no engine in the shed could take the load, since the plan doesn't reach the Plateau.",
    "Warning: as things stand, contract 11 will fail this season, and forfeit £2,400.",
    concession_warning,
    ruin_warning,
  ]
  expect warnings_after(edit firm, "forecast") == [concession_warning]
  expect play(edit firm, "next").lines.last()
    == "The money has run out, and the receivers take the railway. You lose."
  expect firm.cash == -558
}

test "each contract is warned of as it comes due, along with every other loss" {
  var firm = Company(1)
  number = each(1..=11)
  _ = play(edit firm, "{sawmill}{"; next".repeat(2 * number)}; survey 3; survey 5; survey 6")
  for typed in ["accept {number}", "next 24", "buy tank", "buy tank", "lay 7 6"] {
    check_reply(edit firm, typed)
  }

  // The quarry is missed, and the last contract comes with the concession and ruin too.
  warnings = warnings_after(edit firm, "undo")
  expect warnings[1].contains("contract {number} will fail")
  expect (warnings.size == 4) == (number == 11)
}

// Every command, against what would really be lost

// What may follow each verb, with commas between the choices. A new verb has to be listed here, and
// so has its warnings checked.
table arguments(verb: Verb) -> Str {
  :survey                                => "3,4,9"
  :lay                                   => "1 1,4 6"
  :to                                    => "sawmill,quarry,P 380,Q 1200"
  :spur                                  => "1,3"
  :undo                                  => ",2,all"
  :buy                                   => "tank,mogul,mallet"
  :sell                                  => "1,2"
  :supply                                => "0,100,70 2"
  :fill                                  => "on,off"
  :accept                                => "1,2,3,10,11"
  :next                                  => ",2,24"
  :map or :plan or :engines or :forecast => ""
  :contracts or :report                  => ""
  :rules or :help or :quit               => ""
}

fn sample_commands() -> List<Text> {
  Verb.all.flat_map(verb => arguments(verb).split(',').map(words => "{verb.name} {words}"))
}

// Games in which something is about to be lost, or soon could be.
const close_calls: List<Text> = [
  "lay 4 6",
  "{overspent}; lay 2 1",
  "{sawmill}; next; survey 3; lay 11 1; supply 95; next; buy mallet; survey 4; survey 5; survey 6",
  tank_only,
  contract_due,
  "{contract_due}; accept 2; next",
  "next; next; next; buy mallet; buy mogul; lay 4 6",
  "{late_start}; next 24",
  "{last_season}{"; buy mallet; sell 3".repeat(5)}",
  "{last_season}; supply 100",
  "{sawmill}{"; next".repeat(22)}; buy mallet; buy mallet",
  "{sawmill}{"; next".repeat(22)}; buy mallet; buy mogul; survey 3; survey 4",
]

// The warnings for what's really lost by typing `next`.
fn lost_by_next(take firm: Company) -> List<Text> {
  var warnings = List<Text>()
  for line in play(edit firm, "next").lines {
    if line.words().list() is ["Contract", number, "has", "failed,", "and", "forfeits", sum, ..] {
      warnings.push(
        "Warning: as things stand, contract {number} will fail this season, and forfeit {sum}"
      )
    }
  }

  is_short = model.distance_to(:plateau, firm.line.finished(), firm.face) is none
  if firm.seasons_played == 24 and is_short { warnings.push(concession_warning) }
  if firm.cash < 0 { warnings.push(ruin_warning) }
  warnings
}

fn is_same_game(a: Company, b: Company) -> Bool {
  (a.face, a.shed, a.is_filling, a.orders) == (b.face, b.shed, b.is_filling, b.orders)
    and (a.cash, a.books, a.seasons_played) == (b.cash, b.books, b.seasons_played)
    and a.line.pieces == b.line.pieces
    and a.line.finished_count == b.line.finished_count
    and a.line.supplies_on_site == b.line.supplies_on_site
}

// A run of seasons can bring a loss only in its first, and leaves the game just as those seasons
// would with nobody looking ahead.
fn check_run(take firm: Company, after: Company) {
  _ = firm.play_season()
  while firm.seasons_played < after.seasons_played {
    expect lost_by_next(firm).is_empty()
    _ = firm.play_season()
  }

  expect is_same_game(firm, after)
}

// Which warnings are due goes by what the command changed, and not by which command it was.
fn check_reply(edit firm: Company, typed: Str) {
  before = copy firm
  reply = play(edit firm, typed)
  if firm.seasons_played > before.seasons_played { check_run(before, firm) }

  var due = List<Text>()
  if firm.is_trading() { due = towns_at_stake(firm) + lost_by_next(firm) }

  // Each warning is true, and they come once each, in order.
  given = reply.lines.filter(line => line.starts_with("Warning") and not line.contains("no engine"))
  expect given == due.filter(warning => given.has(warning))

  if firm.line.pieces != before.line.pieces { expect given == due }
  if typed.starts_with("forecast") {
    expect (reply.lines.last() == concession_warning) == due.has(concession_warning)
  }

  if not is_same_game(firm, before) {
    for warning in due {
      expect given.has(warning) or not warning.contains("as things stand")
    }
  }
}

test "at a close call, each command warns of just what would be lost" {
  var start = company_after(each(close_calls))
  for typed in sample_commands() {
    var firm = copy start
    check_reply(edit firm, typed)
  }
}

test "whatever is typed after a close call, each reply warns of just what would be lost" (
  start: u8,
  picks: List<u8>,
) {
  var firm = company_after(close_calls[start % close_calls.size])
  samples = sample_commands()
  for pick in picks {
    if not firm.is_trading() { break }
    check_reply(edit firm, samples[pick % samples.size])
  }
}
