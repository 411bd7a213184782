// All that's said of contracts: their list, the invitation to each, its acceptance, and how it
// fares.
import ./company { Company, Outcome }
import ./contracts { Contract, Prospect }
import ./format { pounds, tabulate }
import ./limit_report { best_limit }
import ./train { Engine }

fn row(firm: Company, contract: Contract) -> List<Text> {
  state: Text = match firm.state_of(contract) {
    :coming => "coming"
    :open => "open"
    :in_hand => "accepted, {firm.orders.trains_run(contract)} of {contract.trains} trains run"
    :fulfilled => "fulfilled"
    :failed => "failed"
    :lapsed => "lapsed"
  }

  [
    "{contract.number()}",
    "{contract.opens}–{contract.due}",
    contract.town.title,
    "{contract.trains}",
    "{contract.wagons}",
    pounds(contract.fee),
    state,
  ]
}

fn any_of(engines: [Engine]) -> Text {
  var titles = engines.map(engine => engine.title)
  last = titles.pop() else panic("there's an engine to name")
  if titles.is_empty() { "A {last}" } else { "A {titles.join(", a ")} or a {last}" }
}

// Says which kinds of engine could take the contract's load over the plan, or why none could.
fn outlook(firm: Company, contract: Contract) -> Text {
  number = contract.number()
  Prospect { route, able } = contract.prospect(firm.face, firm.line.pieces, Engine.all)
    else return "The plan doesn't reach contract {number}'s town, the {contract.town.title}."
  if able.is_empty() {
    return "None could take contract {number}: {best_limit(Engine.all, route)}."
  }

  "{any_of(able)} could take contract {number}, at {train.round_trip_hours(route)} hours a trip."
}

pub fn list(firm: Company) -> List<Text> {
  var rows: List<List<Text>> = [
    ["Contract", "Seasons", "Town", "Trains", "Wagons in each", "Fee", "State"],
  ]

  var outlooks = List<Text>()
  for contract in Contract.all {
    rows.push(row(firm, contract))
    if not firm.state_of(contract).is_over() { outlooks.push(outlook(firm, contract)) }
  }

  tabulate(rows, "RRLRRRL") + outlooks
}

fn terms(contract: Contract) -> Text {
  "{contract.trains} trains of {contract.wagons} wagons to the {contract.town.title},"
    + " by season {contract.due}"
}

pub fn invitation(contract: Contract) -> Text {
  "Contract {contract.number()} can be accepted now: {terms(contract)}, for {pounds(contract.fee)}."
}

pub fn acceptance(firm: Company, contract: Contract) -> List<Text> {
  [
    "You accepted contract {contract.number()}: {terms(contract)}.",
    "It pays {pounds(contract.advance())} now, and you have {pounds(firm.cash)}.",
  ]
}

// Why no engine in the shed could take the contract's load over the plan, if none could.
pub fn obstacle(firm: Company, contract: Contract) -> Text? {
  engines = firm.engines()
  Prospect { route, able } = contract.prospect(firm.face, firm.line.pieces, engines)
    else return "the plan doesn't reach the {contract.town.title}"
  if not able.is_empty() { return none }
  if engines.is_empty() { "the shed is empty" } else { best_limit(engines, route) }
}

fn why_no_more_trains(firm: Company, outcome: Outcome, contract: Contract) -> Text {
  open_track = firm.line.pieces[..outcome.finished_before]
  prospect = contract.prospect(firm.face, open_track, firm.engines())
    else return "The {contract.town.title} wasn't open."
  if prospect.able.is_empty() {
    "No engine in the shed could take the load."
  } else {
    "The hours ran out."
  }
}

// Says how a contract that was in hand fared.
pub fn news(firm: Company, outcome: Outcome, contract: Contract) -> Text {
  number = contract.number()
  match firm.state_of(contract) {
    :fulfilled => "Contract {number} is fulfilled, and pays {pounds(contract.balance())}."
    :failed => "Contract {number} has failed, and forfeits {pounds(contract.forfeit())}."
      + " {why_no_more_trains(firm, outcome, contract)}"
    :in_hand =>
      "Contract {number} has run {firm.orders.trains_run(contract)} of {contract.trains} trains,"
        + " and is due by season {contract.due}. {why_no_more_trains(firm, outcome, contract)}"
    :coming | :open | :lapsed => panic("a contract in hand has been accepted")
  }
}
