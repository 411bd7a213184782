// Every warning: which commands give it, in what order, and in what words.
import ./commands { Command }
import ./company { Company }
import ./contract_report
import ./contracts { Contract }
import ./format { pounds }
import ./track

// The warnings that end the reply to a command, once it has been obeyed.
pub fn after(command: Command, firm: Company) -> List<Text> {
  match command {
    :plan => missed_towns(firm)
    :extend(_) | :undo(_) | :undo_all => missed_towns(firm) + coming_losses(firm)
    :accept(number) => unsuitable_shed(firm, number) + coming_losses(firm)
    :survey(_) | :buy(_) | :sell(_) | :supply(_, _) | :fill(_) => coming_losses(firm)
    :next(_) | :forecast => []  // These ask for theirs as they play, by the next two functions.
    :map | :engines | :contracts | :report | :rules | :help | :quit => []
  }
}

// `next` asks after each season, and stops at a warning.
pub fn between_seasons(firm: Company) -> List<Text> { coming_losses(firm) }

// `forecast` warns only of the concession, since its report already shows any forfeit or debt.
// `trial` is the company as the season would leave it.
pub fn after_forecast(trial: Company) -> List<Text> {
  if lost_concession(trial) is some(warning) { [warning] } else { [] }
}

// Warns if no engine in the shed could take the contract's load over the plan.
fn unsuitable_shed(firm: Company, number: Int) -> List<Text> {
  contract = contracts.numbered(number) else panic("the contract has been accepted")
  reason = contract_report.obstacle(firm, contract) else return []
  ["Warning: no engine in the shed could take the load, since {reason}."]
}

// Warns of each town that the plan would lose for good, for as long as `undo` could save it.
fn missed_towns(firm: Company) -> List<Text> {
  line = firm.line
  begun = line.pieces[..line.begun_count()]
  var warnings = List<Text>()
  for platform in firm.face.platforms {
    if track.can_join(begun, firm.face, platform)
        and not track.can_join(line.pieces, firm.face, platform) {
      warnings.push(
        "Warning: the plan misses the {platform.town.title}, at {platform.spot.label()}, for good."
      )
    }
  }

  warnings
}

// Tries out the coming season on a copy of the company, and warns of each loss that it brings.
fn coming_losses(firm: Company) -> List<Text> {
  var trial = copy firm, warnings = List<Text>()
  for contract in trial.play_season().in_hand {
    if trial.state_of(contract) is :failed { warnings.push(forfeit(contract)) }
  }

  if lost_concession(trial) is some(warning) { warnings.push(warning) }
  if trial.ending() == :bankrupt {
    warnings.push("Warning: as things stand, the money will run out this season.")
  }

  warnings
}

fn forfeit(contract: Contract) -> Text {
  "Warning: as things stand, contract {contract.number()} will fail this season,"
    + " and forfeit {pounds(contract.forfeit())}."
}

fn lost_concession(trial: Company) -> Text? {
  if not trial.has_lost_concession() { return none }
  "Warning: as things stand, the concession will end this season, with the line short of the plateau."
}
