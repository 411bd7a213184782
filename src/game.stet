// Carries out the player's commands, and words the replies.
import ./cliff
import ./commands { Command, Count, Mistake }
import ./company { Company }
import ./contract_report
import ./contracts { Contract }
import ./drawing
import ./format { pounds }
import ./limit_report
import ./manual
import ./plan_report
import ./season_report
import ./shed_report
import ./status_report
import ./track { Extension }
import ./train { Engine }
import ./warnings

pub data Reply { lines: List<Text>, is_last: Bool = false }

fn explain_track(refusal: track.Refusal) -> Text {
  match refusal {
    :already_at_plateau => "The line would run on past the plateau."
    :off_the_face =>
      "That runs off the cliff face. Lengths go in columns B to T, and spurs in A to U."
    :above_plateau(excess) =>
      "That would overshoot the plateau by {excess} ft. Heights have to match."
    :unsurveyed(slope) => "That crosses slope {slope}. Type `survey {slope}` first."
    :level_after_spur => "The line has to climb as it leaves a spur."
    :spur_without_length => "A spur has to follow a length of track."
    :not_ahead => "That isn't ahead of the line. It takes a spur to turn back."
    :not_climbable =>
      "The line never goes down, and it climbs in steps of {track.feet_per_percent} ft."
    :too_steep => "That would be steeper than {track.max_grade}%. Gain height with a switchback."
    :plateau_without_column =>
      "Choose where to meet the plateau, as in `to K {cliff.plateau_height}`."
  }
}

fn explain_company(refusal: company.Refusal) -> Text {
  match refusal {
    :too_dear(price) => "That costs {pounds(price)}, which is more than you have."
    :already_surveyed => "That slope has been surveyed already."
    :shed_full => "The shed holds only {company.shed_size} engines. Sell one first."
    :no_such_engine => "You have no engine with that number. Type `engines` to see them."
    :no_such_contract => "There's no contract with that number. Type `contracts` to see them."
    :not_open_yet(contract) =>
      "Contract {contract.number()} doesn't open until season {contract.opens}."
    :already_accepted(contract) => "Contract {contract.number()} has been accepted already."
    :lapsed(contract) => "Contract {contract.number()} lapsed after season {contract.due}."
  }
}

fn explain_mistake(mistake: Mistake) -> Text {
  match mistake {
    :unknown => "That isn't a command. Type `help` to see them."
    :misused(verb) => "Type `{verb.usage}` to {verb.purpose}."
  }
}

fn extend(edit firm: Company, extension: Extension) -> List<Text> {
  size_before = firm.line.pieces.size
  firm.extend(extension)
  longest = Engine.all.map(engine => "{engine.title} {engine.limit_on(firm.line.pieces).wagons}")
  plan_report.stretches(firm.line.pieces[size_before..])
    + [plan_report.summary(firm.line), "Wagons in a train to there: {longest.join(", ")}."]
}

fn undo(edit firm: Company, count: Size) -> List<Text> {
  planned_before = firm.line.planned().size
  firm.unplan(count)
  var lines: List<Text> = [plan_report.summary(firm.line)]
  if count >= planned_before and not firm.line.planned().is_empty() {
    lines.push("The crew has begun that piece, so it stays.")
  }

  lines
}

fn forecast(take trial: Company) -> List<Text> {
  outcome = trial.play_season()
  ["If you played this season now:"]
    + season_report.describe(trial, outcome)
    + warnings.after_forecast(trial)
}

// Whether a contract opens this season, whose load some kind of engine could take over the plan.
fn has_new_opportunity(firm: Company) -> Bool {
  Contract.all.any(contract => {
    contract.opens == firm.season_number()
      and contract.prospect(firm.face, firm.line.pieces, Engine.all) is some(prospect)
      and not prospect.able.is_empty()
  })
}

// Stops early if the player has something to decide.
fn play_seasons(edit firm: Company, count: Count) -> List<Text> {
  var lines = List<Text>()
  for _ in 0..count {
    outcome = firm.play_season()
    lines += season_report.describe(firm, outcome) + [""]
    if firm.ending() is some(ending) {
      return lines + status_report.books(firm) + manual.verdict(firm, ending)
    }

    losses = warnings.between_seasons(firm)
    lines += losses
    if not losses.is_empty() { break }
    if firm.line.planned().is_empty() and not firm.has_reached_plateau() { break }
    if has_new_opportunity(firm) { break }
  }

  lines + status_report.summary(firm)
}

// Returns the reply, apart from the warnings that `respond` adds.
fn obey(edit firm: Company, command: Command) -> List<Text> {
  claim track.keeps_work(old firm.line, firm.line)

  // A command that's refused changes nothing.
  claim if fails { identical(firm, old firm) }

  // Only `next` passes time, hauls supplies or finishes track.
  claim if command is not :next(_) {
    firm.seasons_played == old firm.seasons_played and firm.line.same_progress(old firm.line)
  }

  // Only `next` counts a contract's trains, only `accept` takes one on, and nothing cancels one.
  claim every contract: Contract {
    (command is :next(_)
        or firm.orders.trains_run(contract) == (old firm.orders).trains_run(contract))
      and if firm.orders.was_accepted(contract) != (old firm.orders).was_accepted(contract) {
        firm.orders.was_accepted(contract)
          and command is :accept(number)
          and number == contract.number()
      }
  }

  // `fill` is free and does as it's told, and no other command changes the setting.
  claim if command is :fill(is_on) {
    succeeds and firm.is_filling == is_on and firm.cash == old firm.cash
  } else {
    firm.is_filling == old firm.is_filling
  }

  match command {
    :map => drawing.draw(firm.face, firm.line)
    :survey(slope) => {
      firm.survey(slope)
      drawing.draw(firm.face, firm.line)
        + ["Slope {slope} is surveyed. You have {pounds(firm.cash)}."]
    }
    :extend(extension) => extend(edit firm, extension)
    :undo(count) => undo(edit firm, count)
    :undo_all => undo(edit firm, firm.line.planned().size)
    :plan => plan_report.stretches(firm.line.planned())
      + [plan_report.summary(firm.line)]
      + limit_report.by_town(firm.face, firm.line.pieces)
    :engines => shed_report.catalog() + shed_report.list(firm) + [shed_report.filling(firm)]
    :buy(engine) => {
      firm.buy(engine)
      shed_report.list(firm) + ["You bought a {engine.title}, and have {pounds(firm.cash)}."]
    }
    :sell(number) => {
      engine = firm.sell(number)
      shed_report.list(firm) + ["You sold a {engine.title}, and have {pounds(firm.cash)}."]
    }
    :supply(share, some(number)) => {
      firm.set_supply_share(number, share)
      shed_report.list(firm)
    }
    :supply(share, none) => {
      for number in 1..=firm.shed.size { firm.set_supply_share(number, share) }
      shed_report.list(firm)
    }
    :fill(is_on) => {
      firm.set_filling(is_on)
      [shed_report.filling(firm)]
    }
    :contracts => contract_report.list(firm)
    :accept(number) => {
      contract = firm.accept(number)
      contract_report.acceptance(firm, contract)
    }
    :forecast => forecast(firm)
    :next(count) => play_seasons(edit firm, count)
    :report => status_report.summary(firm)
      + status_report.books(firm)
      + [""]
      + limit_report.by_town(firm.face, firm.line.finished())
    :rules => manual.rules()
    :help => manual.help()
    :quit => ["You hand in your notice."]
  }
}

pub fn opening(firm: Company) -> List<Text> {
  manual.welcome() + [""] + drawing.draw(firm.face, firm.line) + [""] + status_report.summary(firm)
}

pub fn respond(edit firm: Company, typed: Str) -> Reply {
  require firm.is_trading()

  // Company's own claim covers its methods, but not a command that replaces the whole company.
  claim track.keeps_work(old firm.line, firm.line)

  {
    command = commands.parse(typed) else return Reply { lines: [] }
    var lines = obey(edit firm, command)
    lines += warnings.after(command, firm)
    Reply { lines, is_last: command is :quit or not firm.is_trading() }
  } catch e {
    reason = match e {
      Mistake(mistake) => explain_mistake(mistake)
      track.Refusal(refusal) => explain_track(refusal)
      company.Refusal(refusal) => explain_company(refusal)
    }

    Reply { lines: [reason] }
  }
}
