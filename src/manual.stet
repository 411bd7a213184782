// What the game tells the player at its start, at its end, and when asked for help.
import ./cliff { Ground, Town, plateau_height }
import ./commands { Verb }
import ./company { Company, Ending, capital, concession_seasons }
import ./format { pounds, tabulate }
import ./track

pub fn welcome() -> List<Text> {
  [
    "RAILWAY UP THE CLIFF",
    "The investors have put up {pounds(capital)} for a line from the harbour to the plateau, {plateau_height} ft up.",
    "Get there before it runs out, and earn all you can in {concession_seasons} seasons. Track is never rebuilt.",
    "Contracts pay well for loads that can't be split. Type `contracts` to see them before you build.",
    "Type `rules` or `help`, or begin with `survey 2`, `to sawmill` and `next`.",
  ]
}

pub fn help() -> List<Text> {
  tabulate(Verb.all.map(verb => ["{verb.usage}", "{verb.purpose}"]), "LL")
}

pub fn rules() -> List<Text> {
  var grounds: List<List<Text>> = [["Ground", "Needs", "Price", "Wagons of supplies"]]
  for ground in Ground.all {
    grounds.push([ground.name, ground.work, pounds(ground.price), "{ground.supplies}"])
  }

  var towns: List<List<Text>> = [["Town", "Wagons a season", "Each pays"]]
  for town in Town.all { towns.push([town.title, "{town.demand}", pounds(town.rate)]) }

  text = """
    TRACK. A length crosses one column, and climbs {track.feet_per_percent} ft for each 1% of grade. To turn back,
    lay a spur: a level dead end, with {track.places_per_column} places in each column. Its second column costs double,
    its third triple, and so on. A survey costs {pounds(company.survey_price)}.
    {tabulate(grounds, "LLRR").join("\n")}

    TRAINS. A train has to fit the shortest spur on its way, engine and all, and get up the steepest
    grade. One bad stretch limits every train that passes it, for good. But a gentle line is a long
    one, and each trip on it takes more hours.

    SUPPLIES. The crew builds your plan in order, as trains bring each piece's supplies up the
    finished track. Each season, supplies take their share of an engine's hours, then contract
    trains run, then the best freight is carried, and any hours that are left go to supplies.

    FILLING. A supply train brings only what one piece needs, until you type `fill on`. Then a train
    that completes a piece also brings all it can for those that follow. Each is paid for with its
    first supplies, and can't be dropped after that. It counts as one train to the last of them, so
    all of its wagons have to get past the pieces before. It stops short of a piece that it hasn't
    the hours to reach, or that the crew can't yet afford. `fill off` goes back to one piece a train.

    FREIGHT. A town is joined only by track that reaches its column at exactly its height. The
    plateau can be joined in any column. Freight that isn't carried in its season is lost.
    {tabulate(towns, "LRR").join("\n")}

    CONTRACTS. A contract is for trains of an exact length, which are extra to a town's freight and
    earn no fares. Accept it while it's open, for a quarter of the fee. There's no cancelling. Its
    last train brings the rest. If it's still short after its last season, you keep the advance but
    forfeit half the fee, which the crew keeps back that season. Its trains start the season after
    the town is joined, and the lowest number runs first. Each goes to the engine with least pull
    that can take the whole load and has the hours.

    MONEY. Each season costs {pounds(company.overheads)}, and the engines' upkeep. You lose if you can't pay, or
    haven't reached the plateau after {concession_seasons} seasons. Otherwise your score is your cash.
    """
  text.lines().map(line => "{line}")
}

table reputation(times_capital: Int) -> Str {
  0     => "The investors have their railway, but not their money back."
  1..=4 => "The investors are satisfied, and send a ham."
  5..=7 => "The investors are delighted, and name an engine after you."
  else  => "The investors put up your statue on the plateau."
}

pub fn verdict(firm: Company, ending: Ending) -> List<Text> {
  match ending {
    :bankrupt => ["The money has run out, and the receivers take the railway. You lose."]
    :unfinished => ["The concession has ended, and the line never reached the plateau. You lose."]
    :completed => [
      "The concession has ended with the line open. You win, with {pounds(firm.cash)}.",
      reputation(firm.cash / capital),
    ]
  }
}
