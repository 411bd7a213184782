import ./fixtures { company_after, gentle_line, last_reply, last_season, play, sawmill, whole_line }
import ./game
import ./model

test "the welcome, `help` and `rules` cover contracts" {
  expect game.opening(Company(1)).any(line => line.contains("Type `contracts`"))
  expect last_reply("help").contains(each("\n  contracts ", "\n  accept NUMBER "))
  expect last_reply("rules").contains("\nCONTRACTS. ")
}

test "`help` and `rules` cover filling" {
  expect last_reply("help").contains("\n  fill on, fill off ")
  expect last_reply("rules").contains("\nFILLING. ")
}

test "the opening that the welcome suggests joins the sawmill on every cliff" (number: Int) {
  var firm = Company(number)
  _ = play(edit firm, sawmill)
  seasons = if model.next_season(firm).finished_count == firm.line.pieces.size { 1 } else { 2 }
  expect play(edit firm, "next 2").lines.any(line => line.contains("reached the Sawmill"))
  expect firm.seasons_played == seasons
}

test "on a rare cliff, the way to the sawmill needs more supplies than one spring can haul" {
  var firm = Company(-10160347177)
  expect play(edit firm, "{sawmill}; next").lines
    .has("The crew finished 7 pieces of track. The next is waiting for 3 wagons of supplies.")
  expect play(edit firm, "next").lines.any(line => line.contains("reached the Sawmill"))
}

test "a concession that ends short of the plateau is lost" {
  expect last_reply("{sawmill}{"; next".repeat(24)}")
    .ends_with("the line never reached the plateau. You lose.")
}

test "the score of a game that's won is its cash" {
  var firm = company_after(whole_line)

  // The runs of seasons stop as contracts 2, 4, 6 and 10 open.
  expect play(edit firm, "next 9; next 7; next 3; buy mogul; next 15; next 14; next 6").lines
    .has("The concession has ended with the line open. You win, with £{firm.cash.with_commas()}.")
}

test "a modest win gets a ham, and one that leaves less than the capital doesn't" {
  (waste, score, reputation) = each(
    (0, "£3,006", "The investors are satisfied, and send a ham."),
    (3, "£1,806", "The investors have their railway, but not their money back."),
  )

  expect last_reply("{last_season}; supply 100{"; buy mallet; sell 3".repeat(waste)}; next")
    .ends_with("You win, with {score}.\n{reputation}")
}

test "a win with contracts gets an engine named, or a statue" {
  (last_accepted, score, reputation) = each(
    (3, "£13,634", "The investors are delighted, and name an engine after you."),
    (4, "£17,830", "The investors put up your statue on the plateau."),
  )

  var script = ""
  for season_number in 1..=24 {
    for number in 1..=last_accepted {
      if season_number == 2 * number - 1 { script += "; accept {number}" }
    }

    script += "; {gentle_line(season_number)}; next"
  }

  expect last_reply(script).ends_with("You win, with {score}.\n{reputation}")
}
