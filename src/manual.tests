import ./fixtures { gentle_line, last_reply, last_season, play }
import ./game

test "the welcome, `help` and `rules` cover contracts" {
  expect game.opening(Company(1)).any(line => line.contains("Type `contracts`"))
  expect last_reply("help").contains(each("\n  contracts ", "\n  accept NUMBER "))
  expect last_reply("rules").contains("\nCONTRACTS. ")
}

test "`help` and `rules` cover filling" {
  expect last_reply("help").contains("\n  fill on, fill off ")
  expect last_reply("rules").contains("\nFILLING. ")
}

test "a modest win gets a ham, and one that leaves less than the capital doesn't" {
  (waste, score, reputation) = each(
    (0, "£3,006", "The investors are satisfied, and send a ham."),
    (3, "£1,806", "The investors have their railway, but not their money back."),
  )

  expect last_reply("{last_season}; supply 100{"; buy mallet; sell 3".repeat(waste)}; next")
    .ends_with("You win, with {score}.\n{reputation}")
}

test "a win with contracts gets an engine named, or a statue" {
  (last_accepted, score, reputation) = each(
    (3, "£13,634", "The investors are delighted, and name an engine after you."),
    (4, "£17,830", "The investors put up your statue on the plateau."),
  )

  var script = ""
  for season_number in 1..=24 {
    for number in 1..=last_accepted {
      if season_number == 2 * number - 1 { script += "; accept {number}" }
    }

    script += "; {gentle_line(season_number)}; next"
  }

  expect last_reply(script).ends_with("You win, with {score}.\n{reputation}")
}
