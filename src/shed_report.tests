import ./fixtures { last_reply }

expect catalog()[1].words().list() == ["Tank", "£200", "£30", "1", "14", "9", "7", "5", "4", "4"]
expect list(Company(1))[1] == "  1 Tank       50% of its hours       £100"

const filling_on =
  "Filling is on: a supply train also brings what it can for the pieces that follow."

const filling_off = "Filling is off: a supply train brings only what one piece needs."

test "`fill` says which setting is now in force, and so does `engines`" {
  (script, setting) = each(
    ("fill on", filling_on),
    ("fill on; fill on", filling_on),
    ("fill on; fill off", filling_off),
    ("fill off", filling_off),
  )

  expect last_reply(script) == setting
  expect last_reply("{script}; {each("next", "sell 1", "buy mogul")}; engines").ends_with(setting)
}

expect last_reply("engines").ends_with(filling_off)
