// Warnings, as the player meets them.
import ./company { Company }
import ./fixtures { play }

const sawmill = "survey 2; to sawmill"
const overspent = "buy mallet; buy mallet; survey 2; survey 3"

const sawmill_warning = "Warning: the plan misses the Sawmill, at I 150 ft, for good."
const ruin_warning = "Warning: as things stand, the money will run out this season."

test "`undo` warns of a town for as long as the plan misses it" {
  var firm = Company(1)
  expect play(edit firm, "lay 4 6; undo").lines == [
    "The plan ends at E 180 ft, heading east. It needs £60 and 30 wagons of supplies.",
    sawmill_warning,
  ]
  expect play(edit firm, "undo").lines
    == ["The plan ends at D 120 ft, heading east. It needs £40 and 20 wagons of supplies."]
  expect play(edit firm, "{sawmill}; next").lines.any(line => line.contains("reached the Sawmill"))
  expect firm.cash == 1670
}

test "every form of `undo` warns that the money will run out, even with nothing to drop" {
  var firm = Company(1)
  for typed in ["{overspent}; lay 2 1", "undo", "undo all", "undo 2"] {
    expect play(edit firm, typed).lines.last() == ruin_warning
  }

  expect play(edit firm, "next").is_last and firm.cash == -10
}
