// Describes the engines for sale, the company's own, and how they're set to haul supplies.
import ./company { Company }
import ./format { pounds, tabulate }
import ./track
import ./traffic
import ./train { Engine }

pub fn catalog() -> List<Text> {
  var heading: List<Text> = ["Engine", "Price", "Upkeep", "Length"]
  for grade in 1..=track.max_grade { heading.push("{grade}%") }

  var rows: List<List<Text>> = [heading]
  for engine in Engine.all {
    var row: List<Text> = [
      engine.title,
      pounds(engine.price),
      pounds(engine.upkeep),
      "{engine.places}",
    ]
    for grade in 1..=track.max_grade { row.push("{engine.wagons_over(:length(grade))}") }
    rows.push(row)
  }

  tabulate(rows, "L" + "R".repeat(rows[0].size - 1)) + [
    "Under each grade is how many wagons the engine can pull up it. A spur needs a place for each",
    "wagon, as well as the engine's length.",
  ]
}

pub fn list(firm: Company) -> List<Text> {
  if firm.shed.is_empty() { return ["Your shed is empty."] }
  var rows: List<List<Text>> = [["Your shed", "Supplies first for", "Sells for"]]
  for i, traffic.Assignment { engine, supply_share } in firm.shed {
    resale = pounds(company.resale_price(engine))
    rows.push(["{i + 1} {engine.title}", "{supply_share}% of its hours", resale])
  }

  tabulate(rows, "LRR")
}

pub fn filling(firm: Company) -> Text {
  if firm.is_filling {
    "Filling is on: a supply train also brings what it can for the pieces that follow."
  } else {
    "Filling is off: a supply train brings only what one piece needs."
  }
}
