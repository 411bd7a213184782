// Describes planned track: its stretches, where it ends, and the money and supplies that it needs.
import ./cliff { Ground }
import ./format { pounds, tabulate }
import ./limit_report { describe }
import ./track { Line, Piece }
import ./traffic

fn works(pieces: [Piece]) -> Text {
  grounds = pieces.flat_map(piece => piece.grounds)
  Ground.all
    .filter(kind => kind is not :meadow and grounds.has(kind))
    .map(kind => grounds.count(ground => ground == kind).with_noun(kind.work, "{kind.work}s"))
    .join(", ")
}

pub fn stretches(pieces: [Piece]) -> List<Text> {
  var rows = List<List<Text>>()
  for stretch in pieces.chunks_by(piece => piece.shape) {
    price = stretch.sum(piece => piece.price())
    supplies = stretch.sum(piece => piece.supplies())
    rows.push([describe(stretch), pounds(price), "{supplies} wagons", works(stretch)])
  }

  tabulate(rows, "LRRL")
}

pub fn summary(line: Line) -> Text {
  planned = line.planned()
  end = "ends at {line.tip().label()}, heading {line.heading().name}"
  if planned.is_empty() { return "Nothing is planned. The line {end}." }

  price = traffic.payment_due(line) + planned[1..].sum(piece => piece.price())
  supplies = planned.sum(piece => piece.supplies()) - line.supplies_on_site
  "The plan {end}. It needs {pounds(price)} and {supplies.with_noun("wagon", "wagons")} of supplies."
}
