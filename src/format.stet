// Lays out sums of money and tables, for anything that the game prints.
import unicode

pub fn pounds(amount: Int) -> Text {
  "{if amount < 0 { "-" } else { "" }}£{amount.abs().with_commas()}"
}

// `layout` has an L or an R for each column, to say which side it's aligned on.
pub fn tabulate(rows: [List<Text>], layout: Str) -> List<Text> {
  alignments = layout.bytes.map(side => if side == 'R' { unicode.Align.right } else { :left })
  unicode.format_table(rows, alignments).lines().map(row => "  {row}")
}
