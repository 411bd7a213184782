// Where the company stands: the date, its cash, its railhead, the open contracts, and its books.
import ./cliff { plateau_height }
import ./company { Company }
import ./contract_report
import ./format { pounds, tabulate }
import ./track { Line }

pub fn date(season_number: Int) -> Text {
  year = season_number.ceil_div(company.TimeOfYear.all.size)
  "{company.time_of_year(season_number).title} of year {year}"
}

pub fn summary(firm: Company) -> List<Text> {
  season_number = firm.season_number()
  [
    "{date(season_number)} (season {season_number} of {company.concession_seasons}),"
      + " with {company.time_of_year(season_number).hours} hours for each engine.",
    "Cash {pounds(firm.cash)}, and bills of {pounds(firm.bills())} a season. {railhead(firm.line)}",
  ] + firm.contracts_that_are(:open).map(contract => contract_report.invitation(contract))
}

fn railhead(line: Line) -> Text {
  end = track.end_of(line.finished())
  if end.height == plateau_height { return "The line is open to the plateau." }
  "The railhead is at {end.label()}, with {plateau_height - end.height} ft to climb."
}

pub fn books(firm: Company) -> List<Text> {
  tabulate(
    [
      ["Investors' capital", pounds(company.capital)],
      ["Freight", pounds(firm.books.freight)],
      ["Contracts", pounds(firm.books.contracts)],
      ["Surveys", pounds(-firm.books.surveys)],
      ["Track", pounds(-firm.books.track)],
      ["Engines", pounds(-firm.books.engines)],
      ["Bills", pounds(-firm.books.bills)],
      ["Forfeits", pounds(-firm.books.forfeits)],
      ["Cash", pounds(firm.cash)],
    ],
    "LR",
  )
}
