// A statement as a file for a spreadsheet.
import ../../share/costing
import ../../src/corrections { Row }
import ../../src/statements { Statement }
import ./csv_file

const headings: List<Text> = [
  "Employer", "Member number", "Member name", "Correction", "Month", "Price then", "Units",
  "Price fixed", "Shortfall", "Lost growth", "Owed",
]

pub fn download(statement: Statement) {
  name = "{statement.summary.employer} {statement.summary.month}"
  csv_file.download(name, headings, statement.rows, cells_of)
}

fn cells_of(row: Row) -> List<Text> {
  quote = row.quote else panic("an accepted correction has a quote")
  [
    row.employer,
    row.details.member_number,
    row.details.member_name,
    "{row.id.number}",
    "{row.details.month}",
    "{quote.then.price}",
    "{costing.missed_units(row.details.missed, quote.then.price)}",
    "{quote.now.price}",
    "{quote.cost.shortfall}",
    "{quote.cost.growth}",
    "{quote.cost.owed()}",
  ]
}
