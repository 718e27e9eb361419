// A statement as a file for a spreadsheet.
import csv
import ../../share/costing
import ../../src/corrections { Row }
import ../../src/statements { Statement }

const headings: List<Text> = [
  "Employer", "Member number", "Member name", "Correction", "Month", "Price then", "Units",
  "Price fixed", "Shortfall", "Lost growth", "Owed",
]

// Excel needs this to read accents.
pub const byte_order_mark = "\u{feff}"

pub fn download(statement: Statement) {
  name = "{statement.summary.employer} {statement.summary.month}.csv"
  Files.download(Files.from_bytes(name, "text/csv", text(statement.rows)))
}

fn text(rows: [Row]) -> Text {
  var sheet = csv.Writer.for_people(',', [:words, :words, :words])
  sheet.write_row(headings)
  for row in rows {
    quote = row.quote else panic("an accepted correction has a quote")
    sheet.write_row([
      row.employer,
      row.details.member_number,
      row.details.member_name,
      "{row.id.number}",
      "{row.details.month}",
      "{quote.then.price}",
      "{costing.missed_units(row.details.missed, quote.then.price)}",
      "{quote.now.price}",
      "{quote.cost.shortfall}",
      "{quote.cost.growth}",
      "{quote.cost.owed()}",
    ])
  }

  "{byte_order_mark}{sheet.take_text()}"
}
