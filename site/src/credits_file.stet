// A payment's credits as a file for a spreadsheet.
import csv
import ../../src/payments { Receipt }
import ./statement_file { byte_order_mark }

const headings: List<Text> = [
  "Employer", "Member number", "Member name", "Payment", "Status", "Shortfall", "Lost growth",
  "Total", "Units",
]

pub fn download(receipt: Receipt) {
  mark = if receipt.row.reversed is none { "" } else { " reversed" }

  // A browser may silently drop a file whose name is too long for the disk.
  name = "{receipt.employer.first_bytes(180)} payment {receipt.row.id.number}{mark}.csv"
  Files.download(Files.from_bytes(name, "text/csv", text(receipt)))
}

// Each row has the status, since rows get copied out of their file.
fn text(receipt: Receipt) -> Text {
  status = if receipt.row.reversed is none { "Standing" } else { "Reversed" }
  var sheet = csv.Writer.for_people(',', [:words, :words, :words])
  sheet.write_row(headings)
  for credit in receipt.credits {
    sheet.write_row([
      receipt.employer,
      credit.member_number,
      credit.member_name,
      "{receipt.row.id.number}",
      status,
      "{credit.paid.shortfall}",
      "{credit.paid.growth}",
      "{credit.paid.owed()}",
      "{credit.units}",
    ])
  }

  "{byte_order_mark}{sheet.take_text()}"
}
