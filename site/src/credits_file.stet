// A payment's credits as a file for a spreadsheet.
import ../../src/credits { Credit }
import ../../src/payments { Receipt }
import ./csv_file

const headings: List<Text> = [
  "Employer", "Member number", "Member name", "Payment", "Status", "Shortfall", "Lost growth",
  "Total", "Units",
]

pub fn download(receipt: Receipt) {
  mark = if receipt.row.reversed is none { "" } else { " reversed" }

  // A browser may silently drop a file whose name is too long for the disk.
  name = "{receipt.employer.first_bytes(180)} payment {receipt.row.id.number}{mark}"
  csv_file.download(name, headings, receipt.credits, credit => cells_of(receipt, credit))
}

// Each row has the status, since rows get copied out of their file.
fn cells_of(receipt: Receipt, credit: Credit) -> List<Text> {
  [
    receipt.employer,
    credit.member_number,
    credit.member_name,
    "{receipt.row.id.number}",
    if receipt.row.reversed is none { "Standing" } else { "Reversed" },
    "{credit.paid.shortfall}",
    "{credit.paid.growth}",
    "{credit.paid.owed()}",
    "{credit.units}",
  ]
}
