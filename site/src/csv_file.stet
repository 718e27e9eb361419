// Saves a table as a file for a spreadsheet.
import csv

// Excel needs this to read accents.
const byte_order_mark = "\u{feff}"

// The first three columns are an employer's name, and a member's number and name. They're written
// as words, so that a spreadsheet doesn't turn 007 into 7.
pub fn download<T>(name: Str, headings: [Text], items: [T], cells_of: fn(T) -> List<Text>) {
  var sheet = csv.Writer.for_people(',', [:words, :words, :words])
  sheet.write_row(headings)
  for item in items { sheet.write_row(cells_of(item)) }

  text = "{byte_order_mark}{sheet.take_text()}"
  Files.download(Files.from_bytes("{name}.csv", "text/csv", text))
}
