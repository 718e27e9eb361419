// Reads corrections or prices from a CSV file, or from cells that were copied out of a spreadsheet.
import csv
import time { YearMonth }
import unicode
import ./entries { Details, MemberNumber, MonthlyPrice, Name, Note, max_batch }
import ./money { Amount, Price, Usd, UsdPerUnit }
import ./months

// `line` counts from 1, which is the line with the columns' names.
pub data Row<T: Owned> { key line: Int, value: T }
pub data Problem { key line: Int, message: Text }
pub data Sheet<T: Owned> { rows: List<Row<T>> = [], problems: List<Problem> = [] }

pub fn corrections(text: Str) -> Sheet<Details> {
  read(text, ["member", "name", "month", "amount"], reader => Details {
    member_number: cell(
      reader,
      "member",
      "a member number of up to 20 letters, digits or hyphens",
      it => MemberNumber.of(it),
    ),
    member_name: cell(reader, "name", "a name of up to 100 characters", it => Name.of(it)),
    month: cell(reader, "month", "a month, such as 2026-03", read_month),
    missed: number_cell(reader, "amount", '.', "an amount from $0.01 to $1,000,000", read_amount),
    note: cell(reader, "note", "a note of up to 500 characters", it => Note.of(it)),
  })
}

pub fn prices(text: Str) -> Sheet<MonthlyPrice> {
  read(text, ["month", "price"], reader => MonthlyPrice {
    month: cell(reader, "month", "a month, such as 2026-03", read_month),
    price: number_cell(
      reader,
      "price",
      ',',
      "a price from $0.01 to $10,000, with up to four decimals",
      read_price,
    ),
  })
}

fn read<T: Owned>(
  text: Str,
  columns: [Str],
  read_row: fn(csv.Reader) -> T fails Problem,
) -> Sheet<T> {
  if text.is_blank() { return Sheet {} }
  read_rows(text, columns, read_row) catch e {
    Sheet { problems: [Problem { line: e.line, message: "It can't be read: {e.kind.message()}." }] }
  }
}

fn read_rows<T: Owned>(
  text: Str,
  columns: [Str],
  read_row: fn(csv.Reader) -> T fails Problem,
) -> Sheet<T> {
  var reader = csv.named_reader(text, csv.guess_separator(text))
  reader.rename_columns(name => name.trim().lower_ascii())
  if not columns.all(column => reader.names.any(name => name == column)) {
    return Sheet {
      problems: [
        Problem { line: 1, message: "It has to name these columns: {columns.join(", ")}." },
      ],
    }
  }

  var sheet = Sheet<T> {}
  while reader.next() {
    if reader.row.all(it => it.is_blank()) { continue }
    if sheet.rows.size + sheet.problems.size == max_batch {
      return Sheet {
        problems: [
          Problem { line: reader.line, message: "Import up to {max_batch} rows at a time." },
        ],
      }
    }

    value = read_row(reader) catch problem {
      sheet.problems.push(problem)
      continue
    }

    sheet.rows.push(Row { line: reader.line, value })
  }

  sheet
}

fn cell<T: Owned>(reader: csv.Reader, column: Str, wanted: Str, parse: fn(Str) -> T?) -> T
    fails Problem {
  text = unicode.trim(reader.get(column) else "")
  parse(text)
    else fail Problem { line: reader.line, message: "“{text.first_bytes(40)}” isn't {wanted}." }
}

// Some countries swap the point and the comma. Before the last three digits, a point in an amount
// may then mark thousands, and a comma in a price may mark decimals. That's the `doubtful` mark.
fn number_cell<T: Owned>(
  reader: csv.Reader,
  column: Str,
  doubtful: u8,
  wanted: Str,
  parse: fn(Str) -> T?,
) -> T fails Problem {
  value = cell(reader, column, wanted, parse)
  text = unicode.trim(reader.get(column) else "")
  (whole, some(last)) = (text.strip_prefix("$") else text).cut(doubtful) else return value
  if 1 <= whole.size <= 3 and last.size == 3 {
    decimals = last.strip_suffix("0") else last
    fail Problem {
      line: reader.line,
      message: "“{text}” could be thousands or decimals. Write it as {whole}{last} or {whole}.{decimals}.",
    }
  }

  value
}

// A spreadsheet often turns a month into a date, or into its name.
fn read_month(text: Str) -> YearMonth? {
  if YearMonth.parse(text) is some(month) { return month }
  if time.Date.parse(text) is some(date) { return date.year_month() }

  january = try YearMonth.parse("{try text.cut(' ').1}-01")
  january.through(try january.plus_months(11)).first_where(month => {
    text.equals_no_case_ascii(months.name(month))
      or text.equals_no_case_ascii(months.short_name(month))
  })
}

fn read_amount(text: Str) -> Amount? { Amount.of(try Usd.read(try plain_number(text))) }
fn read_price(text: Str) -> Price? { Price.of(try UsdPerUnit.read(try plain_number(text))) }

// Takes out a dollar sign and the commas between thousands. Any other comma may have been meant as
// a decimal point, so it's refused. So is an exponent, which a narrow column shows after rounding.
fn plain_number(text: Str) -> Text? {
  number = text.strip_prefix("$") else text
  if number.has('e') or number.has('E') { return none }
  if not number.has(',') { return Text(number) }

  (whole, fraction) = number.cut('.')
  value = try whole.replace(",", "").to_int()
  if value.with_commas() == whole { "{value}.{fraction else "0"}" } else { none }
}
