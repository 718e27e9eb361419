// Reads corrections or prices from a CSV file, or from cells that were copied out of a spreadsheet.
import csv
import time { YearMonth }
import unicode
import ./entries { Details, MemberNumber, MonthlyPrice, Name, Note, max_batch }
import ./money { Amount, Price, Usd, UsdPerUnit }
import ./months

// `line` counts from 1, which is the line with the columns' names.
pub data Row<T: Owned> { key line: Int, value: T }
pub data Problem { key line: Int, message: Text }
pub data Sheet<T: Owned> { rows: List<Row<T>> = [], problems: List<Problem> = [] }

pub fn corrections(text: Str) -> Sheet<Details> {
  read(text, ["member", "name", "month", "amount"], (reader, separator) => Details {
    member_number: cell(
      reader,
      "member",
      "a member number of up to 20 letters, digits or hyphens",
      it => MemberNumber.of(it),
    ),
    member_name: cell(reader, "name", "a name of up to 100 characters", it => Name.of(it)),
    month: cell(reader, "month", "a month, such as 2026-03", read_month),
    missed: amount_cell(reader, separator),
    note: cell(reader, "note", "a note of up to 500 characters", it => Note.of(it)),
  })
}

pub fn prices(text: Str) -> Sheet<MonthlyPrice> {
  read(text, ["month", "price"], (reader, _) => MonthlyPrice {
    month: cell(reader, "month", "a month, such as 2026-03", read_month),
    price: number_cell(
      reader,
      "price",
      ',',
      "a price from $0.01 to $10,000, with up to four decimals",
      read_price,
    ),
  })
}

fn read<T: Owned>(
  text: Str,
  columns: [Str],
  read_row: fn(csv.Reader, csv.Separator) -> T fails Problem,
) -> Sheet<T> {
  if text.is_blank() { return Sheet {} }
  separator = separator_of(text, columns)
  (strict, problems) = check_quotes(text, separator)
  if not problems.is_empty() { return Sheet { problems } }

  read_rows(strict, separator, columns, read_row) catch e {
    Sheet { problems: [Problem { line: e.line, message: "It can't be read: {e.kind.message()}." }] }
  }
}

// A stray quote in the rows can mislead the guess, so another separator wins if it finds more of
// the columns in the heading.
fn separator_of(text: Str, columns: [Str]) -> csv.Separator {
  lines = text.lines()
  heading = lines.first_where(line => columns.any(it => line.lower_ascii().contains(it))) else ""
  separators: List<csv.Separator> = [csv.guess_separator(text), '\t', ',', ';', '|']
  separators.max_by(it => {
    names = heading.split(it).list().map(cell => column_name(cell).replace(`"`, ""))
    columns.count(column => names.any(name => name == column))
  }) else never
}

fn column_name(cell: Str) -> Text { cell.trim().lower_ascii() }

const runs_over = "A cell that begins with a quote doesn't end on this line. Keep each row to one line, with no ditto marks."

// Returns the text as strict CSV, and a problem for each row that has a cell of several lines. Such
// a cell may hold whole rows, between two ditto marks.
fn check_quotes(text: Str, separator: csv.Separator) -> (Text, List<Problem>) {
  var lines = List<Text>(), problems = List<Problem>(), is_in_quotes = false
  for index, line in text.lines() {
    begins_row = not is_in_quotes
    var pieces = List<Text>(), has_quoted_return = false
    for piece in (line.strip_suffix("\r") else line).split(separator) {
      if is_in_quotes or piece.starts_with(`"`) {
        if piece.bytes.count(byte => byte == '"') % 2 == 1 { is_in_quotes = not is_in_quotes }
        if piece.has('\r') { has_quoted_return = true }
        pieces.push(piece)
      } else {
        pieces.push(if separator == '\t' { with_plain_quotes(piece) } else { piece })
      }
    }

    if begins_row and (is_in_quotes or has_quoted_return) and problems.size < max_batch {
      problems.push(Problem { line: index + 1, message: runs_over })
    }

    lines.push(pieces.join("{Char(separator)}"))
  }

  (lines.join("\n"), problems)
}

// Writes a cell so that its quotes are read as text. `csv.repair` wouldn't, if one follows a space.
// A carriage return is left outside quotes, for the reader to refuse.
fn with_plain_quotes(cell: Str) -> Text {
  if cell.has('"') and not cell.has('\r') { "\"{cell.replace(`"`, `""`)}\"" } else { cell }
}

fn read_rows<T: Owned>(
  text: Str,
  separator: csv.Separator,
  columns: [Str],
  read_row: fn(csv.Reader, csv.Separator) -> T fails Problem,
) -> Sheet<T> {
  var reader = csv.named_reader(text, separator)
  reader.rename_columns(column_name)
  if not columns.all(column => reader.names.any(name => name == column)) {
    return Sheet {
      problems: [
        Problem { line: 1, message: "It has to name these columns: {columns.join(", ")}." },
      ],
    }
  }

  var sheet = Sheet<T> {}
  while reader.next() {
    if reader.row.all(it => it.is_blank()) { continue }
    if sheet.rows.size + sheet.problems.size == max_batch {
      return Sheet {
        problems: [
          Problem { line: reader.line, message: "Import up to {max_batch} rows at a time." },
        ],
      }
    }

    value = read_row(reader, separator) catch problem {
      sheet.problems.push(problem)
      continue
    }

    sheet.rows.push(Row { line: reader.line, value })
  }

  sheet
}

fn text_in(reader: csv.Reader, column: Str) -> Text { unicode.trim(reader.get(column) else "") }

fn cell<T: Owned>(reader: csv.Reader, column: Str, wanted: Str, parse: fn(Str) -> T?) -> T
    fails Problem {
  text = text_in(reader, column)
  parse(text)
    else fail Problem { line: reader.line, message: "“{text.first_bytes(40)}” isn't {wanted}." }
}

// Some countries swap the point and the comma. Before the last three digits, a point in an amount
// may then mark thousands, and a comma in a price may mark decimals. That's the `doubtful` mark.
fn number_cell<T: Owned>(
  reader: csv.Reader,
  column: Str,
  doubtful: u8,
  wanted: Str,
  parse: fn(Str) -> T?,
) -> T fails Problem {
  value = cell(reader, column, wanted, parse)
  text = text_in(reader, column)
  (whole, some(last)) = (text.strip_prefix("$") else text).cut(doubtful) else return value
  if 1 <= whole.size <= 3 and last.size == 3 {
    decimals = last.strip_suffix("0") else last
    fail Problem {
      line: reader.line,
      message: "“{text}” could be thousands or decimals. Write it as {whole}{last} or {whole}.{decimals}.",
    }
  }

  value
}

// In a row that leaves off its note, the comma in 1,250.00 makes an amount of 1 and a note of
// 250.00.
fn amount_cell(reader: csv.Reader, separator: csv.Separator) -> Amount fails Problem {
  (amount, note) = (text_in(reader, "amount"), text_in(reader, "note"))
  is_note_next = reader.names.find("note") == reader.names.find("amount").map(at => at + 1)
  if separator == ',' and is_note_next and not amount.has('.') and is_bare_number(note) {
    fail Problem {
      line: reader.line,
      message: "“{amount.first_bytes(40)}” and the note “{note.first_bytes(40)}” may be one amount. Write the amount with its cents and no comma, as in 1250.00.",
    }
  }

  number_cell(reader, "amount", '.', "an amount from $0.01 to $1,000,000", read_amount)
}

// It's only digits, with or without one point.
fn is_bare_number(text: Str) -> Bool {
  (whole, fraction) = text.cut('.')
  digits = "{whole}{fraction else ""}"
  not digits.is_empty() and digits.bytes.all(byte => byte.is_digit())
}

// A spreadsheet often turns a month into a date, or into its name.
fn read_month(text: Str) -> YearMonth? {
  if YearMonth.parse(text) is some(month) { return month }
  if time.Date.parse(text) is some(date) { return date.year_month() }
  months.from_name(text)
}

fn read_amount(text: Str) -> Amount? { Amount.of(try Usd.read(try plain_number(text))) }
fn read_price(text: Str) -> Price? { Price.of(try UsdPerUnit.read(try plain_number(text))) }

// Takes out a dollar sign and the commas between thousands. Any other comma may have been meant as
// a decimal point, so it's refused. So is an exponent, which a narrow column shows after rounding.
fn plain_number(text: Str) -> Text? {
  number = text.strip_prefix("$") else text
  if number.has('e') or number.has('E') { return none }
  if not number.has(',') { return Text(number) }

  (whole, fraction) = number.cut('.')
  value = try whole.replace(",", "").to_int()
  if value.with_commas() == whole { "{value}.{fraction else "0"}" } else { none }
}
