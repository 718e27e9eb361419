// What the cells mean in a sheet of corrections or of prices.
import time { YearMonth }
import ./entries { Details, MemberNumber, MonthlyPrice, Name, Note }
import ./money { Amount, Price, Usd, UsdPerUnit }
import ./months
import ./sheet_rows { Cells, Problem, Sheet }

pub fn corrections(text: Str) -> Sheet<Details> {
  sheet_rows.read(text, ["member", "name", "month", "amount"], cells => Details {
    member_number: cell(
      cells,
      "member",
      "a member number of up to 20 letters, digits or hyphens",
      it => MemberNumber.of(it),
    ),
    member_name: cell(cells, "name", "a name of up to 100 characters", it => Name.of(it)),
    month: month_cell(cells),
    missed: amount_cell(cells),
    note: cell(cells, "note", "a note of up to 500 characters", it => Note.of(it)),
  })
}

pub fn prices(text: Str) -> Sheet<MonthlyPrice> {
  sheet_rows.read(text, ["month", "price"], cells => MonthlyPrice {
    month: month_cell(cells),
    price: number_cell(
      cells,
      "price",
      ',',
      "a price from $0.01 to $10,000, with up to four decimals",
      read_price,
    ),
  })
}

fn cell<T: Owned>(cells: Cells, column: Str, wanted: Str, parse: fn(Str) -> T?) -> T fails Problem {
  text = cells.text_in(column)
  parse(text) else fail cells.problem("“{text.first_bytes(40)}” isn't {wanted}.")
}

fn month_cell(cells: Cells) -> YearMonth fails Problem {
  cell(cells, "month", "a month, such as 2026-03", read_month)
}

// Some countries swap the point and the comma. Before the last three digits, a point in an amount
// may then mark thousands, and a comma in a price may mark decimals. That's the `doubtful` mark.
fn number_cell<T: Owned>(
  cells: Cells,
  column: Str,
  doubtful: u8,
  wanted: Str,
  parse: fn(Str) -> T?,
) -> T fails Problem {
  value = cell(cells, column, wanted, parse)
  text = cells.text_in(column)
  (whole, some(last)) = (text.strip_prefix("$") else text).cut(doubtful) else return value
  if 1 <= whole.size <= 3 and last.size == 3 {
    decimals = last.strip_suffix("0") else last
    fail cells.problem(
      "“{text}” could be thousands or decimals. Write it as {whole}{last} or {whole}.{decimals}."
    )
  }

  value
}

// In a row that leaves off its note, the comma in 1,250.00 makes an amount of 1 and a note of
// 250.00.
fn amount_cell(cells: Cells) -> Amount fails Problem {
  (amount, note) = (cells.text_in("amount"), cells.text_in("note"))
  is_note_next = cells.comes_straight_after("note", "amount")
  if cells.separator == ',' and is_note_next and not amount.has('.') and is_bare_number(note) {
    fail cells.problem(
      "“{amount.first_bytes(40)}” and the note “{note.first_bytes(40)}” may be one amount. Write the amount with its cents and no comma, as in 1250.00."
    )
  }

  number_cell(cells, "amount", '.', "an amount from $0.01 to $1,000,000", read_amount)
}

// It's only digits, with or without one point.
fn is_bare_number(text: Str) -> Bool {
  (whole, fraction) = text.cut('.')
  digits = "{whole}{fraction else ""}"
  not digits.is_empty() and digits.bytes.all(byte => byte.is_digit())
}

// A spreadsheet often turns a month into a date, or into its name.
fn read_month(text: Str) -> YearMonth? {
  if YearMonth.parse(text) is some(month) { return month }
  if time.Date.parse(text) is some(date) { return date.year_month() }
  months.from_name(text)
}

fn read_amount(text: Str) -> Amount? { Amount.of(try Usd.read(try plain_number(text))) }
fn read_price(text: Str) -> Price? { Price.of(try UsdPerUnit.read(try plain_number(text))) }

// Takes out a dollar sign and the commas between thousands. Any other comma may have been meant as
// a decimal point, so it's refused. So is an exponent, which a narrow column shows after rounding.
fn plain_number(text: Str) -> Text? {
  number = text.strip_prefix("$") else text
  if number.has('e') or number.has('E') { return none }
  if not number.has(',') { return Text(number) }

  (whole, fraction) = number.cut('.')
  value = try whole.replace(",", "").to_int()
  if value.with_commas() == whole { "{value}.{fraction else "0"}" } else { none }
}
