import ./sheet_rows { Row }

const march = YearMonth { year: 2026, month: 3 }

test "columns are found by name, between commas or tabs" {
  text = each(
    "\u{feff}Member,Name,Month,Amount\r\n,,,\r\nM1,\"Lund, Ida\",2026-03,\"$1,250.50\"\r\n",
    "amount\tDepartment\t month\tname\tmember\n\n1250.5\tSales\tMar 2026\tLund, Ida\t M1 ",
  )

  details = Details { member_number: "M1", member_name: "Lund, Ida", month: march, missed: 1250.5 }
  expect corrections(text) == Sheet { rows: [Row { line: 3, value: details }] }
}

test "each bad line is named, and the good ones are still read" {
  sheet =
    corrections("member,name,month,amount\nM1,Ida,2026-13,5\nM2,Bo,2026-03,5\nM3,Cy,2026-03,0")
  expect sheet.rows.map(row => row.line) == [3]
  expect sheet.problems == [
    Problem { line: 2, message: "“2026-13” isn't a month, such as 2026-03." },
    Problem { line: 4, message: "“0” isn't an amount from $0.01 to $1,000,000." },
  ]
}

test "nothing is read without the columns' names, or if a row has a stray comma" {
  sheet = prices(each("2026-03,10\n2026-04,11", "month,price\n2026-03,1,250"))
  expect sheet.rows.is_empty() and sheet.problems.size == 1
}

test "a sheet may have 500 rows, and no more" {
  expect prices("month,price{"\n2026-03,1".repeat(500)}").rows.size == 500
  expect prices("month,price{"\n2026-03,1".repeat(501)}").problems.map(it => it.line) == [502]
}

test "a month is read only if there's no doubt about it" {
  expect read_month(each("2026-03", "2026-03-31", "march 2026", "MAR 2026")) == march
  expect read_month(each("", "03/04/2026", "Mar-26", "Mar 26", "Ma 2026")) is none
}

test "an amount is never rounded or guessed at" {
  expect read_amount(
    each("12,50", "0,125", "1.234,50", "1,2345", "1,000.0,5", "1.005", "-5", "(5)", "")
  ) is none
}

test "a number that could mean a thousand times more or less is refused" {
  expect corrections("member;name;month;amount\nM1;Ida;2026-03;12.500").problems
      .map(it => it.message)
    == ["“12.500” could be thousands or decimals. Write it as 12500 or 12.50."]
  expect prices("month\tprice\n2026-03\t9,125").problems.map(it => it.message)
    == ["“9,125” could be thousands or decimals. Write it as 9125 or 9.125."]
}

test "an amount that a comma may have split into the note is refused" {
  sheet =
    corrections("member,name,month,amount,note\nM1,Ida,2026-03,1,250.00\nM1,Ida,2026-03,12,50")
  advice = "may be one amount. Write the amount with its cents and no comma, as in 1250.00."
  expect sheet == Sheet {
    problems: [
      Problem { line: 2, message: "“1” and the note “250.00” {advice}" },
      Problem { line: 3, message: "“12” and the note “50” {advice}" },
    ],
  }
}

test "a note is kept apart from the amount where there's no such doubt" {
  (text, amount, note): (Text, Usd, Text) = each(
    ("member,name,month,amount,note\nM1,Ida,2026-03,\"1,250.00\",", 1_250, ""),
    ("member,name,month,amount,note\nM1,Ida,2026-03,100.00,250", 100, "250"),
    ("member,name,month,amount,note\nM1,Ida,2026-03,100,3 weeks late", 100, "3 weeks late"),
    ("member;name;month;amount;note\nM1;Ida;2026-03;12;50", 12, "50"),
  )

  expect corrections(text).rows.map(row => (row.value.missed, row.value.note)) == [(amount, note)]
}

test "a number that a narrow column has rounded is refused" {
  expect read_amount("1.23E+05") is none and read_price("1E+03") is none
}

test "any amount reads back, with or without its commas" (amount: Amount) {
  written = "${(amount.units / 100).with_commas()}.{(amount.units % 100).zero_pad(2)}"
  expect read_amount(written) == amount and read_amount("{amount}") == amount
}

type Style = plain | american | european | european_plain

// Writes a number as a spreadsheet would show it, with the zeros after `places` left off.
fn written(exact: Str, style: Style, places: Int) -> Text {
  (digits, decimals) = exact.cut('.')
  var fraction = Text(decimals else never)
  while fraction.size > places and fraction.ends_with("0") { fraction.truncate(fraction.size - 1) }

  grouped = (digits.to_int() else never).with_commas()
  (whole, mark): (Text, Str) = match style {
    :plain => (Text(digits), ".")
    :american => (grouped, ".")
    :european => (grouped.replace(",", "."), ",")
    :european_plain => (Text(digits), ",")
  }

  if fraction.is_empty() { whole } else { "{whole}{mark}{fraction}" }
}

test "however an amount is written, it's read rightly or refused" (
  drawn: Amount,
  step: u8,
  style: Style,
) {
  cents = max(drawn.units - drawn.units % Int(10).pow(step % 6), 1)  // Round ones are the risk.
  amount = Usd.units(cents)
  sheet =
    corrections("member;name;month;amount\nM1;Ida;2026-03;{written("{amount}", style, each(0, 2))}")
  expect sheet.rows.all(row => row.value.missed == amount)
  expect sheet.rows.size == 1 or style is :european | :european_plain
}

test "however an amount is written before a note that's left off, it's read rightly or refused" (
  drawn: Amount,
  step: u8,
  style: Style,
) {
  cents = max(drawn.units / Int(10).pow(step % 6), 1)
  amount = Usd.units(cents - if step >= 128 and cents >= 100 { cents % 100 } else { 0 })
  cells = "{each("", "$")}{written("{amount}", style, each(0, 2))}"
  sheet = corrections(
    each(
      "member,name,month,amount,note\nM1,Ida,2026-03,{cells}",
      "Month, Amount, Note, Member, Name\n2026-03, {cells} , M1, Ida",
    )
  )

  expect sheet.rows.all(row => row.value.missed == amount)
  expect sheet.rows.size + sheet.problems.size == 1
}

test "a note that's a number is only refused after a comma and an amount with no point" {
  (note, is_number) = each(
    ("7", true),
    ("007", true),
    ("2.5", true),
    ("250.", true),
    (".5", true),
    (" 50 ", true),
    ("", false),
    (".", false),
    ("1.2.3", false),
    ("-5", false),
    ("$5", false),
    ("5 6", false),
  )

  (amount, separator) = (each("100", "$100", "100.0"), each(",", ";", "\t"))
  (columns, cells, is_next) = each(
    ("amount,note,team", "{amount},{note},A", true),
    ("amount,team,note", "{amount},A,{note}", false),
    ("note,amount,team", "{note},{amount},A", false),
  )

  sheet = corrections("member,name,month,{columns}\nM1,Ida,2026-03,{cells}".replace(",", separator))
  is_refused = is_number and is_next and separator == "," and amount != "100.0"
  expect sheet.problems.map(it => it.line) == if is_refused { [2] } else { [] }
  expect sheet.rows.size + sheet.problems.size == 1
}

// A price that's shown with no decimals is left out, since 1.250 has to mean $1.25.
test "however a price is written, it's read rightly or refused" (
  drawn: Price,
  step: u8,
  style: Style,
) {
  price = UsdPerUnit.units(max(drawn.units - drawn.units % Int(10).pow(step % 6), 100))
  sheet = prices("month;price\n2026-03;{written("{price}", style, each(1..=4))}")
  expect sheet.rows.all(row => row.value.price == price)
  expect sheet.rows.size == 1 or style is :european | :european_plain
}

test "whatever is pasted, no line has two outcomes" (body: Text) {
  sheet = corrections("member,name,month,amount\n{body}")
  lines = sheet.rows.map(it => it.line) + sheet.problems.map(it => it.line)
  expect Set.of(lines).size == lines.size
}
