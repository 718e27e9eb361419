import random { Rng }

const march = YearMonth { year: 2026, month: 3 }

test "columns are found by name, between commas or tabs" {
  text = each(
    "\u{feff}Member,Name,Month,Amount\r\n,,,\r\nM1,\"Lund, Ida\",2026-03,\"$1,250.50\"\r\n",
    "amount\tDepartment\t month\tname\tmember\n\n1250.5\tSales\tMar 2026\tLund, Ida\t M1 ",
  )

  details = Details { member_number: "M1", member_name: "Lund, Ida", month: march, missed: 1250.5 }
  expect corrections(text) == Sheet { rows: [Row { line: 3, value: details }] }
}

test "each bad line is named, and the good ones are still read" {
  sheet =
    corrections("member,name,month,amount\nM1,Ida,2026-13,5\nM2,Bo,2026-03,5\nM3,Cy,2026-03,0")
  expect sheet.rows.map(row => row.line) == [3]
  expect sheet.problems == [
    Problem { line: 2, message: "“2026-13” isn't a month, such as 2026-03." },
    Problem { line: 4, message: "“0” isn't an amount from $0.01 to $1,000,000." },
  ]
}

test "nothing is read without the columns' names, or if a row has a stray comma" {
  sheet = prices(each("2026-03,10\n2026-04,11", "month,price\n2026-03,1,250"))
  expect sheet.rows.is_empty() and sheet.problems.size == 1
}

test "a sheet may have 500 rows, and no more" {
  expect prices("month,price{"\n2026-03,1".repeat(500)}").rows.size == 500
  expect prices("month,price{"\n2026-03,1".repeat(501)}").problems.map(it => it.line) == [502]
}

test "a month is read only if there's no doubt about it" {
  expect read_month(each("2026-03", "2026-03-31", "march 2026", "MAR 2026")) == march
  expect read_month(each("", "03/04/2026", "Mar-26", "Mar 26", "Ma 2026")) is none
}

test "an amount is never rounded or guessed at" {
  expect read_amount(
    each("12,50", "0,125", "1.234,50", "1,2345", "1,000.0,5", "1.005", "-5", "(5)", "")
  ) is none
}

test "a number that could mean a thousand times more or less is refused" {
  expect corrections("member;name;month;amount\nM1;Ida;2026-03;12.500").problems
      .map(it => it.message)
    == ["“12.500” could be thousands or decimals. Write it as 12500 or 12.50."]
  expect prices("month\tprice\n2026-03\t9,125").problems.map(it => it.message)
    == ["“9,125” could be thousands or decimals. Write it as 9125 or 9.125."]
}

test "an amount that a comma may have split into the note is refused" {
  sheet =
    corrections("member,name,month,amount,note\nM1,Ida,2026-03,1,250.00\nM1,Ida,2026-03,12,50")
  advice = "may be one amount. Write the amount with its cents and no comma, as in 1250.00."
  expect sheet == Sheet {
    problems: [
      Problem { line: 2, message: "“1” and the note “250.00” {advice}" },
      Problem { line: 3, message: "“12” and the note “50” {advice}" },
    ],
  }
}

test "a note is kept apart from the amount where there's no such doubt" {
  (text, amount, note): (Text, Usd, Text) = each(
    ("member,name,month,amount,note\nM1,Ida,2026-03,\"1,250.00\",", 1_250, ""),
    ("member,name,month,amount,note\nM1,Ida,2026-03,100.00,250", 100, "250"),
    ("member,name,month,amount,note\nM1,Ida,2026-03,100,3 weeks late", 100, "3 weeks late"),
    ("member;name;month;amount;note\nM1;Ida;2026-03;12;50", 12, "50"),
  )

  expect corrections(text).rows.map(row => (row.value.missed, row.value.note)) == [(amount, note)]
}

test "a number that a narrow column has rounded is refused" {
  expect read_amount("1.23E+05") is none and read_price("1E+03") is none
}

test "any amount reads back, with or without its commas" (amount: Amount) {
  written = "${(amount.units / 100).with_commas()}.{(amount.units % 100).zero_pad(2)}"
  expect read_amount(written) == amount and read_amount("{amount}") == amount
}

type Style = plain | american | european | european_plain

// Writes a number as a spreadsheet would show it, with the zeros after `places` left off.
fn written(exact: Str, style: Style, places: Int) -> Text {
  (digits, decimals) = exact.cut('.')
  var fraction = Text(decimals else never)
  while fraction.size > places and fraction.ends_with("0") { fraction.truncate(fraction.size - 1) }

  grouped = (digits.to_int() else never).with_commas()
  (whole, mark): (Text, Str) = match style {
    :plain => (Text(digits), ".")
    :american => (grouped, ".")
    :european => (grouped.replace(",", "."), ",")
    :european_plain => (Text(digits), ",")
  }

  if fraction.is_empty() { whole } else { "{whole}{mark}{fraction}" }
}

test "however an amount is written, it's read rightly or refused" (
  drawn: Amount,
  step: u8,
  style: Style,
) {
  cents = max(drawn.units - drawn.units % Int(10).pow(step % 6), 1)  // Round ones are the risk.
  amount = Usd.units(cents)
  sheet =
    corrections("member;name;month;amount\nM1;Ida;2026-03;{written("{amount}", style, each(0, 2))}")
  expect sheet.rows.all(row => row.value.missed == amount)
  expect sheet.rows.size == 1 or style is :european | :european_plain
}

test "however an amount is written before a note that's left off, it's read rightly or refused" (
  drawn: Amount,
  step: u8,
  style: Style,
) {
  cents = max(drawn.units / Int(10).pow(step % 6), 1)
  amount = Usd.units(cents - if step >= 128 and cents >= 100 { cents % 100 } else { 0 })
  cells = "{each("", "$")}{written("{amount}", style, each(0, 2))}"
  sheet = corrections(
    each(
      "member,name,month,amount,note\nM1,Ida,2026-03,{cells}",
      "Month, Amount, Note, Member, Name\n2026-03, {cells} , M1, Ida",
    )
  )

  expect sheet.rows.all(row => row.value.missed == amount)
  expect sheet.rows.size + sheet.problems.size == 1
}

test "a note that's a number is only refused after a comma and an amount with no point" {
  (note, is_number) = each(
    ("7", true),
    ("007", true),
    ("2.5", true),
    ("250.", true),
    (".5", true),
    (" 50 ", true),
    ("", false),
    (".", false),
    ("1.2.3", false),
    ("-5", false),
    ("$5", false),
    ("5 6", false),
  )

  (amount, separator) = (each("100", "$100", "100.0"), each(",", ";", "\t"))
  (columns, cells, is_next) = each(
    ("amount,note,team", "{amount},{note},A", true),
    ("amount,team,note", "{amount},A,{note}", false),
    ("note,amount,team", "{note},{amount},A", false),
  )

  sheet = corrections("member,name,month,{columns}\nM1,Ida,2026-03,{cells}".replace(",", separator))
  is_refused = is_number and is_next and separator == "," and amount != "100.0"
  expect sheet.problems.map(it => it.line) == if is_refused { [2] } else { [] }
  expect sheet.rows.size + sheet.problems.size == 1
}

// A price that's shown with no decimals is left out, since 1.250 has to mean $1.25.
test "however a price is written, it's read rightly or refused" (
  drawn: Price,
  step: u8,
  style: Style,
) {
  price = UsdPerUnit.units(max(drawn.units - drawn.units % Int(10).pow(step % 6), 100))
  sheet = prices("month;price\n2026-03;{written("{price}", style, each(1..=4))}")
  expect sheet.rows.all(row => row.value.price == price)
  expect sheet.rows.size == 1 or style is :european | :european_plain
}

test "whatever is pasted, no line has two outcomes" (body: Text) {
  sheet = corrections("member,name,month,amount\n{body}")
  lines = sheet.rows.map(it => it.line) + sheet.problems.map(it => it.line)
  expect Set.of(lines).size == lines.size
}

// ## Quotes

const heading = "member\tname\tmonth\tamount\tnote"

test "a ditto mark doesn't take the next row into its cell" {
  rows = "A1\tIda Lund\t2026-03\t50.00\tOvertime\nA2\tMax Ek\t2026-03\t60.00\t\"\nA3\tUna Roy\t2026-03\t70.00\t\""
  sheet = corrections("{heading}\n{rows}".replace("\t", each("\t", ",")))
  expect sheet.problems.map(it => it.line) == [3]
}

test "a ditto mark doesn't take the next price into its cell" {
  expect prices("month,price,source\n2026-04,12,\"\n2026-05,13,\"").problems.map(it => it.line)
    == [2]
}

test "between tabs, a quote is plain text in a cell that doesn't begin with one" {
  sheet = corrections("{heading}\nA1\tIda \"Red\" Lee\t2026-03\t50.00\t5\" pipe")
  expect sheet.problems.is_empty()
  expect sheet.rows.map(row => (row.value.member_name, row.value.note))
    == [("Ida \"Red\" Lee", "5\" pipe")]
}

test "between commas, a cell in quotes may have a comma or a doubled quote" {
  sheet = corrections(
    `member,name,month,amount,note` + "\n" + `A2,"Ek, Max",2026-03,60.00,"the ""late"" run"`
  )
  expect sheet.rows.map(row => (row.value.member_name, row.value.note))
    == [("Ek, Max", `the "late" run`)]
}

test "text after a closing quote is refused, and so is a stray quote between commas" {
  (text, message) = each(
    (
      "member\tname\tmonth\tamount\nA1\t\"Red\" Lee\t2026-03\t50.00",
      "It can't be read: there's text after a cell's closing quote.",
    ),
    (
      "member,name,month,amount,note\nA1,Ida,2026-03,50.00,5\" pipe",
      "It can't be read: an unquoted cell contains a quote.",
    ),
  )

  expect corrections(text) == Sheet { problems: [Problem { line: 2, message }] }
}

// Cells as they may be written between tabs, and what each means.
const whole_cells: List<(Text, Text)> = [
  ("Ida", "Ida"),
  (`"Ek, Max"`, "Ek, Max"),
  (`"the ""late"" run"`, `the "late" run`),
  (`""""`, `"`),
  ("\"a\tb;c\"", "a\tb;c"),
  ("\"a\t\"\"b\"", "a\t\"b"),
]

const plain_cells: List<(Text, Text)> = [
  (`5" pipe`, `5" pipe`),
  (`Ida "Red"`, `Ida "Red"`),
  (`a""b`, `a""b`),
  (` "`, `"`),
  (` "late"`, `"late"`),
  (`Lund, "Ida`, `Lund, "Ida`),
  (`a,b,c,d,e,f,g`, `a,b,c,d,e,f,g`),
  (`1;"2";3|4`, `1;"2";3|4`),
]

const long_cells: List<Text> = ["\"a\nb\"", "\"\r\n\"", "\"a\n\nb\"\"\nc\"", "\"a\rb\""]

fn one_of<T: Owned + Copy>(edit rng: Rng, choices: [T]) -> T { choices[rng.below(choices.size)] }

test "whatever quotes it has, a sheet with no problem has a row from each of its lines" (
  seed: u16,
) {
  (separator, ending) = (each("\t", ",", ";"), each("\n", "\r\n"))
  odd_cells = (whole_cells + plain_cells).map(it => it.0) + long_cells + [`"`, `"a`, `a"`]
  var rng = random.new(seed)
  for _ in 0..20 {
    var lines = List<Text>()
    for i in 0..=rng.below(5) {
      cells: List<Text> = if i == 0 {
        ["member", "name", "month", "amount", "price", "note", "team"]
      } else {
        ["A{i}", "Ida", "2026-0{i}", "5.00", "12", "", ""]
      }

      var row = copy cells
      if rng.below(2) == 0 {
        row[one_of(edit rng, [1, 5, 6])] = if rng.below(2) == 0 {
          `"`
        } else {
          one_of(edit rng, odd_cells)
        }
      }

      lines.push(row.join(separator))
    }

    text = lines.join(ending)
    (handed_in, priced) = (corrections(text), prices(text))
    count = text.replace("\r\n", "\n").replace("\r", "\n").lines().size
    expected = List.filled_by(count - 1, i => (i + 2, i + 1))
    expect not handed_in.problems.is_empty()
      or handed_in.rows.map(row => (row.line, Int(row.value.month.month))) == expected
    expect not priced.problems.is_empty()
      or priced.rows.map(row => (row.line, Int(row.value.month.month))) == expected
  }
}

test "each row with a cell of several lines is named, and with none every cell is read as written" (
  seed: u16,
) {
  (separator, ending) = (each("\t", ",", ";"), each("\n", "\r\n", "\r\r\n"))
  choices = if separator == "\t" { whole_cells + plain_cells } else { whole_cells }
  var rng = random.new(seed)
  for _ in 0..20 {
    var text = Text(one_of(edit rng, ["", "\u{feff}"])), too_long = List<Int>()
    var meant = List<(Int, Text, Text)>()
    for i in 0..=rng.below(5) {
      (name, note, team) =
        (one_of(edit rng, choices), one_of(edit rng, choices), one_of(edit rng, choices))
      line = text.lines().size + 1
      var row: List<Text> = [team.0, "member", "name", "month", "amount", "note"]
      if i > 0 {
        row = [team.0, "A{i}", name.0, "2026-03", "5.00", note.0]
        meant.push((line, name.1, note.1))
      }

      if rng.below(8) == 0 {
        row[rng.below(row.size)] = one_of(edit rng, long_cells)
        too_long.push(line)
      }

      text.add("{row.join(separator)}{ending.repeat(1 + rng.below(2))}")
    }

    sheet = corrections(text)
    expect sheet.problems.map(it => it.line) == too_long
    expect not too_long.is_empty()
      or sheet.rows.map(row => (row.line, Text(row.value.member_name), Text(row.value.note)))
        == meant
  }
}
