// Rows with quotes in them, as both imports read them.
import random { Rng }
import ./spreadsheet { corrections, prices }

const heading = "member\tname\tmonth\tamount\tnote"

test "a ditto mark doesn't take the next row into its cell" {
  rows = "A1\tIda Lund\t2026-03\t50.00\tOvertime\nA2\tMax Ek\t2026-03\t60.00\t\"\nA3\tUna Roy\t2026-03\t70.00\t\""
  sheet = corrections("{heading}\n{rows}".replace("\t", each("\t", ",")))
  expect sheet.problems.map(it => it.line) == [3]
}

test "a ditto mark doesn't take the next price into its cell" {
  expect prices("month,price,source\n2026-04,12,\"\n2026-05,13,\"").problems.map(it => it.line)
    == [2]
}

test "between tabs, a quote is plain text in a cell that doesn't begin with one" {
  sheet = corrections("{heading}\nA1\tIda \"Red\" Lee\t2026-03\t50.00\t5\" pipe")
  expect sheet.problems.is_empty()
  expect sheet.rows.map(row => (row.value.member_name, row.value.note))
    == [("Ida \"Red\" Lee", "5\" pipe")]
}

test "between commas, a cell in quotes may have a comma or a doubled quote" {
  sheet = corrections(
    `member,name,month,amount,note` + "\n" + `A2,"Ek, Max",2026-03,60.00,"the ""late"" run"`
  )
  expect sheet.rows.map(row => (row.value.member_name, row.value.note))
    == [("Ek, Max", `the "late" run`)]
}

test "text after a closing quote is refused, and so is a stray quote between commas" {
  (text, message) = each(
    (
      "member\tname\tmonth\tamount\nA1\t\"Red\" Lee\t2026-03\t50.00",
      "It can't be read: there's text after a cell's closing quote.",
    ),
    (
      "member,name,month,amount,note\nA1,Ida,2026-03,50.00,5\" pipe",
      "It can't be read: an unquoted cell contains a quote.",
    ),
  )

  expect corrections(text) == Sheet { problems: [Problem { line: 2, message }] }
}

// Cells as they may be written between tabs, and what each means.
const whole_cells: List<(Text, Text)> = [
  ("Ida", "Ida"),
  (`"Ek, Max"`, "Ek, Max"),
  (`"the ""late"" run"`, `the "late" run`),
  (`""""`, `"`),
  ("\"a\tb;c\"", "a\tb;c"),
  ("\"a\t\"\"b\"", "a\t\"b"),
]

const plain_cells: List<(Text, Text)> = [
  (`5" pipe`, `5" pipe`),
  (`Ida "Red"`, `Ida "Red"`),
  (`a""b`, `a""b`),
  (` "`, `"`),
  (` "late"`, `"late"`),
  (`Lund, "Ida`, `Lund, "Ida`),
  (`a,b,c,d,e,f,g`, `a,b,c,d,e,f,g`),
  (`1;"2";3|4`, `1;"2";3|4`),
]

const long_cells: List<Text> = ["\"a\nb\"", "\"\r\n\"", "\"a\n\nb\"\"\nc\"", "\"a\rb\""]

fn one_of<T: Owned + Copy>(edit rng: Rng, choices: [T]) -> T { choices[rng.below(choices.size)] }

test "whatever quotes it has, a sheet with no problem has a row from each of its lines" (
  seed: u16,
) {
  (separator, ending) = (each("\t", ",", ";"), each("\n", "\r\n"))
  odd_cells = (whole_cells + plain_cells).map(it => it.0) + long_cells + [`"`, `"a`, `a"`]
  var rng = random.new(seed)
  for _ in 0..20 {
    var lines = List<Text>()
    for i in 0..=rng.below(5) {
      cells: List<Text> = if i == 0 {
        ["member", "name", "month", "amount", "price", "note", "team"]
      } else {
        ["A{i}", "Ida", "2026-0{i}", "5.00", "12", "", ""]
      }

      var row = copy cells
      if rng.below(2) == 0 {
        row[one_of(edit rng, [1, 5, 6])] = if rng.below(2) == 0 {
          `"`
        } else {
          one_of(edit rng, odd_cells)
        }
      }

      lines.push(row.join(separator))
    }

    text = lines.join(ending)
    (handed_in, priced) = (corrections(text), prices(text))
    count = text.replace("\r\n", "\n").replace("\r", "\n").lines().size
    expected = List.filled_by(count - 1, i => (i + 2, i + 1))
    expect not handed_in.problems.is_empty()
      or handed_in.rows.map(row => (row.line, Int(row.value.month.month))) == expected
    expect not priced.problems.is_empty()
      or priced.rows.map(row => (row.line, Int(row.value.month.month))) == expected
  }
}

test "each row with a cell of several lines is named, and with none every cell is read as written" (
  seed: u16,
) {
  (separator, ending) = (each("\t", ",", ";"), each("\n", "\r\n", "\r\r\n"))
  choices = if separator == "\t" { whole_cells + plain_cells } else { whole_cells }
  var rng = random.new(seed)
  for _ in 0..20 {
    var text = Text(one_of(edit rng, ["", "\u{feff}"])), too_long = List<Int>()
    var meant = List<(Int, Text, Text)>()
    for i in 0..=rng.below(5) {
      (name, note, team) =
        (one_of(edit rng, choices), one_of(edit rng, choices), one_of(edit rng, choices))
      line = text.lines().size + 1
      var row: List<Text> = [team.0, "member", "name", "month", "amount", "note"]
      if i > 0 {
        row = [team.0, "A{i}", name.0, "2026-03", "5.00", note.0]
        meant.push((line, name.1, note.1))
      }

      if rng.below(8) == 0 {
        row[rng.below(row.size)] = one_of(edit rng, long_cells)
        too_long.push(line)
      }

      text.add("{row.join(separator)}{ending.repeat(1 + rng.below(2))}")
    }

    sheet = corrections(text)
    expect sheet.problems.map(it => it.line) == too_long
    expect not too_long.is_empty()
      or sheet.rows.map(row => (row.line, Text(row.value.member_name), Text(row.value.note)))
        == meant
  }
}
