// Splits a CSV file, or cells that were copied out of a spreadsheet, into rows under a heading.
// spreadsheet.stet says what the cells mean.
import csv { Separator }
import unicode
import ./entries { max_batch }

// `line` counts from 1, which is the line with the columns' names.
pub data Row<T: Owned> { key line: Int, value: T }
pub data Problem { key line: Int, message: Text }
pub data Sheet<T: Owned> { rows: List<Row<T>> = [], problems: List<Problem> = [] }

// The row that's being read.
pub type Cells { reader: csv.Reader, pub readonly separator: Separator }

// It's blank if the sheet has no such column.
pub fn Cells.text_in(self, column: Str) -> Text { unicode.trim(@reader.get(column) else "") }

pub fn Cells.comes_straight_after(self, column: Str, earlier: Str) -> Bool {
  @reader.names.find(column) == @reader.names.find(earlier).map(at => at + 1)
}

pub fn Cells.problem(self, message: Text) -> Problem { Problem { line: @reader.line, message } }

// `columns` are those that the heading has to name.
pub fn read<T: Owned>(
  text: Str,
  columns: [Str],
  read_row: fn(Cells) -> T fails Problem,
) -> Sheet<T> {
  if text.is_blank() { return Sheet {} }
  separator = likeliest_separator(text, columns)
  lines = text.lines().map(line => line.strip_suffix("\r") else line)
  problems = find_long_cells(lines, separator)
  if not problems.is_empty() { return Sheet { problems } }

  strict = if separator == '\t' {
    lines.map(with_plain_quotes).join("\n")
  } else {
    lines.join("\n")
  }

  read_strict(strict, separator, columns, read_row) catch e {
    refused(e.line, "It can't be read: {e.kind.message()}.")
  }
}

fn read_strict<T: Owned>(
  text: Str,
  separator: Separator,
  columns: [Str],
  read_row: fn(Cells) -> T fails Problem,
) -> Sheet<T> {
  var cells = Cells { reader: csv.named_reader(text, separator), separator }
  cells.reader.rename_columns(column_name)
  if count_named(columns, cells.reader.names) < columns.size {
    return refused(1, "It has to name these columns: {columns.join(", ")}.")
  }

  var sheet = Sheet<T> {}
  while cells.reader.next() {
    if cells.reader.row.all(it => it.is_blank()) { continue }
    if sheet.rows.size + sheet.problems.size == max_batch {
      return refused(cells.reader.line, "Import up to {max_batch} rows at a time.")
    }

    value = read_row(cells) catch problem {
      sheet.problems.push(problem)
      continue
    }

    sheet.rows.push(Row { line: cells.reader.line, value })
  }

  sheet
}

fn refused<T: Owned>(line: Int, message: Text) -> Sheet<T> {
  Sheet { problems: [Problem { line, message }] }
}

// ## The heading

fn column_name(cell: Str) -> Text { cell.trim().lower_ascii() }

// How many of the columns a heading names.
fn count_named(columns: [Str], names: [Text]) -> Int {
  columns.count(column => names.any(name => name == column))
}

// A stray quote in the rows can mislead csv's guess, so another separator wins if the heading then
// names more of the columns. The heading may have stray quotes too, which csv's reader would
// refuse, so here its quotes are just dropped.
fn likeliest_separator(text: Str, columns: [Str]) -> Separator {
  lines = text.lines()
  heading = lines.first_where(line => columns.any(it => line.lower_ascii().contains(it))) else ""
  separators: List<Separator> = [csv.guess_separator(text), '\t', ',', ';', '|']
  separators.max_by(it => {
    count_named(columns, heading.split(it).list().map(cell => column_name(cell).replace(`"`, "")))
  }) else never
}

// ## Quotes

const runs_over = "A cell that begins with a quote doesn't end on this line. Keep each row to one line, with no ditto marks."

// Names each row that has a cell of several lines, which may hold whole rows between two ditto
// marks.
fn find_long_cells(lines: [Str], separator: Separator) -> List<Problem> {
  var problems = List<Problem>(), is_in_cell = false
  for index, line in lines {
    if problems.size == max_batch { break }
    if not line.has('"') { continue }

    // The rest of a long cell is split as if its opening quote were on this line.
    written = if is_in_cell { "\"{line}" } else { Text(line) }
    cells = split(written, separator)
    if not is_in_cell and cells.any(is_long) {
      problems.push(Problem { line: index + 1, message: runs_over })
    }

    is_in_cell = cells.any(is_unclosed)
  }

  problems
}

fn is_long(cell: Str) -> Bool { is_unclosed(cell) or (is_quoted(cell) and cell.has('\r')) }
fn is_unclosed(cell: Str) -> Bool { is_quoted(cell) and count_quotes(cell) % 2 == 1 }
fn is_quoted(cell: Str) -> Bool { cell.starts_with(`"`) }
fn count_quotes(text: Str) -> Int { text.bytes.count(byte => byte == '"') }

// Returns a line's cells with their quotes still in them. One that begins with a quote goes on past
// a separator until its quotes are paired.
fn split(line: Str, separator: Separator) -> List<Str> {
  var cells = List<Str>(), start = 0, end = -1, quotes = 0
  for piece in line.split(separator) {
    end += 1 + piece.size
    if quotes % 2 == 1 or is_quoted(piece) { quotes += count_quotes(piece) }
    if quotes % 2 == 0 or end == line.size {
      cells.push(line[start..end])
      start = end + 1
    }
  }

  cells
}

// Between tabs, a quote is plain text in a cell that doesn't begin with one. This writes a line so
// that csv reads it that way. `csv.repair` wouldn't, if a quote follows a space.
fn with_plain_quotes(line: Str) -> Text {
  if line.has('"') { split(line, '\t').map(escape).join("\t") } else { line }
}

// A carriage return is left outside quotes, for the reader to refuse.
fn escape(cell: Str) -> Text {
  if is_quoted(cell) or not cell.has('"') or cell.has('\r') { return cell }
  "\"{cell.replace(`"`, `""`)}\""
}
