// A clerk hands in a whole spreadsheet of corrections.
import fields
import router
import extra/data_table { column }
import widgets/toasts
import ../../share/entries { Details }
import ../../share/months
import ../../share/sheet_rows { Problem, Sheet }
import ../../share/spreadsheet
import ../../src/account
import ../../src/filing
import ./figures { dollars }
import ./layout { Shell }
import ./sheet_input { Problems, SheetInput }

const example =
  "member,name,month,amount,note\nM-1040,Ida Lund,2026-03,184.50,Overtime was left out"

view ImportCorrections() at "/corrections/import" in Shell {
  live me = await Server.account.me()
  var opened_by = @me  // This keeps the employer that the screen was opened for.
  var text = ""
  live sheet = spreadsheet.corrections(@text)
  live batch = @sheet.rows.map(row => row.value)
  live refusals = Server.filing.check_batch(@batch)
  live problems = all_problems(@sheet, @refusals else [])

  <title>"Import corrections"</title>
  <header>
    <hgroup>
      <h1>"Import corrections for {@opened_by.employer else "no employer"}"</h1>
      <p>"The first line names the columns: member, name, month, amount and, if you like, note."</p>
    </hgroup>
  </header>

  // What was typed only comes back under the same key.
  <SheetInput key={@opened_by.employer_id else ""} text={edit @text} example={example}/>
  if not @problems.is_empty() { <Problems problems={@problems}/> }
  if not @batch.is_empty() {
    how_many = @batch.size.with_noun("correction", "corrections")
    <div class="row">
      <h2>"A shortfall of {dollars(@batch.sum(it => it.missed))} in all"</h2>
      <button
        class="primary end"
        disabled={not @problems.is_empty()}
        on.click={
          notice = "Handed in {how_many}."
          await Server.filing.hand_in_batch(@opened_by.employer_id else "", @batch)
          @text = ""
          toasts.show(notice, kind: :success)
          router.push("/")
        }
      >
        "Hand in {how_many}"
      </button>
    </div>
    <BatchTable lines={@sheet.rows.map(row => Line { number: row.line, details: row.value })}/>
  }
}

// `refusals` has the server's answer for each row that could be read.
fn all_problems(sheet: Sheet<Details>, refusals: [Text?]) -> List<Problem> {
  var problems = copy sheet.problems
  for i, row in sheet.rows {
    if refusals.get(i) is some(some(message)) { problems.push(Problem { line: row.line, message }) }
  }

  problems.sorted_by(problem => problem.line)
}

data Line { number: Int, details: Details }

Line is fields.Fields

view BatchTable(lines: List<Line>) {
  live columns = [
    column("details.member_name", "Name", cell_class: "wrap"),
    column("details.member_number", "Member"),
    column("details.month", "Month"),
    column("details.note", "Note", cell_class: "wrap"),
    column("details.missed", "Amount"),
  ]
  live table = data_table.table(lines, line => "{line.number}", @columns)

  <data_table.Table table={@table} label="Corrections to hand in">
    view cell(line, field) {
      match field {
        "details.month" => "{months.short_name(line.details.month)}"
        "details.missed" => "{dollars(line.details.missed)}"
        else => "{@table.cell_text(line, field)}"
      }
    }
  </data_table.Table>
  <data_table.Footer table={@table}/>
}
