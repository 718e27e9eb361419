// The list of monthly statements, and one statement to print or download.
import icons { Icon }
import locale
import time { YearMonth }
import extra/data_table { column }
import ../../share/months
import ../../src/corrections { Row }
import ../../src/statements { Summary }
import ./balance_parts { BalanceStats }
import ./correction_cells { CorrectionCell }
import ./correction_parts { Totals }
import ./figures { dollars }
import ./layout { Shell }
import ./statement_file

view StatementList() at "/statements" in Shell {
  live summaries = await Server.statements.list()
  live columns = [
    column("month", "Accepted in"),
    column("employer", "Employer", cell_class: "wrap"),
    column("count", "Corrections"),
    column("total.shortfall", "Shortfall"),
    column("total.growth", "Lost growth"),
    column("owed", "Owed", numeric: true, has_data: false),
    column("paid", "Paid"),
    column("outstanding", "Outstanding"),
  ]
  live table = data_table.table(
    @summaries,
    it => "{it.employer_id}/{it.month}",
    @columns,
    default_sort: "-month,employer",
  )

  <title>"Statements"</title>
  <header>
    <hgroup><h1>"Statements"</h1><p>"The sums that were fixed in each month."</p></hgroup>
  </header>
  <data_table.Table
    table={@table}
    label="Statements"
    empty="There'll be a statement once a correction is accepted."
  >
    view cell(summary, field) { <SummaryCell summary={summary} field={field}/> }
  </data_table.Table>
  <data_table.Footer table={@table}/>
}

view SummaryCell(summary: Summary, field: Text) {
  match field {
    "month" => <span>
      <a class="row-link" href="/statements/{summary.employer_id}/{summary.month}">
        {months.name(summary.month)}
      </a>
      if not summary.is_final { " " <span class="badge">"so far"</span> }
      if summary.overdue > 0 { " " <span class="badge danger">"overdue"</span> }
    </span>
    "employer" => "{summary.employer}"
    "count" => "{summary.count}"
    "total.shortfall" => "{dollars(summary.total.shortfall)}"
    "total.growth" => "{dollars(summary.total.growth)}"
    "paid" => "{dollars(summary.paid)}"
    "outstanding" => <span class.danger={summary.overdue > 0}>{dollars(summary.outstanding)}</span>
    else => <strong>{dollars(summary.total.owed())}</strong>
  }
}

view StatementScreen(
  employer_id: Text,
  month: YearMonth,
) at "/statements/{employer_id}/{month}" in Shell {
  live statement = await Server.statements.get(employer_id, month)
  live summary = @statement.summary

  <title>"Statement for {months.name(month)}"</title>
  <header>
    <hgroup>
      <h1>"Statement for {months.name(month)}"</h1>
      <p>
        "{@summary.employer} · {@summary.count.with_noun("correction", "corrections")} accepted"
        if not @summary.is_final { " so far" }
      </p>
    </hgroup>
    <button class="ghost" on.click={Window.print()}><Icon name={icons.printer}/>"Print"</button>
    <button on.click={statement_file.download(@statement)}>
      <Icon name={icons.download}/>"Download CSV"
    </button>
  </header>
  <Totals cost={@summary.total} label="Owed"/>
  <BalanceStats paid={@summary.paid} outstanding={@summary.outstanding} overdue={@summary.overdue}/>
  <StatementTable rows={@statement.rows}/>
  <p class="muted">
    "Each sum is the greater of the shortfall and the missed units' cost when it was accepted, rounded up to a cent."
    " This statement is due by {locale.date(months.due_date(month))}."
  </p>
}

view StatementTable(rows: List<Row>) {
  live columns = [
    column("details.member_name", "Member", cell_class: "wrap"),
    column("id.number", "No."),
    column("details.month", "Month"),
    column("quote.then.price", "Price then", numeric: true),
    column("units", "Units", numeric: true, has_data: false),
    column("quote.now.price", "Price fixed", numeric: true),
    column("details.missed", "Shortfall"),
    column("quote.cost.growth", "Lost growth", numeric: true),
    column("owed", "Owed", numeric: true, has_data: false),
  ]
  live table = data_table.table(
    rows,
    row => "{row.id.number}",
    @columns,
    default_sort: "details.member_name,details.month",
    is_paged: false,
  )

  <data_table.Table table={@table} label="Accepted corrections" class="long-table">
    view cell(row, field) { <CorrectionCell row={row} field={field}/> }
  </data_table.Table>
}
