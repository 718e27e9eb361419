// What each employer has been charged, and has paid.
import extra/data_table { column }
import ../../src/balances
import ./balance_parts { Overdue }
import ./figures { dollars }
import ./layout { Shell }

view BalancesScreen() at "/payments" in Shell {
  live all = await Server.balances.list()
  live columns = [
    column("employer", "Employer", cell_class: "wrap"),
    column("charged", "Charged"),
    column("paid", "Paid"),
    column("outstanding", "Outstanding"),
    column("overdue", "Overdue"),
  ]
  live table = data_table.table(@all, it => it.employer_id, @columns, default_sort: "-overdue")

  <title>"Payments"</title>
  <header>
    <hgroup>
      <h1>"Payments"</h1>
      <p>"A statement is due by the last day of the following month."</p>
    </hgroup>
  </header>
  <data_table.Table table={@table} label="Balances" empty="There's no employer to show.">
    view cell(balance, field) {
      match field {
        "employer" => <a class="row-link" href="/payments/{balance.employer_id}">
          {balance.employer}
        </a>
        "charged" => "{dollars(balance.charged)}"
        "paid" => "{dollars(balance.paid)}"
        "outstanding" => "{dollars(balance.outstanding)}"
        else => <Overdue amount={balance.overdue}/>
      }
    }
  </data_table.Table>
  <data_table.Footer table={@table}/>
}
