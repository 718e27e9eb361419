// One employer's balance and payments.
import icons { Icon }
import locale
import extra/data_table { column }
import ../../src/account
import ../../src/payments { PaymentRow }
import ./balance_parts { BalanceStats }
import ./figures { dollars }
import ./layout { Shell }
import ./payment_forms { RecordDialog }
import ./payment_parts { payment_address, who_and_when }

view PaymentListScreen(employer_id: Text) at "/payments/{employer_id}" in Shell {
  live list = await Server.payments.list(employer_id)
  live me = await Server.account.me()
  live balance = @list.balance
  var is_recording = false

  <title>"Payments from {@balance.employer}"</title>
  <header>
    <h1>"Payments from {@balance.employer}"</h1>
    if @me.is_administrator {
      <button class="primary" on.click={@is_recording = true}>
        <Icon name={icons.plus}/>"Record a payment"
      </button>
    }
  </header>
  <BalanceStats paid={@balance.paid} outstanding={@balance.outstanding} overdue={@balance.overdue}>
    <div><dt>"Charged"</dt><dd>{dollars(@balance.charged)}</dd></div>
  </BalanceStats>
  <PaymentTable rows={@list.rows}/>
  if @is_recording {
    <RecordDialog balance={@balance} today={@list.today} on.close={@is_recording = false}/>
  }
}

view PaymentTable(rows: List<PaymentRow>) {
  live columns = [
    column("id.number", "Payment"),
    column("transfer.arrived", "Arrived"),
    column("transfer.reference", "Reference", cell_class: "wrap"),
    column("transfer.amount", "Amount"),
    column("recorded.at", "Recorded", cell_class: "wrap"),
    column("status", "Status", cell_class: "wrap", has_data: false),
  ]
  live table =
    data_table.table(rows, row => "{row.id.number}", @columns, default_sort: "-id.number")

  <data_table.Table table={@table} label="Payments" empty="No payments have been recorded yet.">
    view cell(row, field) { <PaymentCell row={row} field={field}/> }
  </data_table.Table>
  <data_table.Footer table={@table}/>
}

view PaymentCell(row: PaymentRow, field: Text) {
  match field {
    "id.number" => <a class="row-link" href={payment_address(row.id)}>"Payment {row.id.number}"</a>
    "transfer.arrived" => "{locale.date(row.transfer.arrived)}"
    "transfer.reference" => "{row.transfer.reference}"
    "transfer.amount" => "{dollars(row.transfer.amount)}"
    "recorded.at" => "{who_and_when(row.recorded)}"
    else => <div class="row marked">
      if row.reversed is some(reversed) {
        <span class="badge danger">"Reversed"</span>
        <span>" {who_and_when(reversed.act)}"</span>
      } else {
        <span class="badge success">"Standing"</span>
      }
    </div>
  }
}
