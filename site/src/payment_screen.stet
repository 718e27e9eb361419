// One payment, and what to credit to each member for it.
import icons { Icon }
import locale
import extra/data_table { column }
import ../../share/months
import ../../src/account
import ../../src/credits { Credit }
import ../../src/payments { PaymentRow }
import ./correction_parts { Totals }
import ./credits_file
import ./figures { dollars, unit_count, unit_price }
import ./layout { Shell }
import ./payment_forms { ReverseButton }
import ./payment_parts { who_and_when }

view PaymentScreen(employer_id: Text, number: Int) at "/payments/{employer_id}/{number}" in Shell {
  live receipt = await Server.payments.get(employer_id, number)
  live me = await Server.account.me()
  live row = @receipt.row
  live title = if @row.reversed is none { "Payment {number}" } else { "Payment {number}, reversed" }

  <title>{@title}</title>
  <header>
    <hgroup>
      <h1>{@title}</h1>
      <p class="typed">
        <a href="/payments/{employer_id}">{@receipt.employer}</a>
        " · Arrived {locale.date(@row.transfer.arrived)} · Reference {@row.transfer.reference}"
      </p>
    </hgroup>
    if @me.is_administrator and @row.reversed is none {
      <ReverseButton id={@row.id} amount={@row.transfer.amount}/>
    }
    <button on.click={credits_file.download(@receipt)}>
      <Icon name={icons.download}/>"Download CSV"
    </button>
  </header>
  <ReversalNotice row={@row}/>
  <Totals cost={@row.total} label="Total">
    <div><dt>"Units"</dt><dd>{unit_count(@row.units)}</dd></div>
  </Totals>
  <h2>
    if @row.reversed is none { "Credits" } else { "Reversed credits" }
  </h2>
  <CreditTable credits={@receipt.credits}/>
  <p class="muted">
    "Each correction's share bought units at {unit_price(@row.price)}, the price for {months.name(@row.transfer.arrived.year_month())}, rounded to four places."
  </p>
  <p class="muted">"Recorded by {who_and_when(@row.recorded)}"</p>
}

view ReversalNotice(row: PaymentRow) {
  reversed = row.reversed else return

  <div class="alert danger">
    <div>
      <p><strong>"This payment was reversed, so take these credits back."</strong></p>
      <p class="typed">{reversed.reason}</p>
      <small>"Reversed by {who_and_when(reversed.act)}"</small>
    </div>
  </div>
}

view CreditTable(credits: List<Credit>) {
  live columns = [
    column("member_number", "Member number"),
    column("member_name", "Name", cell_class: "wrap"),
    column("paid.shortfall", "Shortfall"),
    column("paid.growth", "Lost growth"),
    column("total", "Total", numeric: true, has_data: false),
    column("units", "Units"),
  ]
  live table = data_table.table(
    credits,
    credit => credit.member_number,
    @columns,
    default_sort: "member_name",
    is_paged: false,
  )

  <data_table.Table table={@table} label="Credits" class="long-table">
    view cell(credit, field) {
      match field {
        "member_number" => "{credit.member_number}"
        "member_name" => "{credit.member_name}"
        "paid.shortfall" => "{dollars(credit.paid.shortfall)}"
        "paid.growth" => "{dollars(credit.paid.growth)}"
        "total" => <strong>{dollars(credit.paid.owed())}</strong>
        else => "{unit_count(credit.units)}"
      }
    }
  </data_table.Table>
}
