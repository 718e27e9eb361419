// The price of a unit in each month.
import icons { Icon }
import locale
import time { YearMonth }
import extra/data_table { column }
import ../../share/entries { MonthlyPrice }
import ../../share/months
import ../../src/account
import ../../src/prices { PriceRow }
import ./figures { price_move, unit_price }
import ./layout { Shell }
import ./price_chart { PriceChart }
import ./price_forms { ChangePriceDialog, NewPriceDialog }

view PricesScreen() at "/prices" in Shell {
  live list = await Server.prices.list()
  live me = await Server.account.me()
  live is_up_to_date = @list.rows.last()?.month == @list.this_month
  var is_adding = false

  <title>"Unit prices"</title>
  <header>
    <hgroup>
      <h1>"Unit prices"</h1>
      <p>"What one unit of the plan's fund cost in each month."</p>
    </hgroup>
    if @me.is_administrator {
      <a class="button" href="/prices/import"><Icon name={icons.upload}/>"Import"</a>
      <button class="primary" on.click={@is_adding = true}>
        <Icon name={icons.plus}/>"Enter a price"
      </button>
    }
  </header>
  <PriceChart
    points={@list.rows.map(row => MonthlyPrice { month: row.month, price: row.price })}
    label="Price history"
  />
  <PriceTable rows={@list.rows} may_change={@me.is_administrator}/>
  if @is_adding {
    <NewPriceDialog
      month={if @is_up_to_date { none } else { @list.this_month }}
      this_month={@list.this_month}
      on.close={@is_adding = false}
    />
  }
}

view PriceTable(rows: List<PriceRow>, may_change: Bool) {
  live columns = [
    column("month", "Month", cell_class: "month"),
    column("entered_at", "Entered"),
    column("price", "Price", cell_class: "price"),
    column("move", "Change on the month", numeric: true, cell_class: "move", has_data: false),
    data_table.actions_column("Change"),
  ]
  live table = data_table.table(rows, row => "{row.month}", @columns, default_sort: "-month")
  var changing: YearMonth? = none

  <data_table.Table table={@table} label="Prices by month" empty="No prices have been entered yet.">
    view cell(row, field) {
      match field {
        "month" => "{months.name(row.month)}"
        "entered_at" => <Entered row={row}/>
        "price" => "{unit_price(row.price)}"
        "move" => "{move_on_the_month(rows, row)}"
        else => if may_change {
          <button
            class="ghost icon small"
            aria-label="Change the price for {months.name(row.month)}"
            on.click={@changing = row.month}
          >
            <Icon name={icons.pencil}/>
          </button>
        }
      }
    }
  </data_table.Table>
  <data_table.Footer table={@table}/>
  if rows.first_where(row => row.month == @changing) is some(chosen) {
    <ChangePriceDialog row={chosen} on.close={@changing = none}/>
  }
}

view Entered(row: PriceRow) {
  "{locale.moment_date(row.entered_at)} "
  if not row.replaced.is_empty() {
    <span class="badge">"was {row.replaced.map(price => unit_price(price)).join(", then ")}"</span>
  }
}

// It's blank if the month before has no price.
fn move_on_the_month(rows: [PriceRow], row: PriceRow) -> Text {
  previous = rows.first_where(other => other.month.months_until(row.month) == 1) else return ""
  price_move(previous.price, row.price)
}
