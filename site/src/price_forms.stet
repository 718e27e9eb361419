// The dialogs in which an administrator enters a month's price, or changes it.
import editing { Draft }
import time { YearMonth }
import widgets/dialog
import ../../share/entries { MonthlyPrice }
import ../../share/money { Price }
import ../../share/months
import ../../share/price_jumps
import ../../src/prices { PriceRow }
import ./figures { unit_price }
import ./layout { Field, FormButtons }
import ./month_options { MonthOptions }

pub view NewPriceDialog(month: YearMonth?, this_month: YearMonth, on.close) {
  var chosen = month
  var price: Price? = none

  <dialog.Dialog aria-label="New price" on.close={on.close()}>
    <h2>"Enter a price"</h2>
    <form
      on.submit={
        await Server.prices.add(form)
        on.close()
      }
    >
      <div>
        <label>
          "Month"
          <select name="month" value={edit @chosen} required>
            <MonthOptions newest={this_month} chosen={@chosen}/>
          </select>
        </label>
      </div>
      <Field
        label="Unit price"
        name="price"
        value={edit @price}
        inputmode="decimal"
        placeholder="0.0000"
        required
        autofocus={month is not none}
      />
      <JumpWarning month={@chosen} price={@price}/>
      <FormButtons label="Save price" on.cancel={on.close()}/>
    </form>
  </dialog.Dialog>
}

pub view ChangePriceDialog(row: PriceRow, on.close) {
  var draft = Draft.of(row.price)

  <dialog.Dialog aria-label="Change a price" on.close={on.close()}>
    <h2>"The price for {months.name(row.month)}"</h2>
    <form
      edits={edit @draft}
      key={"{row.month}"}
      on.submit={
        await Server.prices.change(row.month, form)
        on.close()
      }
    >
      <Field label="Unit price" inputmode="decimal" value={edit @draft} required autofocus/>
      <JumpWarning month={row.month} price={@draft.value()}/>
      <p class="muted">
        "Open corrections will use the new price. Accepted sums stay as they are."
      </p>
      <FormButtons label="Save price" on.cancel={on.close()}/>
    </form>
  </dialog.Dialog>
}

view JumpWarning(month: YearMonth?, price: Price?) {
  live list = Server.prices.list()

  typed = MonthlyPrice { month: month else return, price: price else return }
  saved = (@list?.rows else return).map(row => MonthlyPrice { month: row.month, price: row.price })

  if price_jumps.far_neighbor(typed, saved) is some(neighbor) {
    <p class="alert warning">"That's {away_from(neighbor)}. Check it before you save."</p>
  }
}

pub fn away_from(neighbor: MonthlyPrice) -> Text {
  "over 25% away from {unit_price(neighbor.price)}, the price for {months.name(neighbor.month)}"
}

// Enters a missing price from the screen that needs it.
pub view PriceButton(month: YearMonth, this_month: YearMonth) {
  var is_open = false

  <button on.click={@is_open = true}>"Enter the price for {months.short_name(month)}"</button>
  if @is_open {
    <NewPriceDialog month={month} this_month={this_month} on.close={@is_open = false}/>
  }
}
