// The dialogs in which an administrator enters a month's price, or changes it.
import editing { Draft }
import time { YearMonth }
import widgets/dialog
import ../../share/money { Price }
import ../../share/months
import ../../src/prices { PriceRow }
import ./figures { unit_price }
import ./layout { Field, FormButtons }
import ./month_options { MonthOptions }

pub view NewPriceDialog(month: YearMonth?, this_month: YearMonth, on.close) {
  var chosen = month
  var price: Price? = none

  <dialog.Dialog aria-label="New price" on.close={on.close()}>
    <h2>"Enter a price"</h2>
    <form
      on.submit={
        await Server.prices.add(form)
        on.close()
      }
    >
      <div>
        <label>
          "Month"
          <select name="month" value={edit @chosen} required>
            <MonthOptions newest={this_month} chosen={@chosen}/>
          </select>
        </label>
      </div>
      <Field
        label="Unit price"
        name="price"
        value={edit @price}
        inputmode="decimal"
        placeholder="0.0000"
        required
        autofocus={month is not none}
      />
      <JumpWarning month={@chosen} price={@price}/>
      <FormButtons label="Save price" on.cancel={on.close()}/>
    </form>
  </dialog.Dialog>
}

pub view ChangePriceDialog(row: PriceRow, on.close) {
  var draft = Draft.of(row.price)

  <dialog.Dialog aria-label="Change a price" on.close={on.close()}>
    <h2>"The price for {months.name(row.month)}"</h2>
    <form
      edits={edit @draft}
      key={"{row.month}"}
      on.submit={
        await Server.prices.change(row.month, form)
        on.close()
      }
    >
      <Field label="Unit price" inputmode="decimal" value={edit @draft} required autofocus/>
      <JumpWarning month={row.month} price={@draft.value()}/>
      <p class="muted">
        "Open corrections will use the new price. Accepted sums stay as they are."
      </p>
      <FormButtons label="Save price" on.cancel={on.close()}/>
    </form>
  </dialog.Dialog>
}

// An acceptance can't be undone, so this points out a likely slip before it's saved.
view JumpWarning(month: YearMonth?, price: Price?) {
  live list = Server.prices.list()

  when = month else return
  typed = price else return
  others = (@list?.rows else return).filter(row => row.month != when)
  nearest = others.min_by(row => row.month.months_until(when).abs()) else return
  (usual, quarter) = (nearest.price.units, nearest.price.units / 4)

  if not (usual - quarter <= typed.units <= usual + quarter) {
    <p class="alert warning">
      "That's over 25% away from {unit_price(nearest.price)}, the price for {months.name(nearest.month)}. Check it before you save."
    </p>
  }
}

// Enters a missing price from the screen that needs it.
pub view PriceButton(month: YearMonth, this_month: YearMonth) {
  var is_open = false

  <button on.click={@is_open = true}>"Enter the price for {months.short_name(month)}"</button>
  if @is_open {
    <NewPriceDialog month={month} this_month={this_month} on.close={@is_open = false}/>
  }
}
