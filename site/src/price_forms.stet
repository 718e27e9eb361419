// The dialogs in which an administrator enters a month's price, or changes it.
import editing { Draft }
import time { YearMonth }
import widgets/dialog
import ../../share/months
import ../../src/prices { PriceRow }
import ./layout { Field, FormButtons }
import ./month_options { MonthOptions }

pub view NewPriceDialog(month: YearMonth?, this_month: YearMonth, on.close) {
  <dialog.Dialog aria-label="New price" on.close={on.close()}>
    <h2>"Enter a price"</h2>
    // allow(unchecked-edit): the month is only a suggestion, and `add` never replaces a price.
    <form
      on.submit={
        await Server.prices.add(form)
        on.close()
      }
    >
      <div>
        <label>
          "Month"
          <select name="month" value={month} required>
            <MonthOptions newest={this_month} chosen={month}/>
          </select>
        </label>
      </div>
      <Field
        label="Unit price"
        name="price"
        inputmode="decimal"
        placeholder="0.0000"
        required
        autofocus={month is not none}
      />
      <FormButtons label="Save price" on.cancel={on.close()}/>
    </form>
  </dialog.Dialog>
}

pub view ChangePriceDialog(row: PriceRow, on.close) {
  var draft = Draft.of(row.price)

  <dialog.Dialog aria-label="Change a price" on.close={on.close()}>
    <h2>"The price for {months.name(row.month)}"</h2>
    <form
      edits={edit @draft}
      key={"{row.month}"}
      on.submit={
        await Server.prices.change(row.month, form)
        on.close()
      }
    >
      <Field label="Unit price" inputmode="decimal" value={edit @draft} required autofocus/>
      <p class="muted">
        "Open corrections will use the new price. Accepted sums stay as they are."
      </p>
      <FormButtons label="Save price" on.cancel={on.close()}/>
    </form>
  </dialog.Dialog>
}

// Enters a missing price from the screen that needs it.
pub view PriceButton(month: YearMonth, this_month: YearMonth) {
  var is_open = false

  <button on.click={@is_open = true}>"Enter the price for {months.short_name(month)}"</button>
  if @is_open {
    <NewPriceDialog month={month} this_month={this_month} on.close={@is_open = false}/>
  }
}
