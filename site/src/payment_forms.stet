// The dialogs in which an administrator records a payment, or reverses one.
import calls
import locale
import router
import time { Date }
import widgets/dialog
import ../../share/money { Usd }
import ../../share/months
import ../../src/balances { Balance }
import ../../src/payment { PaymentId }
import ../../src/recording { PaymentPreview }
import ./figures { dollars, unit_price }
import ./layout { Field, FormButtons }
import ./payment_parts { payment_address }

pub view RecordDialog(balance: Balance, today: Date, on.close) {
  var preview: PaymentPreview? = none  // No refresh changes this, so it's saved as it was read.
  var refusal: Text? = none
  var opened_on = today  // A field that hasn't been typed in would follow `today` past midnight.

  fn save(shown: PaymentPreview) {
    // allow(unchecked-edit): the server compares this preview with what's saved.
    id = await Server.recording.record(calls.Seen.of(shown)) catch e {
      (@preview, @refusal) = (none, e.message)
      return
    }

    router.push(payment_address(id))
  }

  <dialog.Dialog aria-label="Record a payment" on.close={on.close()}>
    <h2>"Record a payment from {balance.employer}"</h2>
    <form
      hidden={@preview is not none}
      on.submit={
        @refusal = none
        @preview = await Server.recording.preview(balance.employer_id, form)
      }
    >
      if @refusal is some(message) { <p class="alert danger" role="alert">{message}</p> }
      <p class="muted">"{dollars(balance.outstanding)} is outstanding."</p>
      <Field
        label="Amount"
        name="amount"
        inputmode="decimal"
        placeholder="0.00"
        required
        autofocus
      />
      <Field label="Day it arrived" name="arrived" type="date" value={@opened_on} required/>
      <Field label="Bank's reference" name="reference" autocomplete="off" required/>
      <FormButtons label="Preview" on.cancel={on.close()}/>
    </form>
    if @preview is some(shown) {
      // The focus isn't on the button, so that a second press of Enter doesn't skip the preview.
      <form
        aria-label="Preview of the payment"
        tabindex="-1"
        autofocus
        on.submit={await save(shown)}
      >
        <Preview shown={shown}/>
        <footer>
          <button class="primary">"Save payment"</button>
          <button type="button" on.click={@preview = none}>"Back"</button>
        </footer>
      </form>
    }
  </dialog.Dialog>
}

view Preview(shown: PaymentPreview) {
  sent = shown.transfer

  <p class="typed">
    "{dollars(sent.amount)} arrived on {locale.date(sent.arrived)}, with the reference {sent.reference}."
  </p>
  <p>
    "It buys units at {unit_price(shown.price.price)}, the price for {months.name(shown.price.month)}."
  </p>
  <ul class="list">
    for portion in shown.portions {
      <li>
        <div>"Statement for {months.name(portion.month)}"</div> <strong>
          {dollars(portion.amount)}
        </strong>
      </li>
    }
  </ul>
}

pub view ReverseButton(id: PaymentId, amount: Usd) {
  var is_asking = false

  <button class="ghost" on.click={@is_asking = true}>"Reverse"</button>
  if @is_asking {
    <dialog.Dialog aria-label="Reverse this payment" on.close={@is_asking = false}>
      <h2>"Reverse payment {id.number}"</h2>
      <form
        on.submit={
          await Server.recording.reverse(id.employer_id, id.number, form)
          @is_asking = false
        }
      >
        <p class="muted">
          "Its {dollars(amount)} will be outstanding again. This can't be undone."
        </p>
        <div><label>"Reason" <textarea name="reason" rows="3" required></textarea></label></div>
        <FormButtons label="Reverse it" on.cancel={@is_asking = false}/>
      </form>
    </dialog.Dialog>
  }
}
