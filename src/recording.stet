// An administrator previews an employer's payment and saves it, or reverses one.
import calls { Seen }
import time { YearMonth }
import server/backend { Now, Staff, Tx, User }
import ../share/entries { Reason, Transfer }
import ../share/money { Usd }
import ../share/months
import ./access { Viewer }
import ./correction { QuotedPrice }
import ./corrections
import ./debts
import ./payment { Payment, PaymentId, Reversal }
import ./quotes
import ./sharing { Debt, Share }
import ./state { State, stamp }

// How much of a payment goes to one month's statement.
pub data Portion { key month: YearMonth, amount: Usd }

// `revision` counts the changes to that employer's payments.
pub data PaymentPreview {
  employer_id: Text,
  transfer: Transfer,
  price: QuotedPrice,
  revision: Int,
  portions: List<Portion>,
}

export query preview(
  staff: Staff,
  db: State,
  now: Now,
  employer_id: Text,
  transfer: Transfer,
) -> PaymentPreview {
  viewer = access.viewer(db, User.of_staff(staff))
  price = price_for(db, transfer, now)
  owed = debts_to_pay(db, viewer, employer_id, transfer)
  PaymentPreview {
    employer_id,
    transfer,
    price,
    revision: revision_of(db, viewer, employer_id),
    portions: portions_of(sharing.share_out(transfer.amount, owed, price.price), owed),
  }
}

// A correction that's been accepted since the preview is last in line, so it changes no share.
// allow(mass-assignment): the id is only looked up, and the price is only compared.
export mutation record(
  staff: Staff,
  edit db: State,
  edit tx: Tx,
  seen: Seen<PaymentPreview>,
) -> PaymentId {
  PaymentPreview { employer_id, transfer, .. } = seen.value
  viewer = access.viewer(db, User.of_staff(staff))
  price = price_for(db, transfer, tx.now)
  if price != seen.value.price { fail changed("The price has") }
  if revision_of(db, viewer, employer_id) != seen.value.revision {
    fail changed("This employer's payments have")
  }

  owed = debts_to_pay(db, viewer, employer_id, transfer)
  shares = sharing.share_out(transfer.amount, owed, price.price)
  id = PaymentId { employer_id, number: db.count_payments(employer_id) + 1 }
  db.add_payment(id, Payment { transfer, price, shares, recorded: stamp(tx) })
  id
}

// A payment that stands has never changed, so its number says all that was seen of it.
export mutation reverse(
  staff: Staff,
  edit db: State,
  edit tx: Tx,
  employer_id: Text,
  number: Int,
  reason: Reason,
) {
  id = PaymentId { employer_id, number }
  var saved = access.viewer(db, User.of_staff(staff)).payment(db, id)
  if not saved.stands() {
    fail calls.invalid("Payment {number} has already been reversed.")
  }

  saved.reversal = Reversal { reason, stamp: stamp(tx) }
  db.save_payment(id, saved)
}

fn changed(what: Str) -> calls.CallError {
  corrections.out_of_date(
    "{what} changed since your preview, so nothing was saved. Preview it again."
  )
}

fn price_for(db: State, transfer: Transfer, now: Moment) -> QuotedPrice {
  if transfer.arrived > time.date(now) {
    fail calls.invalid("It can't have arrived after today.", field: "arrived")
  }

  month = transfer.arrived.year_month()
  quotes.price_in(db, month)
    else fail calls.invalid("Enter the price for {months.name(month)} first.", field: "arrived")
}

// Refuses a payment that's a repeat, or is more than the debts come to.
fn debts_to_pay(db: State, viewer: Viewer, employer_id: Str, transfer: Transfer) -> List<Debt> {
  if not db.employers.has(employer_id) { fail calls.not_found("There's no such employer.") }
  repeated = viewer.payment_ids(db, employer_id).first_where(id => {
    viewer.listed_payment(db, id).holds_reference(transfer.reference)
  })

  if repeated is some(id) {
    fail calls.invalid("Payment {id.number} already has that reference.", field: "reference")
  }

  owed = debts.owed_by(db, viewer, employer_id)
  outstanding = owed.sum(debt => debt.left.owed())
  if transfer.amount > outstanding {
    fail calls.invalid("Only {in_dollars(outstanding)} is outstanding.", field: "amount")
  }

  owed
}

fn in_dollars(amount: Usd) -> Text {
  "${(amount.units / 100).with_commas()}.{(amount.units % 100).zero_pad(2)}"
}

// Each payment is recorded once, and reversed at most once.
fn revision_of(db: State, viewer: Viewer, employer_id: Str) -> Int {
  ids = viewer.payment_ids(db, employer_id)
  ids.size + ids.count(id => not viewer.listed_payment(db, id).stands())
}

// Each share is for the debt at the same place.
fn portions_of(shares: [Share], owed: [Debt]) -> List<Portion> {
  var by_month = Map<YearMonth, Usd>()
  for i, share in shares {
    by_month.get_or_insert(owed[i].billed_in, 0) += share.paid.owed()
  }

  by_month.map((month, amount) => Portion { month, amount })
}
