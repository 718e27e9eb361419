// An administrator previews an employer's payment and saves it, or reverses one.
part recording_claims

import calls { Seen }
import time { YearMonth }
import server/backend { Now, Staff, Tx, User }
import ../share/entries { Reason, Transfer }
import ../share/money { Usd }
import ../share/months
import ./access { Viewer }
import ./correction { Id, QuotedPrice }
import ./corrections
import ./debts
import ./payment { Payment, PaymentId, Reversal }
import ./quotes
import ./roles { Role }
import ./sharing { Debt, Part, Share }
import ./state { State, stamp }

// How much of a payment goes to one month's statement.
pub data Portion { key month: YearMonth, amount: Usd }

// `revision` counts the changes to that employer's payments.
pub data PaymentPreview {
  employer_id: Text,
  transfer: Transfer,
  price: QuotedPrice,
  revision: Int,
  portions: List<Portion>,
}

export query preview(
  staff: Staff,
  db: State,
  now: Now,
  employer_id: Text,
  transfer: Transfer,
) -> PaymentPreview {
  viewer = access.viewer(db, User.of_staff(staff))
  price = price_for(db, transfer, now)
  owed = debts.owed_by(db, viewer, employer_id)
  check_payable(db, viewer, employer_id, transfer, owed)
  PaymentPreview {
    employer_id,
    transfer,
    price,
    revision: revision_of(db, viewer, employer_id),
    portions: portions_of(sharing.share_out(transfer.amount, owed, price.price), owed),
  }
}

// A correction that's been accepted since the preview is last in line, so it changes no share.
// allow(mass-assignment): the id is only looked up, and the price is only compared.
export mutation record(
  staff: Staff,
  edit db: State,
  edit tx: Tx,
  seen: Seen<PaymentPreview>,
) -> PaymentId {
  spec shown = seen.value
  spec owed_before =
    debts.owed_by(old db, access.viewer(old db, User.of_staff(staff)), shown.employer_id)

  // It's refused if the price or that employer's payments have changed since the preview, or if
  // it's from the future, a repeat, or more than is outstanding. Nothing else is refused.
  claim if staff.role >= Role.administrator.rank() {
    succeeds
      == (is_current(old db, shown)
        and shown.transfer.arrived <= time.date(tx.now)
        and is_payable(old db, shown.employer_id, shown.transfer, owed_before))
  }

  // It saves what was previewed, shared among the debts in their order, and touches no other
  // payment.
  claim if succeeds {
    result.employer_id == shown.employer_id
      and db.payments.differs_only_at((old db).payments, result.key())
      and state.payment_at(db, result) is some(saved)
      and saved.transfer == shown.transfer
      and saved.price == shown.price
      and sharing.fills_in_turn(saved.shares, owed_before)
      and saved.shares.sum(it => sharing.total_cents(it.paid)) == saved.transfer.amount.units
      and sharing.are_bought_at(saved.shares, saved.price.price)
      and db.owes_for(shown.employer_id, saved.shares)
  }

  claim if succeeds and (old db).is_paid_rightly() { db.is_paid_rightly() }

  PaymentPreview { employer_id, transfer, .. } = seen.value
  viewer = access.viewer(db, User.of_staff(staff))
  price = price_for(db, transfer, tx.now)
  if price != seen.value.price { fail changed("The price has") }
  if revision_of(db, viewer, employer_id) != seen.value.revision {
    fail changed("This employer's payments have")
  }

  owed = debts.owed_by(db, viewer, employer_id)
  check_payable(db, viewer, employer_id, transfer, owed)
  prove identical(owed, owed_before)
  shares = sharing.share_out(transfer.amount, owed, price.price)
  prove shares.sum(it => sharing.total_cents(it.paid)) == transfer.amount.units
  id = PaymentId { employer_id, number: db.count_payments(employer_id) + 1 }
  spec saved_shares = shares
  db.add_payment(id, Payment { transfer, price, shares, recorded: stamp(tx) })
  proof shares_fit(old db, db, employer_id, saved_shares, owed)
  id
}

// A payment that stands has never changed, so its number says all that was seen of it.
export mutation reverse(
  staff: Staff,
  edit db: State,
  edit tx: Tx,
  employer_id: Text,
  number: Int,
  reason: Reason,
) {
  spec target = PaymentId { employer_id, number }
  spec was = state.payment_at(old db, target)
  claim if staff.role >= Role.administrator.rank() { succeeds == (was?.stands() == true) }
  claim if succeeds {
    state.payment_at(db, target)?.reversal == Reversal { reason, stamp: stamp(tx) }
      and db.payments.differs_only_at((old db).payments, target.key())
  }

  // Just what it paid is outstanding again.
  claim if succeeds and (old db).is_paid_rightly() and was is some(paid) {
    state.has_more_paid(db, old db, employer_id, paid.shares) and db.is_paid_rightly()
  }

  id = PaymentId { employer_id, number }
  var saved = access.viewer(db, User.of_staff(staff)).payment(db, id)
  if not saved.stands() {
    fail calls.invalid("Payment {number} has already been reversed.")
  }

  saved.reversal = Reversal { reason, stamp: stamp(tx) }
  db.save_payment(id, saved)
}

fn changed(what: Str) -> calls.CallError {
  corrections.out_of_date(
    "{what} changed since your preview, so nothing was saved. Preview it again."
  )
}

fn price_for(db: State, transfer: Transfer, now: Moment) -> QuotedPrice {
  if transfer.arrived > time.date(now) {
    fail calls.invalid("It can't have arrived after today.", field: "arrived")
  }

  month = transfer.arrived.year_month()
  quotes.price_in(db, month)
    else fail calls.invalid("Enter the price for {months.name(month)} first.", field: "arrived")
}

// Refuses a payment that's a repeat, or is more than the debts come to.
fn check_payable(db: State, viewer: Viewer, employer_id: Str, transfer: Transfer, owed: [Debt]) {
  claim if succeeds {
    transfer.amount.units <= owed.sum(debt => sharing.total_cents(debt.left))
  }

  claim if viewer.may_see(employer_id) { succeeds == is_payable(db, employer_id, transfer, owed) }

  if not db.employers.has(employer_id) { fail calls.not_found("There's no such employer.") }
  repeated = viewer.payment_ids(db, employer_id).first_where(id => {
    viewer.listed_payment(db, id).holds_reference(transfer.reference)
  })

  if repeated is some(id) {
    fail calls.invalid("Payment {id.number} already has that reference.", field: "reference")
  }

  outstanding = owed.sum(debt => debt.left.owed())
  prove outstanding.units == owed.sum(debt => sharing.total_cents(debt.left))
  if transfer.amount > outstanding {
    fail calls.invalid("Only {in_dollars(outstanding)} is outstanding.", field: "amount")
  }
}

fn in_dollars(amount: Usd) -> Text {
  "${(amount.units / 100).with_commas()}.{(amount.units % 100).zero_pad(2)}"
}

// Each payment is recorded once, and reversed at most once.
fn revision_of(db: State, viewer: Viewer, employer_id: Str) -> Int {
  claim if viewer.may_see(employer_id) { result == changes_to(db, employer_id) }

  ids = viewer.payment_ids(db, employer_id)
  stand = ids.map(id => viewer.listed_payment(db, id).stands())
  prove if viewer.may_see(employer_id) { identical(stand, which_stand(db, employer_id)) }
  stand.size + stand.count(it => not it)
}

// Each share is for the debt at the same place.
fn portions_of(shares: [Share], owed: [Debt]) -> List<Portion> {
  var by_month = Map<YearMonth, Usd>()
  for i, share in shares {
    by_month.get_or_insert(owed[i].billed_in, 0) += share.paid.owed()
  }

  by_month.map((month, amount) => Portion { month, amount })
}
