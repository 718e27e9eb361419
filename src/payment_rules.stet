// How a saved payment may change. `was` is none for one that's being recorded.
part of state

fn keep_payment_rules(before: State, after: State, edit tx: saved_state.Tx) {
  is_administrator = tx.role >= Role.administrator.rank()
  kept_recording = tx.keeps_rule(
    "only an administrator records or reverses a payment",
    after.payments.all_changes(before.payments, (_, _, _) => is_administrator),
  )
  proved require kept_recording

  stamp = Stamp { user_id: tx.user_id, at: tx.now }
  kept_fixed = tx.keeps_rule(
    "a payment only changes by being reversed, once, and says who recorded and reversed it and when",
    after.payments.all_changes(before.payments, (id, old_row, new_row) => {
      new_row?.owner == id.employer_id
        and opened(new_row) is some(now)
        and is_recorded_or_reversed(opened(old_row), now, stamp)
    }),
  )
  proved require kept_fixed

  kept_numbers = tx.keeps_rule(
    "each employer's payments are numbered from 1",
    all_new_payments(
      before,
      after,
      (id, _) => id.number == before.count_payments(id.employer_id) + 1,
    ),
  )
  proved require kept_numbers

  kept_references = tx.keeps_rule(
    "no two of an employer's standing payments have the same reference",
    all_new_payments(before, after, (id, new) => {
      not has_reference(before, id.employer_id, new.transfer.reference)
    }),
  )
  proved require kept_references

  kept_units = tx.keeps_rule(
    "a payment has arrived, and buys units at the price for that month",
    all_new_payments(before, after, (_, new) => is_priced_rightly(after, new, tx.now)),
  )
  proved require kept_units

  kept_cents = tx.keeps_rule(
    "a payment's shares add up to its amount",
    all_new_payments(before, after, (_, new) => is_all_shared(new)),
  )
  proved require kept_cents

  kept_within = tx.keeps_rule(
    "a share is for one of that employer's accepted corrections, and overpays neither part of it",
    all_new_payments(before, after, (id, new) => are_owed(after, id.employer_id, new.shares)),
  )
  proved require kept_within
}

fn all_new_payments(before: State, after: State, rule: fn(PaymentId, Payment) -> Bool) -> Bool {
  after.payments.all_changes(before.payments, (id, old_row, new_row) => {
    new = opened(new_row) else return true
    old_row is not none or rule(id, new)
  })
}

fn is_recorded_or_reversed(was: Payment?, now: Payment, stamp: Stamp) -> Bool {
  if was is none { return now.recorded == stamp and now.reversal is none }
  now.reversal?.stamp == stamp and was == Payment { ..now, reversal: none }
}

fn has_reference(db: State, employer_id: Str, reference: Str) -> Bool {
  payment_ids(db, employer_id).any(id => {
    opened(db.payments.get(id)) is some(saved) and saved.holds_reference(reference)
  })
}

fn payment_ids(db: State, employer_id: Str) -> List<PaymentId> {
  List.filled_by(db.count_payments(employer_id), i => PaymentId { employer_id, number: i + 1 })
}

fn is_priced_rightly(db: State, new: Payment, now: Moment) -> Bool {
  new.transfer.arrived <= time.date(now)
    and is_saved_price(db, new.price, new.transfer.arrived.year_month())
    and new.shares.all(it => it.units == costing.bought_units(it.paid.owed(), new.price.price))
}

fn is_all_shared(new: Payment) -> Bool {
  new.shares.sum(share => share.paid.owed()) == new.transfer.amount
}

// `db` has these shares already, along with those of the employer's other standing payments.
fn are_owed(db: State, employer_id: Str, shares: [Share]) -> Bool {
  paid = sharing.add_up(payment_ids(db, employer_id).map(id => {
    saved = opened(db.payments.get(id)) else return []
    if saved.reversal is none { saved.shares } else { [] }
  }))

  shares.all(share => {
    id = Id { employer_id, number: share.correction }
    cost = opened(db.corrections.get(id))?.settlement()?.quote.cost else return false
    paid.on(id.number).shortfall <= cost.shortfall and paid.on(id.number).growth <= cost.growth
  })
}
