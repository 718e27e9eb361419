// How a saved payment may change. `was` is none for one that's being recorded.
part of state

fn keep_payment_rules(before: State, after: State, edit tx: saved_state.Tx) {
  is_administrator = tx.role >= Role.administrator.rank()
  kept_recording = tx.keeps_rule(
    "only an administrator records or reverses a payment",
    after.payments.all_changes(before.payments, (_, _, _) => is_administrator),
  )
  proved require kept_recording

  stamp = Stamp { user_id: tx.user_id, at: tx.now }
  kept_fixed = tx.keeps_rule(
    "a payment only changes by being reversed, once, and says who recorded and reversed it and when",
    after.payments.all_changes(before.payments, ((employer_id, _), old_row, new_row) => {
      new_row?.owner == employer_id
        and opened(new_row) is some(now)
        and is_recorded_or_reversed(opened(old_row), now, stamp)
    }),
  )
  proved require kept_fixed

  kept_numbers = tx.keeps_rule(
    "each employer's payments are numbered from 1",
    all_new_payments(
      before,
      after,
      (id, _) => id.number == before.count_payments(id.employer_id) + 1,
    ),
  )
  proved require kept_numbers

  kept_references = tx.keeps_rule(
    "no two of an employer's standing payments have the same reference",
    all_new_payments(before, after, (id, new) => {
      not has_reference(before, id.employer_id, new.transfer.reference)
    }),
  )
  proved require kept_references

  kept_units = tx.keeps_rule(
    "a payment has arrived, and buys units at the price for that month",
    all_new_payments(before, after, (_, new) => is_priced_rightly(after, new, tx.now)),
  )
  proved require kept_units

  kept_cents = tx.keeps_rule(
    "a payment's shares add up to its amount",
    all_new_payments(before, after, (_, new) => is_all_shared(new)),
  )
  proved require kept_cents

  kept_within = tx.keeps_rule(
    "a share is for one of that employer's accepted corrections, and overpays neither part of it",
    all_new_payments(before, after, (id, new) => are_owed(after, id.employer_id, new.shares)),
  )
  proved require kept_within
}

fn all_new_payments(before: State, after: State, rule: fn(PaymentId, Payment) -> Bool) -> Bool {
  after.payments.all_changes(before.payments, ((employer_id, number), old_row, new_row) => {
    new = opened(new_row) else return true
    old_row is not none or rule(PaymentId { employer_id, number }, new)
  })
}

fn is_recorded_or_reversed(was: Payment?, now: Payment, stamp: Stamp) -> Bool {
  if was is none { return now.recorded == stamp and now.reversal is none }
  now.reversal?.stamp == stamp and was == Payment { ..now, reversal: none }
}

fn has_reference(db: State, employer_id: Str, reference: Str) -> Bool {
  claim result == db.has_standing(employer_id, reference)

  payment_ids(db, employer_id).any(id => {
    opened(db.payments.get(id.key())) is some(saved) and saved.holds_reference(reference)
  })
}

fn payment_ids(db: State, employer_id: Str) -> List<PaymentId> {
  claim every number in 1..=count_of(db.payments, employer_id) {
    result.has(PaymentId { employer_id, number })
  }

  List.filled_by(db.count_payments(employer_id), i => PaymentId { employer_id, number: i + 1 })
}

fn is_priced_rightly(db: State, new: Payment, now: Moment) -> Bool {
  new.transfer.arrived <= time.date(now)
    and is_saved_price(db, new.price, new.transfer.arrived.year_month())
    and has_right_units(new.shares, new.price.price)
}

fn has_right_units(shares: [Share], price: Price) -> Bool {
  claim result == sharing.are_bought_at(shares, price)

  shares.all(share => share.units == costing.bought_units(share.paid.owed(), price))
}

fn is_all_shared(new: Payment) -> Bool {
  claim result == (new.shares.sum(it => sharing.total_cents(it.paid)) == new.transfer.amount.units)

  new.shares.sum(share => share.paid.owed()) == new.transfer.amount
}

// `db` has these shares already, along with those of the employer's other standing payments.
fn are_owed(db: State, employer_id: Str, shares: [Share]) -> Bool {
  claim result == db.owes_for(employer_id, shares)

  standing = payment_ids(db, employer_id).map(id => {
    saved = opened(db.payments.get(id.key())) else return []
    if saved.reversal is none { saved.shares } else { [] }
  })

  prove identical(standing, standing_shares(db.payments, employer_id))
  paid = sharing.add_up(standing)
  shares.all(share => {
    id = Id { employer_id, number: share.correction }
    cost = opened(db.corrections.get(id))?.settlement()?.quote.cost else return false
    paid.on(id.number).shortfall <= cost.shortfall and paid.on(id.number).growth <= cost.growth
  })
}
