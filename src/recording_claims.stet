// What the claims about recording a payment mean.
part of recording

spec fn is_current(db: State, shown: PaymentPreview) -> Bool {
  shown.price.month == shown.transfer.arrived.year_month()
    and db.prices.row(shown.price.month) is some(saved)
    and saved.current.price == shown.price.price
    and saved.replaced.size == shown.price.revision
    and changes_to(db, shown.employer_id) == shown.revision
}

// The rules on saved data see to it that a payment is only ever recorded, and then reversed once.
spec fn changes_to(db: State, employer_id: Str) -> Int {
  stand = which_stand(db, employer_id)
  stand.size + stand.count(it => not it)
}

spec fn which_stand(db: State, employer_id: Str) -> [Bool] {
  range_list(0, state.count_of(db.payments, employer_id))
    .map(i => state.payment_at(db, PaymentId { employer_id, number: i + 1 })?.reversal is none)
}

spec fn is_payable(db: State, employer_id: Str, transfer: Transfer, owed: [Debt]) -> Bool {
  db.employers.row(employer_id) is not none
    and not db.has_standing(employer_id, transfer.reference)
    and transfer.amount.units <= owed.sum(debt => sharing.total_cents(debt.left))
}

// ## For the proof of `record`

proof fn shares_fit(before: State, after: State, employer_id: Str, shares: [Share], owed: [Debt]) {
  require identical(before.corrections, after.corrections)
  require state.has_more_paid(before, after, employer_id, shares)
  require sharing.fills_in_turn(shares, owed)
  require every debt in owed { debts.is_owed(before, employer_id, debt) }
  require every j in 0..owed.size {
    every i in 0..j { owed[i].correction != owed[j].correction }
  }

  claim after.owes_for(employer_id, shares)
  claim every id: Id {
    every part: Part {
      if before.is_within_sum(id, part) { after.is_within_sum(id, part) }
    }
  }

  prove every share in shares {
    after.paid_on(Id { employer_id, number: share.correction }, :shortfall)
        == before.paid_on(Id { employer_id, number: share.correction }, :shortfall)
          + share.paid.shortfall.units
      and after.paid_on(Id { employer_id, number: share.correction }, :growth)
        == before.paid_on(Id { employer_id, number: share.correction }, :growth)
          + share.paid.growth.units
  } by {
    sharing.each_is_given_once(shares, share.correction, :shortfall)
    sharing.each_is_given_once(shares, share.correction, :growth)
  }

  prove after.owes_for(employer_id, shares)
  prove every id: Id {
    every part: Part {
      if before.is_within_sum(id, part) { after.is_within_sum(id, part) }
    }
  } by {
    sharing.each_is_given_once(shares, id.number, part)
  }
}
