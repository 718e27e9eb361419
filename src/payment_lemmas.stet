// Steps in the proofs about payments.
part of state

// Saving one payment changes only its own place among its employer's standing shares.
proof fn only_its_shares_change(before: Payments, after: Payments, id: PaymentId) {
  require after.differs_only_at(before, id.key()) and after.row(id.key()) is not none

  spec count = count_of(before, id.employer_id)
  spec (was, now) =
    (standing_shares(before, id.employer_id), standing_shares(after, id.employer_id))
  claim every other: Text {
    other == id.employer_id
      or identical(standing_shares(after, other), standing_shares(before, other))
  }

  claim if before.row(id.key()) is none and id.number == count + 1 {
    identical(now, was + [shares_at(after, id)]) and if are_numbered(before) { are_numbered(after) }
  }

  claim if before.row(id.key()) is not none and are_numbered(before) {
    identical(now, was.with_item_at(id.number - 1, shares_at(after, id))) and are_numbered(after)
  }
}

proof fn takes_its_shares_back(before: State, after: State, id: PaymentId) {
  require after.payments.differs_only_at(before.payments, id.key())
    and after.payments.row(id.key()) is not none

  spec shares = shares_at(before.payments, id)
  spec is_reversal = are_numbered(before.payments)
    and before.payments.row(id.key()) is not none
    and shares_at(after.payments, id).is_empty()
  claim if is_reversal { has_more_paid(after, before, id.employer_id, shares) }

  only_its_shares_change(before.payments, after.payments, id)
  if is_reversal {
    spec was = standing_shares(before.payments, id.employer_id)
    prove identical(was[id.number - 1], shares)
    prove every other: Id {
      every part: Part {
        before.paid_on(other, part)
          == after.paid_on(other, part)
            + if other.employer_id == id.employer_id {
              sharing.given(shares, other.number, part)
            } else {
              0
            }
      }
    } by {
      cases other.employer_id == id.employer_id
      sum_with(
        was,
        id.number - 1,
        shares_at(after.payments, id),
        it => sharing.given(it, other.number, part),
      )
    }
  }
}
