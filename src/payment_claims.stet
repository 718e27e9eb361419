// What the claims about payments mean.
part of state

// What's saved under an id, for claims. It's never compiled, so no reply can use it.
pub spec fn payment_at(db: State, id: PaymentId) -> Payment? { opened(db.payments.row(id.key())) }

// `State.rules` proves that every change keeps this true.
pub spec fn State.is_paid_rightly(self) -> Bool {
  are_numbered(@payments) and every id: Id {
    @is_within_sum(id, :shortfall) and @is_within_sum(id, :growth)
  }
}

// That's so of a new server, and of any data that was saved before the app recorded payments.
pub proof fn opens_with_nothing_paid(db: State) {
  require identical(db.payments, State {}.payments)
  claim db.is_paid_rightly()
  claim every id: Id {
    db.paid_on(id, :shortfall) == 0 and db.paid_on(id, :growth) == 0
  }
}

// Each employer's numbers run from 1 with no gaps, so `standing_shares` misses no payment.
pub spec fn are_numbered(payments: Payments) -> Bool {
  every id: PaymentId {
    (payments.row(id.key()) is not none) == (1 <= id.number <= count_of(payments, id.employer_id))
  }
}

// That part of the correction has had nothing, or else no more than was accepted.
pub spec fn State.is_within_sum(self, id: Id, part: Part) -> Bool {
  @paid_on(id, part) == 0
    or (saved_at(self, id)?.settlement() is some(settlement)
      and @paid_on(id, part) <= sharing.cents_in(settlement.quote.cost, part))
}

// Each share is for an accepted correction, which has been paid no more than its sum in all.
pub spec fn State.owes_for(self, employer_id: Str, shares: [Share]) -> Bool {
  every share in shares {
    id = Id { employer_id, number: share.correction }
    saved_at(self, id)?.settlement() is some(settlement)
      and @paid_on(id, :shortfall) <= settlement.quote.cost.shortfall.units
      and @paid_on(id, :growth) <= settlement.quote.cost.growth.units
  }
}

// One of the employer's standing payments has that reference.
pub spec fn State.has_standing(self, employer_id: Str, reference: Str) -> Bool {
  any number in 1..=count_of(@payments, employer_id) {
    payment_at(self, PaymentId { employer_id, number }) is some(saved)
      and saved.holds_reference(reference)
  }
}

// The cents that standing payments have given to that part of a correction.
pub spec fn State.paid_on(self, id: Id, part: Part) -> Int {
  sharing.given_by_all(standing_shares(@payments, id.employer_id), id.number, part)
}

// What's been paid on each correction is just what it was, plus these shares of one employer's.
pub spec fn has_more_paid(less: State, more: State, employer_id: Str, shares: [Share]) -> Bool {
  every id: Id {
    every part: Part {
      more.paid_on(id, part)
        == less.paid_on(id, part)
          + if id.employer_id == employer_id { sharing.given(shares, id.number, part) } else { 0 }
    }
  }
}

// `paid` has just what the employer's standing payments have given.
pub spec fn State.has_paid(self, employer_id: Str, paid: Paid) -> Bool {
  paid.adds_up(standing_shares(@payments, employer_id))
}

// The shares of each of the employer's payments in turn. One that's reversed has none.
pub spec fn standing_shares(payments: Payments, employer_id: Str) -> [List<Share>] {
  range_list(0, count_of(payments, employer_id))
    .map(i => shares_at(payments, PaymentId { employer_id, number: i + 1 }))
}

spec fn shares_at(payments: Payments, id: PaymentId) -> List<Share> {
  if opened(payments.row(id.key())) is some(saved) and saved.reversal is none {
    saved.shares
  } else {
    []
  }
}

pub spec fn count_of(payments: Payments, employer_id: Str) -> Int {
  min(payments.count_in(:under(employer_id)), Int.max_value())
}
