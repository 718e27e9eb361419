// What's been paid on an employer's accepted corrections, and what's outstanding.
import ../share/costing { Cost }
import ../share/months
import ./access { Viewer }
import ./correction { Charge, Id, Settlement }
import ./sharing { Debt, Paid }
import ./state { State }

pub fn paid_by(db: State, viewer: Viewer, employer_id: Str) -> Paid {
  claim if viewer.may_see(employer_id) { db.has_paid(employer_id, result) }

  sharing.add_up(viewer.standing_shares(db, employer_id))
}

// Returns those that have something outstanding, in the order that they're to be paid.
pub fn owed_by(db: State, viewer: Viewer, employer_id: Str) -> List<Debt> {
  claim every debt in result { is_owed(db, employer_id, debt) }
  claim every j in 0..result.size {
    every i in 0..j {
      goes_before(db, employer_id, result[i].correction, result[j].correction)
    }
  }

  claim if viewer.may_see(employer_id) and db.has_known_employers() {
    every id: Id {
      if id.employer_id == employer_id and not is_paid_off(db, id) {
        any debt in result { debt.correction == id.number }
      }
    }
  }

  paid = paid_by(db, viewer, employer_id)
  accepted = in_order_of_acceptance(viewer.accepted_from(db, employer_id))
  all = accepted.map(charge => debt_of(charge, paid))
  prove every i, charge in accepted {
    all[i].correction == charge.id.number and (all[i].left == Cost {}) == is_paid_off(db, charge.id)
  }

  all.filter(debt => debt.left != Cost {})
}

// The sort is stable, so those that were accepted together stay in the order of their numbers.
fn in_order_of_acceptance(take accepted: List<Charge>) -> List<Charge> {
  claim is_permutation(result, old accepted)
  claim if (old accepted).strictly_sorted((a, b) => a.id.number < b.id.number) {
    every j in 0..result.size {
      every i in 0..j {
        is_earlier(
          result[i].settlement,
          result[i].id.number,
          result[j].settlement,
          result[j].id.number,
        )
      }
    }
  }

  accepted.sort_by(it => (it.settlement.batch[..], it.settlement.accepted_at))
  accepted
}

fn debt_of(charge: Charge, paid: Paid) -> Debt {
  Debt {
    correction: charge.id.number,
    billed_in: charge.month(),
    left: charge.settlement.quote.cost.minus(paid.on(charge.id.number)),
  }
}

// ## What the claims above mean

// The correction is accepted, and this is just what standing payments have left of it.
pub spec fn is_owed(db: State, employer_id: Str, debt: Debt) -> Bool {
  id = Id { employer_id, number: debt.correction }
  state.saved_at(db, id)?.settlement() is some(settlement)
    and debt.billed_in == months.containing(settlement.accepted_at)
    and debt.left.shortfall.units
      == settlement.quote.cost.shortfall.units - db.paid_on(id, :shortfall)
    and debt.left.growth.units == settlement.quote.cost.growth.units - db.paid_on(id, :growth)
    and debt.left != Cost {}
}

spec fn is_paid_off(db: State, id: Id) -> Bool {
  settlement = state.saved_at(db, id)?.settlement() else return true
  db.paid_on(id, :shortfall) == settlement.quote.cost.shortfall.units
    and db.paid_on(id, :growth) == settlement.quote.cost.growth.units
}

spec fn goes_before(db: State, employer_id: Str, first: Int, second: Int) -> Bool {
  first != second
    and state.saved_at(db, Id { employer_id, number: first })?.settlement() is some(a)
    and state.saved_at(db, Id { employer_id, number: second })?.settlement() is some(b)
    and is_earlier(a, first, b, second)
}

spec fn is_earlier(a: Settlement, a_number: Int, b: Settlement, b_number: Int) -> Bool {
  if a.batch != b.batch { return a.batch < b.batch }
  if a.accepted_at != b.accepted_at { return a.accepted_at < b.accepted_at }
  a_number < b_number
}
