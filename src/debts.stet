// What's been paid on an employer's accepted corrections, and what's outstanding.
import ../share/costing { Cost }
import ../share/months
import ./access { Viewer }
import ./correction { Id, Settlement }
import ./sharing { Debt, Paid }
import ./state { State }

pub fn paid_by(db: State, viewer: Viewer, employer_id: Str) -> Paid {
  sharing.add_up(viewer.standing_shares(db, employer_id))
}

// Returns those that have something outstanding, in the order that they're to be paid.
pub fn owed_by(db: State, viewer: Viewer, employer_id: Str) -> List<Debt> {
  paid = paid_by(db, viewer, employer_id)
  in_order_of_acceptance(viewer.accepted_from(db, employer_id))
    .map(((id, settlement)) => debt_of(id, settlement, paid))
    .filter(debt => debt.left != Cost {})
}

// The sort is stable, so those that were accepted together stay in the order of their numbers.
fn in_order_of_acceptance(take accepted: List<(Id, Settlement)>) -> List<(Id, Settlement)> {
  accepted.sort_by(((_, it)) => (it.batch[..], it.accepted_at))
  accepted
}

fn debt_of(id: Id, settlement: Settlement, paid: Paid) -> Debt {
  Debt {
    correction: id.number,
    billed_in: months.containing(settlement.accepted_at),
    left: settlement.quote.cost.minus(paid.on(id.number)),
  }
}
