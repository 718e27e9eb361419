// What a payroll clerk does with their employer's corrections.
import calls
import server/backend { Tx, User }
import ../share/entries { Details }
import ../share/months
import ./access { Viewer }
import ./correction { Correction, Id }
import ./state { State, stamp }

export mutation hand_in(user: User, edit db: State, edit tx: Tx, details: Details) -> Id {
  viewer = access.viewer(db, user)
  employer_id = viewer.own_employer()
  id = Id { employer_id, number: db.corrections.count_by(it => it.employer, employer_id) + 1 }
  check_details(db, viewer, id, details, tx.now)
  db.add(id, Correction(details, stamp(tx)))
  id
}

fn check_details(db: State, viewer: Viewer, id: Id, details: Details, now: Moment) {
  month = months.name(details.month)
  if details.month >= months.containing(now) {
    fail calls.invalid("{month} hasn't ended yet.", field: "month")
  }

  for (other_id, other) in viewer.corrections_of_member(db, id.employer_id, details.member()) {
    if other_id == id or other.details.month != details.month { continue }
    clash = "Correction {other_id.number} for member {details.member()} and {month}"
    if other.is_open() {
      fail calls.invalid("{clash} is still open. Amend that one instead.")
    }

    if other.status is :accepted(_) and not details.is_further {
      fail calls.invalid(
        "{clash} has already been accepted. If more was missed, mark this one as a further amount."
      )
    }
  }
}
