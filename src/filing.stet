// What a payroll clerk does with their employer's corrections.
import calls { Edit, Seen }
import server/backend { Tx, User }
import ../share/entries { Details, MemberNumber, Name }
import ../share/months
import ./access { Viewer }
import ./correction { Correction, Id }
import ./corrections { Version }
import ./state { State, stamp }

export mutation hand_in(user: User, edit db: State, edit tx: Tx, details: Details) -> Id {
  viewer = access.viewer(db, user)
  employer_id = viewer.own_employer()
  id = Id { employer_id, number: db.corrections.count_by(it => it.employer, employer_id) + 1 }
  check_details(db, viewer, id, details, tx.now)
  db.add(id, Correction(details, stamp(tx)))
  id
}

// This also hands in again a correction that was returned, even if nothing in it has changed.
export mutation amend(
  user: User,
  edit db: State,
  edit tx: Tx,
  employer_id: Text,
  number: Int,
  change: Edit<Details>,
) -> Details {
  (viewer, id) = (access.viewer(db, user), Id { employer_id, number })
  var saved = viewer.correction_to_write(db, id)
  corrections.check_open(id, saved)
  details = change.over(saved.details)
  if details == saved.details and saved.status is :waiting { return details }

  check_details(db, viewer, id, details, tx.now)
  saved.details = details
  saved.move_to(:waiting, stamp(tx))
  db.save(id, saved)
  details
}

// allow(mass-assignment): the id is only looked up.
export mutation withdraw(user: User, edit db: State, edit tx: Tx, seen: Seen<Version>) {
  var saved = access.viewer(db, user).correction_to_write(db, seen.value.id)
  seen.value.check_current(saved)
  saved.move_to(:withdrawn, stamp(tx))
  db.save(seen.value.id, saved)
}

pub data Member { number: MemberNumber, name: Name }

// The members whom the clerk's employer has named, each by the name in their newest correction.
export query members(user: User, db: State) -> List<Member> {
  viewer = access.viewer(db, user)
  var known = Map<Text, Member>()
  for (_, saved) in viewer.corrections_of(db, viewer.own_employer()) {
    if saved.status is :withdrawn { continue }
    known[saved.details.member()] = Member {
      number: saved.details.member_number,
      name: saved.details.member_name,
    }
  }

  known.values()
}

fn check_details(db: State, viewer: Viewer, id: Id, details: Details, now: Moment) {
  month = months.name(details.month)
  if details.month >= months.containing(now) {
    fail calls.invalid("{month} hasn't ended yet.", field: "month")
  }

  for (other_id, other) in viewer.corrections_of_member(db, id.employer_id, details.member()) {
    if other_id == id or other.details.month != details.month { continue }
    clash = "Correction {other_id.number} for member {details.member()} and {month}"
    if other.is_open() {
      fail calls.invalid("{clash} is still open. Amend that one instead.")
    }

    if other.status is :accepted(_) and not details.is_further {
      fail calls.invalid(
        "{clash} has already been accepted. If more was missed, mark this one as a further amount."
      )
    }
  }
}
