// What a payroll clerk does with their employer's corrections.
import calls { Edit, Seen }
import time { YearMonth }
import server/backend { Now, Tx, User }
import ../share/entries { Details, MemberNumber, Name, max_batch }
import ../share/months
import ./access { Viewer }
import ./correction { Correction, Id, Stamp }
import ./corrections { Version }
import ./state { State, stamp }

export mutation hand_in(user: User, edit db: State, edit tx: Tx, details: Details) -> Id {
  claim if succeeds {
    state.saved_at(db, result) == Correction(details, stamp(tx))
      and db.corrections.differs_only_at((old db).corrections, result)
  }

  // The rules would hold if everything were refused, so this says that what's in order isn't.
  claim if is_in_order(old db, access.viewer(old db, user), details, stamp(tx)) { succeeds }

  add(edit db, access.viewer(db, user), details, stamp(tx))
}

// Hands in all of them, or else none.
export mutation hand_in_batch(user: User, edit db: State, edit tx: Tx, batch: List<Details>) {
  claim if succeeds {
    every details in batch { has_added(old db, db, details) }
  }

  viewer = access.viewer(db, user)
  for refusal in refusals(db, viewer, batch, tx.now) {
    if refusal is some(message) { fail calls.invalid(message) }
  }

  for done, details in batch {
    invariant every earlier in batch[..done] { has_added(old db, db, earlier) }
    invariant state.has_only_handed_in(old db, db, viewer.employer_id, stamp(tx))
    invariant if (old db).is_valid() { db.is_valid() }

    id = add(edit db, viewer, details, stamp(tx))
    prove state.has_handed_in(old db, db, id, viewer.employer_id, stamp(tx))
  }
}

spec fn has_added(before: State, after: State, details: Details) -> Bool {
  any id: Id {
    before.corrections.row(id) is none and state.saved_at(after, id)?.details == details
  }
}

// Says why each row would be refused, or none for one that wouldn't.
export query check_batch(user: User, db: State, now: Now, batch: List<Details>) -> List<Text?> {
  refusals(db, access.viewer(db, user), batch, now)
}

// This also hands in again a correction that was returned, even if nothing in it has changed.
export mutation amend(
  user: User,
  edit db: State,
  edit tx: Tx,
  employer_id: Text,
  number: Int,
  change: Edit<Details>,
) -> Details {
  spec target = Id { employer_id, number }
  claim if succeeds {
    state.saved_at(old db, target) is some(was)
      and result == change.over(was.details)
      and state.saved_at(db, target) is some(now)
      and now.details == result
      and now.status is :waiting
      and db.corrections.differs_only_at((old db).corrections, target)
  }

  (viewer, id) = (access.viewer(db, user), Id { employer_id, number })
  var saved = viewer.correction_to_write(db, id)
  corrections.check_open(id, saved)
  details = change.over(saved.details)
  if details == saved.details and saved.status is :waiting { return details }

  check_details(db, viewer, id, details, tx.now)
  saved.details = details
  saved.move_to(:waiting, stamp(tx))
  db.save(id, saved)
  details
}

// allow(mass-assignment): the id is only looked up.
export mutation withdraw(user: User, edit db: State, edit tx: Tx, seen: Seen<Version>) {
  claim if succeeds { corrections.has_moved(old db, db, seen.value, :withdrawn) }

  var saved = access.viewer(db, user).correction_to_write(db, seen.value.id)
  seen.value.check_current(saved)
  saved.move_to(:withdrawn, stamp(tx))
  db.save(seen.value.id, saved)
}

pub data Member { number: MemberNumber, name: Name }

// The members whom the clerk's employer has named, each by the name in their newest correction.
export query members(user: User, db: State) -> List<Member> {
  viewer = access.viewer(db, user)
  members_named_in(viewer.corrections_of(db, viewer.own_employer()))
}

fn members_named_in(own: [(Id, Correction)]) -> List<Member> {
  var known = Map<Text, Member>()
  for (_, saved) in own {
    if saved.status is :withdrawn { continue }
    known[saved.details.member()] = Member {
      number: saved.details.member_number,
      name: saved.details.member_name,
    }
  }

  known.values()
}

fn add(edit db: State, viewer: Viewer, details: Details, handed_in: Stamp) -> Id {
  claim if succeeds {
    viewer.employer_id == result.employer_id
      and details.month < months.containing(handed_in.at)
      and (old db).corrections.row(result) is none
      and state.saved_at(db, result) == Correction(details, handed_in)
      and db.corrections.differs_only_at((old db).corrections, result)
  }

  claim if is_in_order(old db, viewer, details, handed_in) { succeeds }
  claim if succeeds
      and (old db).is_valid()
      and (old db).employers.row(result.employer_id) is not none {
    db.is_valid()
  }

  id = next_id(db, viewer)
  check_details(db, viewer, id, details, handed_in.at)
  db.add(id, Correction(details, handed_in))
  id
}

spec fn is_in_order(db: State, viewer: Viewer, details: Details, handed_in: Stamp) -> Bool {
  db.is_valid()
    and viewer.employer_id is not none
    and details.month < months.containing(handed_in.at)
    and every id: Id {
      if viewer.employer_id == id.employer_id and state.saved_at(db, id) is some(other) {
        state.can_both_stand(Correction(details, handed_in), other)
      }
    }
}

pub fn next_id(db: State, viewer: Viewer) -> Id {
  employer_id = viewer.own_employer()
  Id { employer_id, number: db.corrections.count_by(it => it.employer, employer_id) + 1 }
}

fn refusals(db: State, viewer: Viewer, batch: [Details], now: Moment) -> List<Text?> {
  id = next_id(db, viewer)
  if batch.size > max_batch {
    fail calls.invalid("Import up to {max_batch} rows at a time.")
  }

  with_repeats(batch, batch.map(details => refusal_for(db, viewer, id, details, now)))
}

pub fn refusal_for(db: State, viewer: Viewer, id: Id, details: Details, now: Moment) -> Text? {
  check_details(db, viewer, id, details, now) catch e { return e.message }
  none
}

// Adds a refusal for each row that repeats an earlier one, unless it has one already.
fn with_repeats(batch: [Details], take found: List<Text?>) -> List<Text?> {
  var listed = Set<(Text, YearMonth)>()
  for i, details in batch {
    if not listed.add((details.member(), details.month)) and found[i] is none {
      found[i] = "Member {details.member()} is listed twice for {months.name(details.month)}."
    }
  }

  found
}

fn check_details(db: State, viewer: Viewer, id: Id, details: Details, now: Moment) {
  spec waiting = Correction { details, status: :waiting, history: [] }
  claim if succeeds { details.month < months.containing(now) }
  claim if db.is_valid() and viewer.employer_id == id.employer_id {
    succeeds == (details.month < months.containing(now) and db.has_room_for(id, waiting))
  }

  if details.month >= months.containing(now) {
    fail calls.invalid("{months.name(details.month)} hasn't ended yet.", field: "month")
  }

  check_beside(viewer.corrections_of_member(db, id.employer_id, details.member()), id, details)
}

fn check_beside(same_member: [(Id, Correction)], id: Id, details: Details) {
  claim succeeds == every (other_id, other) in same_member {
    other_id == id
      or other.details.month != details.month
      or other.status is :withdrawn
      or (other.status is :accepted(_) and details.is_further)
  }

  for (other_id, other) in same_member {
    if other_id == id or other.details.month != details.month { continue }
    clash =
      "Correction {other_id.number} for member {details.member()} and {months.name(details.month)}"
    if other.is_open() {
      fail calls.invalid("{clash} is still open. Amend that one instead.")
    }

    if other.status is :accepted(_) and not details.is_further {
      fail calls.invalid(
        "{clash} has already been accepted. If more was missed, mark this one as a further amount."
      )
    }
  }
}
