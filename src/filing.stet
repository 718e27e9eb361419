// What a payroll clerk does with their employer's corrections.
//
// The claims say 50,000, and not `max_per_month`, so that they don't share a slip with the code.
part filing_claims

import calls { Edit, Seen }
import time { YearMonth }
import server/backend { Now, Tx, User }
import server/private_rows { Private }
import ../share/entries { Details, MemberNumber, Name, max_batch }
import ../share/months
import ./access { Viewer }
import ./correction { Correction, Id, Stamp, max_history, max_per_month }
import ./corrections { Version }
import ./state { State, stamp }

export mutation hand_in(
  user: User,
  edit db: State,
  edit tx: Tx,
  employer_id: Text,
  details: Details,
) -> Id {
  claim if succeeds {
    result.employer_id == employer_id
      and state.saved_at(db, result) == Correction(details, stamp(tx))
      and db.corrections.differs_only_at((old db).corrections, result)
  }

  // The rules would hold if everything were refused, so this says that what's in order isn't.
  claim if (old db).is_valid()
      and access.viewer(old db, user).employer_id == employer_id
      and is_in_order(old db, access.viewer(old db, user), details, tx.now)
      and (old db).count_handed_in(employer_id, months.containing(tx.now)) < 50_000 {
    succeeds
  }

  viewer = access.viewer(db, user)
  viewer.check_works_for(employer_id)
  left = left_to_hand_in(db, employer_id, tx.now)
  if left == 0 { fail calls.invalid(over_the_limit(left, tx.now)) }
  add(edit db, viewer, details, stamp(tx))
}

// Hands in all of them, or else none.
export mutation hand_in_batch(
  user: User,
  edit db: State,
  edit tx: Tx,
  employer_id: Text,
  batch: List<Details>,
) {
  claim if succeeds and next_id(old db, access.viewer(old db, user)) returns next {
    next.employer_id == employer_id and has_added(old db, db, next, batch, stamp(tx))
  }

  claim if succeeds and not batch.is_empty() {
    db.count_handed_in(employer_id, months.containing(tx.now)) <= 50_000
  }

  viewer = access.viewer(db, user)
  viewer.check_works_for(employer_id)
  first = next_id(db, viewer)
  fail_at_first(refusals(db, viewer, first, batch, tx.now))
  add_all(edit db, viewer, first, batch, stamp(tx))
}

// Says why each row would be refused, or none for one that wouldn't.
export query check_batch(user: User, db: State, now: Now, batch: List<Details>) -> List<Text?> {
  viewer = access.viewer(db, user)
  refusals(db, viewer, next_id(db, viewer), batch, now)
}

// This also hands in again a correction that was returned, even if nothing in it has changed.
export mutation amend(
  user: User,
  edit db: State,
  edit tx: Tx,
  employer_id: Text,
  number: Int,
  change: Edit<Details>,
) -> Details {
  spec target = Id { employer_id, number }
  claim if succeeds {
    state.saved_at(old db, target) is some(was)
      and result == change.over(was.details)
      and state.saved_at(db, target) is some(now)
      and now.details == result
      and now.status is :waiting
      and db.corrections.differs_only_at((old db).corrections, target)
  }

  claim if succeeds { is_founded(old db, employer_id, result) }
  claim if succeeds and (old db).is_valid() { db.is_valid() }

  (viewer, id) = (access.viewer(db, user), Id { employer_id, number })
  var saved = viewer.correction_to_write(db, id)
  corrections.check_open(id, saved)
  details = change.over(saved.details)
  if details == saved.details and saved.status is :waiting {
    // There's nothing to save, but an earlier release may have let its mark through.
    check_further(viewer.rivals(db, employer_id, details.member(), details.month), details)
    return details
  }

  if saved.history.size >= max_history {
    fail calls.invalid(
      "Correction {number} has been changed too often. Withdraw it, and hand in a new one."
    )
  }

  check_details(db, viewer, id, details, tx.now)
  saved.details = details
  saved.move_to(:waiting, stamp(tx))
  db.save(id, saved)
  details
}

// allow(mass-assignment): the id is only looked up.
export mutation withdraw(user: User, edit db: State, edit tx: Tx, seen: Seen<Version>) {
  claim if succeeds { corrections.has_moved(old db, db, seen.value, :withdrawn) }
  claim if succeeds and (old db).is_valid() { db.is_valid() }

  var saved = access.viewer(db, user).correction_to_write(db, seen.value.id)
  seen.value.check_current(saved)
  saved.move_to(:withdrawn, stamp(tx))
  db.save(seen.value.id, saved)
}

pub data Member { number: MemberNumber, name: Name }

// The members whom the clerk's employer has named, each by the name in their newest correction.
export query members(user: User, db: State) -> List<Member> {
  viewer = access.viewer(db, user)
  ids = viewer.ids_of(db, viewer.own_employer())
  newest_of_each(ids.map(id => member_named_in(try viewer.find(db, id))))
}

fn member_named_in(saved: Correction) -> (Text, Member)? {
  if saved.status is :withdrawn { return none }
  member = Member { number: saved.details.member_number, name: saved.details.member_name }
  (saved.details.member(), member)
}

fn newest_of_each(named: [(Text, Member)?]) -> List<Member> {
  var known = Map<Text, Member>()
  for found in named {
    if found is some((key, member)) { known[key] = member }
  }

  known.values()
}

fn add(edit db: State, viewer: Viewer, details: Details, handed_in: Stamp) -> Id {
  claim if succeeds {
    viewer.employer_id == result.employer_id
      and details.month < months.containing(handed_in.at)
      and is_founded(old db, result.employer_id, details)
      and (old db).corrections.row(result) is none
      and state.saved_at(db, result) == Correction(details, handed_in)
      and db.corrections.differs_only_at((old db).corrections, result)
  }

  claim if (old db).is_valid() and is_in_order(old db, viewer, details, handed_in.at) { succeeds }
  claim if succeeds
      and (old db).is_valid()
      and (old db).employers.row(result.employer_id) is not none {
    db.is_valid()
  }

  id = next_id(db, viewer)
  check_details(db, viewer, id, details, handed_in.at)
  db.add(id, Correction(details, handed_in))
  id
}

fn fail_at_first(found: [Text?]) {
  claim succeeds == every refusal in found { refusal is none }

  for refusal in found {
    if refusal is some(message) { fail calls.invalid(message) }
  }
}

// `refusals` has checked the batch, so this can't fail.
fn add_all(edit db: State, viewer: Viewer, first: Id, batch: [Details], handed_in: Stamp) {
  proved require viewer.employer_id == first.employer_id
  proved require every details in batch { details.month < months.containing(handed_in.at) }
  proved require every details in batch { is_founded(db, first.employer_id, details) }
  spec is_safe = (old db).is_valid()
    and (old db).employers.row(first.employer_id) is not none
    and ((old db).corrections.row(first) is not none
      or are_in_order(old db, viewer, batch, handed_in.at))
  claim has_added(old db, db, first, batch, handed_in)
  claim state.has_only_handed_in(old db, db, viewer.employer_id, handed_in)
  claim if is_safe { db.is_valid() }
  claim adds_at_most(old db, db, first.employer_id, handed_in.at, batch.size)

  for done, details in batch {
    invariant has_added(old db, db, first, batch[..done], handed_in)
    invariant state.has_only_handed_in(old db, db, viewer.employer_id, handed_in)
    invariant if is_safe { db.is_valid() }
    invariant adds_at_most(old db, db, first.employer_id, handed_in.at, done)

    id = Id { ..first, number: first.number + done }
    spec before = db
    db.add(id, Correction(details, handed_in))
    prove state.has_handed_in(old db, db, id, viewer.employer_id, handed_in)
    prove (old db).corrections.row(first) is none
    prove if is_safe { is_in_order(old db, viewer, details, handed_in.at) }
    prove if is_safe {
      every earlier in batch[..done] { not is_repeat(earlier, details) }
    }

    prove if is_safe { (old db).has_room_for(id, Correction(details, handed_in)) }
    prove if is_safe { before.has_room_for(id, Correction(details, handed_in)) }
  }
}

pub fn next_id(db: State, viewer: Viewer) -> Id {
  employer_id = viewer.own_employer()
  Id { employer_id, number: db.corrections.count_by(it => it.employer, employer_id) + 1 }
}

fn refusals(db: State, viewer: Viewer, id: Id, batch: [Details], now: Moment) -> List<Text?> {
  proved require viewer.employer_id == id.employer_id
  claim if succeeds and (every refusal in result { refusal is none }) {
    (every details in batch { details.month < months.containing(now) })
      and (every details in batch { is_founded(db, id.employer_id, details) })
      and batch.size <= left_to_hand_in(db, id.employer_id, now)
      and if db.is_valid() and db.corrections.row(id) is none {
        are_in_order(db, viewer, batch, now)
      }
  }

  if batch.size > max_batch {
    fail calls.invalid("Import up to {max_batch} rows at a time.")
  }

  found = with_repeats(batch, batch.map(details => refusal_for(db, viewer, id, details, now)))
  with_limit(found, left_to_hand_in(db, id.employer_id, now), now)
}

// The first row that would pass the limit is told so, whatever else is wrong with it.
fn with_limit(take found: List<Text?>, left: Size, now: Moment) -> List<Text?> {
  claim if every refusal in result { refusal is none } {
    (old found).size <= left and every refusal in old found { refusal is none }
  }

  if left < found.size { found[left] = over_the_limit(left, now) }
  found
}

// An earlier release may have saved more than the limit.
fn left_to_hand_in(db: State, employer_id: Str, now: Moment) -> Size {
  max(max_per_month - db.count_handed_in(employer_id, months.containing(now)), 0)
}

fn over_the_limit(left: Int, now: Moment) -> Text {
  "An employer may hand in up to {max_per_month.with_commas()} corrections in a month. Yours has {left.with_commas()} left for {months.name(months.containing(now))}."
}

pub fn refusal_for(db: State, viewer: Viewer, id: Id, details: Details, now: Moment) -> Text? {
  check_details(db, viewer, id, details, now) catch e { return e.message }
  none
}

// Adds a refusal for each row that repeats an earlier one, unless it has one already.
fn with_repeats(batch: [Details], take found: List<Text?>) -> List<Text?> {
  proved require found.size == batch.size
  claim result.size == batch.size
  claim if every refusal in result { refusal is none } {
    (every refusal in old found { refusal is none }) and every j, details in batch {
      every i in 0..j { not is_repeat(batch[i], details) }
    }
  }

  var listed = Set<(Text, YearMonth)>()
  for i, details in batch {
    invariant found.size == batch.size
    invariant every k in 0..i { listed.has((batch[k].member(), batch[k].month)) }
    invariant every k in 0..found.size {
      if found[k] is none { (old found)[k] is none }
    }

    invariant every k in 0..i {
      if found[k] is none {
        every earlier in 0..k { not is_repeat(batch[earlier], batch[k]) }
      }
    }

    if not listed.add((details.member(), details.month)) and found[i] is none {
      found[i] = "Member {details.member()} is listed twice for {months.name(details.month)}."
    }
  }

  found
}

fn check_details(db: State, viewer: Viewer, id: Id, details: Details, now: Moment) {
  spec waiting = Correction { details, status: :waiting, history: [] }
  claim if succeeds {
    details.month < months.containing(now) and is_founded(db, id.employer_id, details)
  }

  claim if db.is_valid() and viewer.employer_id == id.employer_id {
    succeeds
      == (details.month < months.containing(now)
        and db.has_room_for(id, waiting)
        and is_founded(db, id.employer_id, details))
  }

  if details.month >= months.containing(now) {
    fail calls.invalid("{months.name(details.month)} hasn't ended yet.", field: "month")
  }

  rivals = viewer.rivals(db, id.employer_id, details.member(), details.month)
  check_beside(rivals, id, details)
  check_further(rivals, details)
}

fn check_further(rivals: [(Id, Correction)], details: Details) {
  if details.is_further and not rivals.any(((_, other)) => other.status is :accepted(_)) {
    fail calls.invalid(
      "Member {details.member_number} has no accepted correction for {months.name(details.month)}, so this can't be a further amount."
    )
  }
}

fn check_beside(rivals: [(Id, Correction)], id: Id, details: Details) {
  claim succeeds == every (other_id, other) in rivals {
    other_id == id
      or other.status is :withdrawn
      or (other.status is :accepted(_) and details.is_further)
  }

  for (other_id, other) in rivals {
    if other_id == id { continue }
    clash = "Correction {other_id.number} for member {other.details.member_number} and {months.name(details.month)}"
    if other.is_open() {
      fail calls.invalid("{clash} is still open. Amend that one instead.")
    }

    if other.status is :accepted(_) and not details.is_further {
      fail calls.invalid(
        "{clash} has already been accepted. If more was missed, mark this one as a further amount."
      )
    }
  }
}
