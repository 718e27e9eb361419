// What's true of all the saved rows together. A release won't start on rows of which it's false.
part of state

// `State.rules` proves that every change keeps this true.
pub spec fn State.is_valid(self) -> Bool { @has_known_employers() and @charges_once() }

pub proof fn new_state_is_valid() { claim State {}.is_valid() }

// A correction whose employer wasn't listed would be in no list, and on no statement.
pub spec fn State.has_known_employers(self) -> Bool {
  (every user_id: Text {
    if @clerks.row(user_id) is some(employer_id) { @employers.row(employer_id) is not none }
  })
    and (every id: Id {
      if @corrections.row(id) is some(stored) {
        stored.owner == id.employer_id and @employers.row(id.employer_id) is not none
      }
    })
}

pub spec fn State.charges_once(self) -> Bool {
  every id: Id {
    if saved_at(self, id) is some(saved) { @has_room_for(id, saved) }
  }
}

// Whether `saved` can stand beside each of its employer's other corrections.
pub spec fn State.has_room_for(self, id: Id, saved: Correction) -> Bool {
  every other_id: Id {
    if other_id != id
        and other_id.employer_id == id.employer_id
        and saved_at(self, other_id) is some(other) {
      can_both_stand(saved, other)
    }
  }
}

// Of two for the same member and month, one has to be accepted, and the other a further amount.
pub fn can_both_stand(a: Correction, b: Correction) -> Bool {
  a.details.member() != b.details.member()
    or a.details.month != b.details.month
    or a.status is :withdrawn
    or b.status is :withdrawn
    or (a.status is :accepted(_) and b.details.is_further)
    or (b.status is :accepted(_) and a.details.is_further)
}

fn all_stand_together(db: State) -> Bool {
  claim result == db.charges_once()

  ids = db.corrections.all().keys()
  for done, id in ids {
    invariant every earlier in ids[..done] {
      if saved_at(db, earlier) is some(saved) { db.has_room_for(earlier, saved) }
    }

    saved = opened(db.corrections.get(id)) else continue
    if not stands_beside_others(db, id, saved) { return false }
  }

  prove every id: Id {
    if db.corrections.row(id) is not none { ids.has(id) }
  }

  true
}

fn stands_beside_others(db: State, id: Id, saved: Correction) -> Bool {
  claim result == db.has_room_for(id, saved)

  (member, month) = (saved.details.member(), saved.details.month)
  ids = db.corrections.all_with_key(it => it.month, (id.employer_id, copy member, month)).keys()
  spec indexed = db.corrections.rows_with(it => it.month, (id.employer_id, member, month))
  prove every other_id: Id {
    if stands_for(db, other_id, id.employer_id, member, month) { indexed.has(other_id) }
  }

  prove every other_id: Id {
    if indexed.has(other_id) { ids.has(other_id) }
  }

  ids.all(other_id => {
    other = opened(db.corrections.get(other_id)) else return true
    other_id == id or can_both_stand(saved, other)
  })
}

pub spec fn is_for_member(db: State, id: Id, employer_id: Str, member: Str) -> Bool {
  id.employer_id == employer_id
    and saved_at(db, id) is some(saved)
    and saved.details.member() == member
}

// It's for that member and month, and hasn't been withdrawn.
pub spec fn stands_for(db: State, id: Id, employer_id: Str, member: Str, month: YearMonth) -> Bool {
  is_for_member(db, id, employer_id, member)
    and saved_at(db, id) is some(saved)
    and saved.details.month == month
    and saved.status is not :withdrawn
}
