// Who may see and do what. Queries and mutations ask a Viewer, and don't test the user themselves.
import calls
import time { YearMonth }
import server/backend { User }
import server/private_rows { Private }
import ./correction { Charge, Correction, Id }
import ./payment { Payment, PaymentId }
import ./roles
import ./sharing { Share }
import ./state { State }

// Who is asking. Only this module can make one, so a query can't ask as someone else.
// `employer_id` is none for an administrator, and for a clerk who hasn't been given an employer.
pub check Viewer { pub readonly is_administrator: Bool, pub readonly employer_id: Text? }

pub fn viewer(db: State, user: User) -> Viewer {
  claim result.is_administrator == (user.role >= roles.Role.administrator.rank())
  claim result.employer_id == if result.is_administrator { none } else { db.clerks.row(user.id) }

  is_administrator = roles.with_rank(user.role) is :administrator
  Viewer {
    is_administrator,
    employer_id: if is_administrator { none } else { db.clerks.get(user.id) },
  }
}

pub fn Viewer.may_see(self, employer_id: Str) -> Bool {
  @is_administrator or @employer_id == employer_id
}

// Returns the id of the employer whose corrections the viewer may write.
pub fn Viewer.own_employer(self) -> Text {
  @employer_id else fail calls.forbidden("Only an employer's payroll clerk can do that.")
}

// A clerk may have been moved since they filled in a form, so the form says whom it's for.
pub fn Viewer.check_works_for(self, employer_id: Str) {
  claim succeeds == (@employer_id == employer_id)

  if @own_employer() != employer_id {
    fail calls.forbidden("This was filled in for an employer that you don't work for.")
  }
}

// Returns none if the correction or payment is another employer's.
pub fn Viewer.open<T: Copy + Owned>(self, stored: Private<T>) -> T? {
  claim (result is not none) == (@is_administrator or @employer_id == stored.owner)

  if @may_see(stored.owner) { stored.read(private_rows.read_as(stored.owner)) } else { none }
}

// Another employer's correction is as good as one that doesn't exist.
pub fn Viewer.find(self, db: State, id: Id) -> Correction? {
  if @may_see(id.employer_id) { @open(try db.corrections.get(id)) } else { none }
}

pub fn Viewer.correction(self, db: State, id: Id) -> Correction {
  @find(db, id) else fail calls.not_found("There's no such correction.")
}

pub fn Viewer.correction_to_write(self, db: State, id: Id) -> Correction {
  _ = @own_employer()
  @correction(db, id)
}

pub fn Viewer.employer_ids(self, db: State) -> List<Text> {
  claim every id: Text {
    result.has(id) == (@may_see(id) and db.employers.row(id) is not none)
  }

  claim every j in 0..result.size {
    every i in 0..j { result[i] != result[j] }
  }

  db.employers.all().keys().filter(id => @may_see(id))
}

// A plan's corrections may not fit in a request's memory together, so open these one at a time.
pub fn Viewer.ids(self, db: State) -> List<Id> {
  claim if @is_administrator and db.has_known_employers() {
    every id: Id {
      if db.corrections.row(id) is not none { result.has(id) }
    }
  }

  @employer_ids(db).flat_map(id => @ids_of(db, id))
}

pub fn Viewer.ids_of(self, db: State, employer_id: Str) -> List<Id> {
  claim result.strictly_sorted((a, b) => a.number < b.number)
  claim every id: Id {
    result.has(id)
      == (@may_see(employer_id)
        and id.employer_id == employer_id
        and db.corrections.row(id) is not none)
  }

  // Walking another employer's rows would take a time that tells how many there are.
  if not @may_see(employer_id) { return [] }

  ids = db.corrections.all_with_key(it => it.employer, employer_id).keys()
  spec indexed = db.corrections.rows_with(it => it.employer, employer_id)
  prove every id in ids { id.employer_id == employer_id }
  prove every id: Id {
    if id.employer_id == employer_id and db.corrections.row(id) is not none { indexed.has(id) }
  }

  prove every id: Id {
    if indexed.has(id) { ids.has(id) }
  }

  ids
}

pub fn Viewer.accepted_from(self, db: State, employer_id: Str) -> List<Charge> {
  claim if not @may_see(employer_id) { result.is_empty() }
  claim if @may_see(employer_id) and db.has_known_employers() {
    lists_accepted(db, result, employer_id)
  }

  claim result.strictly_sorted((a, b) => a.id.number < b.id.number)
  claim every charge in result {
    charge.id.employer_id == employer_id
      and identical(state.saved_at(db, charge.id)?.settlement(), some(charge.settlement))
  }

  @accepted_among(db, @ids_of(db, employer_id))
}

// The list has each of the employer's acceptances once, in the order of their numbers, and no
// others.
pub spec fn lists_accepted(db: State, list: [Charge], employer_id: Str) -> Bool {
  list.strictly_sorted((a, b) => a.id.number < b.id.number)
    and (every charge in list {
      charge.id.employer_id == employer_id
        and identical(state.saved_at(db, charge.id)?.settlement(), some(charge.settlement))
    })
    and (every id: Id {
      if id.employer_id == employer_id
          and state.saved_at(db, id)?.settlement() is some(settlement) {
        list.has(Charge { id, settlement })
      }
    })
}

fn Viewer.accepted_among(self, db: State, ids: [Id]) -> List<Charge> {
  claim every id in ids {
    if @find(db, id)?.settlement() is some(settlement) { result.has(Charge { id, settlement }) }
  }

  claim every charge in result {
    ids.has(charge.id) and identical(@find(db, charge.id)?.settlement(), some(charge.settlement))
  }

  claim if ids.strictly_sorted((a, b) => a.number < b.number) {
    result.strictly_sorted((a, b) => a.id.number < b.id.number)
  }

  ids.filter_map(id => some(Charge { id, settlement: try @find(db, id)?.settlement() }))
}

pub fn Viewer.corrections_of_member(
  self,
  db: State,
  employer_id: Str,
  member: Str,
) -> List<(Id, Correction)> {
  claim if not @may_see(employer_id) { result.is_empty() }
  claim if @may_see(employer_id) and db.has_known_employers() {
    lists_just(db, result, id => state.is_for_member(db, id, employer_id, member))
  }

  if not @may_see(employer_id) { return [] }

  rows = db.corrections.all_with_key(it => it.member, (employer_id, member)).to_list()
  spec indexed = db.corrections.rows_with(it => it.member, (employer_id, member))
  prove every (id, _) in rows { state.is_for_member(db, id, employer_id, member) }
  prove rows.strictly_sorted((a, b) => a.0.number < b.0.number)
  prove every id: Id {
    if state.is_for_member(db, id, employer_id, member) { indexed.has(id) }
  }

  prove every id: Id {
    if indexed.has(id) { rows.map(row => row.0).has(id) }
  }

  prove every id: Id {
    if indexed.has(id) {
      any row in rows { row.0 == id }
    }
  }

  @open_all(rows)
}

// Returns those that a correction for this member and month could clash with. A clerk can't pile
// them up, since all but one have been accepted.
pub fn Viewer.rivals(
  self,
  db: State,
  employer_id: Str,
  member: Str,
  month: YearMonth,
) -> List<(Id, Correction)> {
  claim if not @may_see(employer_id) { result.is_empty() }
  claim if @may_see(employer_id) and db.has_known_employers() {
    lists_just(db, result, id => state.stands_for(db, id, employer_id, member, month))
  }

  claim every (id, saved) in result {
    state.stands_for(db, id, employer_id, member, month)
      and identical(state.saved_at(db, id), some(saved))
  }

  if not @may_see(employer_id) { return [] }

  rows = db.corrections.all_with_key(it => it.month, (employer_id, member, month)).to_list()
  spec indexed = db.corrections.rows_with(it => it.month, (employer_id, member, month))
  prove every (id, _) in rows { state.stands_for(db, id, employer_id, member, month) }
  prove rows.strictly_sorted((a, b) => a.0.number < b.0.number)
  prove every id: Id {
    if state.stands_for(db, id, employer_id, member, month) { indexed.has(id) }
  }

  prove every id: Id {
    if indexed.has(id) { rows.map(row => row.0).has(id) }
  }

  prove every id: Id {
    if indexed.has(id) {
      any row in rows { row.0 == id }
    }
  }

  @open_all(rows)
}

// The list has each wanted correction once, in the order of their numbers, and nothing else.
pub spec fn lists_just(db: State, list: [(Id, Correction)], is_wanted: fn(Id) -> Bool) -> Bool {
  list.strictly_sorted((a, b) => a.0.number < b.0.number)
    and (every (id, saved) in list {
      is_wanted(id) and identical(state.saved_at(db, id), some(saved))
    })
    and (every id: Id {
      if is_wanted(id) and state.saved_at(db, id) is some(saved) { list.has((id, saved)) }
    })
}

fn Viewer.open_all(self, rows: [(Id, Private<Correction>)]) -> List<(Id, Correction)> {
  claim every (id, stored) in rows {
    if @open(stored) is some(saved) { result.has((id, saved)) }
  }

  claim every (id, saved) in result {
    any row in rows { row.0 == id and identical(@open(row.1), some(saved)) }
  }

  claim if rows.strictly_sorted((a, b) => a.0.number < b.0.number) {
    result.strictly_sorted((a, b) => a.0.number < b.0.number)
  }

  rows.filter_map(((id, stored)) => some((id, try @open(stored))))
}

// Another employer's payment is as good as one that doesn't exist.
pub fn Viewer.find_payment(self, db: State, id: PaymentId) -> Payment? {
  if @may_see(id.employer_id) { @open(try db.payments.get(id.key())) } else { none }
}

pub fn Viewer.payment(self, db: State, id: PaymentId) -> Payment {
  @find_payment(db, id) else fail calls.not_found("There's no such payment.")
}

// A payment may have tens of thousands of shares, so open these one at a time.
pub fn Viewer.payment_ids(self, db: State, employer_id: Str) -> List<PaymentId> {
  claim result.size
    == if @may_see(employer_id) { state.count_of(db.payments, employer_id) } else { 0 }
  claim every i, id in result { id == PaymentId { employer_id, number: i + 1 } }
  claim every number in 1..=result.size { result.has(PaymentId { employer_id, number }) }

  if not @may_see(employer_id) { return [] }
  List.filled_by(db.count_payments(employer_id), i => PaymentId { employer_id, number: i + 1 })
}

pub fn Viewer.listed_payment(self, db: State, id: PaymentId) -> Payment {
  @find_payment(db, id) else panic("payments are numbered in turn, and never deleted")
}

// Returns each payment's shares, or none of them if it's been reversed.
pub fn Viewer.standing_shares(self, db: State, employer_id: Str) -> List<List<Share>> {
  claim if @may_see(employer_id) {
    identical(result, state.standing_shares(db.payments, employer_id))
  } else {
    result.is_empty()
  }

  @payment_ids(db, employer_id).map(id => {
    saved = @listed_payment(db, id)
    if saved.stands() { saved.shares } else { [] }
  })
}
