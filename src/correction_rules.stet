// How a saved correction may change. `was` is none for one that's being handed in.
//
// The limits are numbers here, and not `max_history` and `max_per_month`, so that a slip in one of
// those can't change the rule along with the code.
part of state

fn keep_correction_rules(before: State, after: State, edit tx: saved_state.Tx) {
  kept_filing = tx.keeps_rule(
    "a correction stays with its employer, and is never deleted",
    after.corrections.all_changes(before.corrections, (id, _, row) => row?.owner == id.employer_id),
  )
  proved require kept_filing

  employer_id = before.clerks.get(tx.user_id)
  is_administrator = tx.role >= Role.administrator.rank()
  kept_duties = tx.keeps_rule(
    "only its employer's clerks write a correction, and only an administrator decides on it",
    all_edits(before, after, (id, was, now) => {
      if is_administrator {
        is_decision(was, now)
      } else {
        employer_id == id.employer_id and is_clerical(now)
      }
    }),
  )
  proved require kept_duties

  this_month = months.containing(tx.now)
  kept_statements = tx.keeps_rule(
    "nothing on a past month's statement is added, changed or removed",
    after.corrections.all_changes(before.corrections, (_, old_row, new_row) => {
      not is_billed_before(opened(old_row), this_month)
        and not is_billed_before(opened(new_row), this_month)
    }),
  )
  proved require kept_statements

  kept_closed = tx.keeps_rule(
    "a correction that's accepted or withdrawn never changes",
    all_edits(
      before,
      after,
      (_, was, _) => was?.status is not (some(:accepted(_)) | some(:withdrawn)),
    ),
  )
  proved require kept_closed

  kept_past = tx.keeps_rule(
    "a correction is for a month that has ended",
    all_edits(
      before,
      after,
      (_, was, now) => was?.details == now.details or now.details.month < this_month,
    ),
  )
  proved require kept_past

  kept_sum = tx.keeps_rule(
    "acceptance fixes the sum that's owed at this month's price",
    all_edits(before, after, (_, _, now) => is_settled_rightly(after, now, tx.now)),
  )
  proved require kept_sum

  // This doesn't ask the clock, which may have been set back.
  kept_newest = tx.keeps_rule(
    "acceptance is at the newest price there is",
    all_edits(before, after, (_, _, now) => is_at_newest_price(after, now)),
  )
  proved require kept_newest

  stamp = Stamp { user_id: tx.user_id, at: tx.now }
  kept_history = tx.keeps_rule(
    "each change adds to a correction's history, with who made it and when",
    all_edits(before, after, (_, was, now) => is_recorded(was, now, stamp)),
  )
  proved require kept_history

  kept_truth = tx.keeps_rule(
    "a history's newest line says what happened",
    all_edits(before, after, (_, was, now) => is_told_truly(was, now)),
  )
  proved require kept_truth

  // Each change saves the whole history again. One that's waiting can only be returned and closed
  // before it's waiting again, so this bounds the others too.
  kept_short = tx.keeps_rule(
    "a correction isn't handed in again with over 50 lines of history",
    all_edits(before, after, (_, _, now) => now.status is not :waiting or now.history.size <= 50),
  )
  proved require kept_short

  // This isn't an invariant, since an earlier release may have saved more.
  kept_allowance = tx.keeps_rule(
    "an employer hands in no more than 50,000 corrections in a month",
    all_edits(before, after, (id, was, _) => {
      was is not none or after.count_handed_in(id.employer_id, this_month) <= 50_000
    }),
  )
  proved require kept_allowance

  // Nor is this, so that one which an earlier release saved can still be closed or returned.
  kept_further = tx.keeps_rule(
    "a further amount is only handed in on top of an accepted correction",
    all_edits(before, after, (id, _, now) => {
      now.status is not :waiting
        or not now.details.is_further
        or has_accepted(before, id.employer_id, now.details)
    }),
  )
  proved require kept_further
}

// Tests each correction that was added or edited.
fn all_edits(before: State, after: State, rule: fn(Id, Correction?, Correction) -> Bool) -> Bool {
  after.corrections.all_changes(before.corrections, (id, old_row, new_row) => {
    now = opened(new_row) else return true
    rule(id, opened(old_row), now)
  })
}

fn opened<T: Copy + Owned>(row: Private<T>?) -> T? {
  stored = try row
  stored.read(private_rows.read_as(stored.owner))
}

fn is_decision(was: Correction?, now: Correction) -> Bool {
  was?.status is some(:waiting)
    and was?.details == now.details
    and now.status is :accepted(_) | :returned(_)
}

fn is_clerical(now: Correction) -> Bool { now.status is :waiting | :withdrawn }

fn is_settled_rightly(db: State, saved: Correction, now: Moment) -> Bool {
  :accepted(Settlement { quote, accepted_at, batch: _ }) = saved.status else return true
  accepted_at == now
    and is_saved_price(db, quote.then, saved.details.month)
    and is_saved_price(db, quote.now, months.containing(now))
    and quote.cost == costing.cost(saved.details.missed, quote.then.price, quote.now.price)
}

fn is_saved_price(db: State, quoted: QuotedPrice, month: YearMonth) -> Bool {
  record = db.prices.get(month) else return false
  quoted == QuotedPrice { month, price: record.current.price, revision: record.replaced.size }
}

fn is_at_newest_price(db: State, saved: Correction) -> Bool {
  :accepted(settlement) = saved.status else return true
  db.prices.all().reversed().limit(1).keys().first() == settlement.quote.now.month
}

fn has_accepted(db: State, employer_id: Str, details: Details) -> Bool {
  claim result == db.has_charged_for(employer_id, details)

  (member, month) = (details.member(), details.month)
  ids = db.corrections.all_with_key(it => it.month, (employer_id, copy member, month)).keys()
  spec indexed = db.corrections.rows_with(it => it.month, (employer_id, member, month))
  prove every id in ids { stands_for(db, id, employer_id, member, month) }
  prove every id: Id {
    if stands_for(db, id, employer_id, member, month) { indexed.has(id) }
  }

  prove every id: Id {
    if indexed.has(id) { ids.has(id) }
  }

  ids.any(id => opened(db.corrections.get(id))?.status is some(:accepted(_)))
}

// The employer has an accepted correction for that member and month.
pub spec fn State.has_charged_for(self, employer_id: Str, details: Details) -> Bool {
  any id: Id {
    stands_for(self, id, employer_id, details.member(), details.month)
      and saved_at(self, id)?.status is some(:accepted(_))
  }
}

fn is_billed_before(saved: Correction?, month: YearMonth) -> Bool {
  saved?.status is some(:accepted(settlement)) and months.containing(settlement.accepted_at) < month
}

fn is_recorded(was: Correction?, now: Correction, stamp: Stamp) -> Bool {
  newest = now.history.last() else return false
  earlier = now.history[..now.history.size - 1]
  newest.stamp == stamp
    and if was is some(previous) { earlier == previous.history } else { earlier.is_empty() }
}

// Only a line that has details may change them, so the last such line has the ones that are saved.
fn is_told_truly(was: Correction?, now: Correction) -> Bool {
  newest = now.history.last() else return false
  has_same_details = was?.details == now.details
  match newest.step {
    :handed_in(details) => was is none and now.status is :waiting and now.details == details
    :amended(details) => was is not none and now.status is :waiting and now.details == details
    :returned(reason) => has_same_details and now.status == :returned(reason)
    :accepted => has_same_details and now.status is :accepted(_)
    :withdrawn => has_same_details and now.status is :withdrawn
  }
}

// What's saved under an id, for claims. It's never compiled, so no reply can use it.
pub spec fn saved_at(db: State, id: Id) -> Correction? { opened(db.corrections.row(id)) }

// ## What a loop over several corrections has done so far

pub spec fn has_only_handed_in(
  before: State,
  after: State,
  employer_id: Text?,
  by_whom: Stamp,
) -> Bool {
  every id: Id {
    after.corrections.row(id) == before.corrections.row(id)
      or has_handed_in(before, after, id, employer_id, by_whom)
  }
}

pub spec fn has_handed_in(
  before: State,
  after: State,
  id: Id,
  employer_id: Text?,
  by_whom: Stamp,
) -> Bool {
  before.corrections.row(id) is none
    and saved_at(after, id) is some(now)
    and employer_id == id.employer_id
    and now.status is :waiting
    and now.details.month < months.containing(by_whom.at)
    and (not now.details.is_further or before.has_charged_for(id.employer_id, now.details))
    and is_recorded(none, now, by_whom)
    and is_told_truly(none, now)
}

pub spec fn has_only_decided(before: State, after: State, by_whom: Stamp) -> Bool {
  every id: Id {
    after.corrections.row(id) == before.corrections.row(id)
      or has_decided(before, after, id, by_whom)
  }
}

pub spec fn has_decided(before: State, after: State, id: Id, by_whom: Stamp) -> Bool {
  was = saved_at(before, id)
  saved_at(after, id) is some(now)
    and is_decision(was, now)
    and is_settled_rightly(before, now, by_whom.at)
    and is_at_newest_price(before, now)
    and is_recorded(was, now, by_whom)
    and is_told_truly(was, now)
}
