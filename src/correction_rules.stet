// How a saved correction may change. `was` is none for one that's being handed in.
part of state

fn keep_correction_rules(before: State, after: State, edit tx: saved_state.Tx) {
  kept_filing = tx.keeps_rule(
    "a correction stays with its employer, and is never deleted",
    after.corrections.all_changes(before.corrections, (id, _, row) => row?.owner == id.employer_id),
  )
  proved require kept_filing

  employer_id = before.clerks.get(tx.user_id)
  is_administrator = tx.role >= Role.administrator.rank()
  kept_duties = tx.keeps_rule(
    "only its employer's clerks write a correction, and only an administrator decides on it",
    all_edits(before, after, (id, was, now) => {
      if is_administrator {
        is_decision(was, now)
      } else {
        employer_id == id.employer_id and is_clerical(now)
      }
    }),
  )
  proved require kept_duties

  kept_closed = tx.keeps_rule(
    "a correction that's accepted or withdrawn never changes",
    all_edits(
      before,
      after,
      (_, was, _) => was?.status is not (some(:accepted(_)) | some(:withdrawn)),
    ),
  )
  proved require kept_closed

  this_month = months.containing(tx.now)
  kept_past = tx.keeps_rule(
    "a correction is for a month that has ended",
    all_edits(
      before,
      after,
      (_, was, now) => was?.details == now.details or now.details.month < this_month,
    ),
  )
  proved require kept_past

  kept_sum = tx.keeps_rule(
    "acceptance fixes the sum that's owed at this month's price",
    all_edits(before, after, (_, _, now) => is_settled_rightly(after, now, this_month)),
  )
  proved require kept_sum

  stamp = Stamp { user_id: tx.user_id, at: tx.now }
  kept_history = tx.keeps_rule(
    "each change adds to a correction's history, with who made it and when",
    all_edits(before, after, (_, was, now) => is_recorded(was, now, stamp)),
  )
  proved require kept_history

  kept_truth = tx.keeps_rule(
    "a history's newest line says what happened",
    all_edits(before, after, (_, was, now) => is_told_truly(was, now)),
  )
  proved require kept_truth
}

// Tests each correction that was added or edited.
fn all_edits(before: State, after: State, rule: fn(Id, Correction?, Correction) -> Bool) -> Bool {
  after.corrections.all_changes(before.corrections, (id, old_row, new_row) => {
    now = opened(new_row) else return true
    rule(id, opened(old_row), now)
  })
}

fn opened(row: Private<Correction>?) -> Correction? {
  stored = try row
  stored.read(private_rows.read_as(stored.owner))
}

fn is_decision(was: Correction?, now: Correction) -> Bool {
  was?.status is some(:waiting)
    and was?.details == now.details
    and now.status is :accepted(_) | :returned(_)
}

fn is_clerical(now: Correction) -> Bool { now.status is :waiting | :withdrawn }

fn is_settled_rightly(db: State, saved: Correction, this_month: YearMonth) -> Bool {
  :accepted(Settlement { quote, .. }) = saved.status else return true
  then = db.prices.get(saved.details.month) else return false
  now = db.prices.get(this_month) else return false
  quote.then.price == then.current.price
    and quote.now.price == now.current.price
    and quote.cost == costing.cost(saved.details.missed, then.current.price, now.current.price)
}

fn is_recorded(was: Correction?, now: Correction, stamp: Stamp) -> Bool {
  newest = now.history.last() else return false
  earlier = now.history[..now.history.size - 1]
  newest.stamp == stamp
    and if was is some(previous) { earlier == previous.history } else { earlier.is_empty() }
}

// Only a line that has details may change them, so the last such line has the ones that are saved.
fn is_told_truly(was: Correction?, now: Correction) -> Bool {
  newest = now.history.last() else return false
  has_same_details = was?.details == now.details
  match newest.step {
    :handed_in(details) => was is none and now.status is :waiting and now.details == details
    :amended(details) => was is not none and now.status is :waiting and now.details == details
    :returned(reason) => has_same_details and now.status == :returned(reason)
    :accepted => has_same_details and now.status is :accepted(_)
    :withdrawn => has_same_details and now.status is :withdrawn
  }
}

// ## What a loop over several corrections has done so far

pub spec fn has_only_handed_in(
  before: State,
  after: State,
  employer_id: Text?,
  by_whom: Stamp,
) -> Bool {
  every id: Id {
    after.corrections.row(id) == before.corrections.row(id)
      or (before.corrections.row(id) is none
        and opened(after.corrections.row(id)) is some(now)
        and employer_id == id.employer_id
        and now.status is :waiting
        and now.details.month < months.containing(by_whom.at)
        and is_recorded(none, now, by_whom)
        and is_told_truly(none, now))
  }
}

pub spec fn has_only_decided(before: State, after: State, by_whom: Stamp) -> Bool {
  every id: Id {
    after.corrections.row(id) == before.corrections.row(id)
      or has_decided(before, after, id, by_whom)
  }
}

pub spec fn has_decided(before: State, after: State, id: Id, by_whom: Stamp) -> Bool {
  was = opened(before.corrections.row(id))
  opened(after.corrections.row(id)) is some(now)
    and is_decision(was, now)
    and is_settled_rightly(before, now, months.containing(by_whom.at))
    and is_recorded(was, now, by_whom)
    and is_told_truly(was, now)
}
