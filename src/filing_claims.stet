// What the claims about handing in mean.
part of filing

// It's founded, is for a month that has ended, and clashes with none of its employer's corrections.
spec fn is_in_order(db: State, viewer: Viewer, details: Details, now: Moment) -> Bool {
  viewer.employer_id is some(own)
    and is_founded(db, own, details)
    and details.month < months.containing(now)
    and every id: Id {
      if viewer.employer_id == id.employer_id and state.saved_at(db, id) is some(other) {
        state.can_both_stand(Correction { details, status: :waiting, history: [] }, other)
      }
    }
}

// If it's marked as a further amount, there's an accepted correction for it to be on top of.
spec fn is_founded(db: State, employer_id: Str, details: Details) -> Bool {
  not details.is_further or db.has_charged_for(employer_id, details)
}

// The batch's rows are saved under the numbers from `first` on, and nothing else has changed.
spec fn has_added(
  before: State,
  after: State,
  first: Id,
  batch: [Details],
  handed_in: Stamp,
) -> Bool {
  every id: Id {
    if id.employer_id == first.employer_id and 0 <= id.number - first.number < batch.size {
      before.corrections.row(id) is none
        and identical(
          after.corrections.row(id),
          some(Private(id.employer_id, Correction(batch[id.number - first.number], handed_in))),
        )
    } else {
      identical(after.corrections.row(id), before.corrections.row(id))
    }
  }
}

// The employer's count for this month has grown by no more than `count`.
spec fn adds_at_most(
  before: State,
  after: State,
  employer_id: Text,
  now: Moment,
  count: Int,
) -> Bool {
  key = (employer_id, months.containing(now))
  after.corrections.rows_with(it => it.handed_in, key).size()
    <= before.corrections.rows_with(it => it.handed_in, key).size() + count
}

spec fn are_in_order(db: State, viewer: Viewer, batch: [Details], now: Moment) -> Bool {
  (every details in batch { is_in_order(db, viewer, details, now) }) and every j, details in batch {
    every i in 0..j { not is_repeat(batch[i], details) }
  }
}

spec fn is_repeat(a: Details, b: Details) -> Bool {
  a.member() == b.member() and a.month == b.month
}
