// What the claims about statements mean.
part of statements

spec fn billed_in(db: State, id: Id) -> YearMonth? {
  :accepted(settlement) = (try state.saved_at(db, id)).status else return none
  months.containing(settlement.accepted_at)
}

// The summary is of these charges. They have each correction that was accepted from its employer in
// its month, once, and nothing else.
spec fn is_right(db: State, summary: Summary, charges: [Charge], now: Moment) -> Bool {
  not charges.is_empty()
    and adds_up(summary, charges, now)
    and is_balanced(db, summary, charges, now)
    and charges.strictly_sorted((a, b) => a.id.number < b.id.number)
    and (every charge in charges { is_billed(db, charge, summary.employer_id, summary.month) })
    and (every id: Id {
      if id.employer_id == summary.employer_id and billed_in(db, id) == summary.month {
        any charge in charges { charge.id == id }
      }
    })
}

spec fn is_billed(db: State, charge: Charge, employer_id: Str, month: YearMonth) -> Bool {
  charge.id.employer_id == employer_id
    and billed_in(db, charge.id) == month
    and state.saved_at(db, charge.id)?.status is some(:accepted(settlement))
    and charge.settlement == settlement
}

spec fn are_rows_for(rows: [Row], charges: [Charge]) -> Bool {
  rows.size == charges.size and every i, row in rows {
    row.id == charges[i].id and row.quote == charges[i].settlement.quote
  }
}

spec fn has_saved_details(db: State, row: Row) -> Bool {
  state.saved_at(db, row.id) is some(saved) and row.details == Details { ..saved.details, note: "" }
}

spec fn adds_up(summary: Summary, charges: [Charge], now: Moment) -> Bool {
  summary.count == charges.size
    and summary.total.shortfall.units
      == charges.sum(charge => charge.settlement.quote.cost.shortfall.units)
    and summary.total.growth.units
      == charges.sum(charge => charge.settlement.quote.cost.growth.units)
    and summary.is_final == (summary.month < months.containing(now))
}

// It's been paid what standing payments have given its corrections. The rest is outstanding, and is
// overdue once the following month has ended.
spec fn is_balanced(db: State, summary: Summary, charges: [Charge], now: Moment) -> Bool {
  today = time.date(now)
  months_on = (today.year - summary.month.year) * 12 + today.month - summary.month.month
  summary.paid.units == charges.sum(it => cents_paid(db, summary.employer_id, it.id.number))
    and summary.outstanding.units
      == summary.total.shortfall.units + summary.total.growth.units - summary.paid.units
    and summary.overdue == if months_on >= 2 { summary.outstanding } else { 0 }
}

spec fn cents_paid(db: State, employer_id: Str, number: Int) -> Int {
  id = Id { employer_id, number }
  db.paid_on(id, :shortfall) + db.paid_on(id, :growth)
}

spec fn are_distinct(summaries: [Summary]) -> Bool {
  every j, b in summaries {
    every i, a in summaries {
      i == j or a.employer_id != b.employer_id or a.month != b.month
    }
  }
}

spec fn is_summary(db: State, summary: Summary, now: Moment) -> Bool {
  any charges: List<Charge> { is_right(db, summary, charges, now) }
}

spec fn is_listed(db: State, id: Id, summaries: [Summary]) -> Bool {
  month = billed_in(db, id) else return true
  any summary in summaries {
    summary.employer_id == id.employer_id and summary.month == month
  }
}

// ## For the proofs

spec fn charges_in(accepted: [Charge], month: YearMonth) -> [Charge] {
  accepted.filter(charge => charge.month() == month)
}

proof fn month_is_right(db: State, accepted: [Charge], summary: Summary, now: Moment) {
  spec charges = charges_in(accepted, summary.month)

  require access.lists_accepted(db, accepted, summary.employer_id) and not charges.is_empty()
  require adds_up(summary, charges, now) and is_balanced(db, summary, charges, now)

  claim is_right(db, summary, charges, now)

  prove charges.strictly_sorted((a, b) => a.id.number < b.id.number)
  prove every charge in accepted {
    if charge.month() == summary.month { charges.has(charge) }
  }
}
