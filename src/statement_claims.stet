// What the claims about statements mean.
part of statements

spec fn billed_in(db: State, id: Id) -> YearMonth? {
  :accepted(settlement) = (try state.saved_at(db, id)).status else return none
  months.containing(settlement.accepted_at)
}

// It has each correction that was accepted from its employer in its month, once, and nothing else.
spec fn is_right(db: State, tally: Tally, now: Moment) -> Bool {
  Tally { summary, charges } = tally
  not charges.is_empty()
    and adds_up(tally, now)
    and is_balanced(db, tally, now)
    and charges.strictly_sorted((a, b) => a.id.number < b.id.number)
    and (every charge in charges { is_line(db, charge, summary.employer_id, summary.month) })
    and (every id: Id {
      if id.employer_id == summary.employer_id and billed_in(db, id) == summary.month {
        any charge in charges { charge.id == id }
      }
    })
}

spec fn is_line(db: State, charge: Charge, employer_id: Str, month: YearMonth) -> Bool {
  charge.id.employer_id == employer_id
    and billed_in(db, charge.id) == month
    and state.saved_at(db, charge.id)?.status is some(:accepted(settlement))
    and charge.quote == settlement.quote
}

spec fn charges_on(rows: [Row]) -> [Charge] {
  rows.map(row => Charge { id: row.id, quote: row.quote })
}

spec fn has_saved_details(db: State, row: Row) -> Bool {
  state.saved_at(db, row.id) is some(saved) and row.details == Details { ..saved.details, note: "" }
}

spec fn adds_up(tally: Tally, now: Moment) -> Bool {
  Tally { summary, charges } = tally
  summary.count == charges.size
    and summary.total.shortfall.units
      == charges.sum(charge => charge.quote?.cost.shortfall.units else 0)
    and summary.total.growth.units == charges.sum(charge => charge.quote?.cost.growth.units else 0)
    and summary.is_final == (summary.month < months.containing(now))
}

// It's been paid what standing payments have given its corrections. The rest is outstanding, and is
// overdue once the following month has ended.
spec fn is_balanced(db: State, tally: Tally, now: Moment) -> Bool {
  Tally { summary, charges } = tally
  today = time.date(now)
  months_on = (today.year - summary.month.year) * 12 + today.month - summary.month.month
  summary.paid.units == charges.sum(it => cents_paid(db, summary.employer_id, it.id.number))
    and summary.outstanding.units
      == summary.total.shortfall.units + summary.total.growth.units - summary.paid.units
    and summary.overdue == if months_on >= 2 { summary.outstanding } else { 0 }
}

spec fn cents_paid(db: State, employer_id: Str, number: Int) -> Int {
  id = Id { employer_id, number }
  db.paid_on(id, :shortfall) + db.paid_on(id, :growth)
}

spec fn are_distinct(summaries: [Summary]) -> Bool {
  every j, b in summaries {
    every i, a in summaries {
      i == j or a.employer_id != b.employer_id or a.month != b.month
    }
  }
}

spec fn is_summary(db: State, summary: Summary, now: Moment) -> Bool {
  any tally: Tally { tally.summary == summary and is_right(db, tally, now) }
}

spec fn is_listed(db: State, id: Id, summaries: [Summary]) -> Bool {
  month = billed_in(db, id) else return true
  any summary in summaries {
    summary.employer_id == id.employer_id and summary.month == month
  }
}

// ## For the proof of `tallies_of`

spec fn charges_in(lines: [Line], month: YearMonth) -> [Charge] {
  lines.filter(line => line.month == month).map(line => line.charge)
}

proof fn month_is_right(db: State, lines: [Line], tally: Tally, now: Moment) {
  require are_lines_of(db, tally.summary.employer_id, lines)
  require adds_up(tally, now) and is_balanced(db, tally, now) and not tally.charges.is_empty()
  require identical(tally.charges, charges_in(lines, tally.summary.month))
  claim is_right(db, tally, now)

  spec kept = lines.filter(line => line.month == tally.summary.month)
  prove kept.strictly_sorted((a, b) => a.charge.id.number < b.charge.id.number)
  prove every line in lines {
    if line.month == tally.summary.month {
      any charge in tally.charges { charge.id == line.charge.id }
    }
  }
}

spec fn are_lines_of(db: State, employer_id: Str, lines: [Line]) -> Bool {
  lines.strictly_sorted((a, b) => a.charge.id.number < b.charge.id.number)
    and (every line in lines { is_line(db, line.charge, employer_id, line.month) })
    and (every id: Id {
      if id.employer_id == employer_id and billed_in(db, id) is not none {
        any line in lines { line.charge.id == id }
      }
    })
}
