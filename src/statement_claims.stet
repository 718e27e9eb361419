// What the claims about statements mean.
part of statements

spec fn billed_in(db: State, id: Id) -> YearMonth? {
  :accepted(settlement) = (try state.saved_at(db, id)).status else return none
  months.containing(settlement.accepted_at)
}

// It has each correction that was accepted from its employer in its month, once, and nothing else.
spec fn is_right(db: State, statement: Statement, now: Moment) -> Bool {
  Statement { summary, rows } = statement
  not rows.is_empty()
    and adds_up(statement, now)
    and rows.strictly_sorted((a, b) => a.id.number < b.id.number)
    and (every row in rows { is_line(db, row, summary.employer_id, summary.month) })
    and (every id: Id {
      if id.employer_id == summary.employer_id and billed_in(db, id) == summary.month {
        any row in rows { row.id == id }
      }
    })
}

spec fn is_line(db: State, row: Row, employer_id: Str, month: YearMonth) -> Bool {
  row.id.employer_id == employer_id
    and billed_in(db, row.id) == month
    and state.saved_at(db, row.id)
      is some(Correction { details, status: :accepted(settlement), .. })
    and row.details == details
    and row.quote == settlement.quote
}

spec fn adds_up(statement: Statement, now: Moment) -> Bool {
  Statement { summary, rows } = statement
  summary.count == rows.size
    and summary.total.shortfall.units == rows.sum(row => row.quote?.cost.shortfall.units else 0)
    and summary.total.growth.units == rows.sum(row => row.quote?.cost.growth.units else 0)
    and summary.is_final == (summary.month < months.containing(now))
}

spec fn are_distinct(summaries: [Summary]) -> Bool {
  every j, b in summaries {
    every i, a in summaries {
      i == j or a.employer_id != b.employer_id or a.month != b.month
    }
  }
}

spec fn is_summary(db: State, summary: Summary, now: Moment) -> Bool {
  any statement: Statement {
    statement.summary == summary and is_right(db, statement, now)
  }
}

spec fn is_listed(db: State, id: Id, summaries: [Summary]) -> Bool {
  month = billed_in(db, id) else return true
  any summary in summaries {
    summary.employer_id == id.employer_id and summary.month == month
  }
}

// ## For the proof of `statements_of`

spec fn rows_in(lines: [Line], month: YearMonth) -> [Row] {
  lines.filter(line => line.month == month).map(line => line.row)
}

proof fn month_is_right(db: State, lines: [Line], statement: Statement, now: Moment) {
  require are_lines_of(db, statement.summary.employer_id, lines)
  require adds_up(statement, now) and not statement.rows.is_empty()
  require identical(statement.rows, rows_in(lines, statement.summary.month))
  claim is_right(db, statement, now)

  spec kept = lines.filter(line => line.month == statement.summary.month)
  prove kept.strictly_sorted((a, b) => a.row.id.number < b.row.id.number)
  prove every line in lines {
    if line.month == statement.summary.month {
      any row in statement.rows { row.id == line.row.id }
    }
  }
}

spec fn are_lines_of(db: State, employer_id: Str, lines: [Line]) -> Bool {
  lines.strictly_sorted((a, b) => a.row.id.number < b.row.id.number)
    and (every line in lines { is_line(db, line.row, employer_id, line.month) })
    and (every id: Id {
      if id.employer_id == employer_id and billed_in(db, id) is not none {
        any line in lines { line.row.id == id }
      }
    })
}
