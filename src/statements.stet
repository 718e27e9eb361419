// A statement lists the corrections that were accepted from one employer in one month.
part statement_claims

import calls
import fields
import time { YearMonth }
import server/backend { Now, User }
import ../share/costing { Cost }
import ../share/months
import ./access { Viewer }
import ./correction { Correction, Id }
import ./corrections { Row }
import ./employers
import ./state { State }

// One that isn't final is for this month, so it may still grow.
pub data Summary {
  employer_id: Text,
  employer: Text,
  month: YearMonth,
  is_final: Bool,
  count: Int,
  total: Cost,
}

pub Summary is fields.Fields

pub data Statement { summary: Summary, rows: List<Row> }

export query list(user: User, db: State, now: Now) -> List<Summary> {
  // Each accepted correction that the user may see is on exactly one of the statements listed.
  claim succeeds and are_distinct(result)
  claim if succeeds and db.has_known_employers() {
    every id: Id {
      if access.viewer(db, user).may_see(id.employer_id) { is_listed(db, id, result) }
    }
  }

  claim if succeeds and db.has_known_employers() {
    every summary in result { is_summary(db, summary, now) }
  }

  // privacy.stet can't follow a loop, so this says what a clerk gets.
  spec asker = access.viewer(db, user)
  claim if succeeds and asker.employer_ids(db).is_empty() { result.is_empty() }
  claim if succeeds and asker.employer_ids(db) is [only] {
    identical(result, summaries_of(db, asker, only, now))
  }

  viewer = access.viewer(db, user)
  employer_ids = viewer.employer_ids(db)
  var summaries = List<Summary>()
  for done, employer_id in employer_ids {
    invariant if done == 0 { summaries.is_empty() }
    invariant if done == 1 {
      identical(summaries, summaries_of(db, viewer, employer_ids[0], now))
    }

    invariant are_distinct(summaries)
    invariant every summary in summaries { employer_ids[..done].has(summary.employer_id) }
    invariant if db.has_known_employers() {
      every summary in summaries { is_summary(db, summary, now) }
    }

    invariant if db.has_known_employers() {
      every id: Id {
        if employer_ids[..done].has(id.employer_id) { is_listed(db, id, summaries) }
      }
    }

    summaries.append(summaries_of(db, viewer, employer_id, now))
  }

  summaries
}

pub fn summaries_of(db: State, viewer: Viewer, employer_id: Str, now: Moment) -> List<Summary> {
  claim are_distinct(result) and every summary in result { summary.employer_id == employer_id }
  claim if db.has_known_employers() {
    every summary in result { is_summary(db, summary, now) }
  }

  claim if db.has_known_employers() and viewer.may_see(employer_id) {
    every id: Id {
      if id.employer_id == employer_id { is_listed(db, id, result) }
    }
  }

  statements_of(db, employer_id, viewer.accepted_from(db, employer_id), now).map(it => it.summary)
}

export query get(
  user: User,
  db: State,
  now: Now,
  employer_id: Text,
  month: YearMonth,
) -> Statement {
  claim if db.has_known_employers() {
    succeeds
      == (access.viewer(db, user).may_see(employer_id)
        and any id: Id { id.employer_id == employer_id and billed_in(db, id) == month })
  }

  claim if db.has_known_employers() and succeeds {
    result.summary.employer_id == employer_id
      and result.summary.month == month
      and is_right(db, result, now)
  }

  filed = access.viewer(db, user).accepted_from(db, employer_id)
  all = statements_of(db, employer_id, filed, now)
  prove every it in all {
    if db.has_known_employers() {
      it.rows.size > 0 and is_line(db, it.rows[0], employer_id, it.summary.month)
    }
  }

  all.first_where(it => it.summary.month == month)
    else fail calls.not_found("There's no such statement.")
}

// `month` is the one in which the correction was accepted.
data Line { month: YearMonth, row: Row }

fn statements_of(
  db: State,
  employer_id: Str,
  filed: [(Id, Correction)],
  now: Moment,
) -> List<Statement> {
  spec is_whole = access.lists_just(db, filed, id => state.was_accepted_from(db, id, employer_id))
  claim if filed.is_empty() { result.is_empty() }
  claim every j in 0..result.size {
    every i in 0..j { result[i].summary.month != result[j].summary.month }
  }

  claim every statement in result { statement.summary.employer_id == employer_id }
  claim if is_whole {
    every statement in result { is_right(db, statement, now) }
  }

  claim if is_whole {
    every id: Id {
      if id.employer_id == employer_id and billed_in(db, id) is some(month) {
        any statement in result { statement.summary.month == month }
      }
    }
  }

  lines = lines_of(db, filed)
  by_month = lines.group_by(line => line.month)
  statements = by_month.map(
    (month, group) => statement_for(db, employer_id, month, group.map(line => line.row), now)
  )

  prove every statement in statements {
    statement.summary.employer_id == employer_id
      and adds_up(statement, now)
      and not statement.rows.is_empty()
      and identical(statement.rows, rows_in(lines, statement.summary.month))
  }

  prove every statement in statements {
    if are_lines_of(db, employer_id, lines) { is_right(db, statement, now) }
  } by {
    month_is_right(db, lines, statement, now)
  }

  prove every month, _ in by_month {
    any statement in statements { statement.summary.month == month }
  }

  prove every line in lines {
    any statement in statements { statement.summary.month == line.month }
  }

  statements
}

fn lines_of(db: State, filed: [(Id, Correction)]) -> List<Line> {
  claim if filed.is_empty() { result.is_empty() }
  claim every employer_id: Text {
    if access.lists_just(db, filed, id => state.was_accepted_from(db, id, employer_id)) {
      are_lines_of(db, employer_id, result)
    }
  }

  filed.filter_map(((id, saved)) => {
    :accepted(settlement) = saved.status else return none
    Line { month: months.containing(settlement.accepted_at), row: corrections.row(db, id, saved) }
  })
}

fn statement_for(
  db: State,
  employer_id: Str,
  month: YearMonth,
  take rows: List<Row>,
  now: Moment,
) -> Statement {
  claim identical(result.rows, rows)
    and result.summary.employer_id == employer_id
    and result.summary.month == month
  claim adds_up(result, now)

  summary = Summary {
    employer_id,
    employer: employers.name_of(db, employer_id),
    month,
    is_final: month < months.containing(now),
    count: rows.size,
    total: costing.total(rows.filter_map(row => row.quote?.cost)),
  }

  Statement { summary, rows }
}
