// A statement lists the corrections that were accepted from one employer in one month.
import calls
import fields
import time { YearMonth }
import server/backend { Now, User }
import ../share/costing { Cost }
import ../share/months
import ./access { Viewer }
import ./corrections { Row }
import ./employers
import ./state { State }

// One that isn't final is for this month, so it may still grow.
pub data Summary {
  employer_id: Text,
  employer: Text,
  month: YearMonth,
  is_final: Bool,
  count: Int,
  total: Cost,
}

pub Summary is fields.Fields

pub data Statement { summary: Summary, rows: List<Row> }

export query list(user: User, db: State, now: Now) -> List<Summary> {
  viewer = access.viewer(db, user)
  viewer.employer_ids(db).flat_map(id => statements_of(db, viewer, id, now).map(it => it.summary))
}

export query get(
  user: User,
  db: State,
  now: Now,
  employer_id: Text,
  month: YearMonth,
) -> Statement {
  all = statements_of(db, access.viewer(db, user), employer_id, now)
  all.first_where(it => it.summary.month == month)
    else fail calls.not_found("There's no such statement.")
}

fn statements_of(db: State, viewer: Viewer, employer_id: Str, now: Moment) -> List<Statement> {
  var by_month = Map<YearMonth, List<Row>>()
  for (id, saved) in viewer.corrections_of(db, employer_id) {
    :accepted(settlement) = saved.status else continue
    by_month.get_or_insert(months.containing(settlement.accepted_at), [])
      .push(corrections.row(db, id, saved))
  }

  by_month.map((month, rows) => {
    summary = Summary {
      employer_id,
      employer: employers.name_of(db, employer_id),
      month,
      is_final: month < months.containing(now),
      count: rows.size,
      total: costing.total(rows.filter_map(row => row.quote?.cost)),
    }

    Statement { summary, rows }
  })
}
