// A statement lists the corrections that were accepted from one employer in one month.
part statement_claims

import calls
import fields
import time { YearMonth }
import server/backend { Now, User }
import ../share/costing { Cost }
import ../share/entries { Details }
import ../share/money { Usd }
import ../share/months
import ./access { Viewer }
import ./correction { Charge, Id }
import ./corrections { Row }
import ./debts
import ./employers
import ./sharing { Paid }
import ./state { State }

// One that isn't final is for this month, so it may still grow.
pub data Summary {
  employer_id: Text,
  employer: Text,
  month: YearMonth,
  is_final: Bool,
  count: Int,
  total: Cost,
  paid: Usd,
  outstanding: Usd,
  overdue: Usd,
}

pub Summary is fields.Fields

// Its rows have no notes, which a statement doesn't show and wouldn't have room for.
pub data Statement { summary: Summary, rows: List<Row> }

export query list(user: User, db: State, now: Now) -> List<Summary> {
  // Each accepted correction that the user may see is on exactly one of the statements listed.
  claim succeeds and are_distinct(result)
  claim if succeeds and db.has_known_employers() {
    every id: Id {
      if access.viewer(db, user).may_see(id.employer_id) { is_listed(db, id, result) }
    }
  }

  claim if succeeds and db.has_known_employers() {
    every summary in result { is_summary(db, summary, now) }
  }

  // privacy.stet can't follow a loop, so this says what a clerk gets.
  spec asker = access.viewer(db, user)
  claim if succeeds and asker.employer_ids(db).is_empty() { result.is_empty() }
  claim if succeeds and asker.employer_ids(db) is [only] {
    identical(result, summaries_of(db, asker, only, now))
  }

  viewer = access.viewer(db, user)
  employer_ids = viewer.employer_ids(db)
  var summaries = List<Summary>()
  for done, employer_id in employer_ids {
    invariant if done == 0 { summaries.is_empty() }
    invariant if done == 1 {
      identical(summaries, summaries_of(db, viewer, employer_ids[0], now))
    }

    invariant are_distinct(summaries)
    invariant every summary in summaries { employer_ids[..done].has(summary.employer_id) }
    invariant if db.has_known_employers() {
      every summary in summaries { is_summary(db, summary, now) }
    }

    invariant if db.has_known_employers() {
      every id: Id {
        if employer_ids[..done].has(id.employer_id) { is_listed(db, id, summaries) }
      }
    }

    summaries.append(summaries_of(db, viewer, employer_id, now))
  }

  summaries
}

pub fn summaries_of(db: State, viewer: Viewer, employer_id: Str, now: Moment) -> List<Summary> {
  claim are_distinct(result) and every summary in result { summary.employer_id == employer_id }
  claim if db.has_known_employers() {
    every summary in result { is_summary(db, summary, now) }
  }

  claim if db.has_known_employers() and viewer.may_see(employer_id) {
    every id: Id {
      if id.employer_id == employer_id { is_listed(db, id, result) }
    }
  }

  paid = debts.paid_by(db, viewer, employer_id)
  summaries_by_month(db, employer_id, viewer.accepted_from(db, employer_id), paid, now)
}

export query get(
  user: User,
  db: State,
  now: Now,
  employer_id: Text,
  month: YearMonth,
) -> Statement {
  claim if db.has_known_employers() {
    succeeds
      == (access.viewer(db, user).may_see(employer_id)
        and any id: Id { id.employer_id == employer_id and billed_in(db, id) == month })
  }

  claim if db.has_known_employers() and succeeds {
    result.summary.employer_id == employer_id
      and result.summary.month == month
      and (any charges: List<Charge> {
        is_right(db, result.summary, charges, now) and are_rows_for(result.rows, charges)
      })
      and every row in result.rows { has_saved_details(db, row) }
  }

  viewer = access.viewer(db, user)
  charges = viewer.accepted_from(db, employer_id).filter(charge => charge.month() == month)
  if charges.is_empty() { fail calls.not_found("There's no such statement.") }

  paid = debts.paid_by(db, viewer, employer_id)
  summary = summary_of(db, employer_id, month, charges, paid, now)
  rows = charges.map(charge => row_for(db, viewer, charge.id))
  prove if db.has_known_employers() { is_right(db, summary, charges, now) } by {
    month_is_right(db, viewer.accepted_from(db, employer_id), summary, now)
  }

  prove if db.has_known_employers() { is_billed(db, charges[0], employer_id, month) }
  prove if db.has_known_employers() { are_rows_for(rows, charges) }
  Statement { summary, rows }
}

fn row_for(db: State, viewer: Viewer, id: Id) -> Row {
  var saved = viewer.find(db, id) else panic("the viewer has just listed it")
  saved.details.note = ""
  corrections.row(db, id, saved)
}

fn summaries_by_month(
  db: State,
  employer_id: Str,
  accepted: [Charge],
  paid: Paid,
  now: Moment,
) -> List<Summary> {
  spec is_whole =
    access.lists_accepted(db, accepted, employer_id) and db.has_paid(employer_id, paid)
  claim if accepted.is_empty() { result.is_empty() }
  claim every j in 0..result.size {
    every i in 0..j { result[i].month != result[j].month }
  }

  claim every summary in result { summary.employer_id == employer_id }
  claim if is_whole {
    every summary in result { is_summary(db, summary, now) }
  }

  claim if is_whole {
    every id: Id {
      if id.employer_id == employer_id and billed_in(db, id) is some(month) {
        any summary in result { summary.month == month }
      }
    }
  }

  by_month = accepted.group_by(charge => charge.month())
  summaries =
    by_month.map((month, charges) => summary_of(db, employer_id, month, charges, paid, now))
  prove every summary in summaries {
    summary.employer_id == employer_id
      and not charges_in(accepted, summary.month).is_empty()
      and adds_up(summary, charges_in(accepted, summary.month), now)
      and (not is_whole or is_balanced(db, summary, charges_in(accepted, summary.month), now))
  }

  prove every summary in summaries {
    if is_whole { is_summary(db, summary, now) }
  } by {
    month_is_right(db, accepted, summary, now)
  }

  prove every month, _ in by_month {
    any summary in summaries { summary.month == month }
  }

  prove every charge in accepted {
    any summary in summaries { summary.month == charge.month() }
  }

  summaries
}

fn summary_of(
  db: State,
  employer_id: Str,
  month: YearMonth,
  charges: [Charge],
  paid: Paid,
  now: Moment,
) -> Summary {
  claim result.employer_id == employer_id and result.month == month
  claim adds_up(result, charges, now)
  claim if db.has_paid(employer_id, paid) { is_balanced(db, result, charges, now) }

  total = costing.total(charges.map(charge => charge.settlement.quote.cost))
  received = charges.sum(charge => paid.on(charge.id.number).owed())
  outstanding = total.owed() - received
  Summary {
    employer_id,
    employer: employers.name_of(db, employer_id),
    month,
    is_final: month < months.containing(now),
    count: charges.size,
    total,
    paid: received,
    outstanding,
    overdue: if months.is_past_due(month, now) { outstanding } else { 0 },
  }
}
