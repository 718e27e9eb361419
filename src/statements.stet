// A statement lists the corrections that were accepted from one employer in one month.
part statement_claims

import calls
import fields
import time { YearMonth }
import server/backend { Now, User }
import ../share/costing { Cost }
import ../share/entries { Details }
import ../share/money { Usd }
import ../share/months
import ./access { Viewer }
import ./correction { Id, Quote, Settlement }
import ./corrections { Row }
import ./debts
import ./employers
import ./sharing { Paid }
import ./state { State }

// One that isn't final is for this month, so it may still grow.
pub data Summary {
  employer_id: Text,
  employer: Text,
  month: YearMonth,
  is_final: Bool,
  count: Int,
  total: Cost,
  paid: Usd,
  outstanding: Usd,
  overdue: Usd,
}

pub Summary is fields.Fields

// Its rows have no notes, which a statement doesn't show and wouldn't have room for.
pub data Statement { summary: Summary, rows: List<Row> }

export query list(user: User, db: State, now: Now) -> List<Summary> {
  // Each accepted correction that the user may see is on exactly one of the statements listed.
  claim succeeds and are_distinct(result)
  claim if succeeds and db.has_known_employers() {
    every id: Id {
      if access.viewer(db, user).may_see(id.employer_id) { is_listed(db, id, result) }
    }
  }

  claim if succeeds and db.has_known_employers() {
    every summary in result { is_summary(db, summary, now) }
  }

  // privacy.stet can't follow a loop, so this says what a clerk gets.
  spec asker = access.viewer(db, user)
  claim if succeeds and asker.employer_ids(db).is_empty() { result.is_empty() }
  claim if succeeds and asker.employer_ids(db) is [only] {
    identical(result, summaries_of(db, asker, only, now))
  }

  viewer = access.viewer(db, user)
  employer_ids = viewer.employer_ids(db)
  var summaries = List<Summary>()
  for done, employer_id in employer_ids {
    invariant if done == 0 { summaries.is_empty() }
    invariant if done == 1 {
      identical(summaries, summaries_of(db, viewer, employer_ids[0], now))
    }

    invariant are_distinct(summaries)
    invariant every summary in summaries { employer_ids[..done].has(summary.employer_id) }
    invariant if db.has_known_employers() {
      every summary in summaries { is_summary(db, summary, now) }
    }

    invariant if db.has_known_employers() {
      every id: Id {
        if employer_ids[..done].has(id.employer_id) { is_listed(db, id, summaries) }
      }
    }

    summaries.append(summaries_of(db, viewer, employer_id, now))
  }

  summaries
}

pub fn summaries_of(db: State, viewer: Viewer, employer_id: Str, now: Moment) -> List<Summary> {
  claim are_distinct(result) and every summary in result { summary.employer_id == employer_id }
  claim if db.has_known_employers() {
    every summary in result { is_summary(db, summary, now) }
  }

  claim if db.has_known_employers() and viewer.may_see(employer_id) {
    every id: Id {
      if id.employer_id == employer_id { is_listed(db, id, result) }
    }
  }

  paid = debts.paid_by(db, viewer, employer_id)
  tallies_of(db, employer_id, viewer.accepted_from(db, employer_id), paid, now)
    .map(it => it.summary)
}

export query get(
  user: User,
  db: State,
  now: Now,
  employer_id: Text,
  month: YearMonth,
) -> Statement {
  claim if db.has_known_employers() {
    succeeds
      == (access.viewer(db, user).may_see(employer_id)
        and any id: Id { id.employer_id == employer_id and billed_in(db, id) == month })
  }

  claim if db.has_known_employers() and succeeds {
    result.summary.employer_id == employer_id
      and result.summary.month == month
      and is_right(db, Tally { summary: result.summary, charges: charges_on(result.rows) }, now)
      and every row in result.rows { has_saved_details(db, row) }
  }

  viewer = access.viewer(db, user)
  paid = debts.paid_by(db, viewer, employer_id)
  all = tallies_of(db, employer_id, viewer.accepted_from(db, employer_id), paid, now)
  prove every it in all {
    if db.has_known_employers() {
      it.charges.size > 0 and is_line(db, it.charges[0], employer_id, it.summary.month)
    }
  }

  tally = all.first_where(it => it.summary.month == month)
    else fail calls.not_found("There's no such statement.")
  rows = tally.charges.map(charge => row_for(db, viewer, charge.id))
  prove if db.has_known_employers() { identical(charges_on(rows), tally.charges) }
  Statement { summary: tally.summary, rows }
}

fn row_for(db: State, viewer: Viewer, id: Id) -> Row {
  var saved = viewer.find(db, id) else panic("the viewer has just listed it")
  saved.details.note = ""
  corrections.row(db, id, saved)
}

// All that's kept of a correction while they're added up, since whole rows wouldn't fit in a
// request's memory.
data Charge { id: Id, quote: Quote? }

data Tally { summary: Summary, charges: List<Charge> }

// `month` is the one in which the correction was accepted.
data Line { month: YearMonth, charge: Charge }

fn tallies_of(
  db: State,
  employer_id: Str,
  filed: [(Id, Settlement)],
  paid: Paid,
  now: Moment,
) -> List<Tally> {
  spec is_whole = access.lists_accepted(db, filed, employer_id) and db.has_paid(employer_id, paid)
  claim if filed.is_empty() { result.is_empty() }
  claim every j in 0..result.size {
    every i in 0..j { result[i].summary.month != result[j].summary.month }
  }

  claim every tally in result { tally.summary.employer_id == employer_id }
  claim if is_whole {
    every tally in result { is_right(db, tally, now) }
  }

  claim if is_whole {
    every id: Id {
      if id.employer_id == employer_id and billed_in(db, id) is some(month) {
        any tally in result { tally.summary.month == month }
      }
    }
  }

  lines = lines_of(filed)
  prove if is_whole { are_lines_of(db, employer_id, lines) }
  by_month = lines.group_by(line => line.month)
  tallies = by_month.map(
    (month, group) => tally_for(db, employer_id, month, group.map(line => line.charge), paid, now)
  )

  prove every tally in tallies {
    tally.summary.employer_id == employer_id
      and adds_up(tally, now)
      and (not is_whole or is_balanced(db, tally, now))
      and not tally.charges.is_empty()
      and identical(tally.charges, charges_in(lines, tally.summary.month))
  }

  prove every tally in tallies {
    if is_whole { is_right(db, tally, now) }
  } by {
    month_is_right(db, lines, tally, now)
  }

  prove every month, _ in by_month {
    any tally in tallies { tally.summary.month == month }
  }

  prove every line in lines {
    any tally in tallies { tally.summary.month == line.month }
  }

  tallies
}

fn lines_of(filed: [(Id, Settlement)]) -> List<Line> {
  filed.map(((id, settlement)) => Line {
    month: months.containing(settlement.accepted_at),
    charge: Charge { id, quote: settlement.quote },
  })
}

fn tally_for(
  db: State,
  employer_id: Str,
  month: YearMonth,
  take charges: List<Charge>,
  paid: Paid,
  now: Moment,
) -> Tally {
  claim identical(result.charges, charges)
    and result.summary.employer_id == employer_id
    and result.summary.month == month
  claim adds_up(result, now)
  claim if db.has_paid(employer_id, paid) { is_balanced(db, result, now) }

  total = costing.total(charges.filter_map(charge => charge.quote?.cost))
  received = charges.sum(charge => paid.on(charge.id.number).owed())
  outstanding = total.owed() - received
  summary = Summary {
    employer_id,
    employer: employers.name_of(db, employer_id),
    month,
    is_final: month < months.containing(now),
    count: charges.size,
    total,
    paid: received,
    outstanding,
    overdue: if months.is_past_due(month, now) { outstanding } else { 0 },
  }

  Tally { summary, charges }
}
