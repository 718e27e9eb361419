// The list of corrections, which the server searches, sorts and sends a page at a time.
import text_search
import time { YearMonth }
import extra/data_table { Query, ServerPage }
import extra/text_order
import server/backend { Now, User }
import ../share/costing { Cost }
import ../share/months
import ../share/stages { Stage }
import ./access
import ./correction { Correction, Id }
import ./corrections { Row }
import ./state { State }

pub data StageCount { stage: Stage, count: Int }

// The figures cover all that matches the query, and not just this page of it.
pub data Ledger {
  page: ServerPage<Row>,
  counts: List<StageCount>,
  total: Cost,
  uncosted: Int,  // how many rows the total has no lost growth for
  prices_needed: List<YearMonth>,
  this_month: YearMonth,
}

export query list(user: User, db: State, now: Now, stage: Stage, query: Query) -> Ledger {
  ledger_of(db, access.viewer(db, user).corrections(db), now, stage, query)
}

fn ledger_of(
  db: State,
  found: [(Id, Correction)],
  now: Moment,
  stage: Stage,
  query: Query,
) -> Ledger {
  visible = found.map(((id, saved)) => corrections.row(db, id, saved))
  (words, employer_ids) = (query.search_words(), query.filter_values("employer"))
  matching = visible.filter(row => matches(row, words, employer_ids))
  var rows = matching.filter(row => row.stage == stage)
  sort(edit rows, query.order("details.month"))

  this_month = months.containing(now)
  Ledger {
    page: query.page_of(rows),
    counts: Stage.all.map(it => StageCount {
      stage: it,
      count: matching.count(row => row.stage == it),
    }),
    total: costing.total(rows.map(known_cost)),
    uncosted: rows.count(row => row.quote is none),
    prices_needed: prices_needed(db, visible, this_month),
    this_month,
  }
}

fn matches(row: Row, words: [Text], employer_ids: [Text]) -> Bool {
  (employer_ids.is_empty() or employer_ids.has(row.id.employer_id))
    and words.all(word => text_search.contains(searched_text(row), word))
}

fn searched_text(row: Row) -> Text {
  "{row.id.number} {row.details.member_name} {row.details.member_number} {months.name(row.details.month)}"
}

// Until a correction's month has a price, only its shortfall is known.
fn known_cost(row: Row) -> Cost { row.quote?.cost else Cost { shortfall: row.details.missed } }

fn sort(edit rows: List<Row>, order: data_table.Sort) {
  match order.field {
    "details.member_name" => text_order.sort_by(edit rows, row => row.details.member_name)
    "employer" => text_order.sort_by(edit rows, row => row.employer)
    "id.number" => rows.sort_by(row => row.id.number)
    "details.missed" => rows.sort_by(row => row.details.missed)
    "quote.cost.growth" => rows.sort_by(row => known_cost(row).growth)
    "owed" => rows.sort_by(row => known_cost(row).owed())
    else => rows.sort_by(row => row.details.month)
  }

  if order.is_descending { rows.reverse() }
}

// Returns the months whose missing prices keep a waiting correction from being accepted.
fn prices_needed(db: State, rows: [Row], this_month: YearMonth) -> List<YearMonth> {
  var wanted = Set<YearMonth>()
  for row in rows {
    if row.stage is not :waiting { continue }
    wanted.add(row.details.month)
    wanted.add(this_month)
  }

  wanted.into_list().filter(month => not db.prices.has(month)).sorted()
}
