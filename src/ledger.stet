// The list of corrections, which the server searches, sorts and sends a page at a time.
import calls
import text_search
import time { YearMonth }
import extra/data_table { Query, ServerPage }
import extra/text_order
import server/backend { Now, User }
import ../share/costing { Cost }
import ../share/months
import ../share/stages { Stage }
import ./access
import ./correction { Correction, Id }
import ./corrections { Row }
import ./state { State }

pub data StageCount { stage: Stage, count: Int }

// The figures cover all that matches the query, and not just this page of it.
pub data Ledger {
  page: ServerPage<Row>,
  counts: List<StageCount>,
  total: Cost,
  uncosted: Int,  // how many rows the total has no lost growth for
  prices_needed: List<YearMonth>,
  this_month: YearMonth,
}

export query list(user: User, db: State, now: Now, stage: Stage, query: Query) -> Ledger {
  check_size(query)
  ledger_of(db, access.viewer(db, user).corrections(db), now, stage, query)
}

// The time that it takes to read a query grows with the square of its size. A filter has room for
// over 400 employers.
fn check_size(query: Query) {
  if query.search.char_count() > 200 { fail calls.invalid("Search for up to 200 characters.") }
  if query.filter.size + query.sort.size > 20_000 { fail calls.invalid("Choose fewer filters.") }
}

fn ledger_of(
  db: State,
  found: [(Id, Correction)],
  now: Moment,
  stage: Stage,
  query: Query,
) -> Ledger {
  visible = found.map(((id, saved)) => corrections.row(db, id, saved))
  (words, employer_ids) = (query.search_words(), Set.of(query.filter_values("employer")))
  matching = visible.filter(row => matches(row, words, employer_ids))
  var rows = matching.filter(row => row.stage == stage)
  sort(edit rows, query.order("details.month"))

  this_month = months.containing(now)
  Ledger {
    page: query.page_of(rows),
    counts: Stage.all.map(it => StageCount {
      stage: it,
      count: matching.count(row => row.stage == it),
    }),
    total: costing.total(rows.map(known_cost)),
    uncosted: rows.count(row => row.quote is none),
    prices_needed: prices_needed(db, visible, this_month),
    this_month,
  }
}

// The words have been folded already.
fn matches(row: Row, words: [Text], employer_ids: Set<Text>) -> Bool {
  if not (employer_ids.is_empty() or employer_ids.has(row.id.employer_id)) { return false }
  if words.is_empty() { return true }

  text = text_search.fold(searched_text(row))
  words.all(word => text.contains(word))
}

fn searched_text(row: Row) -> Text {
  "{row.id.number} {row.details.member_name} {row.details.member_number} {months.name(row.details.month)}"
}

// Until a correction's month has a price, only its shortfall is known.
fn known_cost(row: Row) -> Cost { row.quote?.cost else Cost { shortfall: row.details.missed } }

fn sort(edit rows: List<Row>, order: data_table.Sort) {
  match order.field {
    "details.member_name" => text_order.sort_by(edit rows, row => row.details.member_name)
    "employer" => text_order.sort_by(edit rows, row => row.employer)
    "id.number" => rows.sort_by(row => row.id.number)
    "details.missed" => rows.sort_by(row => row.details.missed)
    "quote.cost.growth" => rows.sort_by(row => known_cost(row).growth)
    "owed" => rows.sort_by(row => known_cost(row).owed())
    else => rows.sort_by(row => row.details.month)
  }

  if order.is_descending { rows.reverse() }
}

// Returns the months whose missing prices keep a waiting correction from being accepted.
fn prices_needed(db: State, rows: [Row], this_month: YearMonth) -> List<YearMonth> {
  var wanted = Set<YearMonth>()
  for row in rows {
    if row.stage is not :waiting { continue }
    wanted.add(row.details.month)
    wanted.add(this_month)
  }

  wanted.into_list().filter(month => not db.prices.has(month)).sorted()
}
