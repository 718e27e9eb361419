// The list of corrections, which the server searches, sorts and sends a page at a time.
import time { YearMonth }
import extra/data_table { Query, ServerPage }
import extra/text_order
import server/backend { Now, User }
import ../share/costing { Cost }
import ../share/months
import ../share/stages { Stage }
import ./access
import ./correction { Id }
import ./corrections { Row }
import ./matching { Wanted }
import ./state { State }

pub data StageCount { stage: Stage, count: Int }

// The figures cover all that matches the query, and not just this page of it.
pub data Ledger {
  page: ServerPage<Row>,
  counts: List<StageCount>,
  total: Cost,
  uncosted: Int,  // how many rows the total has no lost growth for
  prices_needed: List<YearMonth>,
  this_month: YearMonth,
}

// All that's kept of a correction while they're counted and sorted, since whole rows wouldn't fit
// in a request's memory. `sorted_text` is blank unless the order is by a name.
data Entry {
  id: Id,
  stage: Stage,
  month: YearMonth,
  cost: Cost,
  is_costed: Bool,
  is_match: Bool,
  sorted_text: Text,
}

export query list(user: User, db: State, now: Now, stage: Stage, query: Query) -> Ledger {
  (viewer, this_month) = (access.viewer(db, user), months.containing(now))
  wanted = matching.read_query(query)
  order = query.order("details.month")
  entries =
    viewer.ids(db).map(id => entry_for(corrections.listed_row(db, viewer, id), wanted, order))
  counts = Stage.all.map(it => StageCount {
    stage: it,
    count: entries.count(entry => entry.is_match and entry.stage == it),
  })

  listed = in_order(entries.filter(entry => entry.is_match and entry.stage == stage), order)
  page = query.page_of(listed)
  Ledger {
    page: ServerPage {
      rows: page.rows.map(entry => corrections.listed_row(db, viewer, entry.id)),
      total: page.total,
      query: page.query,
    },
    counts,
    total: costing.total(listed.map(entry => entry.cost)),
    uncosted: listed.count(entry => not entry.is_costed),
    prices_needed: prices_needed(db, entries, this_month),
    this_month,
  }
}

fn entry_for(row: Row, wanted: Wanted, order: data_table.Sort) -> Entry {
  Entry {
    id: row.id,
    stage: row.stage,
    month: row.details.month,
    // Until a correction's month has a price, only its shortfall is known.
    cost: row.quote?.cost else Cost { shortfall: row.details.missed },
    is_costed: row.quote is not none,
    is_match: matching.matches(row, wanted),
    sorted_text: match order.field {
      "details.member_name" => row.details.member_name
      "employer" => row.employer
      else => ""
    },
  }
}

fn in_order(take entries: List<Entry>, order: data_table.Sort) -> List<Entry> {
  match order.field {
    "details.member_name" | "employer" => text_order.sort_by(edit entries, it => it.sorted_text)
    "id.number" => entries.sort_by(it => it.id.number)
    "details.missed" => entries.sort_by(it => it.cost.shortfall)
    "quote.cost.growth" => entries.sort_by(it => it.cost.growth)
    "owed" => entries.sort_by(it => it.cost.owed())
    else => entries.sort_by(it => it.month)
  }

  if order.is_descending { entries.reverse() }
  entries
}

// Returns the months whose missing prices keep a waiting correction from being accepted.
fn prices_needed(db: State, entries: [Entry], this_month: YearMonth) -> List<YearMonth> {
  var wanted = Set<YearMonth>()
  for entry in entries {
    if entry.stage is not :waiting { continue }
    wanted.add(entry.month)
    wanted.add(this_month)
  }

  wanted.into_list().filter(month => not db.prices.has(month)).sorted()
}
