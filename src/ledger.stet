// The list of corrections, which the server searches, sorts and sends a page at a time.
import calls
import text_search
import time { YearMonth }
import extra/data_table { Query, ServerPage }
import extra/text_order
import server/backend { Now, User }
import ../share/costing { Cost }
import ../share/entries { member_key }
import ../share/months
import ../share/stages { Stage }
import ./access { Viewer }
import ./correction { Id }
import ./corrections { Row }
import ./state { State }

pub data StageCount { stage: Stage, count: Int }

// The figures cover all that matches the query, and not just this page of it.
pub data Ledger {
  page: ServerPage<Row>,
  counts: List<StageCount>,
  total: Cost,
  uncosted: Int,  // how many rows the total has no lost growth for
  prices_needed: List<YearMonth>,
  this_month: YearMonth,
}

// All that's kept of a correction while they're counted and sorted, since whole rows wouldn't fit
// in a request's memory. `sorted_text` is blank unless the order is by a name.
data Entry {
  id: Id,
  stage: Stage,
  month: YearMonth,
  cost: Cost,
  is_costed: Bool,
  is_match: Bool,
  sorted_text: Text,
}

// The query, as it's been read.
pub data Wanted { search: Search, employer_ids: Set<Text>, order: data_table.Sort }

// The months that a search names, and its other words, which are folded.
pub data Search { months: List<YearMonth>, words: List<Text> }

export query list(user: User, db: State, now: Now, stage: Stage, query: Query) -> Ledger {
  (viewer, wanted, this_month) =
    (access.viewer(db, user), read_query(query), months.containing(now))
  entries = viewer.ids(db).map(id => entry_for(row_at(db, viewer, id), wanted))
  counts = Stage.all.map(it => StageCount {
    stage: it,
    count: entries.count(entry => entry.is_match and entry.stage == it),
  })

  listed = in_order(entries.filter(entry => entry.is_match and entry.stage == stage), wanted.order)
  page = query.page_of(listed)
  Ledger {
    page: ServerPage {
      rows: page.rows.map(entry => row_at(db, viewer, entry.id)),
      total: page.total,
      query: page.query,
    },
    counts,
    total: costing.total(listed.map(entry => entry.cost)),
    uncosted: listed.count(entry => not entry.is_costed),
    prices_needed: prices_needed(db, entries, this_month),
    this_month,
  }
}

// The time that it takes to read a query grows with the square of its size. A filter has room for
// over 400 employers.
pub fn read_query(query: Query) -> Wanted {
  if query.search.char_count() > 200 { fail calls.invalid("Search for up to 200 characters.") }
  if query.filter.size + query.sort.size > 20_000 { fail calls.invalid("Choose fewer filters.") }
  Wanted {
    search: read_search(query.search),
    employer_ids: Set.of(query.filter_values("employer")),
    order: query.order("details.month"),
  }
}

// `Query.search_words` would drop the second 2026 in "March 2026 April 2026".
pub fn read_search(text: Str) -> Search {
  folded = text_search.fold(text)
  typed = folded.words().list()
  var named = List<YearMonth>(), words = Set<Text>(), at = 0
  while at < typed.size {
    if typed.get(at + 1) is some(next) and months.from_name("{typed[at]} {next}") is some(month) {
      named.push(month)
      at += 2
    } else {
      words.add(typed[at])
      at += 1
    }
  }

  Search { months: named, words: words.into_list() }
}

pub fn row_at(db: State, viewer: Viewer, id: Id) -> Row {
  corrections.row(db, id, viewer.find(db, id) else panic("the viewer has just listed it"))
}

fn entry_for(row: Row, wanted: Wanted) -> Entry {
  Entry {
    id: row.id,
    stage: row.stage,
    month: row.details.month,
    // Until a correction's month has a price, only its shortfall is known.
    cost: row.quote?.cost else Cost { shortfall: row.details.missed },
    is_costed: row.quote is not none,
    is_match: matches(row, wanted),
    sorted_text: match wanted.order.field {
      "details.member_name" => row.details.member_name
      "employer" => row.employer
      else => ""
    },
  }
}

pub fn matches(row: Row, wanted: Wanted) -> Bool {
  Wanted { search, employer_ids, .. } = wanted
  if not (employer_ids.is_empty() or employer_ids.has(row.id.employer_id)) { return false }
  if search.months.any(month => month != row.details.month) { return false }
  if search.words.is_empty() { return true }

  text = text_search.fold(searched_text(row))
  search.words.all(word => text.contains(word) or member_key(word) == row.details.member())
}

fn searched_text(row: Row) -> Text {
  "{row.id.number} {row.details.member_name} {row.details.member_number} {months.name(row.details.month)}"
}

fn in_order(take entries: List<Entry>, order: data_table.Sort) -> List<Entry> {
  match order.field {
    "details.member_name" | "employer" => text_order.sort_by(edit entries, it => it.sorted_text)
    "id.number" => entries.sort_by(it => it.id.number)
    "details.missed" => entries.sort_by(it => it.cost.shortfall)
    "quote.cost.growth" => entries.sort_by(it => it.cost.growth)
    "owed" => entries.sort_by(it => it.cost.owed())
    else => entries.sort_by(it => it.month)
  }

  if order.is_descending { entries.reverse() }
  entries
}

// Returns the months whose missing prices keep a waiting correction from being accepted.
fn prices_needed(db: State, entries: [Entry], this_month: YearMonth) -> List<YearMonth> {
  var wanted = Set<YearMonth>()
  for entry in entries {
    if entry.stage is not :waiting { continue }
    wanted.add(entry.month)
    wanted.add(this_month)
  }

  wanted.into_list().filter(month => not db.prices.has(month)).sorted()
}
