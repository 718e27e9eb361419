// Which corrections match a search and an employer filter. The list shows those, and Accept all
// takes them, so a change here also changes which sums are fixed for good.
import calls
import text_search
import time { YearMonth }
import extra/data_table { Query }
import ../share/entries { member_key }
import ../share/months
import ./corrections { Row }

// With no `employer_ids`, every employer's are wanted.
pub data Wanted { search: Search, employer_ids: Set<Text> }

// The months that a search names, and its other words, which are folded.
pub data Search { months: List<YearMonth>, words: List<Text> }

// The time that it takes to read a query grows with the square of its size. A filter has room for
// over 400 employers.
pub fn read_query(query: Query) -> Wanted {
  if query.search.char_count() > 200 { fail calls.invalid("Search for up to 200 characters.") }
  if query.filter.size + query.sort.size > 20_000 { fail calls.invalid("Choose fewer filters.") }
  Wanted {
    search: read_search(query.search),
    employer_ids: Set.of(query.filter_values("employer")),
  }
}

// `Query.search_words` would drop the second 2026 in "March 2026 April 2026".
pub fn read_search(text: Str) -> Search {
  folded = text_search.fold(text)
  typed = folded.words().list()
  var named = List<YearMonth>(), words = Set<Text>(), at = 0
  while at < typed.size {
    if typed.get(at + 1) is some(next) and months.from_name("{typed[at]} {next}") is some(month) {
      named.push(month)
      at += 2
    } else {
      words.add(typed[at])
      at += 1
    }
  }

  Search { months: named, words: words.into_list() }
}

pub fn matches(row: Row, wanted: Wanted) -> Bool {
  Wanted { search, employer_ids } = wanted
  if not (employer_ids.is_empty() or employer_ids.has(row.id.employer_id)) { return false }
  if search.months.any(month => month != row.details.month) { return false }
  if search.words.is_empty() { return true }

  text = text_search.fold(searched_text(row))
  search.words.all(word => text.contains(word) or member_key(word) == row.details.member())
}

fn searched_text(row: Row) -> Text {
  "{row.id.number} {row.details.member_name} {row.details.member_number} {months.name(row.details.month)}"
}
