// An administrator accepts a correction, or returns it to its employer.
part review_claims

import calls { Seen }
import time { YearMonth }
import extra/data_table { Query }
import server/backend { Now, Staff, Tx, User }
import ../share/accepting_all
import ../share/costing
import ../share/entries { Reason }
import ../share/months
import ./access { Viewer }
import ./correction { Correction, Id, Quote, QuotedPrice, Settlement, Stamp }
import ./corrections { Version }
import ./matching { Wanted }
import ./quotes
import ./roles { Role }
import ./state { State, stamp }

// A correction and its cost, as the administrator saw them.
pub data Preview { version: Version, quote: Quote? }

// What Accept all would take, and how many it would leave because their months have no price.
pub data AllWaiting { previews: List<Preview>, unpriced: Int }

// The page asks about these, and then sends them to `accept`.
export query preview_all(staff: Staff, db: State, now: Now, query: Query) -> AllWaiting {
  spec month = months.containing(now)
  spec is_sound = staff.role >= Role.administrator.rank() and db.has_known_employers()

  // It takes each one that's waiting, matches and has a price, and no other.
  claim if succeeds and is_sound {
    every id: Id {
      is_taken(db, id, matching.read_query(query))
        == any preview in result.previews { preview.version.id == id }
    }
  }

  // If the search names a month, it takes no other month's.
  claim if succeeds {
    every preview in result.previews {
      every named in matching.read_search(query.search).months {
        state.saved_at(db, preview.version.id)?.details.month == named
      }
    }
  }

  // This doesn't say `max_taken`, so that it doesn't share a slip with the code.
  claim if succeeds {
    1 <= result.previews.size <= 10_000 and db.prices.row(month) is not none
  }

  viewer = access.viewer(db, User.of_staff(staff))
  found = waiting_among(db, viewer, viewer.ids(db), matching.read_query(query))
  this_month = months.containing(now)
  if accepting_all.obstacle(this_month, db.prices.has(this_month), found.previews.size)
      is some(why) {
    fail calls.invalid(why)
  }

  found
}

// It stops at one too many, since that's refused, and the rest may not fit in a request's memory.
fn waiting_among(db: State, viewer: Viewer, ids: [Id], wanted: Wanted) -> AllWaiting {
  claim are_previews_of(db, result.previews, ids, wanted)
  claim result.previews.size > 10_000 or has_all_of(db, result.previews, ids, wanted)

  var found = AllWaiting { previews: [], unpriced: 0 }
  for done, id in ids {
    invariant are_previews_of(db, found.previews, ids[..done], wanted)
    invariant has_all_of(db, found.previews, ids[..done], wanted)

    row = corrections.listed_row(db, viewer, id)
    if row.stage is not :waiting or not matching.matches(row, wanted) { continue }
    if row.quote is none {
      found.unpriced += 1
    } else {
      found.previews.push(Preview { version: row.version, quote: row.quote })
    }

    if found.previews.size > accepting_all.max_taken { break }
  }

  found
}

// Accepts all of them, or else none.
// allow(mass-assignment): an id is only looked up, and a quote is only compared.
export mutation accept(staff: Staff, edit db: State, edit tx: Tx, seen: Seen<List<Preview>>) {
  spec previews = seen.value
  spec month = months.containing((old tx).now)

  // It's refused if a correction or a price has changed since the preview, if a later month has a
  // price, or if a correction is listed twice. Nothing else is refused.
  claim if succeeds { are_current(old db, previews, month) }
  claim if staff.role >= Role.administrator.rank() and are_current(old db, previews, month) {
    succeeds
  }

  // It fixes the sums that were previewed, and no others.
  claim if succeeds {
    every preview in previews { has_fixed(db, preview) }
  }

  claim if succeeds { has_touched_only(old db, db, previews) }

  viewer = access.viewer(db, User.of_staff(staff))
  batch = tx.new_id()
  for done, preview in seen.value {
    invariant state.has_only_decided(old db, db, stamp(tx))
    invariant if (old db).is_valid() { db.is_valid() }
    invariant are_current(old db, previews[..done], month)
    invariant every earlier in previews[..done] { has_fixed(db, earlier) }
    invariant has_touched_only(old db, db, previews[..done])

    spec id = preview.version.id
    prove if are_current(old db, previews, month) {
      db.corrections.row(id) == (old db).corrections.row(id)
    }

    accept_one(edit db, viewer, preview, batch, stamp(tx))
    prove state.has_decided(old db, db, id, stamp(tx))
  }
}

fn accept_one(edit db: State, viewer: Viewer, preview: Preview, batch: Str, by_whom: Stamp) {
  spec id = preview.version.id
  claim if succeeds {
    state.has_decided(old db, db, id, by_whom)
      and has_fixed(db, preview)
      and db.corrections.differs_only_at((old db).corrections, id)
  }

  claim if succeeds and (old db).is_valid() { db.is_valid() }

  var saved = viewer.correction(db, preview.version.id)
  quote = quote_to_fix(db, saved, preview, months.containing(by_whom.at))
  saved.move_to(:accepted(Settlement { quote, accepted_at: by_whom.at, batch }), by_whom)
  db.save_accepted(preview.version.id, saved)
}

// allow(mass-assignment): the id is only looked up.
export mutation send_back(
  staff: Staff,
  edit db: State,
  edit tx: Tx,
  seen: Seen<Version>,
  reason: Reason,
) {
  claim if succeeds {
    corrections.has_moved(old db, db, seen.value, :returned(reason))
  }

  claim if succeeds { state.has_decided(old db, db, seen.value.id, stamp(tx)) }
  claim if succeeds and (old db).is_valid() { db.is_valid() }

  var saved = access.viewer(db, User.of_staff(staff)).correction(db, seen.value.id)
  check_waiting(saved, seen.value)
  saved.move_to(:returned(reason), stamp(tx))
  db.save(seen.value.id, saved)
}

fn quote_to_fix(db: State, saved: Correction, preview: Preview, this_month: YearMonth) -> Quote {
  claim succeeds == is_current(db, saved, preview, this_month)
  claim if succeeds {
    result == preview.quote and quotes.newest_month(db) == result.now.month
  }

  check_waiting(saved, preview.version)
  if quotes.newest_month(db) is some(newest) and newest > this_month {
    fail calls.invalid(
      "{months.name(newest)} has a price, but the server's clock says that it's {months.name(this_month)}. Nothing can be accepted until they agree."
    )
  }

  quote = quotes.as_of(db, saved.details, this_month) else {
    unpriced = if db.prices.has(this_month) { saved.details.month } else { this_month }
    fail calls.invalid("Enter the price for {months.name(unpriced)} first.")
  }

  if preview.quote != quote {
    fail corrections.out_of_date(
      "The price has changed since your preview, so nothing was accepted. Check the new figures."
    )
  }

  quote
}

fn check_waiting(saved: Correction, seen: Version) {
  seen.check_current(saved)
  if saved.status is not :waiting {
    fail calls.invalid(
      "Correction {seen.id.number} is with its employer, who has to hand it in again."
    )
  }
}
