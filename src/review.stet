// An administrator accepts a correction, or returns it to its employer.
import calls { Seen }
import time { YearMonth }
import server/backend { Staff, Tx, User }
import ../share/entries { Reason }
import ../share/months
import ./access
import ./correction { Correction, Quote, QuotedPrice, Settlement }
import ./corrections { Version }
import ./quotes
import ./state { State, stamp }

// A correction and its cost, as the administrator saw them.
pub data Preview { version: Version, quote: Quote? }

// Accepts all of them, or else none.
// allow(mass-assignment): an id is only looked up, and a quote is only compared.
export mutation accept(staff: Staff, edit db: State, edit tx: Tx, seen: Seen<List<Preview>>) {
  viewer = access.viewer(db, User.of_staff(staff))
  for preview in seen.value {
    invariant state.has_only_decided(old db, db, stamp(tx))

    id = preview.version.id
    var saved = viewer.correction(db, id)
    quote = quote_to_fix(db, saved, preview, months.containing(tx.now))

    // It's still waiting, so this loop hasn't been here before.
    prove db.corrections.row(id) == (old db).corrections.row(id)
    saved.move_to(:accepted(Settlement { quote, accepted_at: tx.now }), stamp(tx))
    db.save(id, saved)
    prove state.has_decided(old db, db, id, stamp(tx))
  }
}

// allow(mass-assignment): the id is only looked up.
export mutation send_back(
  staff: Staff,
  edit db: State,
  edit tx: Tx,
  seen: Seen<Version>,
  reason: Reason,
) {
  var saved = access.viewer(db, User.of_staff(staff)).correction(db, seen.value.id)
  check_waiting(saved, seen.value)
  saved.move_to(:returned(reason), stamp(tx))
  db.save(seen.value.id, saved)
}

fn quote_to_fix(db: State, saved: Correction, preview: Preview, this_month: YearMonth) -> Quote {
  // The rules would hold if every acceptance were refused, so this says exactly when one isn't.
  claim succeeds
    == (saved.status is :waiting
      and preview.version.revision == saved.history.size
      and preview.quote is not none
      and preview.quote == quotes.as_of(db, saved.details, this_month))

  // Nobody fixes a sum that they didn't see, or one from a price that has been changed since.
  claim if succeeds {
    result == preview.quote
      and still_stands(db, result.then, saved.details.month)
      and still_stands(db, result.now, this_month)
  }

  check_waiting(saved, preview.version)
  quote = quotes.as_of(db, saved.details, this_month) else {
    unpriced = if db.prices.has(this_month) { saved.details.month } else { this_month }
    fail calls.invalid("Enter the price for {months.name(unpriced)} first.")
  }

  if preview.quote != quote {
    fail corrections.out_of_date(
      "The price has changed since your preview, so nothing was accepted. Check the new figures."
    )
  }

  quote
}

spec fn still_stands(db: State, quoted: QuotedPrice, month: YearMonth) -> Bool {
  quoted.month == month
    and db.prices.row(month) is some(saved)
    and saved.current.price == quoted.price
    and saved.replaced.size == quoted.revision
}

fn check_waiting(saved: Correction, seen: Version) {
  seen.check_current(saved)
  if saved.status is not :waiting {
    fail calls.invalid(
      "Correction {seen.id.number} is with its employer, who has to hand it in again."
    )
  }
}
