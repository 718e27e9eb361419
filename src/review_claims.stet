// What the claims about accepting mean.
part of review

spec fn is_taken(db: State, id: Id, wanted: Wanted) -> Bool {
  is_wanted(db, id, wanted) and has_price(db, id)
}

spec fn is_wanted(db: State, id: Id, wanted: Wanted) -> Bool {
  state.saved_at(db, id) is some(saved)
    and saved.status is :waiting
    and matching.matches(corrections.row(db, id, saved), wanted)
}

spec fn has_price(db: State, id: Id) -> Bool {
  state.saved_at(db, id) is some(saved) and db.prices.row(saved.details.month) is not none
}

spec fn are_previews_of(db: State, previews: [Preview], ids: [Id], wanted: Wanted) -> Bool {
  every preview in previews {
    ids.has(preview.version.id) and is_taken(db, preview.version.id, wanted)
  }
}

spec fn has_all_of(db: State, previews: [Preview], ids: [Id], wanted: Wanted) -> Bool {
  every id in ids {
    if is_taken(db, id, wanted) {
      any preview in previews { preview.version.id == id }
    }
  }
}

spec fn are_current(db: State, previews: [Preview], this_month: YearMonth) -> Bool {
  every i, preview in previews {
    state.saved_at(db, preview.version.id) is some(saved)
      and is_current(db, saved, preview, this_month)
      and every j in 0..i { previews[j].version.id != preview.version.id }
  }
}

// The rules on saved data see to it that each change makes a history or a count of changes longer.
spec fn is_current(db: State, saved: Correction, preview: Preview, this_month: YearMonth) -> Bool {
  saved.status is :waiting
    and preview.version.revision == saved.history.size
    and preview.quote is some(quote)
    and still_stands(db, quote.then, saved.details.month)
    and still_stands(db, quote.now, this_month)
    and (every later: YearMonth { later <= this_month or db.prices.row(later) is none })
    and quote.cost == costing.cost(saved.details.missed, quote.then.price, quote.now.price)
}

spec fn still_stands(db: State, quoted: QuotedPrice, month: YearMonth) -> Bool {
  quoted.month == month
    and db.prices.row(month) is some(saved)
    and saved.current.price == quoted.price
    and saved.replaced.size == quoted.revision
}

spec fn has_fixed(db: State, preview: Preview) -> Bool {
  state.saved_at(db, preview.version.id)?.status is some(:accepted(settlement))
    and settlement.quote == preview.quote
}

spec fn has_touched_only(before: State, after: State, previews: [Preview]) -> Bool {
  every id: Id {
    after.corrections.row(id) == before.corrections.row(id)
      or any preview in previews { preview.version.id == id }
  }
}
