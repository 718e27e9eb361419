// Finds the two prices that a correction is costed at.
import time { YearMonth }
import ../share/costing
import ../share/entries { Details }
import ./correction { Correction, Quote, QuotedPrice }
import ./state { State }

// Returns what it costs at the price of the month `today`, or none if either month has no price.
pub fn as_of(db: State, details: Details, today: YearMonth) -> Quote? {
  then = try price_in(db, details.month)
  now = try price_in(db, today)
  Quote { then, now, cost: costing.cost(details.missed, then.price, now.price) }
}

// An accepted correction has the quote that was fixed, and an open one follows the newest price.
pub fn to_show(db: State, saved: Correction) -> Quote? {
  claim if saved.status is :accepted(settlement) { result == settlement.quote }
  claim if saved.status is :withdrawn { result is none }
  claim if saved.status is :waiting | :returned(_) {
    match result {
      none => db.prices.row(saved.details.month) is none
      some(quote) => is_estimate(db, saved.details, quote)
    }
  }

  match saved.status {
    :accepted(settlement) => settlement.quote
    :withdrawn => none
    :waiting | :returned(_) => as_of(db, saved.details, try newest_month(db))
  }
}

spec fn is_estimate(db: State, details: Details, quote: Quote) -> Bool {
  Quote { then, now, cost } = quote
  then.month == details.month
    and db.prices.row(then.month)?.current.price == then.price
    and db.prices.row(now.month)?.current.price == now.price
    and cost == costing.cost(details.missed, then.price, now.price)
    and every later: YearMonth { later <= now.month or db.prices.row(later) is none }
}

pub fn newest_month(db: State) -> YearMonth? { db.prices.all().reversed().limit(1).keys().first() }

pub fn price_in(db: State, month: YearMonth) -> QuotedPrice? {
  saved = try db.prices.get(month)
  QuotedPrice { month, price: saved.current.price, revision: saved.replaced.size }
}
