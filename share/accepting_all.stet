// When Accept all can be used. The page says so beforehand, and the server checks again.
import time { YearMonth }
import ./months

// The claims in src/review.stet write this as a number, on purpose, so that a slip here fails a
// proof. To change the limit, change it there too.
pub const max_taken = 10_000

pub const advice = "Narrow the list with the search or the employer filter."

// Returns why it can't be used, or none if it can.
pub fn obstacle(this_month: YearMonth, has_price: Bool, to_take: Int) -> Text? {
  if not has_price {
    return "Accept all needs the price for {months.name(this_month)}."
  }

  if to_take == 0 { return "There's nothing for Accept all to take." }
  if to_take > max_taken {
    return "Accept all takes up to {max_taken.with_commas()} at once. {advice}"
  }

  none
}
