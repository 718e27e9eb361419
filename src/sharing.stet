// Shares a payment among the corrections that have something outstanding.
import time { YearMonth }
import ../share/costing { Cost, Units }
import ../share/money { Price, Usd }

// What's outstanding on one of an employer's corrections, and the month of its statement.
pub data Debt { correction: Int, billed_in: YearMonth, left: Cost }
  where left.shortfall >= 0 and left.growth >= 0

// What one payment gives one of its employer's corrections, and the units that this buys.
pub data Share { correction: Int, paid: Cost, units: Units }
  where paid.shortfall >= 0 and paid.growth >= 0

// Returns a share for each debt in turn, until the amount runs out.
pub fn share_out(amount: Usd, debts: [Debt], price: Price) -> List<Share> {
  var shares = List<Share>(), rest = amount
  for debt in debts {
    if rest <= 0 { break }
    shortfall = min(rest, debt.left.shortfall)
    paid = Cost { shortfall, growth: min(rest - shortfall, debt.left.growth) }
    units = costing.bought_units(paid.owed(), price)
    shares.push(Share { correction: debt.correction, paid, units })
    rest -= paid.owed()
  }

  shares
}

// What's been paid on each of an employer's corrections, by number.
pub type Paid { totals: Map<Int, Cost> }

pub fn Paid.on(self, correction: Int) -> Cost { @totals.get(correction) else Cost {} }

// `payments` has each payment's shares.
pub fn add_up(payments: [List<Share>]) -> Paid {
  var paid = Paid { totals: Map() }
  for shares in payments {
    for share in shares {
      paid.totals[share.correction] = paid.on(share.correction).plus(share.paid)
    }
  }

  paid
}
