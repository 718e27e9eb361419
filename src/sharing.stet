// Shares a payment among the corrections that have something outstanding.
import time { YearMonth }
import ../share/costing { Cost, Units }
import ../share/money { Price, Usd }

// What's outstanding on one of an employer's corrections, and the month of its statement.
pub data Debt { correction: Int, billed_in: YearMonth, left: Cost }
  where left.shortfall >= 0 and left.growth >= 0

// What one payment gives one of its employer's corrections, and the units that this buys.
pub data Share { correction: Int, paid: Cost, units: Units }
  where paid.shortfall >= 0 and paid.growth >= 0

// Returns a share for each debt in turn, until the amount runs out.
pub fn share_out(amount: Usd, debts: [Debt], price: Price) -> List<Share> {
  claim fills_in_turn(result, debts)
  claim are_bought_at(result, price)

  // No cent is made or lost, unless there are more than are owed.
  claim if amount >= 0 {
    result.sum(share => total_cents(share.paid))
      == min(amount.units, debts.sum(debt => total_cents(debt.left)))
  }

  var shares = List<Share>(), rest = amount
  for done, debt in debts {
    invariant shares.size == done and fills_in_turn(shares, debts)
    invariant are_bought_at(shares, price)

    invariant if rest > 0 {
      every i, share in shares { share.paid == debts[i].left }
    }

    invariant shares.sum(share => total_cents(share.paid)) + rest.units == amount.units
    invariant if amount >= 0 {
      rest.units == max(amount.units - debts[..done].sum(it => total_cents(it.left)), 0)
    }

    if rest <= 0 { break }
    shortfall = min(rest, debt.left.shortfall)
    paid = Cost { shortfall, growth: min(rest - shortfall, debt.left.growth) }
    units = costing.bought_units(paid.owed(), price)
    shares.push(Share { correction: debt.correction, paid, units })
    rest -= paid.owed()
  }

  shares
}

// What's been paid on each of an employer's corrections, by number.
pub type Paid { totals: Map<Int, Cost> }

pub fn Paid.on(self, correction: Int) -> Cost { @totals.get(correction) else Cost {} }

// `payments` has each payment's shares.
pub fn add_up(payments: [List<Share>]) -> Paid {
  claim result.adds_up(payments)

  var paid = Paid { totals: Map() }
  for done, shares in payments {
    invariant paid.adds_up(payments[..done])

    for at, share in shares {
      invariant every correction: Int {
        paid.on(correction).shortfall.units
            == given_by_all(payments[..done], correction, :shortfall)
              + given(shares[..at], correction, :shortfall)
          and paid.on(correction).growth.units
            == given_by_all(payments[..done], correction, :growth)
              + given(shares[..at], correction, :growth)
      }

      paid.totals[share.correction] = paid.on(share.correction).plus(share.paid)
    }
  }

  paid
}

// ## What the claims above mean

pub type Part = shortfall | growth

pub spec fn cents_in(cost: Cost, part: Part) -> Int {
  if part is :shortfall { cost.shortfall.units } else { cost.growth.units }
}

pub spec fn total_cents(cost: Cost) -> Int { cost.shortfall.units + cost.growth.units }

// Each debt is filled before the next, its shortfall before its lost growth, and none is overpaid.
pub spec fn fills_in_turn(shares: [Share], debts: [Debt]) -> Bool {
  shares.size <= debts.size and every i, share in shares {
    share.correction == debts[i].correction
      and share.paid.shortfall <= debts[i].left.shortfall
      and share.paid.growth <= debts[i].left.growth
      and (share.paid.growth == 0 or share.paid.shortfall == debts[i].left.shortfall)
      and (i == shares.size - 1 or share.paid == debts[i].left)
      and (share.paid != Cost {} or debts[i].left == Cost {})
  }
}

pub spec fn are_bought_at(shares: [Share], price: Price) -> Bool {
  every share in shares {
    costing.is_nearest(share.units, total_cents(share.paid), price)
  }
}

pub spec fn given(shares: [Share], correction: Int, part: Part) -> Int {
  claim result >= 0

  shares.sum(share => if share.correction == correction { cents_in(share.paid, part) } else { 0 })
}

pub spec fn given_by_all(payments: [List<Share>], correction: Int, part: Part) -> Int {
  claim result >= 0

  payments.sum(shares => given(shares, correction, part))
}

pub spec fn Paid.adds_up(self, payments: [List<Share>]) -> Bool {
  every correction: Int {
    @on(correction).shortfall.units == given_by_all(payments, correction, :shortfall)
      and @on(correction).growth.units == given_by_all(payments, correction, :growth)
  }
}

// No two shares are for one correction, so each is all that its correction is given.
pub proof fn each_is_given_once(shares: [Share], correction: Int, part: Part) {
  require every j in 0..shares.size {
    every i in 0..j { shares[i].correction != shares[j].correction }
  }

  claim every share in shares {
    if share.correction == correction {
      given(shares, correction, part) == cents_in(share.paid, part)
    }
  }

  claim given(shares, correction, part) == 0
    or any share in shares { share.correction == correction }

  if shares.size > 0 {
    each_is_given_once(shares[..shares.size - 1], correction, part)
  }
}
