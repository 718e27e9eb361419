// What it costs to make a late contribution whole. `then` is the price of a unit in the month that
// was missed, and `now` is its price today.
import ./money { Amount, Price, Usd }

pub type Units = Decimal(4)

// What an employer owes, in its two parts.
pub data Cost { shortfall: Usd = 0, growth: Usd = 0 }

pub fn Cost.owed(self) -> Usd { @shortfall + @growth }

pub fn Cost.plus(self, other: Cost) -> Cost {
  Cost { shortfall: @shortfall + other.shortfall, growth: @growth + other.growth }
}

pub fn Cost.minus(self, other: Cost) -> Cost {
  Cost { shortfall: @shortfall - other.shortfall, growth: @growth - other.growth }
}

pub fn cost(missed: Amount, then: Price, now: Price) -> Cost {
  spec cents = result.shortfall.units + result.growth.units
  claim result.shortfall == missed and result.owed().units == cents
  claim cents == max(missed.units, value_today(missed, then, now).units)

  // The member never gets less than was missed, or too little to buy the missed units.
  claim result.growth >= 0 and buys_missed_units(cents, missed, then, now)

  // The employer never pays for a cent of growth that isn't needed for that.
  claim result.growth == 0 or not buys_missed_units(cents - 1, missed, then, now)
  claim if now <= then { result.growth == 0 }
  claim never panics

  Cost { shortfall: missed, growth: max(value_today(missed, then, now) - missed, 0) }
}

// What the missed units cost today, rounded up to a cent. The units themselves aren't rounded.
pub fn value_today(missed: Amount, then: Price, now: Price) -> Usd {
  claim buys_missed_units(result.units, missed, then, now)
  claim not buys_missed_units(result.units - 1, missed, then, now)

  Usd.units((missed.units * now.units).ceil_div(then.units))
}

// This says that cents / now >= missed / then, without dividing.
spec fn buys_missed_units(cents: Int, missed: Amount, then: Price, now: Price) -> Bool {
  cents * then.units >= missed.units * now.units
}

// This is rounded for people to read, so no cost is worked out from it.
pub fn missed_units(missed: Amount, then: Price) -> Units {
  // It's within half of its last place.
  claim 2 * (result.units * then.units - missed.units * 1_000_000).abs() <= then.units

  // An amount counts in hundredths of a dollar, and a price in ten-thousandths.
  Units.from_ratio(missed.units * 100, then.units, :half_up)
    else panic("the limits on amounts and prices keep this small")
}

// What a share of a payment buys. Unlike the missed units, this is credited as it's rounded.
pub fn bought_units(paid: Usd, price: Price) -> Units {
  claim if paid >= 0 { is_nearest(result, paid.units, price) }

  Units.from_ratio(paid.units * 100, price.units, :half_up)
    else panic("the limits on payments and prices keep this small")
}

// It's what the cents buy, to the nearest ten-thousandth of a unit. A half goes up.
pub spec fn is_nearest(bought: Units, cents: Int, price: Price) -> Bool {
  -price.units < 2 * (bought.units * price.units - cents * 1_000_000) <= price.units
}

pub fn total(costs: [Cost]) -> Cost {
  claim result.shortfall.units == costs.sum(it => it.shortfall.units)
  claim result.growth.units == costs.sum(it => it.growth.units)

  Cost { shortfall: costs.sum(it => it.shortfall), growth: costs.sum(it => it.growth) }
}
