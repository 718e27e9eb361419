// Sums of money, and the price of the fund's units.

pub type Usd = Decimal(2)
pub type Amount = Usd where 0.01 <= it <= 1_000_000, "Enter an amount from $0.01 to $1,000,000."

pub type PaymentAmount = Usd
  where 0.01 <= it <= 1_000_000_000, "Enter an amount from $0.01 to $1,000,000,000."

// Funds quote their units more finely than to the cent.
pub type UsdPerUnit = Decimal(4)

pub type Price = UsdPerUnit where 0.01 <= it <= 10_000, "Enter a price from $0.01 to $10,000."
