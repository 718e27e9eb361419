// How the page writes its figures.
import locale
import ../../share/costing { Units }
import ../../share/money { Amount, Price, Usd, UsdPerUnit }

pub fn dollars(amount: Usd) -> Text { locale.money(amount, "USD") }

pub fn unit_price(price: UsdPerUnit) -> Text { locale.money(price, "USD", decimals: 4) }

pub fn unit_count(count: Units) -> Text { locale.number(count, decimals: 4) }

pub fn units(missed: Amount, price: Price) -> Text {
  unit_count(costing.missed_units(missed, price))
}

// Gives text such as "+2.5%".
pub fn price_move(from: UsdPerUnit, to: UsdPerUnit) -> Text {
  sign = if to > from { "+" } else { "" }
  "{sign}{locale.percent(F64(to) / F64(from) - 1.0, decimals: 1)}"
}
