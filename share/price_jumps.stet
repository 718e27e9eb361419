// An acceptance can't be undone, so the page points out a likely slip in a price before it's saved.
import ./entries { MonthlyPrice }

// Returns the nearest other month's price, if this one is over 25% away from it. Of two months that
// are as near, it takes the earlier.
pub fn far_neighbor(new: MonthlyPrice, prices: [MonthlyPrice]) -> MonthlyPrice? {
  others = prices.filter(it => it.month != new.month)
  nearest = try others.min_by(it => (it.month.months_until(new.month).abs(), it.month))
  if 4 * (new.price.units - nearest.price.units).abs() > nearest.price.units {
    nearest
  } else {
    none
  }
}

pub data Jump { new: MonthlyPrice, neighbor: MonthlyPrice }

// Compares each price that the import would add with those that there would then be.
pub fn in_import(batch: [MonthlyPrice], saved: [MonthlyPrice]) -> List<Jump> {
  var priced = Set.of(saved.map(it => it.month)), added = List<MonthlyPrice>()
  for row in batch {
    if priced.add(row.month) { added.push(row) }
  }

  all = saved + added
  added.filter_map(new => some(Jump { new, neighbor: try far_neighbor(new, all) }))
}
