test "a rise in the price is owed as lost growth" {
  expect cost(100, 10, 12.5) == Cost { shortfall: 100, growth: 25 }
  expect missed_units(100, 10) == 10
}

test "a fall in the price doesn't lower what's owed" {
  expect cost(100, 10, each(8, 9.9999, 10)) == Cost { shortfall: 100, growth: 0 }
  expect value_today(100, 10, 8) == 80
}

test "the least part of a cent is rounded up" {
  expect cost(100, 3, 4).owed() == 133.34
  expect cost(0.01, 9_999.9999, 10_000).owed() == 0.02
}

test "the cost comes from the exact units, and not from those that are shown" {
  // 66.6667 units at $3,000 would be $200,000.10.
  expect missed_units(200, 3) == 66.6667 and cost(200, 3, 3_000).owed() == 200_000
  expect missed_units(100, 3) == 33.3333 and cost(100, 3, 3_000).owed() == 100_000
}

test "the largest amount can be costed between the furthest prices" {
  expect cost(1_000_000, 0.01, 10_000).owed() == 1_000_000_000_000
  expect cost(1_000_000, 10_000, 0.01).owed() == 1_000_000
  expect missed_units(1_000_000, 0.01) == 100_000_000
}

test "one member's fall isn't set against another's rise" {
  expect total([cost(100, 10, 12), cost(100, 15, 12)]) == Cost { shortfall: 200, growth: 20 }
  expect total([]) == Cost {}
}

test "the units that are bought are rounded to four places, and a half goes up" {
  expect bought_units(110, 12) == 9.1667 and bought_units(10, 12) == 0.8333
  expect bought_units(0.01, 200) == 0.0001 and bought_units(0.01, 200.0001) == 0
  expect bought_units(0.05, 200) == 0.0003
  expect bought_units(1_000_000_000, 0.01) == 100_000_000_000
}
