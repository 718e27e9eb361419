import ./helpers { month }

fn debt(correction: Int, shortfall: Usd, growth: Usd) -> Debt {
  Debt { correction, billed_in: month("2027-01"), left: Cost { shortfall, growth } }
}

// Shares it among corrections 3, 1 and 2, at $12.
fn shares_of(amount: Usd) -> List<Text> {
  share_out(amount, [debt(3, 40, 20), debt(1, 0, 10), debt(2, 50, 0)], 12)
    .map(it => "{it.correction}: {it.paid.shortfall} + {it.paid.growth}, {it.units}")
}

test "a shortfall is paid before its lost growth" {
  expect shares_of(0.01) == ["3: 0.01 + 0.00, 0.0008"]
  expect shares_of(40) == ["3: 40.00 + 0.00, 3.3333"]
  expect shares_of(40.01) == ["3: 40.00 + 0.01, 3.3342"]
}

test "each correction is filled before the next, and one that gets nothing has no share" {
  expect shares_of(60) == ["3: 40.00 + 20.00, 5.0000"]
  expect shares_of(65) == ["3: 40.00 + 20.00, 5.0000", "1: 0.00 + 5.00, 0.4167"]
  expect shares_of(120)
    == ["3: 40.00 + 20.00, 5.0000", "1: 0.00 + 10.00, 0.8333", "2: 50.00 + 0.00, 4.1667"]
}

test "a share's units are rounded once, and not for each of its parts" {
  expect share_out(20, [debt(1, 10, 10)], 12)[0].units == 1.6667
}
