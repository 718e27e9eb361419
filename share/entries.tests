test "a member's number has up to 20 letters, digits or hyphens" {
  expect is_member_number(each("0", "M-1040", "azAZ09-", "12345678901234567890"))
  expect not is_member_number(each("", "M 1", " M1", "M_1", "É1", "123456789012345678901"))
}

test "an amount and a price are taken up to their limits, and no further" {
  expect Amount.of(each(0.01, 1_000_000)) is not none
  expect Amount.of(each(-0.01, 0, 1_000_000.01)) is none
  expect Price.of(each(0.01, 10_000)) is not none
  expect Price.of(each(0, 0.0099, 10_000.0001)) is none
}
