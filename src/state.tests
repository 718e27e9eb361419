// These tests break each rule in `State.rules` on purpose. The mutations never do, so nothing else
// would notice if a rule were weakened or removed.
import ./helpers { month }

// Ann works for the mill, and Bo for the bakery.
fn sample_state() -> State {
  var db = State {}
  for (clerk, employer) in [("ann", "mill"), ("bo", "bakery")] {
    db.employers.put(employer, Employer { name: employer })
    db.clerks.put(clerk, employer)
  }

  db
}

// Returns the name of the rule that this edit breaks, if it's made in March 2027. Only "admin" is
// an administrator.
fn broken_rule(user_id: Str, make_edit: fn(edit State)) -> Text? {
  before = sample_state()
  role = if user_id == "admin" { Role.administrator } else { Role.clerk }
  now = month("2027-03").first_day().start_of_day()
  var after = copy before, tx = saved_state.fake_tx(user_id, now, role.rank())
  make_edit(edit after)
  saved_state.run_rules(before, after, edit tx)
  tx.broken_rule.map(rule => "{rule.text()}")
}

fn set_price(edit db: State, when: Str, price: Price) {
  entry = PriceEntry { price, entered_by: "admin", entered_at: Moment.epoch() }
  db.prices.put(month(when), MonthPrice { current: entry })
}

test "only an administrator sets someone else's name" {
  expect broken_rule(each("ann", "admin"), db => db.names.put("ann", "Ann")) is none
  expect broken_rule("bo", db => db.names.put("ann", "Ann")) is not none
}

test "only an administrator enters prices, and not for a month to come" {
  expect broken_rule("admin", db => set_price(edit db, "2027-03", 9)) is none
  expect broken_rule("ann", db => set_price(edit db, "2027-03", 9))
    == "only an administrator enters prices"
  expect broken_rule("admin", db => set_price(edit db, "2027-04", 9))
    == "no month has a price before it has begun"
}

test "only an administrator adds employers, and says whom a clerk works for" {
  rule = "only an administrator adds employers, and says whom a clerk works for"
  expect broken_rule("admin", db => db.clerks.put("ann", "bakery")) is none
  expect broken_rule("ann", db => db.clerks.put("ann", "bakery")) == rule
  expect broken_rule("ann", db => db.employers.put("mill", Employer { name: "Mine" })) == rule
  expect broken_rule("admin", db => db.employers.remove("mill")) == "an employer is never removed"
}
