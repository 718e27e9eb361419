// These tests break each rule in `State.rules` on purpose. The mutations never do, so nothing else
// would notice if a rule were weakened or removed.
import ../share/entries { Reference }
import ../share/money { PaymentAmount, Usd }
import ./correction { Event, Quote, QuotedPrice, Status, Step }
import ./helpers { missed, month, transfer }
import ./payment { Reversal }

const march_first = month("2027-03").first_day().start_of_day()
const april_first = month("2027-04").first_day().start_of_day()

// Ann works for the mill, and Bo for the bakery. The mill has a correction that's waiting, one
// that's accepted and one that's returned, each for $100 that has since grown by a fifth.
fn sample_state() -> State {
  var db = State {}
  for (clerk, employer) in [("ann", "mill"), ("bo", "bakery")] {
    db.employers.put(employer, Employer { name: employer })
    db.clerks.put(clerk, employer)
  }

  set_price(edit db, "2027-01", 10)
  set_price(edit db, "2027-03", 12)
  statuses: List<Status> = [:waiting, accepted(12, 20), :returned("Why?")]
  for i, status in statuses {
    var saved = Correction(missed("M{i}", "2027-01", 100), stamp_by("ann"))
    if status is not :waiting { saved.move_to(status, stamp_by("admin")) }
    db.save(mill(i + 1), saved)
  }

  db
}

fn mill(number: Int) -> Id { Id { employer_id: "mill", number } }

fn stamp_by(user_id: Str) -> Stamp { Stamp { user_id, at: march_first } }

fn accepted(price_now: Price, growth: Usd) -> Status {
  quote = Quote {
    then: QuotedPrice { month: month("2027-01"), price: 10, revision: 0 },
    now: QuotedPrice { month: month("2027-03"), price: price_now, revision: 0 },
    cost: costing.Cost { shortfall: 100, growth },
  }

  :accepted(Settlement { quote, accepted_at: march_first })
}

// Returns the name of the rule that this edit breaks. Only "admin" is an administrator.
fn broken_rule(user_id: Str, make_edit: fn(edit State), now: Moment = march_first) -> Text? {
  broken_from(sample_state(), user_id, make_edit, now: now)
}

fn broken_from(
  before: State,
  user_id: Str,
  make_edit: fn(edit State),
  now: Moment = march_first,
) -> Text? {
  role = if user_id == "admin" { Role.administrator } else { Role.clerk }
  var after = copy before, tx = saved_state.fake_tx(user_id, now, role.rank())
  make_edit(edit after)
  saved_state.run_rules(before, after, edit tx)
  tx.broken_rule.map(rule => "{rule.text()}")
}

// Takes one of the mill's corrections to that status, and adds a true line to its history.
fn move_on(edit db: State, number: Int, status: Status, user_id: Str) {
  var saved = opened(db.corrections.get(mill(number))) else never
  saved.move_to(status, stamp_by(user_id))
  if status is :accepted(_) {
    db.save_accepted(mill(number), saved)
  } else {
    db.save(mill(number), saved)
  }
}

// Returns the rule that's broken by an edit to one of the mill's corrections, which is
// added to its history.
fn broken_by(user_id: Str, number: Int, make_edit: fn(edit Correction)) -> Text? {
  broken_by_history(user_id, number, make_edit, _ => {})
}

// The same, and then `tamper` edits that history.
fn broken_by_history(
  user_id: Str,
  number: Int,
  make_edit: fn(edit Correction),
  tamper: fn(edit List<Event>),
) -> Text? {
  broken_rule(user_id, db => {
    var saved = opened(db.corrections.get(mill(number)))
      else Correction { details: missed("new", "2027-01", 100), status: :waiting, history: [] }
    make_edit(edit saved)
    saved.move_to(copy saved.status, stamp_by(user_id))
    if saved.history.size == 1 { saved.history[0].step = :handed_in(saved.details) }
    tamper(edit saved.history)
    db.save(mill(number), saved)
  })
}

// Enters or changes a price, as an administrator does.
fn set_price(edit db: State, when: Str, price: Price) {
  current = PriceEntry { price, entered_by: "admin", entered_at: march_first }
  replaced = db.prices.get(month(when)).map(was => was.replaced + [was.current]) else []
  db.prices.put(month(when), PriceRecord { current, replaced })
}

test "only an administrator sets someone else's name" {
  expect broken_rule(each("ann", "admin"), db => db.names.put("ann", "Ann")) is none
  expect broken_rule("bo", db => db.names.put("ann", "Ann")) is not none
}

test "only an administrator enters prices, and not for a month to come" {
  expect broken_rule("admin", db => set_price(edit db, "2027-03", 9)) is none
  expect broken_rule("ann", db => set_price(edit db, "2027-03", 9))
    == "only an administrator enters prices"
  expect broken_rule("admin", db => set_price(edit db, "2027-04", 9))
    == "no month gets a price before it has begun"
}

test "a price can't be removed, changed without a trace, or put in someone else's name" {
  rule = "a price is never removed, and each change keeps the old one, with who made it and when"
  expect broken_rule("admin", db => db.prices.remove(month("2027-01"))) == rule
  expect broken_by_price("2027-01", it => { it.replaced.clear() }) == rule
  expect broken_by_price("2027-01", it => { it.replaced[0].price = 9 }) == rule
  expect broken_by_price("2027-01", it => { it.replaced.insert(0, it.current) }) == rule

  // January has a price already, and February hasn't.
  when = each("2027-01", "2027-02")
  expect broken_by_price(when, _ => {}) is none
  expect broken_by_price(when, it => { it.replaced.push(it.current) }) == rule
  expect broken_by_price(when, it => { it.current.entered_by = "ann" }) == rule
  expect broken_by_price(when, it => { it.current.entered_at = march_first - 1ms }) == rule
}

// An administrator sets a month's price to $9, and edits its record in the same change.
fn broken_by_price(when: Str, make_edit: fn(edit PriceRecord)) -> Text? {
  broken_rule("admin", db => {
    set_price(edit db, when, 9)
    _ = db.prices.update(month(when), make_edit)
  })
}

test "only an administrator adds employers, and says whom a clerk works for" {
  rule = "only an administrator adds employers, and says whom a clerk works for"
  expect broken_rule("admin", db => db.clerks.put("ann", "bakery")) is none
  expect broken_rule("ann", db => db.clerks.put("ann", "bakery")) == rule
  expect broken_rule("ann", db => db.employers.put("mill", Employer { name: "Mine" })) == rule
  expect broken_rule("admin", db => db.employers.remove("mill")) == "an employer is never removed"
}

test "a correction stays with its employer, and is never deleted" {
  rule = "a correction stays with its employer, and is never deleted"
  expect broken_rule(each("ann", "admin"), db => db.corrections.remove(mill(1))) == rule

  misfiled = Private("bakery", Correction(missed("new", "2027-01", 1), stamp_by("ann")))
  expect broken_rule("ann", db => db.corrections.put(mill(4), misfiled)) == rule
}

test "a change to a correction leaves no trace where other employers can see it" {
  expect broken_rule("admin", db => {
    move_on(edit db, 1, :returned("Why?"), "admin")
    match each(0..4) {
      0 => db.names.put("admin", "Returned one")
      1 => db.employers.put("bakery", Employer { name: "Returned one" })
      2 => db.clerks.remove("bo")
      else => set_price(edit db, "2027-03", 1)
    }
  }) == "a change to a correction changes no other table"
}

test "clerks write corrections, and administrators decide on them" {
  rule = "only its employer's clerks write a correction, and only an administrator decides on it"
  expect broken_by("ann", each(1, 4), it => { it.details.missed = 5 }) is none
  expect broken_by(each("bo", "admin", ""), each(1, 4), it => { it.details.missed = 5 }) == rule
  expect broken_by("ann", 1, it => { it.status = accepted(12, 20) }) == rule
  expect broken_by("admin", each(3, 4), it => { it.status = accepted(12, 20) }) == rule
  expect broken_by("admin", 1, it => {
    it.status = :returned("Too much.")
    it.details.missed = 5
  }) == rule
}

test "an accepted correction never changes" {
  expect broken_by("ann", 2, it => { it.status = each(:waiting, :withdrawn) })
    == "a correction that's accepted or withdrawn never changes"
}

test "a correction is for a month that has ended" {
  expect broken_by("ann", each(1, 4), it => { it.details.month = month("2027-03") })
    == "a correction is for a month that has ended"
}

test "acceptance fixes the sum that's owed at this month's price" {
  expect broken_by("admin", 1, it => { it.status = accepted(12, 20) }) is none
  expect broken_by("admin", 1, it => {
    it.status = each(accepted(12, 19.99), accepted(11, 10), accepted(11, 20))
  }) == "acceptance fixes the sum that's owed at this month's price"
}

test "an acceptance has the right months, counts of changes and time" {
  :accepted(right) = accepted(12, 20) else never
  var wrong = copy right
  match each(0..6) {
    0 => wrong.quote.then.month = month("2026-12")
    1 => wrong.quote.now.month = month("2027-02")
    2 => wrong.quote.then.revision = 1
    3 => wrong.quote.now.revision = 1
    4 => wrong.accepted_at = march_first + 1ms
    else => wrong.accepted_at = april_first
  }

  expect broken_by("admin", 1, it => { it.status = :accepted(wrong) })
    == "acceptance fixes the sum that's owed at this month's price"
}

test "acceptance is at the newest price, even if the clock has been set back" {
  var before = sample_state()
  set_price(edit before, "2027-04", 20)
  expect broken_from(before, "admin", db => move_on(edit db, 1, accepted(12, 20), "admin"))
    == "acceptance is at the newest price there is"
}

test "a past month's statement stays as it was" {
  rule = "nothing on a past month's statement is added, changed or removed"
  :accepted(settlement) = accepted(12, 20) else never
  backdated = Settlement { ..settlement, accepted_at: march_first - 1ms }
  expect broken_by("admin", 1, it => { it.status = :accepted(backdated) }) == rule

  reopened = Correction(missed("M1", "2027-01", 100), stamp_by("ann"))
  expect broken_rule("ann", db => db.save(mill(2), reopened), now: april_first) == rule
}

test "a history can't be skipped, rewritten or forged" {
  rule = "each change adds to a correction's history, with who made it and when"
  expect broken_by_history("ann", 1, withdraw, _ => {}) is none
  expect broken_by_history("ann", 1, withdraw, it => { it[each(0, 1)].stamp = stamp_by("bo") })
    == rule
  expect broken_by_history("ann", 1, withdraw, it => { it[1].stamp.at = march_first - 1ms }) == rule
  expect broken_by_history("ann", 1, withdraw, it => { it.truncate(1) }) == rule
}

fn withdraw(edit saved: Correction) { saved.status = :withdrawn }

test "a history's newest line says what happened, and nothing else will do" {
  (five, six) = (missed("M0", "2027-02", 5), missed("M0", "2027-02", 6))
  steps: List<Step> = [
    :handed_in(five), :amended(five), :returned("Why?"), :accepted, :withdrawn,
    :handed_in(six), :amended(six), :returned("Who?"),
  ]
  (happened, told) = (steps[each(0..5)], each(0..steps.size))
  user_id = if happened is :returned(_) | :accepted { "admin" } else { "ann" }
  number = if happened is :handed_in(_) { 4 } else { 1 }
  broken = broken_by_history(
    user_id,
    number,
    saved => match happened {
      :handed_in(details) | :amended(details) => saved.details = details
      :returned(reason) => saved.status = :returned(reason)
      :accepted => saved.status = accepted(12, 20)
      :withdrawn => saved.status = :withdrawn
    },
    history => { history[history.size - 1].step = steps[told] },
  )

  expect (broken is none) == (steps[told] == happened)
  expect broken is none or broken == "a history's newest line says what happened"
}

test "a history can't grow without end" {
  var before = sample_state()
  size = each(50, 51)
  for _ in 2..size { move_on(edit before, 1, :waiting, "ann") }
  broken = broken_from(before, "ann", db => move_on(edit db, 1, :waiting, "ann"))
  expect (broken is none) == (size == 50)
}

test "an employer can't hand in over 50,000 in a month, but can change those that it has" {
  set_time_limit(3m)
  var before = sample_state(), withdrawn = Correction(missed("M9", "2027-01", 1), stamp_by("ann"))
  withdrawn.move_to(:withdrawn, stamp_by("ann"))
  for number in 4..=49_999 { before.save(mill(number), withdrawn) }
  for number in 50_000..=50_001 {
    new = Correction(missed("M{number}", "2027-01", 1), stamp_by("ann"))
    expect (broken_from(before, "ann", db => db.add(mill(number), new)) is none)
      == (number == 50_000)
    before.add(mill(number), new)
  }

  // An earlier release may have saved as many as there now are.
  expect broken_from(before, "ann", db => move_on(edit db, 1, :withdrawn, "ann")) is none
}

test "a withdrawal can't hide an amendment" {
  expect broken_by("ann", 1, it => {
    it.status = :withdrawn
    it.details.missed = 5
  }) == "a history's newest line says what happened"
}

test "the store refuses a second open correction for one member and month" {
  row = Private("mill", Correction(missed("m0", "2027-01", 1), stamp_by("ann")))
  expect sample_state().corrections.has_conflict(mill(4), row)
  expect not sample_state().corrections.has_conflict(Id { employer_id: "bakery", number: 1 }, row)
}

const repeat_rule =
  "a member has one open correction for a month, and a repeat is marked as a further amount"

test "a repeat of an accepted correction has to be marked as a further amount" {
  (number, repeat) = (each(1, 4), missed("m1", "2027-01", 100))
  expect broken_by("ann", number, it => { it.details = repeat }) == repeat_rule
  expect broken_by("ann", number, it => { it.details = Details { ..repeat, is_further: true } })
    is none
  expect broken_by("ann", number, it => { it.details = missed("M1", "2027-02", 100) }) is none
  expect broken_by("ann", number, it => { it.details = missed("M01", "2027-01", 100) }) is none
  expect broken_rule("bo", db => {
    db.add(Id { employer_id: "bakery", number }, Correction(repeat, stamp_by("bo")))
  }) is none
}

test "a further amount is only handed in on top of an accepted correction" {
  rule = "a further amount is only handed in on top of an accepted correction"
  baseless =
    each(missed("M9", "2027-01", 5), missed("M1", "2027-02", 5), missed("M0", "2027-01", 5))
  expect broken_by("ann", each(1, 4), it => {
    it.details = Details { ..baseless, is_further: true }
  }) == rule

  further = Correction(Details { ..missed("M1", "2027-01", 5), is_further: true }, stamp_by("bo"))
  expect broken_rule("bo", db => db.add(Id { employer_id: "bakery", number: 1 }, further)) == rule
}

test "not even a further amount can be open beside a correction that's been returned" {
  further = Correction(Details { ..missed("M1", "2027-01", 5), is_further: true }, stamp_by("ann"))
  var before = sample_state(), returned = copy further
  returned.move_to(:returned("Why?"), stamp_by("admin"))
  before.save(mill(3), returned)
  expect broken_from(before, "ann", db => db.add(mill(4), further)) == repeat_rule
}

test "a further amount that was saved with nothing before it can be accepted, returned or withdrawn" {
  var before = sample_state()
  baseless = Details { ..missed("M9", "2027-01", 100), is_further: true }
  before.add(mill(4), Correction(baseless, stamp_by("ann")))
  status: Status = each(accepted(12, 20), :returned("Why?"), :withdrawn)
  user_id = if status is :withdrawn { "ann" } else { "admin" }
  expect all_stand_together(before)
  expect broken_from(before, user_id, db => move_on(edit db, 4, status, user_id)) is none
}

test "saved rows are refused if they charge twice for one member and month" {
  var db = sample_state()
  expect all_stand_together(db)
  is_further = each(false, true)
  var repeat = Correction(Details { ..missed("M1", "2027-01", 100), is_further }, stamp_by("ann"))
  repeat.move_to(accepted(12, 20), stamp_by("admin"))
  db.save_accepted(mill(4), repeat)
  expect all_stand_together(db) == is_further
}

test "saved rows are refused if leading zeros hide a repeat, or a second open correction" {
  var db = sample_state(), first = Correction(missed("007", "2027-01", 100), stamp_by("ann"))
  (is_accepted, is_further) = (each(false, true), each(false, true))
  if is_accepted { first.move_to(accepted(12, 20), stamp_by("admin")) }
  db.save_accepted(mill(4), first)
  db.add(mill(5), Correction(Details { ..missed("7", "2027-01", 5), is_further }, stamp_by("ann")))
  expect all_stand_together(db) == (is_accepted and is_further)
}

test "a clerk works for an employer that's in the plan" {
  expect broken_rule("admin", db => db.clerks.put("ann", "nowhere"))
    == "each clerk and each correction has an employer in the plan"
}

// ## Payments

fn mill_payment(number: Int) -> PaymentId { PaymentId { employer_id: "mill", number } }

// It all goes to the mill's accepted correction.
fn payment_of(shortfall: Usd, growth: Usd, reference: Reference) -> Payment {
  paid = costing.Cost { shortfall, growth }
  Payment {
    transfer: transfer(PaymentAmount.of(paid.owed()) else never, reference, arrived: "2027-03-01"),
    price: QuotedPrice { month: month("2027-03"), price: 12, revision: 0 },
    shares: [Share { correction: 2, paid, units: costing.bought_units(paid.owed(), 12) }],
    recorded: stamp_by("admin"),
  }
}

fn reversal_by(user_id: Str) -> Reversal { Reversal { reason: "Why?", stamp: stamp_by(user_id) } }

// Payment 1 stands, and leaves $40 + $15 of that correction outstanding. Payment 2 was reversed.
fn broken_once_paid(user_id: Str, make_edit: fn(edit State)) -> Text? {
  var db = sample_state()
  db.add_payment(mill_payment(1), payment_of(60, 5, "A"))
  db.add_payment(mill_payment(2), Payment {
    ..payment_of(40, 15, "B"),
    reversal: reversal_by("admin"),
  })

  broken_from(db, user_id, make_edit)
}

// An administrator edits a payment and saves it. Number 3 is a new one, for $36.
fn broken_by_payment(number: Int, make_edit: fn(edit Payment)) -> Text? {
  broken_once_paid("admin", db => {
    var saved = opened(db.payments.get(mill_payment(number).key())) else payment_of(36, 0, "C")
    make_edit(edit saved)
    db.save_payment(mill_payment(number), saved)
  })
}

test "only an administrator records or reverses a payment" {
  (number, saved) = each(
    (3, Payment { ..payment_of(1, 0, "C"), recorded: stamp_by("ann") }),
    (1, Payment { ..payment_of(60, 5, "A"), reversal: reversal_by("ann") }),
  )

  expect broken_once_paid("ann", db => db.save_payment(mill_payment(number), saved))
    == "only an administrator records or reverses a payment"
}

test "a payment is never edited or deleted, and is reversed at most once" {
  rule =
    "a payment only changes by being reversed, once, and says who recorded and reversed it and when"
  expect broken_by_payment(1, it => { it.reversal = reversal_by("admin") }) is none
  expect broken_by_payment(1, it => { it.reversal = reversal_by("ann") }) == rule
  expect broken_by_payment(2, it => { it.reversal = none }) == rule
  expect broken_by_payment(2, it => {
    it.reversal = Reversal { ..reversal_by("admin"), reason: "No" }
  }) == rule

  expect broken_by_payment(3, it => { it.reversal = reversal_by("admin") }) == rule
  expect broken_by_payment(3, it => { it.recorded = stamp_by("ann") }) == rule
  expect broken_once_paid("admin", db => db.payments.remove(mill_payment(2).key())) == rule
  expect broken_once_paid("admin", db => {
    db.payments.put(mill_payment(3).key(), Private("bakery", payment_of(1, 0, "C")))
  }) == rule

  expect broken_by_payment(1, it => {
    if each(false, true) { it.reversal = reversal_by("admin") }
    match each(0..3) {
      0 => it.shares[0].units += 0.0001
      1 => it.price.price = 13
      else => it.transfer.reference = "Z"
    }
  }) == rule
}

test "a payment has the next number, and a reference that no standing one has" {
  expect broken_by_payment(each(0, 4), _ => {}) == "each employer's payments are numbered from 1"
  expect broken_by_payment(3, it => { it.transfer.reference = "B" }) is none
  expect broken_by_payment(3, it => { it.transfer.reference = " a " })
    == "no two of an employer's standing payments have the same reference"
}

test "a payment has arrived, and buys units at the price for that month" {
  expect broken_by_payment(3, it => match each(0..4) {
    0 => it.transfer = transfer(36, "C", arrived: "2027-03-02")
    1 => it.transfer = transfer(36, "C", arrived: "2027-01-31")
    2 => it.price.revision = 1
    else => it.shares[0].units = 3.0001
  }) == "a payment has arrived, and buys units at the price for that month"
}

test "every cent of a payment goes to one of that employer's accepted corrections" {
  expect broken_by_payment(3, it => { it.transfer.amount = each(35.99, 36.01) })
    == "a payment's shares add up to its amount"
  expect broken_by_payment(3, it => { it.shares[0].correction = each(1, 3, 4) }) == share_rule
  expect broken_once_paid("admin", db => {
    db.add_payment(PaymentId { employer_id: "bakery", number: 1 }, payment_of(1, 0, "C"))
  }) == share_rule
}

const share_rule =
  "a share is for one of that employer's accepted corrections, and overpays neither part of it"

test "neither a shortfall nor lost growth is overpaid, even by two shares of one payment" {
  expect broken_by_payment(3, it => { it = payment_of(40, 15, "C") }) is none
  expect broken_by_payment(3, it => { it = payment_of(40.01, 0, "C") }) == share_rule
  expect broken_by_payment(3, it => { it = payment_of(0, 15.01, "C") }) == share_rule
  expect broken_by_payment(3, it => {
    it.shares.push(copy it.shares[0])
    it.transfer.amount = 72
  }) == share_rule
}

test "a change to a payment changes no other table" {
  other = each(0..5)
  expect broken_once_paid("admin", db => {
    db.add_payment(mill_payment(3), payment_of(1, 0, "C"))
    match other {
      0 => db.names.put("admin", "Recorded one")
      1 => db.employers.put("bakery", Employer { name: "Recorded one" })
      2 => db.clerks.remove("bo")
      3 => set_price(edit db, "2027-01", 1)
      else => db.add(mill(4), Correction(missed("M9", "2027-01", 1), stamp_by("admin")))
    }
  }) == "a change to a {if other == 4 { "correction" } else { "payment" }} changes no other table"
}
