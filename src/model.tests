// Takes random steps on the server and on a plain model of NOTES.md, and compares what each person
// is shown. The model uses none of the server's code.
import calls { Edit, ExportCall, Seen }
import random { Rng }
import time { YearMonth }
import extra/data_table { Query }
import server/scenarios { TestClient }
import ../share/entries { Details, MemberNumber, Reference, Transfer }
import ../share/money { Amount, PaymentAmount, Price, Usd, UsdPerUnit }
import ../share/months
import ../share/stages { Stage }
import ./account { signed_in }
import ./balances
import ./correction { Id }
import ./filing
import ./helpers {
  accepting, case_file, change_price, missed, month, paying, preview, returning, reversing, skip_to,
  withdrawing,
}
import ./ledger
import ./main { play }
import ./payment { PaymentId }
import ./payments
import ./people { clerk_of }
import ./prices
import ./recording
import ./review
import ./employers
import ./statements

// `fixed` is the month of its acceptance, and the cents that were owed then.
data Filed { id: Id, details: Details, stage: Stage = :waiting, fixed: (YearMonth, Int)? = none }

// These are in cents, and in ten-thousandths of a unit.
data Part { id: Id, shortfall: Int, growth: Int, units: Int }

data Received { id: PaymentId, reference: Text, parts: List<Part>, is_reversed: Bool = false }

data Model {
  this_month: YearMonth = month("2027-03"),
  prices: Map<YearMonth, Price> = Map(),
  filed: List<Filed> = [],
  handed_in: List<(Text, YearMonth)> = [],  // the employer and the month, for each one
  queue: List<Int> = [],  // the accepted ones' places in `filed`, in the order that they're paid
  received: List<Received> = [],
}

fn Filed.is_open(self) -> Bool { @stage is :waiting | :returned }

fn Model.cents_owed(self, filed: Filed) -> Int? {
  if filed.fixed is some((_, cents)) { return cents }
  if filed.stage is :withdrawn { return none }
  then = (try @prices.get(filed.details.month)).units
  now = (try @prices.get(try @prices.keys().max())).units
  max(filed.details.missed.units, (filed.details.missed.units * now + then - 1) / then)
}

fn is_same_member(a: Str, b: Str) -> Bool {
  a.equals_no_case_ascii(b) or (a.parse_digits(10) is some(value) and b.parse_digits(10) == value)
}

fn Model.allows(self, id: Id, details: Details) -> Bool {
  rivals = @filed.filter(other => {
    other.id.employer_id == id.employer_id
      and other.id != id
      and other.details.month == details.month
      and is_same_member(other.details.member_number, details.member_number)
  })

  details.month < @this_month
    and not rivals.any(other => other.is_open())
    and details.is_further == rivals.any(other => other.stage is :accepted)
}

// This and `accept` return whether they did it.
fn Model.hand_in(edit self, employer_id: Text, batch: [Details]) -> Bool {
  var after = copy self
  for details in batch {
    id = Id { employer_id, number: after.filed.count(it => it.id.employer_id == employer_id) + 1 }
    if not after.allows(id, details) { return false }
    after.filed.push(Filed { id, details })
    after.handed_in.push((employer_id, @this_month))
    if after.handed_in.count(it => it == (employer_id, @this_month)) > 50_000 { return false }
  }

  self = after
  true
}

fn Model.accept(edit self, places: [Int]) -> Bool {
  var after = copy self
  for i in places {
    if after.filed[i].stage is not :waiting or not @prices.has(@this_month) { return false }
    after.filed[i].fixed = (@this_month, @cents_owed(@filed[i]) else return false)
    after.filed[i].stage = :accepted
  }

  after.queue.append(places.sorted_by(i => @filed[i].id.number))
  self = after
  true
}

fn Model.parts_for(self, id: Id) -> List<Part> {
  @received.filter(it => not it.is_reversed).flat_map(it => it.parts.filter(part => part.id == id))
}

fn Model.cents_left(self, filed: Filed) -> Int {
  (filed.fixed?.1 else 0) - @parts_for(filed.id).sum(part => part.shortfall + part.growth)
}

// Returns the new payment's parts, or none if it's refused.
fn Model.share(self, employer_id: Text, sent: Transfer, today: time.Date) -> List<Part>? {
  price = (try @prices.get(sent.arrived.year_month())).units
  is_repeat = @received.any(it => {
    it.id.employer_id == employer_id
      and not it.is_reversed
      and it.reference.trim().equals_no_case_ascii(sent.reference.trim())
  })

  if is_repeat or sent.arrived > today { return none }
  var rest = sent.amount.units, parts = List<Part>()
  for filed in @queue.map(i => @filed[i]) {
    cents = min(rest, @cents_left(filed))
    if filed.id.employer_id != employer_id or cents == 0 { continue }
    shortfall =
      min(cents, filed.details.missed.units - @parts_for(filed.id).sum(it => it.shortfall))
    units = (2 * cents * 1_000_000 + price) / (2 * price)
    parts.push(Part { id: filed.id, shortfall, growth: cents - shortfall, units })
    rest -= cents
  }

  if rest == 0 { parts } else { none }
}

fn Model.filed_as(self, id: Id) -> Filed { @filed.first_where(it => it.id == id) else never }

// ## The steps

data People { admin: TestClient, clerks: List<(TestClient, Text)> }

fn sign_in_everyone() -> People {
  clerks = ["ann", "bo"].map(name => {
    clerk = signed_in(name)
    (copy clerk, copy clerk.send(Server.employers.list())[0].id)
  })

  People { admin: signed_in("admin"), clerks }
}

// A refusal has to be one that was meant, and not a panic or a broken rule.
fn is_taken<T: Owned>(person: TestClient, call: ExportCall<T>) -> Bool {
  status = person.post_call(call).status()
  expect status is 200 | 400
  status == 200
}

// There are few members and months, so that corrections often clash.
fn any_month(edit rng: Rng, model: Model) -> YearMonth {
  model.this_month.plus_months(-rng.below(4)) else never
}

fn any_details(edit rng: Rng, model: Model) -> Details {
  numbers: List<MemberNumber> = ["M1", "m1", "M01", "M2", "7", "007"]
  amount = Amount.of(Usd.units(1 + rng.below(50_000))) else never
  plain = missed(numbers[rng.below(numbers.size)], "{any_month(edit rng, model)}", amount)
  if model.filed.is_empty() or rng.below(4) > 0 {
    return Details { ..plain, is_further: rng.below(6) == 0 }
  }

  // This is a further amount for one that either employer has, at any stage.
  Details { ..model.filed[rng.below(model.filed.size)].details, missed: amount, is_further: true }
}

fn set_a_price(edit rng: Rng, edit model: Model, admin: TestClient) {
  when = if rng.below(2) == 0 { model.this_month } else { any_month(edit rng, model) }
  price = Price.of(UsdPerUnit.units(80_000 + rng.below(50_000))) else never
  if model.prices.get(when) is some(was) {
    change_price(admin, "{when}", was, price)
  } else {
    admin.send(Server.prices.add(when, price))
  }

  model.prices[when] = price
}

fn hand_some_in(edit rng: Rng, edit model: Model, people: People) {
  (clerk, employer_id) = people.clerks[rng.below(2)]
  batch = List.filled_by(1 + rng.below(2), _ => any_details(edit rng, model))
  was_taken = if batch is [only] {
    is_taken(clerk, Server.filing.hand_in(employer_id, only))
  } else {
    is_taken(clerk, Server.filing.hand_in_batch(employer_id, batch))
  }

  expect was_taken == model.hand_in(employer_id, batch)
}

fn move_one_on(edit rng: Rng, edit model: Model, people: People) {
  if model.filed.is_empty() { return }
  recent = min(model.filed.size, 6)
  (i, other) = (model.filed.size - 1 - rng.below(recent), model.filed.size - 1 - rng.below(recent))
  (was, admin) = (copy model.filed[i], people.admin)
  (clerk, _) = people.clerks.first_where(it => it.1 == was.id.employer_id) else never
  match rng.below(6) {
    0 => {
      expect is_taken(admin, returning(admin, was.id)) == (was.stage is :waiting)
      if was.stage is :waiting { model.filed[i].stage = :returned }
    }
    1 => {
      expect is_taken(clerk, withdrawing(clerk, was.id)) == was.is_open()
      if was.is_open() { model.filed[i].stage = :withdrawn }
    }
    2 => {
      details = if rng.below(3) == 0 { was.details } else { any_details(edit rng, model) }
      is_allowed = was.is_open() and model.allows(was.id, details)
      change = Edit.of(was.details, details)
      expect is_taken(clerk, Server.filing.amend(was.id.employer_id, was.id.number, change))
        == is_allowed
      if is_allowed { model.filed[i] = Filed { id: was.id, details } }
    }
    3 => expect is_taken(admin, accepting(admin, [was.id, model.filed[other].id]))
      == model.accept([i, other])
    else => expect is_taken(admin, accepting(admin, [was.id])) == model.accept([i])
  }
}

fn accept_all(edit rng: Rng, edit model: Model, people: People) {
  (search, only) = (["", "m", "M2", "m01"][rng.below(4)], people.clerks.get(rng.below(4))?.1)
  in_month = if rng.below(3) == 0 { some(any_month(edit rng, model)) } else { none }
  query = Query {
    search: if in_month is some(when) { "{search} {months.name(when)}" } else { search },
    filter: if only is some(id) { "employer:{id}" } else { "" },
    page_size: 1,
  }

  matching = List.filled_by(model.filed.size, i => i).filter(i => {
    filed = model.filed[i]
    filed.stage is :waiting
      and (only is none or only == filed.id.employer_id)
      and (in_month is none or in_month == filed.details.month)
      and "member {filed.details.member_number}".lower_ascii().contains(search.lower_ascii())
  })

  taken = matching.filter(i => model.prices.has(model.filed[i].details.month))
  if taken.is_empty() or not model.prices.has(model.this_month) {
    expect not is_taken(people.admin, Server.review.preview_all(query))
    return
  }

  shown = people.admin.send(Server.review.preview_all(query))
  expect shown.previews
      .map(it => (it.version.id, it.quote?.cost.owed().units))
      .sorted_by(it => it.0)
    == taken.map(i => (model.filed[i].id, model.cents_owed(model.filed[i]))).sorted_by(it => it.0)
  expect shown.unpriced == matching.size - taken.size
  people.admin.send(Server.review.accept(Seen.of(shown.previews)))
  expect model.accept(taken)
}

fn record_a_payment(edit rng: Rng, edit model: Model, people: People) {
  (_, employer_id) = people.clerks[rng.below(2)]
  left = model.filed.filter(it => it.id.employer_id == employer_id).sum(it => model.cents_left(it))
  cents = [left, left + 1, rng.below(left + 1), rng.below(left + 1) / 3][rng.below(4)]
  references: List<Reference> = ["A", "a ", "B", "C", " c", "D", "E", "F", "G"]
  today = time.date(Clock.now())
  sent = Transfer {
    amount: PaymentAmount.of(Usd.units(max(cents, 1))) else never,
    arrived: today.plus_days([0, 0, 0, 1, -10, -40][rng.below(6)]) else never,
    reference: references[rng.below(references.size)],
  }

  previewing = Server.recording.preview(employer_id, sent)
  parts = model.share(employer_id, sent, today) else {
    expect not is_taken(people.admin, previewing)
    return
  }

  portions = people.admin.send(previewing).portions
  expect portions.sum(it => it.amount) == sent.amount
  for portion in portions {
    billed = parts.filter(part => model.filed_as(part.id).fixed?.0 == portion.month)
    expect portion.amount.units == billed.sum(part => part.shortfall + part.growth)
  }

  id = people.admin.send(paying(people.admin, employer_id, sent))
  expect id.number == model.received.count(it => it.id.employer_id == employer_id) + 1
  model.received.push(Received { id, reference: sent.reference, parts })
}

fn reverse_a_payment(edit rng: Rng, edit model: Model, admin: TestClient) {
  if model.received.is_empty() { return }
  edit chosen = model.received[rng.below(model.received.size)]
  expect is_taken(admin, reversing(chosen.id)) == not chosen.is_reversed
  chosen.is_reversed = true
}

// ## What's shown

fn check_lists(model: Model, person: TestClient, visible: [Filed]) {
  months_needed =
    visible.filter(it => it.stage is :waiting).flat_map(it => [it.details.month, model.this_month])
  for stage in Stage.all {
    shown = person.send(Server.ledger.list(stage, Query { page_size: 1_000 }))
    here = visible.filter(it => it.stage == stage)
    expect shown.page.rows
        .sorted_by(row => row.id)
        .map(row => (row.id, row.details, row.quote?.cost.owed().units))
      == here.sorted_by(it => it.id).map(it => (it.id, it.details, model.cents_owed(it)))
    expect shown.counts.all(
      counted => counted.count == visible.count(it => it.stage == counted.stage)
    )
    expect shown.total.shortfall == here.sum(it => it.details.missed)
    expect shown.total.owed().units
      == here.sum(it => model.cents_owed(it) else it.details.missed.units)
    expect shown.uncosted == here.count(it => model.cents_owed(it) is none)
    expect shown.prices_needed
      == Set.of(months_needed).into_list().filter(it => not model.prices.has(it)).sorted()
  }
}

fn check_statements(model: Model, person: TestClient, visible: [Filed]) {
  summaries = person.send(Server.statements.list())
  expect summaries.sum(it => it.count) == visible.count(it => it.stage is :accepted)
  for summary in summaries {
    billed = visible.filter(
      it => it.id.employer_id == summary.employer_id and it.fixed?.0 == summary.month
    )
    expect summary.total.owed().units == billed.sum(it => model.cents_owed(it) else 0)
    expect summary.is_final == (summary.month < model.this_month)
    expect summary.outstanding.units == billed.sum(it => model.cents_left(it))
    expect summary.paid == summary.total.owed() - summary.outstanding
    expect summary.overdue.units == billed.sum(it => cents_overdue(model, it))
    statement = person.send(Server.statements.get(summary.employer_id, summary.month))
    expect statement.rows.map(row => row.id) == billed.map(it => it.id)
    expect statement.summary == summary
  }
}

fn cents_overdue(model: Model, filed: Filed) -> Int {
  (billed_in, _) = filed.fixed else return 0
  due = (billed_in.plus_months(1) else never).last_day()
  if time.date(Clock.now()) > due { model.cents_left(filed) } else { 0 }
}

fn check_payments(model: Model, person: TestClient, visible: [Filed]) {
  shown = person.send(Server.balances.list())
  expect shown.map(it => -it.overdue) == shown.map(it => -it.overdue).sorted()
  for balance in shown {
    own = visible.filter(it => it.id.employer_id == balance.employer_id)
    expect balance.charged.units == own.sum(it => it.fixed?.1 else 0)
    expect balance.outstanding.units == own.sum(it => model.cents_left(it))
    expect balance.overdue.units == own.sum(it => cents_overdue(model, it))

    rows = person.send(Server.payments.list(balance.employer_id)).rows
    received = model.received.filter(it => it.id.employer_id == balance.employer_id)
    expect rows.reversed().map(row => (row.id, row.reversed is not none))
      == received.map(it => (it.id, it.is_reversed))
    expect balance.paid == rows.filter(row => row.reversed is none).sum(row => row.transfer.amount)
    for payment in received { check_credits(model, person, payment) }
  }

  for filed in visible.filter(it => it.stage is :accepted) {
    expect case_file(person, filed.id).shares.map(it => Part {
      id: filed.id,
      shortfall: it.paid.shortfall.units,
      growth: it.paid.growth.units,
      units: it.units.units,
    }) == model.parts_for(filed.id)
  }
}

fn check_credits(model: Model, person: TestClient, payment: Received) {
  credits = person.send(Server.payments.get(payment.id.employer_id, payment.id.number)).credits
  var parts_found = 0
  for credit in credits {
    theirs = payment.parts.filter(part => {
      is_same_member(model.filed_as(part.id).details.member_number, credit.member_number)
    })

    last = model.filed_as((theirs.last() else panic("it has no share")).id).details
    expect (credit.member_number, credit.member_name) == (last.member_number, last.member_name)
    expect (credit.paid.shortfall.units, credit.paid.growth.units, credit.units.units)
      == (theirs.sum(it => it.shortfall), theirs.sum(it => it.growth), theirs.sum(it => it.units))
    parts_found += theirs.size
  }

  expect parts_found == payment.parts.size
}

test "over three months, the server agrees with a plain model" (seed: u16) with scenarios {
  set_time_limit(5m)
  play(() => {
    (_, _) = (clerk_of("Mill", "ann"), clerk_of("Bakery", "bo"))
    var rng = random.new(seed), model = Model {}
    for next_day in ["2027-04-01", "2027-05-02", "2027-06-02"] {
      people = sign_in_everyone()
      for step in 0..90 {
        match rng.below(19) {
          0 | 1 => set_a_price(edit rng, edit model, people.admin)
          2..=5 => hand_some_in(edit rng, edit model, people)
          6..=11 => move_one_on(edit rng, edit model, people)
          12 => reverse_a_payment(edit rng, edit model, people.admin)
          13 => accept_all(edit rng, edit model, people)
          else => record_a_payment(edit rng, edit model, people)
        }

        if step % 44 != 1 { continue }
        check_lists(model, people.admin, model.filed)
        check_statements(model, people.admin, model.filed)
        check_payments(model, people.admin, model.filed)
        for (clerk, employer_id) in people.clerks {
          own = model.filed.filter(it => it.id.employer_id == employer_id)
          check_lists(model, clerk, own)
          check_statements(model, clerk, own)
          check_payments(model, clerk, own)
        }
      }

      skip_to(next_day)
      model.this_month = model.this_month.plus_months(1) else never
    }
  })
}
