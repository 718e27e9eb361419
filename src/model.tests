// Takes random steps on the server and on a plain model of NOTES.md, and compares what each person
// is shown. The model uses none of the server's code.
import calls { Edit, ExportCall, Seen }
import random { Rng }
import time { YearMonth }
import extra/data_table { Query }
import server/scenarios { TestClient, kill, start, wait }
import ../share/entries { Details, MemberNumber }
import ../share/money { Amount, Price, Usd, UsdPerUnit }
import ../share/stages { Stage }
import ./account { signed_in }
import ./correction { Id }
import ./filing
import ./helpers { accepting, change_price, missed, month, preview, returning }
import ./ledger
import ./main { play }
import ./people { clerk_of }
import ./prices
import ./employers
import ./statements

// `fixed` is the month of its acceptance, and the cents that were owed then.
data Filed { id: Id, details: Details, stage: Stage = :waiting, fixed: (YearMonth, Int)? = none }

data Model {
  this_month: YearMonth = month("2027-03"),
  prices: Map<YearMonth, Price> = Map(),
  filed: List<Filed> = [],
  handed_in: List<(Text, YearMonth)> = [],  // the employer and the month, for each one
}

fn Filed.is_open(self) -> Bool { @stage is :waiting | :returned }

fn Model.cents_owed(self, filed: Filed) -> Int? {
  if filed.fixed is some((_, cents)) { return cents }
  if filed.stage is :withdrawn { return none }
  then = (try @prices.get(filed.details.month)).units
  now = (try @prices.get(try @prices.keys().max())).units
  max(filed.details.missed.units, (filed.details.missed.units * now + then - 1) / then)
}

fn is_same_member(a: Str, b: Str) -> Bool {
  a.equals_no_case_ascii(b) or (a.parse_digits(10) is some(value) and b.parse_digits(10) == value)
}

fn Model.allows(self, id: Id, details: Details) -> Bool {
  rivals = @filed.filter(other => {
    other.id.employer_id == id.employer_id
      and other.id != id
      and other.details.month == details.month
      and is_same_member(other.details.member_number, details.member_number)
  })

  details.month < @this_month
    and not rivals.any(other => other.is_open())
    and details.is_further == rivals.any(other => other.stage is :accepted)
}

// This and `accept` return whether they did it.
fn Model.hand_in(edit self, employer_id: Text, batch: [Details]) -> Bool {
  var after = copy self
  for details in batch {
    id = Id { employer_id, number: after.filed.count(it => it.id.employer_id == employer_id) + 1 }
    if not after.allows(id, details) { return false }
    after.filed.push(Filed { id, details })
    after.handed_in.push((employer_id, @this_month))
    if after.handed_in.count(it => it == (employer_id, @this_month)) > 50_000 { return false }
  }

  self = after
  true
}

fn Model.accept(edit self, places: [Int]) -> Bool {
  var after = copy self
  for i in places {
    if after.filed[i].stage is not :waiting or not @prices.has(@this_month) { return false }
    after.filed[i].fixed = (@this_month, @cents_owed(@filed[i]) else return false)
    after.filed[i].stage = :accepted
  }

  self = after
  true
}

// ## The steps

data People { admin: TestClient, clerks: List<(TestClient, Text)> }

fn sign_in_everyone() -> People {
  clerks = ["ann", "bo"].map(name => {
    clerk = signed_in(name)
    (copy clerk, copy clerk.send(Server.employers.list())[0].id)
  })

  People { admin: signed_in("admin"), clerks }
}

// A refusal has to be one that was meant, and not a panic or a broken rule.
fn is_taken<T: Owned>(person: TestClient, call: ExportCall<T>) -> Bool {
  status = person.post_call(call).status()
  expect status is 200 | 400
  status == 200
}

// There are few members and months, so that corrections often clash.
fn any_month(edit rng: Rng, model: Model) -> YearMonth {
  model.this_month.plus_months(-rng.below(4)) else never
}

fn any_details(edit rng: Rng, model: Model) -> Details {
  numbers: List<MemberNumber> = ["M1", "m1", "M01", "M2", "7", "007"]
  amount = Amount.of(Usd.units(1 + rng.below(50_000))) else never
  plain = missed(numbers[rng.below(numbers.size)], "{any_month(edit rng, model)}", amount)
  if model.filed.is_empty() or rng.below(4) > 0 {
    return Details { ..plain, is_further: rng.below(6) == 0 }
  }

  // This is a further amount for one that either employer has, at any stage.
  Details { ..model.filed[rng.below(model.filed.size)].details, missed: amount, is_further: true }
}

fn set_a_price(edit rng: Rng, edit model: Model, admin: TestClient) {
  when = if rng.below(2) == 0 { model.this_month } else { any_month(edit rng, model) }
  price = Price.of(UsdPerUnit.units(80_000 + rng.below(50_000))) else never
  if model.prices.get(when) is some(was) {
    change_price(admin, "{when}", was, price)
  } else {
    admin.send(Server.prices.add(when, price))
  }

  model.prices[when] = price
}

fn hand_some_in(edit rng: Rng, edit model: Model, people: People) {
  (clerk, employer_id) = people.clerks[rng.below(2)]
  batch = List.filled_by(1 + rng.below(2), _ => any_details(edit rng, model))
  was_taken = if batch is [only] {
    is_taken(clerk, Server.filing.hand_in(employer_id, only))
  } else {
    is_taken(clerk, Server.filing.hand_in_batch(employer_id, batch))
  }

  expect was_taken == model.hand_in(employer_id, batch)
}

fn move_one_on(edit rng: Rng, edit model: Model, people: People) {
  if model.filed.is_empty() { return }
  recent = min(model.filed.size, 6)
  (i, other) = (model.filed.size - 1 - rng.below(recent), model.filed.size - 1 - rng.below(recent))
  (was, admin) = (copy model.filed[i], people.admin)
  (clerk, _) = people.clerks.first_where(it => it.1 == was.id.employer_id) else never
  match rng.below(6) {
    0 => {
      expect is_taken(admin, returning(admin, was.id)) == (was.stage is :waiting)
      if was.stage is :waiting { model.filed[i].stage = :returned }
    }
    1 => {
      withdrawing = Server.filing.withdraw(Seen.of(preview(clerk, was.id).version))
      expect is_taken(clerk, withdrawing) == was.is_open()
      if was.is_open() { model.filed[i].stage = :withdrawn }
    }
    2 => {
      details = if rng.below(3) == 0 { was.details } else { any_details(edit rng, model) }
      is_allowed = was.is_open() and model.allows(was.id, details)
      change = Edit.of(was.details, details)
      expect is_taken(clerk, Server.filing.amend(was.id.employer_id, was.id.number, change))
        == is_allowed
      if is_allowed { model.filed[i] = Filed { id: was.id, details } }
    }
    3 => expect is_taken(admin, accepting(admin, [was.id, model.filed[other].id]))
      == model.accept([i, other])
    else => expect is_taken(admin, accepting(admin, [was.id])) == model.accept([i])
  }
}

// ## What's shown

fn check_lists(model: Model, person: TestClient, visible: [Filed]) {
  months_needed =
    visible.filter(it => it.stage is :waiting).flat_map(it => [it.details.month, model.this_month])
  for stage in Stage.all {
    shown = person.send(Server.ledger.list(stage, Query { page_size: 1_000 }))
    here = visible.filter(it => it.stage == stage)
    expect shown.page.rows
        .sorted_by(row => row.id)
        .map(row => (row.id, row.details, row.quote?.cost.owed().units))
      == here.sorted_by(it => it.id).map(it => (it.id, it.details, model.cents_owed(it)))
    expect shown.counts.all(
      counted => counted.count == visible.count(it => it.stage == counted.stage)
    )
    expect shown.total.shortfall == here.sum(it => it.details.missed)
    expect shown.total.owed().units
      == here.sum(it => model.cents_owed(it) else it.details.missed.units)
    expect shown.uncosted == here.count(it => model.cents_owed(it) is none)
    expect shown.prices_needed
      == Set.of(months_needed).into_list().filter(it => not model.prices.has(it)).sorted()
  }
}

fn check_statements(model: Model, person: TestClient, visible: [Filed]) {
  summaries = person.send(Server.statements.list())
  expect summaries.sum(it => it.count) == visible.count(it => it.stage is :accepted)
  for summary in summaries {
    billed = visible.filter(
      it => it.id.employer_id == summary.employer_id and it.fixed?.0 == summary.month
    )
    expect summary.total.owed().units == billed.sum(it => model.cents_owed(it) else 0)
    expect summary.is_final == (summary.month < model.this_month)
    statement = person.send(Server.statements.get(summary.employer_id, summary.month))
    expect statement.rows.map(row => row.id) == billed.map(it => it.id)
  }
}

test "over three months, the server agrees with a plain model" (seed: u16) with scenarios {
  set_time_limit(5m)
  play(() => {
    (_, _) = (clerk_of("Mill", "ann"), clerk_of("Bakery", "bo"))
    var rng = random.new(seed), model = Model {}
    for _ in 0..3 {
      people = sign_in_everyone()
      for step in 0..60 {
        match rng.below(6) {
          0 => set_a_price(edit rng, edit model, people.admin)
          1 | 2 => hand_some_in(edit rng, edit model, people)
          else => move_one_on(edit rng, edit model, people)
        }

        if step % 29 != 1 { continue }
        check_lists(model, people.admin, model.filed)
        check_statements(model, people.admin, model.filed)
        for (clerk, employer_id) in people.clerks {
          own = model.filed.filter(it => it.id.employer_id == employer_id)
          check_lists(model, clerk, own)
          check_statements(model, clerk, own)
        }
      }

      kill()
      wait(24h * 31)
      start([])
      model.this_month = model.this_month.plus_months(1) else never
    }
  })
}
