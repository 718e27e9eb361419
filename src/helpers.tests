// What the tests of several features share.
import calls { Edit, ExportCall, Seen }
import test_tabs { BrowserTab, css }
import time { YearMonth }
import extra/data_table { Query }
import server/scenarios { TestClient, kill, move_clock, start, wait }
import ../share/entries { Details, MemberNumber, Reference, Transfer }
import ../share/money { Amount, PaymentAmount, Price }
import ./account { signed_in }
import ./correction { Id }
import ./corrections { CaseFile }
import ./employers
import ./filing
import ./payment { PaymentId }
import ./payments
import ./people { clerk_of, move_clerk }
import ./prices
import ./recording
import ./review { Preview }

pub fn month(text: Str) -> YearMonth { YearMonth.parse(text) else panic("that isn't a month") }

pub fn missed(member_number: MemberNumber, when: Str, amount: Amount) -> Details {
  Details {
    member_number,
    member_name: "Member {member_number}",
    month: month(when),
    missed: amount,
  }
}

// Gives a correction each to that many members, whose numbers run from M0, or from M and `first`.
pub fn for_members(
  count: Int,
  first: Int = 0,
  when: Str = "2026-03",
  amount: Amount = 100,
) -> List<Details> {
  List.filled_by(count, i => missed(MemberNumber.of("M{first + i}") else never, when, amount))
}

// Returns the administrator, and Ann, who is the mill's clerk. Today's price is $12.
pub fn set_up_plan() -> (TestClient, TestClient) {
  admin = signed_in("admin")
  history: List<(Text, Price)> = [("2026-12", 9), ("2027-01", 10), ("2027-02", 15), ("2027-03", 12)]
  for (when, price) in history { admin.send(Server.prices.add(month(when), price)) }
  (admin, clerk_of("Mill", "ann"))
}

// The same on January 8, 2027. The price is $12, and was $10 in March 2026.
pub fn set_up_january() -> (TestClient, TestClient) {
  move_clock_to("2027-01-08")
  admin = signed_in("admin")
  admin.send(Server.prices.add(month("2026-03"), 10))
  admin.send(Server.prices.add(month("2027-01"), 12))
  (admin, clerk_of("Mill", "ann"))
}

// The same, with $8 for April 2026. The mill has handed in three corrections, which come to
// $100 + $20, $50 + $10 and $40 + $20. The first and the last are for one member.
pub fn hand_in_three() -> (TestClient, TestClient, List<Id>) {
  (admin, ann) = set_up_january()
  admin.send(Server.prices.add(month("2026-04"), 8))
  ids = [
    Details { ..missed("007", "2026-03", 100), member_name: "Ida Lund" },
    Details { ..missed("M2", "2026-03", 50), member_name: "Max Ek" },
    Details { ..missed("7", "2026-04", 40), member_name: "Ida Berg" },
  ].map(details => ann.send(handing_in(ann, details)))

  (admin, ann, ids)
}

// The same once they've been accepted together, for $240. It also returns the mill's id.
pub fn set_up_bill() -> (TestClient, TestClient, Text) {
  (admin, ann, ids) = hand_in_three()
  admin.send(accepting(admin, ids.reversed()))
  (admin, ann, ids[0].employer_id)
}

// Goes on from there to March 1, when the price is $15 and the mill is charged $80 + $70 more.
pub fn add_march_bill() -> (TestClient, TestClient) {
  move_clock_to("2027-03-01")
  (admin, ann) = (signed_in("admin"), signed_in("ann"))
  admin.send(Server.prices.add(month("2027-03"), 15))
  admin.send(accepting(admin, [hand_in(ann, "M2", "2026-04", 80)]))
  (admin, ann)
}

pub fn transfer(
  amount: PaymentAmount,
  reference: Reference,
  arrived: Str = "2027-01-08",
) -> Transfer {
  Transfer { amount, arrived: time.Date.parse(arrived) else panic("that isn't a day"), reference }
}

// Previews and saves a payment that arrived today.
pub fn pay(
  admin: TestClient,
  employer_id: Str,
  amount: PaymentAmount,
  reference: Reference,
) -> PaymentId {
  admin.send(paying(admin, employer_id, Transfer {
    amount,
    arrived: time.date(Clock.now()),
    reference,
  }))
}

// Gives a line for each of a payment's credits.
pub fn credited(person: TestClient, id: PaymentId) -> List<Text> {
  person.send(Server.payments.get(id.employer_id, id.number)).credits.map(it => {
    "{it.member_number}, {it.member_name}, {it.paid.shortfall} + {it.paid.growth} = {it.paid.owed()}, {it.units}"
  })
}

pub fn employer_of(clerk: TestClient) -> Text {
  clerk.send(Server.account.me()).employer_id else panic("they have no employer")
}

pub fn hand_in(clerk: TestClient, member: MemberNumber, when: Str, amount: Amount) -> Id {
  clerk.send(handing_in(clerk, missed(member, when, amount)))
}

// Ann goes to work for the bakery, which is added unless the plan has it. This returns its id.
pub fn move_to_bakery(admin: TestClient) -> Text {
  bakery = admin.send(Server.employers.list()).first_where(it => it.name == "Bakery")?.id
    else admin.send(Server.employers.add("Bakery"))
  move_clerk(admin, "ann", :clerk(bakery))
  bakery
}

// The fields that a correction's form requires.
pub const form_labels: List<Text> = [
  "Member number", "Member's name", "Month missed", "Amount left unpaid",
]

// `entries` are in the order of those labels.
pub fn fill_in(tab: BrowserTab, entries: [Str]) {
  for i, label in form_labels { tab.type(label, entries[i]) }
}

pub fn open_correction(person: TestClient, id: Id) -> BrowserTab {
  person.open_tab("/corrections/{id.employer_id}/{id.number}")
}

// A long table has an empty row at each end, for those that are out of view.
pub fn table_rows(tab: BrowserTab) -> List<Text> {
  rows = List.filled_by(
    tab.count(css("tbody tr")) + 2,
    i => tab.texts(css("tbody tr:nth-child({i + 1}) td")).join("|"),
  )
  rows.filter(row => not row.is_empty())
}

pub fn change_price(admin: TestClient, when: Str, from: Price, to: Price) {
  _ = admin.send(Server.prices.change(month(when), Edit.of(from, to)))
}

pub fn case_file(person: TestClient, id: Id) -> CaseFile {
  person.send(Server.corrections.get(id.employer_id, id.number))
}

pub fn preview(person: TestClient, id: Id) -> Preview {
  shown = case_file(person, id)
  Preview { version: shown.row.version, quote: shown.row.quote }
}

// These calls are made from what the person sees now, and can be sent later.
pub fn handing_in(clerk: TestClient, details: Details) -> ExportCall<Id> {
  Server.filing.hand_in(employer_of(clerk), details)
}

pub fn importing(clerk: TestClient, batch: [Details]) -> ExportCall<()> {
  Server.filing.hand_in_batch(employer_of(clerk), batch)
}

pub fn withdrawing(clerk: TestClient, id: Id) -> ExportCall<()> {
  Server.filing.withdraw(Seen.of(preview(clerk, id).version))
}

pub fn accepting(person: TestClient, ids: [Id]) -> ExportCall<()> {
  Server.review.accept(Seen.of(ids.map(id => preview(person, id))))
}

pub fn accepting_all(admin: TestClient, query: Query = Query {}) -> ExportCall<()> {
  Server.review.accept(Seen.of(admin.send(Server.review.preview_all(query)).previews))
}

pub fn returning(person: TestClient, id: Id) -> ExportCall<()> {
  Server.review.send_back(Seen.of(preview(person, id).version), "Check the amount.")
}

pub fn paying(admin: TestClient, employer_id: Str, sent: Transfer) -> ExportCall<PaymentId> {
  Server.recording.record(Seen.of(admin.send(Server.recording.preview(employer_id, sent))))
}

pub fn reversing(id: PaymentId) -> ExportCall<()> {
  Server.recording.reverse(id.employer_id, id.number, "It bounced.")
}

fn time_until(day: Str, at: Str) -> Duration {
  (time.parse("{day}T{at}:00Z") else panic("that isn't a day and a time")) - Clock.now()
}

// The time is in UTC. After a move of some weeks, everyone has to sign in again.
pub fn move_clock_to(day: Str, at: Str = "09:00") { move_clock(time_until(day, at)) }

// The server is stopped meanwhile, so that its timers needn't run for a month.
pub fn skip_to(day: Str) {
  kill()
  wait(time_until(day, "09:00"))
  start([])
}
