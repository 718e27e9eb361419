// What the tests of several features share.
import test_tabs { BrowserTab }
import time { YearMonth }
import server/scenarios { TestClient }
import ../share/entries { Details, MemberNumber }
import ../share/money { Amount, Price }
import ./account { signed_in }
import ./correction { Id }
import ./filing
import ./people { clerk_of }
import ./prices

pub fn month(text: Str) -> YearMonth { YearMonth.parse(text) else panic("that isn't a month") }

pub fn missed(member_number: MemberNumber, when: Str, amount: Amount) -> Details {
  Details {
    member_number,
    member_name: "Member {member_number}",
    month: month(when),
    missed: amount,
  }
}

// Returns the administrator, and Ann, who is the mill's clerk. Today's price is $12.
pub fn set_up_plan() -> (TestClient, TestClient) {
  admin = signed_in("admin")
  history: List<(Text, Price)> = [("2026-12", 9), ("2027-01", 10), ("2027-02", 15), ("2027-03", 12)]
  for (when, price) in history { admin.send(Server.prices.add(month(when), price)) }
  (admin, clerk_of("Mill", "ann"))
}

pub fn hand_in(clerk: TestClient, member: MemberNumber, when: Str, amount: Amount) -> Id {
  clerk.send(Server.filing.hand_in(missed(member, when, amount)))
}

pub fn open_correction(person: TestClient, id: Id) -> BrowserTab {
  person.open_tab("/corrections/{id.employer_id}/{id.number}")
}
