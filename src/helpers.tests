// What the tests of several features share.
import time { YearMonth }
import ../share/entries { Details, MemberNumber }
import ../share/money { Amount }

pub fn month(text: Str) -> YearMonth { YearMonth.parse(text) else panic("that isn't a month") }

pub fn missed(member_number: MemberNumber, when: Str, amount: Amount) -> Details {
  Details {
    member_number,
    member_name: "Member {member_number}",
    month: month(when),
    missed: amount,
  }
}
