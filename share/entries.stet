// What people type in. A form shows the message that follows each `where`.
import time { Date, YearMonth }
import ./money { Amount, PaymentAmount, Price }

pub type Name = Text
  where not it.is_blank() and it.char_count() <= 100, "Enter a name of up to 100 characters."

pub type MemberNumber = Text
  where is_member_number(it), "Enter a member number of up to 20 letters, digits or hyphens."

pub fn is_member_number(text: Str) -> Bool {
  1 <= text.size <= 20 and text.bytes.all(byte => byte is 'a'..='z' | 'A'..='Z' | '0'..='9' | '-')
}

pub type Note = Text where it.char_count() <= 500, "Keep the note to 500 characters."

pub type Reason = Text
  where not it.is_blank() and it.char_count() <= 500, "Give a reason, in up to 500 characters."

// What a clerk hands in. `is_further` says that it's on top of a correction that has already been
// accepted for the same member and month.
pub data Details {
  member_number: MemberNumber,
  member_name: Name,
  month: YearMonth,
  missed: Amount,
  note: Note = "",
  is_further: Bool = false,
}

// This is for telling members apart. A correction shows `member_number`, as it was typed.
pub fn Details.member(self) -> Text { member_key(@member_number) }

// Case doesn't matter. Nor do the leading zeros of a number that's all digits, which a spreadsheet
// drops.
pub fn member_key(number: Str) -> Text {
  if not number.bytes.all(byte => byte.is_digit()) { return number.upper_ascii() }

  var start = 0
  while start < number.size - 1 and number[start] == '0' { start += 1 }
  number[start..]
}

// The rule against charging twice relies on this.
pub proof fn only_case_and_leading_zeros_are_ignored(a: Details, b: Details) {
  claim (a.member() == b.member()) == are_one_member(a.member_number, b.member_number)
}

spec fn are_one_member(a: Str, b: Str) -> Bool {
  if a.bytes.all(byte => byte is '0'..='9') and b.bytes.all(byte => byte is '0'..='9') {
    adds_zeros(a.bytes, b.bytes) or adds_zeros(b.bytes, a.bytes)
  } else {
    a.equals_no_case_ascii(b)
  }
}

spec fn adds_zeros(long: [u8], short: [u8]) -> Bool {
  long.ends_with(short) and every i in 0..long.size - short.size { long[i] == '0' }
}

pub data MonthlyPrice { month: YearMonth, price: Price }

pub type Reference = Text
  where not it.is_blank() and it.char_count() <= 100, "Enter a reference of up to 100 characters."

// A payment as the bank reports it.
pub data Transfer { amount: PaymentAmount, arrived: Date, reference: Reference }

// The most rows that one import may have.
pub const max_batch = 500
