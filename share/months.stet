// The plan's months, which begin and end in UTC.
import time { YearMonth }
import zone

pub fn containing(moment: Moment) -> YearMonth { time.date(moment).year_month() }

pub proof fn contains_its_moments(month: YearMonth, moment: Moment) {
  require month.first_day().start_of_day() <= moment < month.last_day().start_of_day() + 24h
  claim containing(moment) == month

  time.date_round_trip_from_day(time.epoch_ms(moment).floor_div(86_400_000))
  time.epoch_day_is_monotonic(time.date(moment), month.first_day())
  time.epoch_day_is_monotonic(month.last_day(), time.date(moment))
}

// So a month that has ended stays ended, as long as the clock isn't set back.
pub proof fn never_go_back(earlier: Moment, later: Moment) {
  require earlier <= later
  claim containing(earlier) <= containing(later)

  time.date_round_trip_from_day(time.epoch_ms(earlier).floor_div(86_400_000))
  time.date_round_trip_from_day(time.epoch_ms(later).floor_div(86_400_000))
  time.epoch_day_is_monotonic(time.date(later), time.date(earlier))
}

// The last day on which a month's statement may be paid.
pub fn due_date(month: YearMonth) -> time.Date {
  (month.plus_months(1) else panic("the calendar has ended")).last_day()
}

pub fn is_past_due(month: YearMonth, now: Moment) -> Bool {
  month.months_until(containing(now)) > 1
}

// Gives text such as "March 2026".
pub fn name(month: YearMonth) -> Text { zone.format("%B %Y", month.first_day().start_of_day()) }

// Gives text such as "Mar 2026".
pub fn short_name(month: YearMonth) -> Text {
  zone.format("%b %Y", month.first_day().start_of_day())
}

// Reads what `name` or `short_name` gives, in any case.
pub fn from_name(text: Str) -> YearMonth? {
  january = try YearMonth.parse("{try text.cut(' ').1}-01")
  january.through(try january.plus_months(11)).first_where(month => {
    text.equals_no_case_ascii(name(month)) or text.equals_no_case_ascii(short_name(month))
  })
}
