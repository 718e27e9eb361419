// The plan's months, which begin and end in UTC.
import time { YearMonth }
import zone

pub fn containing(moment: Moment) -> YearMonth { time.date(moment).year_month() }

// Gives text such as "March 2026".
pub fn name(month: YearMonth) -> Text { zone.format("%B %Y", month.first_day().start_of_day()) }

// Gives text such as "Mar 2026".
pub fn short_name(month: YearMonth) -> Text {
  zone.format("%b %Y", month.first_day().start_of_day())
}
