// A list of months to choose from, since some browsers have no picker for a month.
import time { YearMonth }
import ../../share/months

const months_offered = 30 * 12

// `chosen` is offered too, however old it is.
pub view MonthOptions(newest: YearMonth, chosen: YearMonth?) {
  <option value="">"Choose a month"</option>
  for age in 0..months_offered {
    month = newest.plus_months(-age) else continue
    <option value="{month}">{months.name(month)}</option>
  }
  if chosen is some(month) and month.months_until(newest) >= months_offered {
    <option value="{month}">{months.name(month)}</option>
  }
}
