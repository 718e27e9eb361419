// How a month's price may change. `was` is none for a month that's getting its first.
part of state

fn keep_price_rules(before: State, after: State, edit tx: saved_state.Tx) {
  is_administrator = tx.role >= Role.administrator.rank()
  kept_pricing = tx.keeps_rule(
    "only an administrator enters prices",
    after.prices.all_changes(before.prices, (_, _, _) => is_administrator),
  )
  proved require kept_pricing

  this_month = months.containing(tx.now)
  kept_no_forecasts = tx.keeps_rule(
    "no month gets a price before it has begun",
    after.prices.all_changes(
      before.prices,
      (month, was, _) => was is not none or month <= this_month,
    ),
  )
  proved require kept_no_forecasts

  stamp = Stamp { user_id: tx.user_id, at: tx.now }
  kept_price_history = tx.keeps_rule(
    "a price is never removed, and each change keeps the old one, with who made it and when",
    after.prices.all_changes(before.prices, (_, was, now) => is_price_recorded(was, now, stamp)),
  )
  proved require kept_price_history
}

fn is_price_recorded(was: PriceRecord?, now: PriceRecord?, stamp: Stamp) -> Bool {
  some(PriceRecord { current, replaced }) = now else return false
  current.entered_by == stamp.user_id
    and current.entered_at == stamp.at
    and if was is some(previous) {
      replaced.last() == previous.current and replaced[..replaced.size - 1] == previous.replaced
    } else {
      replaced.is_empty()
    }
}

// `records` has one month's price as it was after each of a run of changes to the store. If its
// count of changes is the same at both ends, then nothing happened to it in between. So a preview
// that has the saved count hasn't missed a change, even one that was undone.
pub proof fn count_shows_every_change(records: [PriceRecord], stamps: [Stamp]) {
  require records.size > 0 and stamps.size == records.size
  require every i in 1..records.size {
    records[i] == records[i - 1] or is_price_recorded(records[i - 1], records[i], stamps[i])
  }

  spec (first, last) = (records[0], records[records.size - 1])
  claim first.replaced.size <= last.replaced.size
  claim if first.replaced.size == last.replaced.size {
    every record in records { record == first }
  }

  end = records.size - 1
  if end > 0 { count_shows_every_change(records[..end], stamps[..end]) }
}

// ## What a loop over several prices has done so far

pub spec fn has_only_added_prices(before: State, after: State, by_whom: Stamp) -> Bool {
  every month: YearMonth {
    after.prices.row(month) == before.prices.row(month)
      or (before.prices.row(month) is none
        and month <= months.containing(by_whom.at)
        and is_price_recorded(none, after.prices.row(month), by_whom))
  }
}
