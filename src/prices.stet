// The monthly price of the fund's units. Everyone who is signed in may read it.
import calls { Edit }
import fields
import time { YearMonth }
import server/backend { Now, Staff, Tx, User }
import ../share/entries { MonthlyPrice, max_batch }
import ../share/money { Price }
import ../share/months
import ./state { PriceRecord, PriceEntry, State, stamp }

// `replaced` has the month's earlier prices, oldest first.
pub data PriceRow { key month: YearMonth, price: Price, entered_at: Moment, replaced: List<Price> }

pub PriceRow is fields.Fields

// The rows are in the order of their months.
pub data PriceList { this_month: YearMonth, rows: List<PriceRow> }

export query list(_: User, db: State, now: Now) -> PriceList {
  rows = db.prices.all().to_list().map(((month, saved)) => PriceRow {
    month,
    price: saved.current.price,
    entered_at: saved.current.entered_at,
    replaced: saved.replaced.map(entry => entry.price),
  })

  PriceList { this_month: months.containing(now), rows }
}

export mutation add(_: Staff, edit db: State, edit tx: Tx, month: YearMonth, price: Price) {
  claim succeeds == (month <= months.containing(tx.now) and (old db).prices.row(month) is none)
  claim if succeeds { has_set(old db, db, month, price) }

  add_price(edit db, tx, month, price)
}

// Adds all of them, or else none. One that's already saved just as it's given is skipped, so the
// fund's whole history can be imported again when it has grown.
export mutation add_batch(_: Staff, edit db: State, edit tx: Tx, batch: List<MonthlyPrice>) {
  claim state.has_only_added_prices(old db, db, stamp(tx))
  claim if succeeds {
    every row in batch { db.prices.row(row.month)?.current.price == row.price }
  }

  if batch.size > max_batch {
    fail calls.invalid("Import up to {max_batch} rows at a time.")
  }

  for done, row in batch {
    invariant every earlier in batch[..done] {
      db.prices.row(earlier.month)?.current.price == earlier.price
    }

    invariant state.has_only_added_prices(old db, db, stamp(tx))

    if db.prices.get(row.month)?.current.price != row.price {
      add_price(edit db, tx, row.month, row.price)
    }
  }
}

fn add_price(edit db: State, tx: Tx, month: YearMonth, price: Price) {
  if month > months.containing(tx.now) {
    fail calls.invalid("{months.name(month)} hasn't begun yet.", field: "month")
  }

  if db.prices.has(month) {
    fail calls.invalid("{months.name(month)} already has a price.", field: "month")
  }

  db.prices.insert(month, PriceRecord { current: new_entry(tx, price) })
}

export mutation change(
  _: Staff,
  edit db: State,
  edit tx: Tx,
  month: YearMonth,
  price: Edit<Price>,
) -> Price {
  claim if succeeds {
    (old db).prices.row(month) is some(was)
      and result == price.over(was.current.price)
      and has_set(old db, db, month, result)
  }

  var saved = db.prices.get(month) else fail calls.not_found("That month has no price yet.")
  new_price = price.over(saved.current.price)
  if new_price != saved.current.price {
    saved.replaced.push(saved.current)
    saved.current = new_entry(tx, new_price)
    db.prices.put(month, saved)
  }

  new_price
}

fn new_entry(tx: Tx, price: Price) -> PriceEntry {
  PriceEntry { price, entered_by: tx.user_id, entered_at: tx.now }
}

spec fn has_set(before: State, after: State, month: YearMonth, price: Price) -> Bool {
  after.prices.row(month)?.current.price == price
    and after.prices.differs_only_at(before.prices, month)
}
