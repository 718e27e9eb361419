// A payment as the page is shown it.
import calls
import fields
import time { Date }
import server/backend { Now, User }
import ../share/costing { Cost, Units }
import ../share/entries { Transfer }
import ../share/money { Price }
import ./access { Viewer }
import ./account
import ./balances { Balance }
import ./correction { Id, Stamp }
import ./credits { Credit }
import ./employers
import ./payment { Payment, PaymentId }
import ./sharing { Share }
import ./state { State }

// Who did something, and when.
pub data Act { person: Text, at: Moment }

pub data Reversed { act: Act, reason: Text }

pub data PaymentRow {
  key id: PaymentId,
  transfer: Transfer,
  price: Price,
  total: Cost,
  units: Units,
  recorded: Act,
  reversed: Reversed?,
}

pub PaymentRow is fields.Fields

// The rows have the highest number first.
pub data PaymentList { balance: Balance, rows: List<PaymentRow>, today: Date }

export query list(user: User, db: State, now: Now, employer_id: Text) -> PaymentList {
  viewer = access.viewer(db, user)
  if not (viewer.may_see(employer_id) and db.employers.has(employer_id)) {
    fail calls.not_found("There's no such employer.")
  }

  rows = viewer.payment_ids(db, employer_id).map(id => row(db, id, viewer.listed_payment(db, id)))
  PaymentList {
    balance: balances.of(db, viewer, employer_id, now),
    rows: rows.reversed(),
    today: time.date(now),
  }
}

pub data Receipt { row: PaymentRow, employer: Text, credits: List<Credit> }

export query get(user: User, db: State, employer_id: Text, number: Int) -> Receipt {
  (viewer, id) = (access.viewer(db, user), PaymentId { employer_id, number })
  saved = viewer.payment(db, id)
  Receipt {
    row: row(db, id, saved),
    employer: employers.name_of(db, employer_id),
    credits: credits.by_member(saved.shares.map(it => credit_for(db, viewer, employer_id, it))),
  }
}

fn row(db: State, id: PaymentId, saved: Payment) -> PaymentRow {
  PaymentRow {
    id,
    transfer: saved.transfer,
    price: saved.price.price,
    total: costing.total(saved.shares.map(share => share.paid)),
    units: saved.shares.sum(share => share.units),
    recorded: act(db, saved.recorded),
    reversed: saved.reversal.map(it => Reversed { act: act(db, it.stamp), reason: it.reason }),
  }
}

fn act(db: State, stamp: Stamp) -> Act {
  Act { person: account.name_of(db, stamp.user_id), at: stamp.at }
}

fn credit_for(db: State, viewer: Viewer, employer_id: Str, share: Share) -> Credit {
  details = viewer.find(db, Id { employer_id, number: share.correction })?.details
    else panic("a share is for one of its employer's corrections")
  Credit {
    member_number: details.member_number,
    member_name: details.member_name,
    paid: share.paid,
    units: share.units,
  }
}
