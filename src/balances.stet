// What each employer has been charged and has paid, over all of its statements.
import fields
import extra/text_order
import server/backend { Now, User }
import ../share/money { Usd }
import ./access { Viewer }
import ./employers
import ./state { State }
import ./statements

pub data Balance {
  key employer_id: Text,
  employer: Text,
  charged: Usd,
  paid: Usd,
  outstanding: Usd,
  overdue: Usd,
}

pub Balance is fields.Fields

// The largest overdue is first. A clerk gets only their own employer's.
export query list(user: User, db: State, now: Now) -> List<Balance> {
  viewer = access.viewer(db, user)
  in_order(viewer.employer_ids(db).map(id => of(db, viewer, id, now)))
}

pub fn of(db: State, viewer: Viewer, employer_id: Str, now: Moment) -> Balance {
  summaries = statements.summaries_of(db, viewer, employer_id, now)
  Balance {
    employer_id,
    employer: employers.name_of(db, employer_id),
    charged: summaries.sum(it => it.total.owed()),
    paid: summaries.sum(it => it.paid),
    outstanding: summaries.sum(it => it.outstanding),
    overdue: summaries.sum(it => it.overdue),
  }
}

fn in_order(take balances: List<Balance>) -> List<Balance> {
  text_order.sort_by(edit balances, it => it.employer)
  balances.sort_by(it => -it.overdue)
  balances
}
