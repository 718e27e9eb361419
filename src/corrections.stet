// A correction as the page is shown it.
import calls
import fields
import time { Date, YearMonth }
import server/backend { Now, User }
import ../share/costing { Cost, Units }
import ../share/entries { Details }
import ../share/money { Price }
import ../share/months
import ../share/stages { Stage }
import ./access { Viewer }
import ./account
import ./correction { Correction, Id, Quote, Status, Step }
import ./employers
import ./payment { Payment, PaymentId }
import ./quotes
import ./state { State }

// A correction as it was at one time. The page sends this back with each change to it.
pub data Version { id: Id, revision: Int }

// Refuses a change to a correction that's closed, or that has moved on from this version.
pub fn Version.check_current(self, saved: Correction) {
  check_open(@id, saved)
  if @revision != saved.history.size {
    fail out_of_date("Correction {@id.number} has changed since you saw it. Look at it again.")
  }
}

// The correction was still at the version that was seen, and it's the only one that has changed.
pub spec fn has_moved(before: State, after: State, seen: Version, to: Status) -> Bool {
  state.saved_at(before, seen.id)?.history.size == seen.revision
    and state.saved_at(after, seen.id)?.status == to
    and after.corrections.differs_only_at(before.corrections, seen.id)
}

pub fn check_open(id: Id, saved: Correction) {
  if not saved.is_open() {
    fail calls.invalid("Correction {id.number} has already been {saved.status.stage().name}.")
  }
}

pub fn out_of_date(message: Str) -> calls.CallError {
  calls.invalid(message).with_code("changed_elsewhere")
}

// `quote` is none if the correction was withdrawn, or if its month has no price yet.
pub data Row {
  key id: Id,
  version: Version,
  employer: Text,
  details: Details,
  stage: Stage,
  quote: Quote?,
}

pub Row is fields.Fields

pub fn row(db: State, id: Id, saved: Correction) -> Row {
  Row {
    id,
    version: Version { id, revision: saved.history.size },
    employer: employers.name_of(db, id.employer_id),
    details: saved.details,
    stage: saved.status.stage(),
    quote: quotes.to_show(db, saved),
  }
}

pub fn listed_row(db: State, viewer: Viewer, id: Id) -> Row {
  row(db, id, viewer.find(db, id) else panic("the viewer has just listed it"))
}

pub data HistoryLine { step: Step, person: Text, at: Moment }

// What a standing payment gave a correction.
pub data ShareLine { key payment: PaymentId, arrived: Date, price: Price, paid: Cost, units: Units }

// `others` has the same member's other corrections from that employer.
pub data CaseFile {
  row: Row,
  history: List<HistoryLine>,
  shares: List<ShareLine>,
  others: List<Row>,
  this_month: YearMonth,
}

export query get(user: User, db: State, now: Now, employer_id: Text, number: Int) -> CaseFile {
  (viewer, id) = (access.viewer(db, user), Id { employer_id, number })
  saved = viewer.correction(db, id)
  same_member = viewer.corrections_of_member(db, employer_id, saved.details.member())
  shares = if saved.status is :accepted(_) { shares_of(db, viewer, id) } else { [] }
  case_file(db, id, saved, shares, same_member, now)
}

fn shares_of(db: State, viewer: Viewer, id: Id) -> List<ShareLine> {
  viewer.payment_ids(db, id.employer_id)
    .map(it => share_line(it, viewer.listed_payment(db, it), id.number))
    .filter_map(line => line)
}

fn share_line(payment: PaymentId, saved: Payment, correction: Int) -> ShareLine? {
  if not saved.stands() { return none }
  share = try saved.shares.first_where(it => it.correction == correction)
  ShareLine {
    payment,
    arrived: saved.transfer.arrived,
    price: saved.price.price,
    paid: share.paid,
    units: share.units,
  }
}

fn case_file(
  db: State,
  id: Id,
  saved: Correction,
  shares: List<ShareLine>,
  same_member: [(Id, Correction)],
  now: Moment,
) -> CaseFile {
  history = saved.history.map(event => HistoryLine {
    step: event.step,
    person: account.name_of(db, event.stamp.user_id),
    at: event.stamp.at,
  })

  others = same_member
    .map(((other_id, other)) => row(db, other_id, other))
    .filter(other => other.id != id)
    .sorted_by(other => other.details.month)

  CaseFile { row: row(db, id, saved), history, shares, others, this_month: months.containing(now) }
}
