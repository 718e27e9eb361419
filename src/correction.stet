// A correction as it's saved, and the steps that it can take.
import json { Json }
import time { YearMonth }
import ../share/costing { Cost }
import ../share/entries { Details, Reason }
import ../share/money { Price }
import ../share/months
import ../share/stages { Stage }

// Each employer's numbers start from 1, so they give away nothing about another's.
pub data Id { employer_id: Text, number: Int }

pub Id is Ordered, Json

// `revision` counts the changes to that month's price, so that one which is undone still shows.
pub data QuotedPrice { month: YearMonth, price: Price, revision: Int }

pub data Quote { then: QuotedPrice, now: QuotedPrice, cost: Cost }

pub Quote is Json

// Those that were accepted together share a `batch`, and later ones sort after it even if the clock
// has stood still or gone back. It's blank if it was saved before the app recorded payments.
pub data Settlement { quote: Quote, accepted_at: Moment, batch: Text = "" }

// All that's kept of an accepted correction while sums are added up or paid, since whole ones
// wouldn't fit in a request's memory.
pub data Charge { id: Id, settlement: Settlement }

// The month of the statement that it's on.
pub fn Charge.month(self) -> YearMonth { months.containing(@settlement.accepted_at) }

pub type Status = waiting | returned(Reason) | accepted(Settlement) | withdrawn

pub table Status.stage(self) -> Stage {
  :waiting     => :waiting
  :returned(_) => :returned
  :accepted(_) => :accepted
  :withdrawn   => :withdrawn
}

pub type Step = handed_in(Details) | amended(Details) | returned(Reason) | accepted | withdrawn

pub Step is Json

pub data Stamp { user_id: Text, at: Moment }
pub data Event { step: Step, stamp: Stamp }

// The rules and the claims write these two limits as numbers, on purpose. They check the code that
// uses the constants, so a slip here fails a proof. To change a limit, change it there too.

// A correction whose history has this many lines can still be closed, but not amended.
pub const max_history = 50

// The most corrections that an employer may hand in during one calendar month.
pub const max_per_month = 50_000

// The history is in order, oldest first.
pub data Correction { details: Details, status: Status, history: List<Event> }

pub fn Correction.new(details: Details, stamp: Stamp) -> Correction {
  claim result.details == details and result.status is :waiting

  Correction { details, status: :waiting, history: [Event { step: :handed_in(details), stamp }] }
}

pub fn Correction.is_open(self) -> Bool { @status is :waiting | :returned(_) }

pub fn Correction.settlement(self) -> Settlement? {
  if @status is :accepted(settlement) { settlement } else { none }
}

// A correction only goes back to waiting by being amended.
pub fn Correction.move_to(edit self, status: Status, stamp: Stamp) {
  step: Step = match status {
    :waiting => :amended(@details)
    :returned(reason) => :returned(reason)
    :accepted(_) => :accepted
    :withdrawn => :withdrawn
  }

  @status = status
  @history.push(Event { step, stamp })
}
