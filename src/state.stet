// What the server saves, and the rules that it follows. Rows are held in memory, and each change is
// synced to a log on disk before the reply is sent.
part correction_rules
part invariants
part payment_claims
part payment_lemmas
part payment_rules
part price_rules

import time { YearMonth }
import server/members
import server/private_rows { Private }
import server/saved_state
import server/store
import ../share/costing
import ../share/entries { Details, Name }
import ../share/money { Price }
import ../share/months
import ./correction { Correction, Id, QuotedPrice, Settlement, Stamp }
import ./payment { Payment, PaymentId }
import ./roles { Role }
import ./sharing { Paid, Part, Share }

pub data Employer { name: Name }

pub data PriceEntry { price: Price, entered_by: Text, entered_at: Moment }

// `replaced` has the month's earlier prices, oldest first.
pub data PriceRecord { current: PriceEntry, replaced: List<PriceEntry> = [] }

pub data CorrectionIndexes {
  employer: store.Index<Text>,
  member: store.Index<(Text, Text)>,            // by employer and member
  month: store.Index<(Text, Text, YearMonth)>,  // by employer, member and month, unless withdrawn
  open: store.Index<(Text, Text, YearMonth)>,   // the same, for those that are open
  handed_in: store.Index<(Text, YearMonth)>,    // by employer, and when it was first handed in
}

pub CorrectionIndexes is store.Indexes<Id, Private<Correction>> {
  fn add_keys(edit self, id: Id, stored: Private<Correction>) {
    saved = stored.read_for_index(@member)
    @employer.add(id.employer_id)
    @member.add((id.employer_id, saved.details.member()))
    if saved.history.first() is some(first) {
      @handed_in.add((id.employer_id, months.containing(first.stamp.at)))
    }

    if saved.status is not :withdrawn {
      @month.add((id.employer_id, saved.details.member(), saved.details.month))
    }

    if saved.is_open() {
      @open.add_unique((id.employer_id, saved.details.member(), saved.details.month))
    }
  }
}

// By employer and number.
pub type Payments = store.Table<(Text, Int), Private<Payment>>

pub type State {
  // By user id. Show these to others, and not email addresses.
  pub names: store.Table<Text, Name> = store.Table(),
  pub employers: store.Table<Text, Employer> = store.Table(),  // by id

  // The id of each clerk's employer, by user id.
  pub clerks: store.Table<Text, Text> = store.Table(),
  pub prices: store.Table<YearMonth, PriceRecord> = store.Table(),

  // Each one's owner is its employer. Other modules write them through the methods below.
  pub readonly corrections: store.Table<Id, Private<Correction>, store.InMemory, CorrectionIndexes> =
    store.Table(),

  // The same goes for these.
  pub readonly payments: Payments = store.Table(),
}

pub State is store.Tables

pub fn State.add(edit self, id: Id, take new: Correction) {
  @corrections.insert(id, Private(id.employer_id, new))
}

pub fn State.save(edit self, id: Id, take saved: Correction) {
  proved require saved.status is not :accepted(_)

  @corrections.put(id, Private(id.employer_id, saved))
}

// This is apart from `save` so that main.stet can say who may call it.
pub fn State.save_accepted(edit self, id: Id, take saved: Correction) {
  @corrections.put(id, Private(id.employer_id, saved))
}

pub fn State.count_handed_in(self, employer_id: Str, month: YearMonth) -> Int {
  // It counts the employer's corrections that were first handed in then, whatever became of them.
  spec counted = @corrections.rows_with(it => it.handed_in, (employer_id, month))
  claim result == min(counted.size(), 1 << 50)
  claim every id: Id {
    counted.has(id) == (id.employer_id == employer_id and was_handed_in_during(self, id, month))
  }

  @corrections.count_by(it => it.handed_in, (employer_id, month))
}

spec fn was_handed_in_during(db: State, id: Id, month: YearMonth) -> Bool {
  saved_at(db, id)?.history.first() is some(first) and months.containing(first.stamp.at) == month
}

pub fn State.add_payment(edit self, id: PaymentId, take new: Payment) {
  claim (old self).payments.row(id.key()) is none
    and identical(@payments.row(id.key()), some(Private(id.employer_id, old new)))
    and @payments.differs_only_at((old self).payments, id.key())

  spec is_next = id.number == count_of((old self).payments, id.employer_id) + 1
  claim if is_next and (old new).reversal is none {
    has_more_paid(old self, self, id.employer_id, (old new).shares)
  }

  claim if is_next and are_numbered((old self).payments) { are_numbered(@payments) }

  @payments.insert(id.key(), Private(id.employer_id, new))
  proof only_its_shares_change((old self).payments, @payments, id)
}

pub fn State.save_payment(edit self, id: PaymentId, take saved: Payment) {
  spec was = payment_at(old self, id)
  spec is_reversal =
    are_numbered((old self).payments) and was?.stands() == true and (old saved).reversal is not none
  claim if is_reversal and was is some(paid) {
    are_numbered(@payments) and has_more_paid(self, old self, id.employer_id, paid.shares)
  }

  @payments.put(id.key(), Private(id.employer_id, saved))
  proof only_its_shares_change((old self).payments, @payments, id)
  proof takes_its_shares_back(old self, self, id)
}

pub fn State.count_payments(self, employer_id: Str) -> Int { @payments.count_under(employer_id) }

pub fn stamp(tx: saved_state.Tx) -> Stamp { Stamp { user_id: tx.user_id, at: tx.now } }

pub const database = saved_state.Database<State>.new()

// Users sign in with an email address that they've shown is theirs. Their session is in a cookie.
pub const store_options: saved_state.Options = saved_state.Options {
  members: members.Options {
    token_transport: :cookie,
    names: :confirmed_emails,
    // So that an admin who leaves can be removed by another. Any admin can then demote or disable
    // the rest.
    top_role: Role.administrator.rank(),
  },
}

pub State is saved_state.Stored {
  keeps_members = true
  keeps_jobs = true
  staff_role = Role.administrator.rank()  // The lowest rank for an export that takes `Staff`.

  // This runs after every change, whichever mutation or job made it. If a rule is broken,
  // nothing is saved. state.tests breaks each rule on purpose.
  fn rules(before: State, after: State, edit tx: saved_state.Tx) {
    State { names, employers, clerks, prices, corrections, payments } = after
    is_administrator = tx.role >= Role.administrator.rank()

    only_own_name = names.all_changes(before.names, (member_id, _, _) => member_id == tx.user_id)
    kept_names = tx.keeps_rule(
      "only an administrator sets someone else's name",
      only_own_name or is_administrator,
    )
    proved require kept_names

    kept_setting_up = tx.keeps_rule(
      "only an administrator adds employers, and says whom a clerk works for",
      employers.all_changes(before.employers, (_, _, _) => is_administrator)
        and clerks.all_changes(before.clerks, (_, _, _) => is_administrator),
    )
    proved require kept_setting_up

    kept_employers = tx.keeps_rule(
      "an employer is never removed",
      employers.all_changes(before.employers, (_, _, employer) => employer is not none),
    )
    proved require kept_employers

    // privacy.stet shows that another employer's corrections and payments make no difference to a
    // reply, as long as they make none to these tables.
    has_same_plan = is_unchanged(before.names, names)
      and is_unchanged(before.employers, employers)
      and is_unchanged(before.clerks, clerks)
      and is_unchanged(before.prices, prices)
    has_same_payments = is_unchanged(before.payments, payments)
    kept_apart = tx.keeps_rule(
      "a change to a correction changes no other table",
      is_unchanged(before.corrections, corrections) or (has_same_plan and has_same_payments),
    )
    proved require kept_apart

    kept_payments_apart = tx.keeps_rule(
      "a change to a payment changes no other table",
      has_same_payments or has_same_plan,
    )
    proved require kept_payments_apart

    keep_price_rules(before, after, edit tx)
    keep_correction_rules(before, after, edit tx)
    keep_payment_rules(before, after, edit tx)

    if not tx.skips_proof {
      // So the guards in `invariants` never have a change of ours to refuse.
      proved require if before.is_valid() { after.is_valid() }

      // So no correction is ever overpaid, whatever is recorded and reversed, and in whatever
      // order.
      proved require if before.is_paid_rightly() { after.is_paid_rightly() }
    }
  }

  // This runs after the rules, and on all the rows when a new release starts.
  fn invariants(before: State, after: State, edit checks: saved_state.Checks) {
    State { employers, clerks, corrections, .. } = after
    has_employers = employers.all_changes(before.employers, (_, _, row) => row is not none)
      and clerks.all_changes(before.clerks, (_, _, row) => if row is some(id) {
        employers.has(id)
      } else {
        true
      })
      and corrections.all_changes(before.corrections, (id, _, row) => {
        row?.owner == id.employer_id and employers.has(id.employer_id)
      })

    checks.guard_rule("each clerk and each correction has an employer in the plan", has_employers)

    // A start has no rows before it, and a proof can only follow it through a walk of the table.
    stand_together = if before.corrections.size() == 0 {
      all_stand_together(after)
    } else {
      all_edits(before, after, (id, _, now) => stands_beside_others(after, id, now))
    }

    checks.guard_rule(
      "a member has one open correction for a month, and a repeat is marked as a further amount",
      stand_together,
    )
    proved require if checks.have_passed() { has_employers and stand_together }
    proved require if before.is_valid() and checks.have_passed() { after.is_valid() }
  }
}

// `all_changes` tests just the rows that differ, so a test that's always false passes only if none
// does.
fn is_unchanged<K: store.SavedKey, V: Equal + Owned + Copy, By: store.Indexes<K, V>>(
  before: store.Table<K, V, store.InMemory, By>,
  after: store.Table<K, V, store.InMemory, By>,
) -> Bool {
  after.all_changes(before, (_, _, _) => false)
}
