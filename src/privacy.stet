// Proves that an employer can't find out anything about another's corrections or payments. Nothing
// calls this code. Each proof asks the same thing of two servers whose data differ only in what's
// hidden, so add one for each new export that a clerk can call.
import calls { Edit, Seen }
import time { YearMonth }
import extra/data_table { Query }
import server/backend { Now, Tx, User }
import ../share/entries { Details }
import ../share/months
import ../share/stages { Stage }
import ./access
import ./account
import ./balances
import ./correction { Id }
import ./corrections { Version }
import ./employers
import ./filing
import ./ledger
import ./payment { PaymentId }
import ./payments
import ./prices
import ./roles { Role }
import ./state { State }
import ./statements

// The user isn't an administrator, and the two differ only in other employers' corrections and
// payments. This doesn't use src/access.stet, or a mistake there would change the rule along with
// the code.
spec fn look_alike(a: State, b: State, user: User) -> Bool {
  user.role < Role.administrator.rank()
    and a.is_valid()
    and b.is_valid()
    and state.are_numbered(a.payments)
    and state.are_numbered(b.payments)
    and identical(
      (a.names, a.employers, a.clerks, a.prices),
      (b.names, b.employers, b.clerks, b.prices),
    )
    and (every id: Id {
      if a.clerks.row(user.id) == id.employer_id {
        identical(a.corrections.row(id), b.corrections.row(id))
      }
    })
    and (every key: (Text, Int) {
      if a.clerks.row(user.id) == key.0 { identical(a.payments.row(key), b.payments.row(key)) }
    })
}

type Outcome<T, E> = replied(T) | refused(E)

fn outcome<T, E>(call: fn() -> T fails E) -> Outcome<T, E> {
  :replied(call() catch refusal { return :refused(refusal) })
}

// ## Each query that a clerk can call gives the same reply or refusal

pub fn own_account(a: State, b: State, user: User) -> ProofOnly<Bool> fails nothing {
  proved require look_alike(a, b, user)
  claim result

  from_a = outcome(() => account.me(user, a))
  from_b = outcome(() => account.me(user, b))
  proof_only(identical(from_a, from_b))
}

pub fn employer_list(a: State, b: State, user: User) -> ProofOnly<Bool> fails nothing {
  proved require look_alike(a, b, user)
  claim result

  from_a = outcome(() => employers.list(user, a))
  from_b = outcome(() => employers.list(user, b))
  proof_only(identical(from_a, from_b))
}

pub fn price_list(a: State, b: State, user: User, now: Now) -> ProofOnly<Bool> fails nothing {
  proved require look_alike(a, b, user)
  claim result

  from_a = outcome(() => prices.list(user, a, now))
  from_b = outcome(() => prices.list(user, b, now))
  proof_only(identical(from_a, from_b))
}

pub fn ledger_list(
  a: State,
  b: State,
  user: User,
  now: Now,
  stage: Stage,
  query: Query,
) -> ProofOnly<Bool> fails nothing {
  proved require look_alike(a, b, user)
  claim result

  from_a = outcome(() => ledger.list(user, a, now, stage, query))
  from_b = outcome(() => ledger.list(user, b, now, stage, query))
  proof all_agree(a, b, user)
  proof_only(identical(from_a, from_b))
}

pub fn one_correction(a: State, b: State, user: User, now: Now, id: Id) -> ProofOnly<Bool>
    fails nothing {
  proved require look_alike(a, b, user)
  claim result

  from_a = outcome(() => corrections.get(user, a, now, id.employer_id, id.number))
  from_b = outcome(() => corrections.get(user, b, now, id.employer_id, id.number))
  if from_a is :replied(_) {
    spec saved = access.viewer(a, user).correction(a, id)
    proof members_agree(a, b, user, id.employer_id, saved.details.member())
    proof payments_agree(a, b, user, id.employer_id)
  }

  proof_only(identical(from_a, from_b))
}

pub fn member_list(a: State, b: State, user: User) -> ProofOnly<Bool> fails nothing {
  proved require look_alike(a, b, user)
  claim result

  from_a = outcome(() => filing.members(user, a))
  from_b = outcome(() => filing.members(user, b))
  if a.clerks.get(user.id) is some(own) {
    proof ids_agree(a, b, user, own)
    spec viewer = access.viewer(a, user)
    prove every id: Id { identical(viewer.find(a, id), viewer.find(b, id)) }
  }

  proof_only(identical(from_a, from_b))
}

pub fn statement_list(a: State, b: State, user: User, now: Now) -> ProofOnly<Bool> fails nothing {
  proved require look_alike(a, b, user)
  claim result

  from_a = outcome(() => statements.list(user, a, now))
  from_b = outcome(() => statements.list(user, b, now))

  // The query makes these calls too, and a lemma is only known of calls that return.
  viewer = access.viewer(a, user)
  proof has_one_employer(a, b, user)
  if viewer.employer_ids(a) is [own] {
    _ = (statements.summaries_of(a, viewer, own, now), statements.summaries_of(b, viewer, own, now))
    proof accepted_agree(a, b, user, own)
    proof payments_agree(a, b, user, own)
  }

  proof_only(identical(from_a, from_b))
}

pub fn one_statement(
  a: State,
  b: State,
  user: User,
  now: Now,
  employer_id: Text,
  month: YearMonth,
) -> ProofOnly<Bool> fails nothing {
  proved require look_alike(a, b, user)
  claim result

  from_a = outcome(() => statements.get(user, a, now, employer_id, month))
  from_b = outcome(() => statements.get(user, b, now, employer_id, month))
  proof accepted_agree(a, b, user, employer_id)
  proof payments_agree(a, b, user, employer_id)
  spec viewer = access.viewer(a, user)
  prove every id: Id { identical(viewer.find(a, id), viewer.find(b, id)) }
  proof_only(identical(from_a, from_b))
}

pub fn balance_list(a: State, b: State, user: User, now: Now) -> ProofOnly<Bool> fails nothing {
  proved require look_alike(a, b, user)
  claim result

  from_a = outcome(() => balances.list(user, a, now))
  from_b = outcome(() => balances.list(user, b, now))
  viewer = access.viewer(a, user)
  proof has_one_employer(a, b, user)
  if viewer.employer_ids(a) is [own] {
    (in_a, in_b) = (balances.of(a, viewer, own, now), balances.of(b, viewer, own, now))
    proof accepted_agree(a, b, user, own)
    proof payments_agree(a, b, user, own)
    prove identical(in_a, in_b)
  }

  proof_only(identical(from_a, from_b))
}

pub fn payment_list(a: State, b: State, user: User, now: Now, employer_id: Text) -> ProofOnly<Bool>
    fails nothing {
  proved require look_alike(a, b, user)
  claim result

  from_a = outcome(() => payments.list(user, a, now, employer_id))
  from_b = outcome(() => payments.list(user, b, now, employer_id))
  proof accepted_agree(a, b, user, employer_id)
  proof payments_agree(a, b, user, employer_id)
  proof_only(identical(from_a, from_b))
}

pub fn one_payment(a: State, b: State, user: User, id: PaymentId) -> ProofOnly<Bool> fails nothing {
  proved require look_alike(a, b, user)
  claim result

  from_a = outcome(() => payments.get(user, a, id.employer_id, id.number))
  from_b = outcome(() => payments.get(user, b, id.employer_id, id.number))
  spec viewer = access.viewer(a, user)
  prove every other: Id { identical(viewer.find(a, other), viewer.find(b, other)) }
  proof_only(identical(from_a, from_b))
}

pub fn checking_an_import(
  a: State,
  b: State,
  user: User,
  now: Now,
  batch: List<Details>,
) -> ProofOnly<Bool> fails nothing {
  proved require look_alike(a, b, user)
  claim result

  from_a = outcome(() => filing.check_batch(user, a, now, batch))
  from_b = outcome(() => filing.check_batch(user, b, now, batch))
  spec viewer = access.viewer(a, user)
  if a.clerks.get(user.id) is some(own) {
    proof counts_agree(a, b, user, own)
    proof allowances_agree(a, b, user, own, now)
  }

  if from_a is :replied(_) {
    spec id = filing.next_id(a, viewer)
    prove every details in batch {
      identical(
        filing.refusal_for(a, viewer, id, details, now),
        filing.refusal_for(b, viewer, id, details, now),
      )
    } by {
      rivals_agree(a, b, user, id.employer_id, details)
    }
  }

  proof_only(identical(from_a, from_b))
}

// ## So does each of a clerk's changes, after which the two still look alike

pub fn handing_in(
  edit a: State,
  edit b: State,
  edit tx: Tx,
  user: User,
  employer_id: Text,
  details: Details,
) -> ProofOnly<Bool> fails nothing {
  proved require look_alike(a, b, user)
  claim result

  from_a = outcome(() => filing.hand_in(user, edit a, edit tx, employer_id, details))
  from_b = outcome(() => filing.hand_in(user, edit b, edit tx, employer_id, details))
  if a.clerks.get(user.id) is some(own) {
    proof counts_agree(old a, old b, user, own)
    proof allowances_agree(old a, old b, user, own, tx.now)
    proof rivals_agree(old a, old b, user, own, details)
  }

  prove identical(from_a, from_b)
  prove a.is_valid() and b.is_valid()
  proof_only(identical(from_a, from_b) and look_alike(a, b, user))
}

pub fn importing(
  edit a: State,
  edit b: State,
  edit tx: Tx,
  user: User,
  employer_id: Text,
  batch: List<Details>,
) -> ProofOnly<Bool> fails nothing {
  proved require look_alike(a, b, user)
  claim result

  viewer = access.viewer(a, user)
  if viewer.employer_id is some(own) {
    proof counts_agree(a, b, user, own)
    proof allowances_agree(a, b, user, own, tx.now)
    spec id = filing.next_id(a, viewer)
    prove every details in batch {
      identical(
        filing.refusal_for(a, viewer, id, details, tx.now),
        filing.refusal_for(b, viewer, id, details, tx.now),
      )
    } by {
      rivals_agree(a, b, user, own, details)
    }
  }

  from_a = outcome(() => filing.hand_in_batch(user, edit a, edit tx, employer_id, batch))
  from_b = outcome(() => filing.hand_in_batch(user, edit b, edit tx, employer_id, batch))
  proof_only(identical(from_a, from_b) and look_alike(a, b, user))
}

pub fn amending(
  edit a: State,
  edit b: State,
  edit tx: Tx,
  user: User,
  id: Id,
  change: Edit<Details>,
) -> ProofOnly<Bool> fails nothing {
  proved require look_alike(a, b, user)
  claim result

  from_a = outcome(() => filing.amend(user, edit a, edit tx, id.employer_id, id.number, change))
  from_b = outcome(() => filing.amend(user, edit b, edit tx, id.employer_id, id.number, change))
  prove every details: Details {
    identical(
      access.viewer(old a, user).rivals(old a, id.employer_id, details.member(), details.month),
      access.viewer(old a, user).rivals(old b, id.employer_id, details.member(), details.month),
    )
  } by {
    rivals_agree(old a, old b, user, id.employer_id, details)
  }

  proof_only(identical(from_a, from_b) and look_alike(a, b, user))
}

pub fn withdrawing(
  edit a: State,
  edit b: State,
  edit tx: Tx,
  user: User,
  seen: Seen<Version>,
) -> ProofOnly<Bool> fails nothing {
  proved require look_alike(a, b, user)
  claim result

  from_a = outcome(() => filing.withdraw(user, edit a, edit tx, seen))
  from_b = outcome(() => filing.withdraw(user, edit b, edit tx, seen))
  proof_only(identical(from_a, from_b) and look_alike(a, b, user))
}

// ## What the two have in common

proof fn ids_agree(a: State, b: State, user: User, employer_id: Text) {
  require look_alike(a, b, user)

  spec viewer = access.viewer(a, user)
  claim identical(viewer.ids_of(a, employer_id), viewer.ids_of(b, employer_id))

  same_members_sorted(
    viewer.ids_of(a, employer_id),
    viewer.ids_of(b, employer_id),
    (x, y) => x.number < y.number,
  )
}

proof fn accepted_agree(a: State, b: State, user: User, employer_id: Text) {
  require look_alike(a, b, user)

  spec viewer = access.viewer(a, user)
  claim identical(viewer.accepted_from(a, employer_id), viewer.accepted_from(b, employer_id))

  if viewer.may_see(employer_id) {
    same_members_sorted(
      viewer.accepted_from(a, employer_id),
      viewer.accepted_from(b, employer_id),
      (x, y) => x.id.number < y.id.number,
    )
  }
}

proof fn payments_agree(a: State, b: State, user: User, employer_id: Text) {
  require look_alike(a, b, user)

  spec viewer = access.viewer(a, user)
  claim identical(viewer.payment_ids(a, employer_id), viewer.payment_ids(b, employer_id))
  claim if viewer.may_see(employer_id) {
    identical(
      state.standing_shares(a.payments, employer_id),
      state.standing_shares(b.payments, employer_id),
    )
  }

  claim every id: PaymentId {
    identical(viewer.find_payment(a, id), viewer.find_payment(b, id))
  }

  if viewer.may_see(employer_id) {
    spec (in_a, in_b) =
      (state.count_of(a.payments, employer_id), state.count_of(b.payments, employer_id))
    spec last = PaymentId { employer_id, number: max(in_a, in_b) }
    prove (a.payments.row(last.key()) is none) == (b.payments.row(last.key()) is none)
    prove in_a == in_b
  }
}

proof fn members_agree(a: State, b: State, user: User, employer_id: Text, member: Text) {
  require look_alike(a, b, user)

  spec viewer = access.viewer(a, user)
  claim identical(
    viewer.corrections_of_member(a, employer_id, member),
    viewer.corrections_of_member(b, employer_id, member),
  )

  if viewer.may_see(employer_id) {
    same_members_sorted(
      viewer.corrections_of_member(a, employer_id, member),
      viewer.corrections_of_member(b, employer_id, member),
      (x, y) => x.0.number < y.0.number,
    )
  }
}

proof fn rivals_agree(a: State, b: State, user: User, employer_id: Text, details: Details) {
  require look_alike(a, b, user)

  spec viewer = access.viewer(a, user)
  spec in_a = viewer.rivals(a, employer_id, details.member(), details.month)
  spec in_b = viewer.rivals(b, employer_id, details.member(), details.month)
  claim identical(in_a, in_b)

  if viewer.may_see(employer_id) {
    same_members_sorted(in_a, in_b, (x, y) => x.0.number < y.0.number)
  }
}

proof fn counts_agree(a: State, b: State, user: User, own: Text) {
  require look_alike(a, b, user) and a.clerks.row(user.id) == own
  claim a.corrections.count_by(it => it.employer, own)
    == b.corrections.count_by(it => it.employer, own)

  spec in_a = a.corrections.rows_with(it => it.employer, own)
  spec in_b = b.corrections.rows_with(it => it.employer, own)
  prove every id: Id { identical(in_a.get(id), in_b.get(id)) }
  prove in_a == in_b
  prove in_a.size() == in_b.size()
}

proof fn allowances_agree(a: State, b: State, user: User, own: Text, now: Moment) {
  require look_alike(a, b, user) and a.clerks.row(user.id) == own

  spec month = months.containing(now)
  claim a.count_handed_in(own, month) == b.count_handed_in(own, month)

  spec in_a = a.corrections.rows_with(it => it.handed_in, (own, month))
  spec in_b = b.corrections.rows_with(it => it.handed_in, (own, month))
  prove every id: Id { identical(in_a.get(id), in_b.get(id)) }
  prove in_a == in_b
  prove in_a.size() == in_b.size()
}

proof fn all_agree(a: State, b: State, user: User) {
  require look_alike(a, b, user)

  spec viewer = access.viewer(a, user)
  claim identical(viewer.ids(a), viewer.ids(b))

  has_one_employer(a, b, user)
  if viewer.employer_id is some(own) { ids_agree(a, b, user, own) }
}

proof fn has_one_employer(a: State, b: State, user: User) {
  require look_alike(a, b, user)

  spec viewer = access.viewer(a, user)
  spec ids = viewer.employer_ids(a)
  claim identical(ids, viewer.employer_ids(b))
  claim ids.is_empty() or (viewer.employer_id is some(own) and identical(ids, [own]))

  prove ids.size < 1 or ids.has(ids[0])
  prove ids.size < 2 or ids.has(ids[1])
}
