// What administrators do to other people's accounts. They can demote or disable each other, but
// nobody can change their own account, so an administrator is always left.
//
// Nothing here sets a password or an address, since whoever can do that can sign in as anyone, and
// read what's private to them. People choose their own passwords, by a link that's mailed to them.
import calls { Edit }
import server/backend { After, Staff, Tx }
import server/members
import server/password_reset
import ../share/entries { Name }
import ./account
import ./account_mail
import ./roles
import ./roles { Role }
import ./state { database, State }

// A new server has nobody to send an invitation, so its first admin comes from the settings. If no
// admin can sign in, a new ADMIN_EMAIL adds another, who can then disable the old ones.
pub fn add_first_admin() {
  members.add_admin_from_env_with(
    "ADMIN_EMAIL",
    "ADMIN_PASSWORD",
    database,
    Role.administrator.rank(),
    (draft, admin) => { draft.state.names.insert(admin.id, "Administrator") },
  )
}

// A clerk has the id of their employer. Someone who is `unassigned` sees nobody's corrections.
pub type Position = administrator | clerk(Text) | unassigned

pub data Person {
  key id: Text,
  name: Text,
  email: Text,
  position: Position,
  is_invited: Bool,
  is_disabled: Bool,
  may_change: Bool,
}

export query list(staff: Staff) -> List<Person> {
  database.members().list().items.map(member => Person {
    id: member.id,
    name: account.name_of(database.state(), member.id),
    email: member.name,
    position: position_of(database.state(), member.id, member.role),
    is_invited: member.invited,
    is_disabled: member.disabled,
    may_change: member.id != staff.id,
  })
}

fn position_of(db: State, id: Str, rank: Int) -> Position {
  if roles.with_rank(rank) is :administrator { return :administrator }
  if db.clerks.get(id) is some(employer_id) { :clerk(employer_id) } else { :unassigned }
}

fn give_position(staff: Staff, edit db: State, edit tx: Tx, id: Str, position: Position) {
  role: Role = if position is :administrator { :administrator } else { :clerk }
  members.set_role(edit tx, id, role.rank(), members.as_staff(staff), database)
  if position is :clerk(employer_id) {
    if not db.employers.has(employer_id) { fail calls.invalid("Choose an employer from the list.") }
    db.clerks.put(id, employer_id)
  } else {
    db.clerks.remove(id)
  }
}

// Adds an account, and mails them a link. Until they've used it, inviting them again sends a new
// one. Checking the mail settings needs a port, which a transaction can't use. So this returns
// `After`, and Invitation's `save` is the transaction.
export mutation invite(_: Staff, invitation: Invitation) -> After<Invitation, ()> {
  account_mail.check_can_send()
  After(invitation)
}

pub data Invitation { name: Name, email: Text, position: Position }

Invitation is backend.Change {
  fn save(self, staff: Staff, edit db: State, edit tx: Tx) {
    member = password_reset.invite(edit tx, @email, members.as_staff(staff), database)
    give_position(staff, edit db, edit tx, member.id, @position)
    db.names.put(member.id, @name)
  }
}

// Removes someone who hasn't accepted, which ends their link and frees their address.
export mutation withdraw(staff: Staff, edit db: State, edit tx: Tx, id: Text) {
  members.withdraw_invitation(edit tx, id, members.as_staff(staff), database)
  db.names.remove(id)
  db.clerks.remove(id)
}

export mutation set_position(
  staff: Staff,
  edit db: State,
  edit tx: Tx,
  id: Text,
  position: Edit<Position>,
) -> Position {
  claim if succeeds {
    db.clerks.row(id) == if result is :clerk(employer_id) { some(employer_id) } else { none }
  }

  rank = tx.members.get(id)?.role else fail calls.not_found("That account has been deleted.")
  new_position = position.over(position_of(db, id, rank))
  give_position(staff, edit db, edit tx, id, new_position)
  new_position
}

// For someone who has left. They're signed out and can't sign in, and their rows stay.
export mutation set_disabled(
  staff: Staff,
  edit _db: State,
  edit tx: Tx,
  id: Text,
  is_disabled: Bool,
) {
  if is_disabled {
    members.disable(edit tx, id, members.as_staff(staff), database)
  } else {
    members.enable(edit tx, id, members.as_staff(staff), database)
  }
}
