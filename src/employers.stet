// The employers in the plan.
import calls { Edit }
import unicode
import extra/text_order
import server/backend { Staff, Tx, User }
import ../share/entries { Name }
import ./access
import ./state { State }

pub data Employer { key id: Text, name: Name }

pub fn name_of(db: State, id: Str) -> Name {
  db.employers.get(id)?.name else panic("an employer is never removed")
}

// A clerk gets only their own.
export query list(user: User, db: State) -> List<Employer> {
  var all =
    access.viewer(db, user).employer_ids(db).map(id => Employer { id, name: name_of(db, id) })
  text_order.sort_by(edit all, employer => employer.name)
  all
}

export mutation add(_: Staff, edit db: State, edit tx: Tx, name: Name) -> Text {
  id = tx.new_id()
  save(edit db, id, name)
  id
}

export mutation rename(_: Staff, edit db: State, id: Text, name: Edit<Name>) -> Name {
  saved = db.employers.get(id) else fail calls.not_found("There's no such employer.")
  new_name = name.over(saved.name)
  save(edit db, id, new_name)
  new_name
}

fn save(edit db: State, id: Str, name: Name) {
  for row in db.employers.all() {
    if row.key() != id and unicode.name_key(row.value().name) == unicode.name_key(name) {
      fail calls.invalid("There's already an employer with that name.", field: "name")
    }
  }

  db.employers.put(id, state.Employer { name })
}
