// Who may see and do what. Queries and mutations ask a Viewer, and don't test the user themselves.
import server/backend { User }
import ./roles
import ./state { State }

// Who is asking. Only this module can make one, so a query can't ask as someone else.
// `employer_id` is none for an administrator, and for a clerk who hasn't been given an employer.
pub check Viewer { pub readonly is_administrator: Bool, pub readonly employer_id: Text? }

pub fn viewer(db: State, user: User) -> Viewer {
  claim result.is_administrator == (user.role >= roles.Role.administrator.rank())
  claim if result.employer_id is some(id) {
    db.clerks.row(user.id) == id and not result.is_administrator
  }

  is_administrator = roles.with_rank(user.role) is :administrator
  Viewer {
    is_administrator,
    employer_id: if is_administrator { none } else { db.clerks.get(user.id) },
  }
}

pub fn Viewer.may_see(self, employer_id: Str) -> Bool {
  @is_administrator or @employer_id == employer_id
}

pub fn Viewer.employer_ids(self, db: State) -> List<Text> {
  db.employers.all().keys().filter(id => @may_see(id))
}
