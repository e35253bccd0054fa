// Who may see and do what. Queries and mutations get their rows from these functions, and don't
// test the user themselves.
//
// The committee works in the open, so everyone who is signed in may read every row. Only they have
// a `User`, which is why each function here asks for one.
import server/backend { User }
import ./records { Specimen }
import ./roles { Role }
import ./state { State }

pub fn may_manage(user: User) -> Bool { user.role >= Role.manager.rank }

pub fn may_vote(db: State, user_id: Str) -> Bool { db.curators.has(user_id) }

pub fn all_specimens(db: State, _user: User) -> List<(Text, Specimen)> {
  db.specimens.all().to_list()
}
