// Who may see and do what. Queries and mutations get their rows from these functions, and don't
// test the user themselves.
//
// The committee works in the open, so everyone who is signed in may read every row. An export that
// takes a `User` has already refused visitors, and one that takes `Staff` all but the managers.
import calls
import server/backend { User }
import ./records { Specimen }
import ./roles { Role }
import ./state { State }

pub fn may_manage(user: User) -> Bool { user.role >= Role.manager.rank }

pub fn may_vote(db: State, user_id: Str) -> Bool { db.curators.has(user_id) }

pub fn all_specimens(db: State) -> List<(Text, Specimen)> { db.specimens.all().to_list() }

pub fn specimen(db: State, id: Str) -> Specimen {
  db.specimens.get(id) else fail calls.not_found("That specimen isn't in the register.")
}
