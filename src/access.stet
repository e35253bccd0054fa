// Who may see and do what, and the rows that a caller's ids stand for.
//
// The committee works in the open, so everyone who is signed in may read every row. An export that
// takes a `User` has already refused visitors, and one that takes `Staff` all but the managers.
import calls
import server/backend { User }
import ./records { Request, Return, Sample, Specimen }
import ./roles { Role }
import ./state { State }

pub fn may_manage(user: User) -> Bool { user.role >= Role.manager.rank }

pub fn may_vote(db: State, user_id: Str) -> Bool { db.curators.has(user_id) }

pub fn all_specimens(db: State) -> List<(Text, Specimen)> { db.specimens.all().to_list() }

pub fn specimen(db: State, id: Str) -> Specimen {
  db.specimens.get(id) else fail calls.not_found("That specimen isn't in the register.")
}

pub fn request(db: State, number: Int) -> Request {
  db.requests.get(number) else fail calls.not_found("There's no request with that number.")
}

pub fn waiting_request(db: State, number: Int) -> Request {
  saved = request(db, number)
  if saved.decision is not none {
    fail calls.invalid("Request {number} has already been decided.")
  }

  saved
}

pub fn all_requests(db: State) -> List<(Int, Request)> { db.requests.all().to_list() }

// Oldest first.
pub fn waiting_requests(db: State) -> List<(Int, Request)> {
  db.requests.all_by(it => it.waiting).to_list().sorted_by(row => row.0)
}

pub fn requests_for(db: State, specimen_id: Str) -> List<(Int, Request)> {
  db.requests.all_with_key(it => it.specimen, specimen_id).to_list()
}

pub fn request_to_vote_on(db: State, user_id: Str, number: Int) -> Request {
  if not may_vote(db, user_id) { fail calls.forbidden("Only curators vote.") }
  waiting_request(db, number)
}

// For a request that has been approved.
pub fn uncut_sample(db: State, number: Int) -> Sample {
  if db.samples.get(number) is some(sample) and sample.cut is none { return sample }
  fail calls.invalid("Request {number}'s cut has already been recorded.")
}

pub fn waiting_return(db: State, number: Int) -> Return {
  saved = db.returns.get(number) else fail calls.not_found("There's no return with that number.")
  if saved.answer is some(answer) {
    fail calls.invalid("Return {number} has already been {answer.ruling.name}.")
  }

  saved
}

pub fn return_to_judge(db: State, user_id: Str, number: Int) -> Return {
  if not may_vote(db, user_id) {
    fail calls.forbidden("Only curators confirm or reject a return.")
  }

  waiting_return(db, number)
}

pub fn return_to_confirm(db: State, user_id: Str, number: Int) -> Return {
  saved = return_to_judge(db, user_id, number)
  if saved.manager_id == user_id {
    fail calls.forbidden("You entered this return, so another curator has to confirm it.")
  }

  saved
}
