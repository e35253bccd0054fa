// Entering requests, and reading them.
import calls { Edit }
import server/backend { Staff, Tx, User }
import ../share/material { Amount, Stock, mg }
import ./access
import ./minutes
import ./notices
import ./records { Proposal, Request }
import ./returns { ShownReturn }
import ./samples { Uncut }
import ./state { State }
import ./summary { Summary }
import ./votes

pub data Curator { key id: Text, name: Text }

// What's before the committee.
pub data Docket {
  waiting: List<Summary>,
  uncut: List<Uncut>,
  returns: List<ShownReturn>,
  committee: List<Curator>,
  has_specimens: Bool,
}

export query docket(user: User, db: State) -> Docket {
  waiting =
    access.waiting_requests(db).map(((number, request)) => Summary(db, user.id, number, request))
  committee = db.curators.all().keys().map(id => Curator { id, name: db.name_of(id) })
  Docket {
    waiting,
    uncut: samples.uncut(db, none),
    returns: returns.waiting(db, user.id, none),
    committee,
    has_specimens: db.specimens.size() > 0,
  }
}

export query one(user: User, db: State, number: Int) -> Summary {
  Summary(db, user.id, number, access.request(db, number))
}

// For the form that enters a request, which only a manager should be able to open.
export query committee_size(_: Staff, db: State) -> Size { db.curators.size() }

// Returns the new request's number.
export mutation enter(
  _: Staff,
  edit db: State,
  edit tx: Tx,
  specimen_id: Text,
  proposal: Proposal,
) -> Int {
  specimen = access.specimen(db, specimen_id).details
  check_fits(proposal.amount, db.stock(specimen_id))
  number = db.requests.size() + 1  // No request is ever removed.
  lines_before = db.line_count(specimen_id)
  db.requests.insert(number, Request { specimen_id, proposal, entered_at: tx.now, lines_before })
  deed = "entered request {number} to sample {specimen.label().text()}: {describe(proposal)}"
  minutes.record(edit db, edit tx, deed, request: number, quote: proposal.purpose)
  notices.ask_for_votes(db, edit tx, number)
  number
}

export mutation revise(
  _: Staff,
  edit db: State,
  edit tx: Tx,
  number: Int,
  change: Edit<Proposal>,
) -> Proposal {
  saved = access.waiting_request(db, number)
  proposal = change.over(saved.proposal)
  if proposal == saved.proposal { return proposal }

  var revised = Request { ..saved, proposal }
  if proposal.amount != saved.proposal.amount {
    check_fits(proposal.amount, db.stock(saved.specimen_id))
    revised.lines_before = db.line_count(saved.specimen_id)
  }

  deed = "changed request {number} to {describe(proposal)}"
  new_purpose = if proposal.purpose == saved.proposal.purpose { "" } else { proposal.purpose }
  votes.set_aside(edit db, edit tx, number, revised, deed, quote: new_purpose)
  proposal
}

fn describe(proposal: Proposal) -> Text {
  "{mg(proposal.amount)} for {proposal.researcher} ({proposal.institution}, {proposal.method})"
}

fn check_fits(amount: Amount, stock: Stock) {
  if amount > stock.remaining {
    fail calls.invalid("That's more than the {mg(stock.remaining)} that remains.", field: "amount")
  }
}
