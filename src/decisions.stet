// A manager's decisions, each of which is final.
import calls { Seen }
import server/backend { Staff, Tx }
import ../share/material { Stock, mg }
import ../share/voting { Standing }
import ./access
import ./ledger
import ./minutes
import ./records { Decision, Line, Outcome, Reason, Remarks, Request, Sample }
import ./state { State }

// Which request a manager saw, and in what wording. The votes and the material aren't in it,
// since a request is judged on those as they are when its turn comes.
pub data Terms { number: Int, revision: Int }

// Approves the requests in order, each on what the ones before it left. If any falls short, the
// mutation fails, and so none is approved.
export mutation finalize(_: Staff, edit db: State, edit tx: Tx, seen: Seen<List<Terms>>) {
  claim if succeeds {
    every terms in seen.value { is_duly_approved(old db, db, terms.number) }
  }

  claim if succeeds { changes_only(old db, db, seen.value) }

  seen.check_unchanged(seen.value.map(terms => current_terms(db, terms.number)))
  for done, terms in seen.value {
    // These never run. They tell the prover that each request approved so far had its votes, and
    // is in the minutes.
    invariant identical(db.votes, old db.votes) and identical(db.curators, old db.curators)
    invariant minutes.are_kept(old db, db)
    invariant state.decisions_are_minuted(old db, db)
    invariant every number: Int {
      db.requests.row(number) == (old db).requests.row(number)
        or is_duly_approved(old db, db, number)
    }

    invariant every earlier in seen.value[..done] { is_duly_approved(old db, db, earlier.number) }
    invariant changes_only(old db, db, seen.value)
    invariant only_adds_approvals(old db, db)

    spec so_far = db
    approve(edit db, edit tx, terms.number)
    proof minutes_add_up(old db, so_far, db)
  }
}

// Declining is recorded as the committee's answer, so the votes have to bear it out.
export mutation decline(_: Staff, edit db: State, edit tx: Tx, seen: Seen<Terms>, note: Remarks) {
  number = seen.value.number
  seen.check_unchanged(current_terms(db, number))
  request = access.waiting_request(db, number)
  if not db.standing(number, request).is_lost() {
    fail calls.invalid("Request {number} can still pass, so it can't be declined.")
  }

  decide(edit db, edit tx, number, request, :declined, note)
  minutes.record(edit db, edit tx, "declined request {number}", request: number, quote: note)
}

export mutation withdraw(_: Staff, edit db: State, edit tx: Tx, seen: Seen<Terms>, note: Reason) {
  number = seen.value.number
  seen.check_unchanged(current_terms(db, number))
  decide(edit db, edit tx, number, access.waiting_request(db, number), :withdrawn, note)
  minutes.record(edit db, edit tx, "withdrew request {number}", request: number, quote: note)
}

fn current_terms(db: State, number: Int) -> Terms {
  Terms { number, revision: access.waiting_request(db, number).revision }
}

spec fn is_duly_approved(before: State, after: State, number: Int) -> Bool {
  after.requests.row(number) is some(saved)
    and saved.decision is some(decision)
    and decision.outcome is :approved(_)
    and decision.committee == before.curators.all().keys()
    and decision.kept_seats == before.departed_objectors(number)
    and before.has_the_votes(number, saved)
}

spec fn changes_only(before: State, after: State, named: [Terms]) -> Bool {
  every number: Int {
    after.requests.row(number) == before.requests.row(number)
      or any terms in named { terms.number == number }
  }
}

proof fn minutes_add_up(first: State, middle: State, last: State) {
  require state.decisions_are_minuted(first, middle) and minutes.are_kept(first, middle)
  require state.decisions_are_minuted(middle, last) and minutes.are_kept(middle, last)
  require every number: Int {
    middle.requests.row(number)?.decision is none
      or last.requests.row(number) == middle.requests.row(number)
  }

  claim state.decisions_are_minuted(first, last)
}

spec fn only_adds_approvals(before: State, after: State) -> Bool {
  (every key: (Text, Int) {
    after.ledger.row(key) == before.ledger.row(key)
      or after.ledger.row(key)?.cause is some(:approval(_))
  })
    and every number: Int {
      after.samples.row(number) == before.samples.row(number)
        or after.samples.row(number)?.cut is none
    }
}

fn approve(edit db: State, edit tx: Tx, number: Int) {
  claim if succeeds { only_adds_approvals(old db, db) }
  claim if succeeds { is_duly_approved(old db, db, number) }
  claim if succeeds {
    minutes.are_kept(old db, db) and state.decisions_are_minuted(old db, db)
  }

  // Refusing everything would keep every rule, so this says that a request which should pass does.
  claim if (old db).should_pass(number) { succeeds }

  request = access.waiting_request(db, number)
  standing = db.standing(number, request)
  left = check_passes(number, standing)
  place = db.line_count(request.specimen_id) + 1
  decide(edit db, edit tx, number, request, :approved(place), note: "")

  // With `add_line`, which counts the lines afresh, `stet prove --thorough` finds no proof that "a
  // line follows on from what the last one left". So this puts it at the decision's own `place`.
  line = Line { cause: :approval(number), left: left.remaining }
  db.ledger.insert((request.specimen_id, place), line)
  db.samples.insert(number, Sample { specimen_id: request.specimen_id })

  votes = "{standing.tally.approving} of {standing.tally.curators} in favor"
  rest = "{mg(left.remaining)} of {db.details_of(request.specimen_id).label().text()}"
  deed = "finalized request {number}, with {votes}, leaving {rest}"
  minutes.record(edit db, edit tx, deed, request: number)
  cause = "finalized request {number}"
  ledger.announce_raised_bars(edit db, edit tx, request.specimen_id, standing.stock, cause)
}

// Returns what the request leaves, or fails with why it can't be approved.
fn check_passes(number: Int, standing: Standing) -> Stock {
  claim succeeds == (standing.prospect() is :passes)

  Standing { stock, amount, tally } = standing
  left = standing.left()
    else fail refusal(number, "asks for {mg(amount)}, with only {mg(stock.remaining)} left")
  if standing.prospect() is :passes { return left }
  if tally.curators == 0 { fail refusal(number, "has no curators to vote on it") }

  needed = standing.votes_needed() else panic("there's enough left")
  fail refusal(
    number,
    "would leave {mg(left.remaining)}, so it needs {needed} of {tally.curators} votes, and has {tally.approving}",
  )
}

fn refusal(number: Int, why: Str) -> calls.CallError {
  calls.invalid("Nothing was finalized. Request {number} {why}.")
}

fn decide(
  edit db: State,
  edit tx: Tx,
  number: Int,
  request: Request,
  outcome: Outcome,
  note: Remarks,
) {
  decision = Decision {
    outcome,
    note,
    label: db.details_of(request.specimen_id).label(),
    stock: db.stock(request.specimen_id),
    committee: db.committee(),
    kept_seats: db.kept_seats(number, request),
    manager_id: tx.user_id,
    made_at: tx.now,
  }

  db.requests.put(number, Request { ..request, decision })
}
