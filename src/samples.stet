// What really came off a specimen for an approved request.
import calls
import server/backend { Staff, Tx, User }
import ../share/material { Amount, Mass, compared, mg }
import ./access
import ./ledger
import ./minutes
import ./notices
import ./records { Cut, Line, Remarks, Request, Sample }
import ./returns { ShownReturn }
import ./state { State }

export mutation record_cut(
  _: Staff,
  edit db: State,
  edit tx: Tx,
  number: Int,
  amount: Mass,
  reason: Remarks,
) {
  claim if succeeds {
    db.samples.row(number)?.cut is some(saved) and saved.amount == amount and saved.reason == reason
  }

  request = access.request(db, number)
  some(:approved(place)) =
    request.decision?.outcome else fail calls.invalid("Request {number} hasn't been approved.")
  sample = access.uncut_sample(db, number)
  approved = request.proposal.amount
  if amount != approved and reason.is_blank() {
    fail calls.invalid("Say why it isn't the {mg(approved)} that was approved.", field: "reason")
  }

  cut = Cut { amount, reason, manager_id: tx.user_id, made_at: tx.now }
  db.samples.put(number, Sample { ..sample, cut })
  deed = "recorded a cut of {mg(amount)} for request {number}, {compared(amount, approved)}"
  minutes.record(edit db, edit tx, deed, request: number, quote: reason)
  if amount > approved {
    deduct_excess(edit db, edit tx, number, request.specimen_id, amount - approved)
  } else if amount < approved {
    _ = returns.add(edit db, edit tx, request.specimen_id, place, approved - amount, reason)
  }
}

fn deduct_excess(edit db: State, edit tx: Tx, number: Int, specimen_id: Str, excess: Amount) {
  stock = db.stock(specimen_id)
  left = stock.after(excess) else fail calls.invalid(
    "That's {mg(excess)} beyond the approval, and only {mg(stock.remaining)} remains.",
    field: "amount",
  )

  db.add_line(specimen_id, Line { cause: :excess(number), left: left.remaining })
  notices.tell_of_excess(db, edit tx, number)
  cause = "recorded an excess of {mg(excess)} on request {number}"
  ledger.announce_raised_bars(edit db, edit tx, specimen_id, stock, cause)
}

// The approved amount, plus any excess, less confirmed returns. It's none until the sample is cut.
pub fn taken(db: State, request: Request) -> Mass? {
  some(:approved(place)) = request.decision?.outcome else return none
  confirmed = db.returns
    .all_with_key(it => it.line, (request.specimen_id, place))
    .values()
    .filter(row => row.answer?.ruling == :confirmed)
  (try db.taken_at(request.specimen_id, place)) - confirmed.sum(row => row.amount)
}

pub data ShownCut { amount: Mass, reason: Text, manager: Text, made_at: Moment }

// An approval that was saved before cuts were recorded has `taken`, and no `cut`.
pub data SampleFile {
  place: Int,
  cut: ShownCut?,
  taken: Mass?,
  returnable: Mass?,
  returns: List<ShownReturn>,
}

// Returns none unless the request has been approved.
export query of_request(user: User, db: State, number: Int) -> SampleFile? {
  request = access.request(db, number)
  some(:approved(place)) = request.decision?.outcome else return none
  cut = db.samples.get(number)?.cut.map(it => ShownCut {
    amount: it.amount,
    reason: it.reason,
    manager: db.name_of(it.manager_id),
    made_at: it.made_at,
  })

  rows = db.returns.all_with_key(it => it.line, (request.specimen_id, place)).to_list()
  SampleFile {
    place,
    cut,
    taken: taken(db, request),
    returnable: db.returnable(request.specimen_id, place),
    returns: rows.map(((key, row)) => ShownReturn(db, user.id, key, row)),
  }
}

pub data Uncut { key number: Int, specimen_name: Text, researcher: Text, amount: Amount }

// The samples that await their cut, for one specimen or for all. Oldest request first.
pub fn uncut(db: State, specimen_id: Text?) -> List<Uncut> {
  numbers = if specimen_id is some(id) {
    db.samples.all_with_key(it => it.uncut, id).keys()
  } else {
    db.samples.all_by(it => it.uncut).keys().sorted()
  }

  numbers.map(number => {
    request = db.requests.get(number) else panic("a sample has its request")
    Uncut {
      number,
      specimen_name: db.details_of(request.specimen_id).name,
      researcher: request.proposal.researcher,
      amount: request.proposal.amount,
    }
  })
}
