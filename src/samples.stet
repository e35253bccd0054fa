// What really came off a specimen for an approved request.
import calls
import server/backend { Staff, Tx }
import ../share/material { Amount, Mass, mg }
import ./access
import ./ledger
import ./minutes
import ./notices
import ./records { Cut, Line, Remarks, Sample }
import ./returns
import ./state { State }

export mutation record_cut(
  _: Staff,
  edit db: State,
  edit tx: Tx,
  number: Int,
  amount: Mass,
  reason: Remarks,
) {
  request = access.request(db, number)
  some(:approved(place)) =
    request.decision?.outcome else fail calls.invalid("Request {number} hasn't been approved.")
  sample = access.uncut_sample(db, number)
  approved = request.proposal.amount
  if amount != approved and reason.is_blank() {
    fail calls.invalid("Say why it isn't the {mg(approved)} that was approved.", field: "reason")
  }

  cut = Cut { amount, reason, manager_id: tx.user_id, made_at: tx.now }
  db.samples.put(number, Sample { ..sample, cut })
  deed = "recorded a cut of {mg(amount)} for request {number}, {compared(amount, approved)}"
  minutes.record(edit db, edit tx, deed, request: number, quote: reason)
  if amount > approved {
    deduct_excess(edit db, edit tx, number, request.specimen_id, amount - approved)
  } else if amount < approved {
    _ = returns.add(edit db, edit tx, request.specimen_id, place, approved - amount, reason)
  }
}

fn compared(amount: Mass, approved: Amount) -> Text {
  if amount > approved {
    return "which is {mg(amount - approved)} beyond the approval"
  }

  if amount < approved {
    return "which is {mg(approved - amount)} short of the approval"
  }

  "exactly as approved"
}

fn deduct_excess(edit db: State, edit tx: Tx, number: Int, specimen_id: Str, excess: Amount) {
  stock = db.stock(specimen_id)
  left = stock.after(excess) else fail calls.invalid(
    "That's {mg(excess)} beyond the approval, and only {mg(stock.remaining)} remains.",
    field: "amount",
  )

  db.add_line(specimen_id, Line { cause: :excess(number), left: left.remaining })
  notices.tell_of_excess(db, edit tx, number)
  cause = "recorded an excess of {mg(excess)} on request {number}"
  ledger.announce_raised_bars(edit db, edit tx, specimen_id, stock, cause)
}
