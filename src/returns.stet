// Material that comes back. A return can lower the bar, so it waits for a curator to confirm it.
import calls
import server/backend { Staff, Tx }
import ../share/material { Amount, mg }
import ./access
import ./minutes
import ./notices
import ./records { Answer, Reason, Remarks, Return, Ruling }
import ./state { State }

// `against` is the place of a loss or an approval in the ledger. Returns the new return's number.
export mutation enter(
  _: Staff,
  edit db: State,
  edit tx: Tx,
  specimen_id: Text,
  against: Int,
  amount: Amount,
  reason: Reason,
) -> Int {
  taken = db.taken_at(specimen_id, against)
    else fail calls.invalid("A return has to be against a loss, or a sample that's been cut.")
  room = taken - db.claimed_back(specimen_id, against)
  if amount > room {
    fail calls.invalid("Only {mg(room)} of that can still be returned.", field: "amount")
  }

  number = db.returns.size() + 1  // No return is ever removed.
  row = Return { specimen_id, against, amount, reason, manager_id: tx.user_id, entered_at: tx.now }
  db.returns.insert(number, row)
  record(edit db, edit tx, "entered", number, row, reason)
  notices.ask_to_confirm(db, edit tx, number)
  number
}

// A return's figures never change, so its number says all that was seen.
export mutation reject(edit db: State, edit tx: Tx, number: Int, note: Reason) {
  row = access.return_to_judge(db, tx.user_id, number)
  answer(edit db, edit tx, number, row, :rejected, note)
  record(edit db, edit tx, "rejected", number, row, note)
}

export mutation withdraw(_: Staff, edit db: State, edit tx: Tx, number: Int, note: Reason) {
  row = access.waiting_return(db, number)
  answer(edit db, edit tx, number, row, :withdrawn, note)
  record(edit db, edit tx, "withdrew", number, row, note)
}

fn answer(edit db: State, edit tx: Tx, number: Int, row: Return, ruling: Ruling, note: Remarks) {
  given = Answer { ruling, note, user_id: tx.user_id, made_at: tx.now }
  db.returns.put(number, Return { ..row, answer: given })
}

fn record(edit db: State, edit tx: Tx, verb: Str, number: Int, row: Return, quote: Str) {
  name = db.details_of(row.specimen_id).name
  deed = "{verb} return {number}, of {mg(row.amount)} to {name}, against line {row.against} of its ledger"
  minutes.record(edit db, edit tx, deed, quote: quote)
}
