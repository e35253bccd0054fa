// Material that comes back. A return can lower the bar, so it waits for a curator to confirm it.
import calls { Seen }
import server/backend { Staff, Tx, User }
import ../share/material { Amount, Stock, mg }
import ../share/voting
import ./access
import ./minutes
import ./notices
import ./records { Answer, Line, Reason, Remarks, Request, Return, Ruling }
import ./state { State }

// `against` is the place of a loss or an approval in the ledger. Returns the new return's number.
export mutation enter(
  _: Staff,
  edit db: State,
  edit tx: Tx,
  specimen_id: Text,
  against: Int,
  amount: Amount,
  reason: Reason,
) -> Int {
  add(edit db, edit tx, specimen_id, against, amount, reason)
}

pub fn add(
  edit db: State,
  edit tx: Tx,
  specimen_id: Str,
  against: Int,
  amount: Amount,
  reason: Reason,
) -> Int {
  room = db.returnable(specimen_id, against)
    else fail calls.invalid("A return has to be against a loss, or a sample that's been cut.")
  if amount > room {
    fail calls.invalid("Only {mg(room)} of that can still be returned.", field: "amount")
  }

  number = db.returns.size() + 1  // No return is ever removed.
  row = Return { specimen_id, against, amount, reason, manager_id: tx.user_id, entered_at: tx.now }
  db.returns.insert(number, row)
  record(edit db, edit tx, "entered", number, row, reason)
  notices.ask_to_confirm(db, edit tx, number)
  number
}

// What a curator agrees to: a return, and the requests whose votes confirming it sets aside.
pub data Confirmation { number: Int, eased: List<Int> }

export query to_confirm(user: User, db: State, number: Int) -> Confirmation {
  Confirmation { number, eased: eased_by(db, access.return_to_confirm(db, user.id, number)) }
}

export mutation confirm(edit db: State, edit tx: Tx, seen: Seen<Confirmation>) {
  number = seen.value.number
  row = access.return_to_confirm(db, tx.user_id, number)
  eased = eased_by(db, row)
  seen.check_unchanged(
    Confirmation { number, eased },
    "Nothing was confirmed, since the votes that it would set aside have changed. Look again.",
  )

  left = stock_with(db, row).remaining
  db.add_line(row.specimen_id, Line { cause: :returned(number), left })
  answer(edit db, edit tx, number, row, :confirmed, note: "")
  record(edit db, edit tx, "confirmed", number, row, quote: "")
  for request in eased { ask_again(edit db, edit tx, request, number) }
}

// What the specimen has once this waiting return is confirmed.
fn stock_with(db: State, row: Return) -> Stock {
  Stock { original, remaining } = db.stock(row.specimen_id)
  Stock { original, remaining: remaining + row.amount }
}

// The waiting requests whose bar it would lower. More material never raises one.
fn eased_by(db: State, row: Return) -> List<Int> {
  (stock, restored) = (db.stock(row.specimen_id), stock_with(db, row))
  db.waiting_for(row.specimen_id).filter(number => {
    amount = db.requests.get(number)?.proposal.amount else panic("an index only has saved rows")
    voting.bar_for(restored, amount) != voting.bar_for(stock, amount)
  })
}

fn ask_again(edit db: State, edit tx: Tx, number: Int, return_number: Int) {
  saved = access.request(db, number)
  lines_before = db.line_count(saved.specimen_id)
  db.requests.put(number, Request { ..saved, revision: saved.revision + 1, lines_before })

  bar = voting.bar_for(db.stock(saved.specimen_id), saved.proposal.amount)
  effect = if bar == :majority { "needs only a majority" } else { "fits again" }
  deed = "confirmed return {return_number}, so request {number} now {effect}, which sets aside any votes on it"
  minutes.record(edit db, edit tx, deed, request: number)
  notices.ask_for_votes(db, edit tx, number)
}

// A return's figures never change, so its number says all that was seen.
export mutation reject(edit db: State, edit tx: Tx, number: Int, note: Reason) {
  row = access.return_to_judge(db, tx.user_id, number)
  answer(edit db, edit tx, number, row, :rejected, note)
  record(edit db, edit tx, "rejected", number, row, note)
}

export mutation withdraw(_: Staff, edit db: State, edit tx: Tx, number: Int, note: Reason) {
  row = access.waiting_return(db, number)
  answer(edit db, edit tx, number, row, :withdrawn, note)
  record(edit db, edit tx, "withdrew", number, row, note)
}

fn answer(edit db: State, edit tx: Tx, number: Int, row: Return, ruling: Ruling, note: Remarks) {
  given = Answer { ruling, note, user_id: tx.user_id, made_at: tx.now }
  db.returns.put(number, Return { ..row, answer: given })
}

fn record(edit db: State, edit tx: Tx, verb: Str, number: Int, row: Return, quote: Str) {
  name = db.details_of(row.specimen_id).name
  deed = "{verb} return {number}, of {mg(row.amount)} to {name}, against {source_of(db, row)}"
  minutes.record(edit db, edit tx, deed, request: request_of(db, row), quote: quote)
}

// Returns none for a return that's against a loss.
pub fn request_of(db: State, row: Return) -> Int? {
  :approval(number) = (try db.ledger.get((row.specimen_id, row.against))).cause else return none
  number
}

fn source_of(db: State, row: Return) -> Text {
  number = request_of(db, row) else return "line {row.against} of its ledger"
  "request {number}"
}

pub data ShownAnswer { ruling: Ruling, note: Text, person: Text, made_at: Moment }

pub data ShownReturn {
  key number: Int,
  specimen_id: Text,
  specimen_name: Text,
  source: Text,  // what it's against
  amount: Amount,
  reason: Text,
  manager: Text,
  entered_at: Moment,
  is_mine: Bool,
  answer: ShownAnswer?,
}

pub fn ShownReturn.new(db: State, user_id: Str, number: Int, row: Return) -> ShownReturn {
  ShownReturn {
    number,
    specimen_id: row.specimen_id,
    specimen_name: db.details_of(row.specimen_id).name,
    source: source_of(db, row),
    amount: row.amount,
    reason: row.reason,
    manager: db.name_of(row.manager_id),
    entered_at: row.entered_at,
    is_mine: row.manager_id == user_id,
    answer: row.answer.map(it => ShownAnswer {
      ruling: it.ruling,
      note: it.note,
      person: db.name_of(it.user_id),
      made_at: it.made_at,
    }),
  }
}

// For one specimen or for all. Oldest first.
pub fn waiting(db: State, user_id: Str, specimen_id: Text?) -> List<ShownReturn> {
  rows = if specimen_id is some(id) {
    db.returns.all_with_key(it => it.waiting, id).to_list()
  } else {
    db.returns.all_by(it => it.waiting).to_list().sorted_by(row => row.0)
  }

  rows.map(((number, row)) => ShownReturn(db, user_id, number, row))
}
