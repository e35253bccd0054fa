// Material that comes back. A return can lower the bar, so it waits for a curator to confirm it.
import calls { Seen }
import server/backend { Staff, Tx, User }
import ../share/material { Amount, Stock, mg }
import ../share/voting
import ./access
import ./minutes
import ./notices
import ./records { Answer, Line, Reason, Remarks, Request, Return, Ruling }
import ./state { State }
import ./votes

// `against` is the place of a loss or an approval in the ledger. Returns the new return's number.
export mutation enter(
  _: Staff,
  edit db: State,
  edit tx: Tx,
  specimen_id: Text,
  against: Int,
  amount: Amount,
  reason: Reason,
) -> Int {
  claim if succeeds {
    db.returns.row(result) is some(saved)
      and (saved.specimen_id, saved.against, saved.amount) == (specimen_id, against, amount)
      and saved.reason == reason
  }

  add(edit db, edit tx, specimen_id, against, amount, reason)
}

pub fn add(
  edit db: State,
  edit tx: Tx,
  specimen_id: Str,
  against: Int,
  amount: Amount,
  reason: Reason,
) -> Int {
  room = db.returnable(specimen_id, against)
    else fail calls.invalid("A return has to be against a loss, or a sample that's been cut.")
  number = db.returns.size() + 1  // No return is ever removed.
  row = Return { specimen_id, against, amount, reason, manager_id: tx.user_id, entered_at: tx.now }
  db.returns.insert(number, row)

  // This is `amount > room`. It's asked after the insert because the prover can't follow an index's
  // total through one, and needs it for "nothing gets back more than it took". Failing saves
  // nothing.
  if db.returnable(specimen_id, against) is some(spare) and spare < 0 {
    fail calls.invalid("Only {mg(room)} of that can still be returned.", field: "amount")
  }

  record(edit db, edit tx, "entered", number, row, reason)
  notices.ask_to_confirm(db, edit tx, number)
  number
}

// What a curator agrees to: a return, and the requests whose votes confirming it sets aside.
pub data Confirmation { number: Int, eased: List<Int> }

export query to_confirm(user: User, db: State, number: Int) -> Confirmation {
  Confirmation { number, eased: eased_by(db, access.return_to_confirm(db, user.id, number)) }
}

export mutation confirm(edit db: State, edit tx: Tx, seen: Seen<Confirmation>) {
  // Confirming a return never, by itself, makes a waiting request pass.
  claim every request: Int {
    if succeeds and has_no_later_votes(old db, request) and db.should_pass(request) {
      (old db).should_pass(request)
    }
  }

  claim if succeeds {
    db.returns.row(seen.value.number)?.answer?.ruling == :confirmed
  }

  number = seen.value.number
  row = access.return_to_confirm(db, tx.user_id, number)
  seen.check_unchanged(
    Confirmation { number, eased: eased_by(db, row) },
    "Nothing was confirmed, since the votes that it would set aside have changed. Look again.",
  )

  (stock, restored) = (db.stock(row.specimen_id), stock_with(db, row))
  db.add_line(row.specimen_id, Line { cause: :returned(number), left: restored.remaining })
  answer(edit db, edit tx, number, row, :confirmed, note: "")
  record(edit db, edit tx, "confirmed", number, row, quote: "")
  ask_again_about_eased(edit db, edit tx, row.specimen_id, stock, restored, number)
  proof passes_nothing(old db, db, row.specimen_id, stock, restored)
}

// The rules only let a vote be cast on a request as it then reads, but a proof can't assume that of
// saved rows.
spec fn has_no_later_votes(db: State, number: Int) -> Bool {
  every id: Text {
    if db.votes.row((number, id)) is some(vote) and db.requests.row(number) is some(request) {
      vote.revision <= request.revision
    }
  }
}

proof fn passes_nothing(
  before: State,
  after: State,
  specimen_id: Str,
  stock: Stock,
  restored: Stock,
) {
  require identical(after.votes, before.votes) and identical(after.curators, before.curators)
  require before.has_stock(specimen_id, stock) and after.has_stock(specimen_id, restored)
  require restored.original == stock.original
  require every id: Text {
    every other: Stock {
      if id != specimen_id and after.has_stock(id, other) { before.has_stock(id, other) }
    }
  }

  require every number: Int {
    follows_return(
      before.requests.row(number),
      after.requests.row(number),
      specimen_id,
      stock,
      restored,
    )
  }

  claim every number: Int {
    if has_no_later_votes(before, number) and after.should_pass(number) {
      before.should_pass(number)
    }
  }
}

// What the specimen has once this waiting return is confirmed.
fn stock_with(db: State, row: Return) -> Stock {
  Stock { original, remaining } = db.stock(row.specimen_id)
  Stock { original, remaining: remaining + row.amount }
}

// More material never raises a bar.
fn lowers_bar(stock: Stock, restored: Stock, request: Request) -> Bool {
  voting.bar_for(restored, request.proposal.amount)
    != voting.bar_for(stock, request.proposal.amount)
}

fn eased_by(db: State, row: Return) -> List<Int> {
  (stock, restored) = (db.stock(row.specimen_id), stock_with(db, row))
  db.waiting_for(row.specimen_id).filter(number => {
    db.requests.get(number) is some(request) and lowers_bar(stock, restored, request)
  })
}

fn ask_again_about_eased(
  edit db: State,
  edit tx: Tx,
  specimen_id: Str,
  stock: Stock,
  restored: Stock,
  return_number: Int,
) {
  claim minutes.are_kept(old db, db) and minutes.are_signed(old db, db, tx.user_id, tx.now)
  claim if succeeds {
    every number: Int {
      follows_return(
        (old db).requests.row(number),
        db.requests.row(number),
        specimen_id,
        stock,
        restored,
      )
    }
  }

  (waiting, lines_before) = (db.waiting_for(specimen_id), db.line_count(specimen_id))
  for done, number in waiting {
    // This never runs. It tells the prover which requests have been changed so far.
    invariant every other: Int {
      if (old db).requests.row(other) is some(was)
          and waiting[..done].has(other)
          and lowers_bar(stock, restored, was) {
        is_set_aside(was, db.requests.row(other))
      } else {
        db.requests.row(other) == (old db).requests.row(other)
      }
    }

    saved = access.request(db, number)
    if not lowers_bar(stock, restored, saved) { continue }

    bar = voting.bar_for(restored, saved.proposal.amount)
    effect = if bar == :majority { "needs only a majority" } else { "fits again" }
    deed = "confirmed return {return_number}, so request {number} now {effect}, which sets aside any votes on it"
    votes.set_aside(edit db, edit tx, number, Request { ..saved, lines_before }, deed)
  }
}

// A request's votes are set aside if the return lowers its bar, and it's otherwise left alone.
spec fn follows_return(
  old_row: Request?,
  new_row: Request?,
  specimen_id: Str,
  stock: Stock,
  restored: Stock,
) -> Bool {
  was = old_row else return new_row is none
  if was.specimen_id == specimen_id and was.decision is none and lowers_bar(stock, restored, was) {
    is_set_aside(was, new_row)
  } else {
    new_row == was
  }
}

spec fn is_set_aside(was: Request, row: Request?) -> Bool {
  row is some(now)
    and now.revision == was.revision + 1
    and was == Request { ..now, revision: was.revision, lines_before: was.lines_before }
}

// A return's figures never change, so its number says all that was seen.
export mutation reject(edit db: State, edit tx: Tx, number: Int, note: Reason) {
  row = access.return_to_judge(db, tx.user_id, number)
  answer(edit db, edit tx, number, row, :rejected, note)
  record(edit db, edit tx, "rejected", number, row, note)
}

export mutation withdraw(_: Staff, edit db: State, edit tx: Tx, number: Int, note: Reason) {
  row = access.waiting_return(db, number)
  answer(edit db, edit tx, number, row, :withdrawn, note)
  record(edit db, edit tx, "withdrew", number, row, note)
}

fn answer(edit db: State, edit tx: Tx, number: Int, row: Return, ruling: Ruling, note: Remarks) {
  given = Answer { ruling, note, user_id: tx.user_id, made_at: tx.now }
  db.returns.put(number, Return { ..row, answer: given })
}

fn record(edit db: State, edit tx: Tx, verb: Str, number: Int, row: Return, quote: Str) {
  label = db.details_of(row.specimen_id).label().text()
  deed = "{verb} return {number}, of {mg(row.amount)} to {label}, against {source_of(db, row)}"
  minutes.record(edit db, edit tx, deed, request: request_of(db, row), quote: quote)
}

// Returns none for a return that's against a loss.
pub fn request_of(db: State, row: Return) -> Int? {
  :approval(number) = (try db.ledger.get((row.specimen_id, row.against))).cause else return none
  number
}

fn source_of(db: State, row: Return) -> Text {
  number = request_of(db, row) else return "line {row.against} of its ledger"
  "request {number}"
}

pub data ShownAnswer { ruling: Ruling, note: Text, person: Text, made_at: Moment }

pub data ShownReturn {
  key number: Int,
  specimen_id: Text,
  specimen_name: Text,
  source: Text,  // what it's against
  amount: Amount,
  reason: Text,
  manager: Text,
  entered_at: Moment,
  is_mine: Bool,
  answer: ShownAnswer?,
}

pub fn ShownReturn.new(db: State, user_id: Str, number: Int, row: Return) -> ShownReturn {
  ShownReturn {
    number,
    specimen_id: row.specimen_id,
    specimen_name: db.details_of(row.specimen_id).name,
    source: source_of(db, row),
    amount: row.amount,
    reason: row.reason,
    manager: db.name_of(row.manager_id),
    entered_at: row.entered_at,
    is_mine: row.manager_id == user_id,
    answer: row.answer.map(it => ShownAnswer {
      ruling: it.ruling,
      note: it.note,
      person: db.name_of(it.user_id),
      made_at: it.made_at,
    }),
  }
}

// For one specimen or for all. Oldest first.
pub fn waiting(db: State, user_id: Str, specimen_id: Text?) -> List<ShownReturn> {
  rows = if specimen_id is some(id) {
    db.waiting_returns(id).to_list()
  } else {
    db.returns.all_by(it => it.waiting).to_list().sorted_by(row => row.0)
  }

  rows.map(((number, row)) => ShownReturn(db, user_id, number, row))
}
