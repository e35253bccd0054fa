// Each specimen's ledger, which has every change to its material.
import calls
import fields
import server/backend { Staff, Tx, User }
import ../share/material { Amount, Mass, Milligrams, Stock, mg }
import ../share/voting
import ./access
import ./minutes
import ./notices
import ./records { Answer, Cause, Cut, Line, Loss, Reason }
import ./returns { ShownReturn }
import ./samples { Uncut }
import ./state { State }
import ./weighings { ShownWeighing }

export mutation record_loss(
  _: Staff,
  edit db: State,
  edit tx: Tx,
  specimen_id: Text,
  amount: Amount,
  reason: Reason,
) {
  claim every stock: Stock {
    if (old db).has_stock(specimen_id, stock) { succeeds == (amount <= stock.remaining) }
  }

  claim if succeeds {
    any place: Int {
      (old db).ledger.row((specimen_id, place)) is none
        and db.ledger.row((specimen_id, place))?.cause is some(:loss(saved))
        and saved.amount == amount
        and saved.reason == reason
    }
  }

  loss = Loss { amount, reason, manager_id: tx.user_id, made_at: tx.now }
  deduct_loss(edit db, edit tx, specimen_id, loss)
}

pub fn deduct_loss(edit db: State, edit tx: Tx, specimen_id: Str, loss: Loss) {
  claim every stock: Stock {
    if (old db).has_stock(specimen_id, stock) {
      succeeds == (loss.amount <= stock.remaining)
        and if succeeds {
          stock.after(loss.amount) is some(left) and db.has_stock(specimen_id, left)
        }
    }
  }

  claim if succeeds
      and (old db).should_weigh(specimen_id) returns was
      and db.should_weigh(specimen_id) returns now {
    now == was - loss.amount
  }

  Loss { amount, reason, .. } = loss
  label = access.specimen(db, specimen_id).details.label().text()
  stock = db.stock(specimen_id)
  left = stock.after(amount) else fail calls.invalid(
    "That's more than the {mg(stock.remaining)} that remains.",
    field: "amount",
  )

  db.add_line(specimen_id, Line { cause: :loss(loss), left: left.remaining })
  cause = "recorded a loss of {mg(amount)}"
  deed = "{cause}, leaving {mg(left.remaining)} of {label}"
  minutes.record(edit db, edit tx, deed, quote: reason)
  announce_raised_bars(edit db, edit tx, specimen_id, stock, cause)
}

// A bar is always worked out from the ledger, so its new line has already raised these.
pub fn announce_raised_bars(
  edit db: State,
  edit tx: Tx,
  specimen_id: Str,
  earlier: Stock,
  cause: Str,
) {
  claim minutes.are_kept(old db, db) and minutes.are_signed(old db, db, tx.user_id, tx.now)

  for number in db.waiting_for(specimen_id) {
    amount = access.request(db, number).proposal.amount
    bar = voting.bar_for(db.stock(specimen_id), amount)
    if bar == voting.bar_for(earlier, amount) { continue }
    effect = if bar is none { "asks for more than remains" } else { "needs every curator" }
    minutes.record(edit db, edit tx, "{cause}, so request {number} now {effect}", request: number)
    notices.ask_for_votes(db, edit tx, number)
  }
}

pub table Kind | title: Str {
  approval     | "Approval"
  excess       | "Beyond the approval"
  loss         | "Loss"
  returned     | "Return"
}

pub data ShownLine {
  key place: Int,
  kind: Kind,
  made_at: Moment,
  amount: Mass,
  left: Mass,
  person: Text,  // who made it, or confirmed it
  request: Int?,
  against: Int?,   // for a return, the place of its loss or approval
  reading: Mass?,  // for a loss that a weighing found
  reason: Text,
  returnable: Mass?,
}

pub ShownLine is fields.Fields

// Who or what a line came from.
data Origin {
  kind: Kind,
  user_id: Text,
  made_at: Moment,
  request: Int? = none,
  against: Int? = none,
  reading: Mass? = none,
  reason: Text = "",
}

fn origin_of(db: State, cause: Cause) -> Origin {
  match cause {
    :approval(request) => {
      decision = db.requests.get(request)?.decision else panic("an approval has its decision")
      Origin { kind: :approval, user_id: decision.manager_id, made_at: decision.made_at, request }
    }
    :excess(request) => {
      Cut { manager_id, made_at, reason, .. } =
        db.samples.get(request)?.cut else panic("an excess has its cut")
      Origin { kind: :excess, user_id: manager_id, made_at, request, reason }
    }
    :loss(Loss { manager_id, made_at, reading, reason, .. }) => Origin {
      kind: :loss,
      user_id: manager_id,
      made_at,
      reading,
      reason,
    }
    :returned(number) => {
      row = db.returns.get(number) else panic("a return's line has its return")
      Answer { user_id, made_at, .. } = row.answer else panic("it has been confirmed")
      Origin {
        kind: :returned,
        user_id,
        made_at,
        request: returns.request_of(db, row),
        against: row.against,
        reason: row.reason,
      }
    }
  }
}

fn ShownLine.new(db: State, specimen_id: Str, place: Int, line: Line) -> ShownLine {
  Origin { kind, user_id, made_at, request, against, reading, reason } = origin_of(db, line.cause)
  earlier = db.stock_after(specimen_id, place - 1).remaining
  amount = if kind is :returned { line.left - earlier } else { earlier - line.left }
  (person, returnable) = (db.name_of(user_id), db.returnable(specimen_id, place))
  ShownLine {
    place,
    kind,
    made_at,
    amount,
    left: line.left,
    person,
    request,
    against,
    reading,
    reason,
    returnable,
  }
}

pub data Ledger {
  lines: List<ShownLine>,
  uncut: List<Uncut>,
  returns: List<ShownReturn>,  // those that are waiting
  should_weigh: Milligrams,
  last_weighing: ShownWeighing?,
}

export query of_specimen(user: User, db: State, id: Text) -> Ledger {
  _ = access.specimen(db, id)
  rows = db.ledger.all().under(id).to_list()
  Ledger {
    should_weigh: db.should_weigh(id),
    last_weighing: weighings.last(db, id),
    lines: rows.map((((_, place), line)) => ShownLine(db, id, place, line)),
    uncut: samples.uncut(db, id),
    returns: returns.waiting(db, user.id, id),
  }
}
