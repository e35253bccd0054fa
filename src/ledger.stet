// Each specimen's ledger, which has every change to its material.
import fields
import server/backend { User }
import ../share/material { Mass }
import ./access
import ./records { Line }
import ./state { State }

pub table Kind | title: Str {
  approval     | "Approval"
}

pub data ShownLine {
  key place: Int,
  kind: Kind,
  made_at: Moment,
  amount: Mass,
  left: Mass,
  person: Text,  // who made it
  request: Int?,
}

pub ShownLine is fields.Fields

fn ShownLine.new(db: State, specimen_id: Str, place: Int, line: Line) -> ShownLine {
  :approval(number) = line.cause
  decision = db.requests.get(number)?.decision else panic("an approval has its decision")
  ShownLine {
    place,
    kind: :approval,
    made_at: decision.made_at,
    amount: db.stock_after(specimen_id, place - 1).remaining - line.left,
    left: line.left,
    person: db.name_of(decision.manager_id),
    request: number,
  }
}

pub data Ledger { lines: List<ShownLine> }

export query of_specimen(_: User, db: State, id: Text) -> Ledger {
  _ = access.specimen(db, id)
  rows = db.ledger.all().under(id).to_list()
  Ledger { lines: rows.map((((_, place), line)) => ShownLine(db, id, place, line)) }
}
