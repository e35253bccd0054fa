// What a specimen weighed on the balance, compared with what the books say that it should.
import calls { Seen }
import server/backend { Staff, Tx }
import ../share/material { Mass, Milligrams, Stock, mg }
import ../share/wording { settle_first }
import ./access
import ./ledger
import ./minutes
import ./records { Loss, Remarks, Weighing }
import ./state { State }

// `seen` is what the manager was shown that the specimen should weigh.
export mutation record(
  _: Staff,
  edit db: State,
  edit tx: Tx,
  specimen_id: Text,
  seen: Seen<Milligrams>,
  reading: Mass,
  note: Remarks,
) {
  spec figure = (old db).should_weigh(specimen_id)
  spec has_waiting_return = any number: Int {
    (old db).returns.row(number) is some(row)
      and row.specimen_id == specimen_id
      and row.answer is none
  }

  claim every stock: Stock {
    if (old db).has_stock(specimen_id, stock) {
      succeeds
        == (seen.value == figure
          and figure - reading <= stock.remaining
          and (reading >= figure or not has_waiting_return))
    }
  }

  claim if succeeds {
    db.weighings.row(specimen_id) is some(saved)
      and (saved.reading, saved.expected) == (reading, seen.value)
      and saved.note == note
  }

  // The books then agree with a low reading, so the same difference can't be found again.
  claim if succeeds and db.should_weigh(specimen_id) returns now { now == min(reading, figure) }

  // Material that a waiting return may or may not bring back is never deducted again.
  claim if succeeds and has_waiting_return { identical(db.ledger, old db.ledger) }

  // No reading gives a manager more material to hand out.
  claim every was: Stock {
    every now: Stock {
      if succeeds and (old db).has_stock(specimen_id, was) and db.has_stock(specimen_id, now) {
        now.remaining <= was.remaining and now.original == was.original
      }
    }
  }

  label = access.specimen(db, specimen_id).details.label().text()
  (expected, remaining) = (db.should_weigh(specimen_id), db.stock(specimen_id).remaining)
  seen.check_unchanged(
    expected,
    "Nothing was saved, since it should now weigh {mg(expected)}. Look again.",
  )

  // The balance can't tell whether a waiting return is real.
  missing = expected - reading
  waiting = db.waiting_returns(specimen_id).keys()

  // This never runs. It shows the prover a return that's waiting, if there is one.
  prove waiting.is_empty()
    or (db.returns.row(waiting[0]) is some(first)
      and first.specimen_id == specimen_id
      and first.answer is none)
  if missing > 0 and settle_first(waiting) is some(refusal) {
    fail calls.invalid(refusal, field: "reading")
  }

  if missing > remaining {
    fail calls.invalid(
      "That's {mg(missing)} short, and only {mg(remaining)} remains. Settle its cuts and returns first.",
      field: "reading",
    )
  }

  (manager_id, made_at) = (tx.user_id, tx.now)
  db.weighings.put(specimen_id, Weighing { reading, expected, note, manager_id, made_at })
  deed =
    "recorded a weighing of {mg(reading)} for {label}, which should have weighed {mg(expected)}"
  minutes.record(edit db, edit tx, deed, quote: note)

  // A high reading adds nothing. More material can lower a bar, so that takes a curator.
  if missing > 0 {
    loss = Loss { amount: missing, reason: note, reading, manager_id, made_at }
    ledger.deduct_loss(edit db, edit tx, specimen_id, loss)
  }
}

pub data ShownWeighing { reading: Mass, expected: Milligrams, manager: Text, made_at: Moment }

// Returns none if the specimen has never been weighed.
pub fn last(db: State, specimen_id: Str) -> ShownWeighing? {
  Weighing { reading, expected, manager_id, made_at, .. } = try db.weighings.get(specimen_id)
  ShownWeighing { reading, expected, manager: db.name_of(manager_id), made_at }
}
