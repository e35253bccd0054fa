import ./helpers { described, proposed }
import ./records { Decision, Specimen }

test "a decision that was saved without its specimen's name shows the present one" {
  var db = State {}
  db.names.insert("mary", "Mary")
  db.specimens.insert("dodo", Specimen {
    details: described("Raphus", 9),
    recorded_at: Moment.epoch(),
  })

  decision = Decision {
    outcome: :withdrawn,
    note: "",
    stock: db.stock("dodo"),
    committee: [],
    manager_id: "mary",
    made_at: Moment.epoch(),
  }

  request = Request {
    specimen_id: "dodo",
    proposal: proposed(1),
    entered_at: Moment.epoch(),
    decision,
  }

  shown = Summary(db, "mary", 1, request)
  expect shown.specimen_name == "Raphus" and shown.catalog_number == "NH Raphus"
  expect shown.relabeled_as is none
}
