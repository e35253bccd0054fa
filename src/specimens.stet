// The register of specimens.
import calls { Edit, Seen }
import fields
import server/backend { Staff, Tx, User }
import ../share/material { Stock, mg }
import ../share/spelling
import ./access
import ./minutes
import ./records { Specimen, SpecimenDetails }
import ./state { State }
import ./summary { Summary }
import ./votes

pub data ListedSpecimen {
  key id: Text,
  catalog_number: Text,
  name: Text,
  collection: Text,
  stock: Stock,
  per_mille_left: Int,  // to sort by
  waiting: Int,
  weighed_at: Moment?,
}

pub ListedSpecimen is fields.Fields

export query list(_: User, db: State) -> List<ListedSpecimen> {
  access.all_specimens(db).map(((id, specimen)) => ListedSpecimen {
    id,
    catalog_number: specimen.details.catalog_number,
    name: specimen.details.name,
    collection: specimen.details.collection,
    stock: db.stock(id),
    per_mille_left: db.stock(id).per_mille(),
    waiting: db.requests.count_by(it => it.waiting, id),
    weighed_at: db.weighings.get(id)?.made_at,
  })
}

pub data SpecimenFile {
  id: Text,
  details: SpecimenDetails,
  former_numbers: List<Text>,
  stock: Stock,
  is_fixed: Bool,  // Its ledger has a line.
  requests: List<Summary>,
}

fn SpecimenFile.new(db: State, user_id: Str, id: Str) -> SpecimenFile {
  details = access.specimen(db, id).details
  requests =
    access.requests_for(db, id).map(((number, request)) => Summary(db, user_id, number, request))
  former_numbers = former_numbers_of(db, id, details.catalog_number)
  is_fixed = db.is_fixed(id)
  SpecimenFile { id, details, former_numbers, stock: db.stock(id), is_fixed, requests }
}

// Oldest first, with one spelling of each, and without the number that it has now.
fn former_numbers_of(db: State, id: Str, present: Str) -> List<Text> {
  rows = db.former_numbers.all().under(id).to_list().sorted_by(row => row.1)
  var spellings = Map.of(rows, (((_, number), _)) => (spelling.comparison_key(number), copy number))
  present_key = spelling.comparison_key(present)
  spellings.retain((key, _) => key != present_key)
  spellings.values()
}

export query one(user: User, db: State, id: Text) -> SpecimenFile { SpecimenFile(db, user.id, id) }

// The same, for a screen that only a manager should be able to open.
export query to_finalize(manager: Staff, db: State, id: Text) -> SpecimenFile {
  SpecimenFile(db, manager.id, id)
}

export mutation add(_: Staff, edit db: State, edit tx: Tx, details: SpecimenDetails) -> Text {
  id = tx.new_id()
  check_new_number(db, id, details.catalog_number)
  db.specimens.insert(id, Specimen { details, recorded_at: tx.now })
  minutes.record(edit db, edit tx, "recorded {describe(details)}")
  id
}

export mutation update(
  _: Staff,
  edit db: State,
  edit tx: Tx,
  id: Text,
  change: Edit<SpecimenDetails>,
) -> SpecimenDetails {
  saved = access.specimen(db, id)
  details = change.over(saved.details)
  if details == saved.details { return details }

  if details.catalog_number != saved.details.catalog_number {
    check_new_number(db, id, details.catalog_number)
    if db.is_fixed(id) {
      db.former_numbers.put((id, saved.details.catalog_number), tx.now)
    }
  }

  if details.original != saved.details.original and db.is_fixed(id) {
    fail calls.invalid("Its ledger has a line, so the original amount is fixed.", field: "original")
  }

  if change_to_question(saved.details, details) is some(cause) {
    ask_again_about_all(edit db, edit tx, id, cause)
  }

  db.specimens.put(id, Specimen { ..saved, details })
  deed = "edited {saved.details.label().text()}, which is now {describe(details)}"
  minutes.record(edit db, edit tx, deed)
  details
}

// Says how an edit changes what the curators are asked, or returns none if it doesn't.
fn change_to_question(was: SpecimenDetails, now: SpecimenDetails) -> Text? {
  relabeled = "changed {was.label().text()} to {now.label().text()}"
  match (now.label() != was.label(), now.original != was.original) {
    (false, false) => none
    (false, true) => "corrected the original amount"
    (true, false) => relabeled
    (true, true) => "{relabeled} and corrected the original amount"
  }
}

fn ask_again_about_all(edit db: State, edit tx: Tx, specimen_id: Str, cause: Str) {
  waiting = db.waiting_for(specimen_id)
  for done, number in waiting {
    // This never runs. It tells the prover that no request so far has been missed.
    invariant every other: Int {
      if (old db).requests.row(other) is some(was) {
        db.requests.row(other) is some(now)
          and (now == was or now.decision is none)
          and now.revision >= was.revision
          and if waiting[..done].has(other) { now.revision > was.revision }
      } else {
        db.requests.row(other) is none
      }
    }

    deed = "{cause}, which sets aside any votes on request {number}"
    votes.set_aside(edit db, edit tx, number, access.request(db, number), deed)
  }
}

export mutation delete(
  _: Staff,
  edit db: State,
  edit tx: Tx,
  id: Text,
  seen: Seen<SpecimenDetails>,
) {
  details = access.specimen(db, id).details
  seen.check_unchanged(details)

  if db.has_requests(id) {
    fail calls.invalid("This specimen has requests, so it stays in the register.")
  }

  if db.is_fixed(id) {
    fail calls.invalid("This specimen's ledger has a line, so it stays in the register.")
  }

  db.specimens.remove(id)
  db.weighings.remove(id)
  minutes.record(edit db, edit tx, "deleted {describe(details)}")
}

fn describe(details: SpecimenDetails) -> Text {
  "{details.name} ({details.catalog_number}, {mg(details.original)})"
}

// A second record of one specimen would let its material be given out twice.
fn check_new_number(db: State, id: Str, catalog_number: Str) {
  key = spelling.comparison_key(catalog_number)
  for (other_id, other) in db.specimens.all_with_key(it => it.catalog, key).to_list() {
    if other_id == id { continue }
    fail calls.invalid("That number belongs to “{other.details.name}”.", field: "catalog_number")
  }

  former = db.former_numbers.all_with_key(it => it.catalog, key).keys()
  if former.first_where(it => it.0 != id) is some((owner_id, _)) {
    owner = db.details_of(owner_id).name
    fail calls.invalid("That's a former number of “{owner}”.", field: "catalog_number")
  }

  if spelling.fault_in(catalog_number) is some(fault) {
    fail calls.invalid(fault, field: "catalog_number")
  }
}
