// The register of specimens.
import calls { Edit, Seen }
import fields
import server/backend { Staff, Tx, User }
import ../share/material { Stock }
import ./access
import ./records { Specimen, SpecimenDetails }
import ./state { State }
import ./summary { Summary }

pub data ListedSpecimen {
  key id: Text,
  catalog_number: Text,
  name: Text,
  collection: Text,
  stock: Stock,
  per_mille_left: Int,  // to sort by
  waiting: Int,
}

pub ListedSpecimen is fields.Fields

export query list(_: User, db: State) -> List<ListedSpecimen> {
  access.all_specimens(db).map(((id, specimen)) => ListedSpecimen {
    id,
    catalog_number: specimen.details.catalog_number,
    name: specimen.details.name,
    collection: specimen.details.collection,
    stock: db.stock(id),
    per_mille_left: db.stock(id).per_mille(),
    waiting: db.requests.count_by(it => it.waiting, id),
  })
}

pub data SpecimenFile { id: Text, details: SpecimenDetails, stock: Stock, requests: List<Summary> }

export query one(_: User, db: State, id: Text) -> SpecimenFile {
  details = access.specimen(db, id).details
  requests = access.requests_for(db, id).map(((number, request)) => Summary(db, number, request))
  SpecimenFile { id, details, stock: db.stock(id), requests }
}

export mutation add(_: Staff, edit db: State, edit tx: Tx, details: SpecimenDetails) -> Text {
  id = tx.new_id()
  check_number_is_free(db, id, details.catalog_number)
  db.specimens.insert(id, Specimen { details, recorded_at: tx.now })
  id
}

export mutation update(
  _: Staff,
  edit db: State,
  id: Text,
  change: Edit<SpecimenDetails>,
) -> SpecimenDetails {
  saved = access.specimen(db, id)
  details = change.over(saved.details)
  check_number_is_free(db, id, details.catalog_number)
  db.specimens.put(id, Specimen { ..saved, details })
  details
}

export mutation delete(_: Staff, edit db: State, id: Text, seen: Seen<SpecimenDetails>) {
  seen.check_unchanged(access.specimen(db, id).details)
  if db.has_requests(id) {
    fail calls.invalid("This specimen has requests, so it stays in the register.")
  }

  db.specimens.remove(id)
}

// A second record of one specimen would let its material be given out twice.
fn check_number_is_free(db: State, id: Str, catalog_number: Str) {
  key = records.catalog_key(catalog_number)
  if db.specimens.find(it => it.catalog, key) is some((other_id, other)) and other_id != id {
    fail calls.invalid("That number belongs to “{other.details.name}”.", field: "catalog_number")
  }
}
