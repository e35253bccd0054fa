// The register of specimens.
import fields
import server/backend { User }
import ../share/material { Amount }
import ./access
import ./state { State }

pub data ListedSpecimen {
  key id: Text,
  catalog_number: Text,
  name: Text,
  collection: Text,
  original: Amount,
}

pub ListedSpecimen is fields.Fields

export query list(user: User, db: State) -> List<ListedSpecimen> {
  access.all_specimens(db, user).map(((id, specimen)) => ListedSpecimen {
    id,
    catalog_number: specimen.catalog_number,
    name: specimen.name,
    collection: specimen.collection,
    original: specimen.original,
  })
}
