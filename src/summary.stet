// A request as every screen shows it.
import ../share/voting { Standing, Tally }
import ./access
import ./records { Proposal, Request }
import ./state { State }

pub data Summary {
  key number: Int,
  revision: Int,
  specimen_id: Text,
  specimen_name: Text,
  catalog_number: Text,
  proposal: Proposal,
  entered_at: Moment,
  standing: Standing,
}

pub fn Summary.new(db: State, number: Int, request: Request) -> Summary {
  specimen = access.specimen(db, request.specimen_id).details
  Summary {
    number,
    revision: request.revision,
    specimen_id: request.specimen_id,
    specimen_name: specimen.name,
    catalog_number: specimen.catalog_number,
    proposal: request.proposal,
    entered_at: request.entered_at,
    standing: Standing {
      stock: db.stock(request.specimen_id),
      amount: request.proposal.amount,
      tally: Tally { curators: db.curators.size() },
    },
  }
}
