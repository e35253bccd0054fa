// The requests that have been decided, as rows for a table or a spreadsheet.
import csv
import fields
import time
import server/backend { User }
import server/http { Request, SignedIn }
import server/sheets
import server/verbs { Verbs }
import ../share/material { Amount, Mass }
import ./access
import ./samples
import ./state { database, State }
import ./summary { Summary, Verdict }

pub data Decided {
  key number: Int,
  decided_at: Moment,
  verdict: Verdict,
  specimen: Text,
  catalog_number: Text,
  relabeled_as: Text?,
  researcher: Text,
  institution: Text,
  method: Text,
  amount: Amount,
  approving: Int,
  curators: Int,
  left: Mass,    // after the decision, so one that wasn't approved takes nothing from it
  taken: Mass?,  // as of now, with any excess and returns
}

pub Decided is fields.Fields

// Returns none for a request that's still waiting.
fn row_for(request: Summary, taken: Mass?) -> Decided? {
  decision = try request.decision
  Summary { proposal, standing, .. } = request
  left = if decision.verdict is :approved { standing.passed_on() } else { standing.stock }
  Decided {
    number: request.number,
    decided_at: decision.made_at,
    verdict: decision.verdict,
    specimen: request.specimen_name,
    catalog_number: request.catalog_number,
    relabeled_as: request.relabeled_as,
    researcher: proposal.researcher,
    institution: proposal.institution,
    method: proposal.method,
    amount: proposal.amount,
    approving: standing.tally.approving,
    curators: standing.tally.curators,
    left: left.remaining,
    taken,
  }
}

// Newest first. Of those that were finalized together, the later one left less.
fn rows(db: State, user_id: Str, specimen_id: Text?) -> List<Decided> {
  requests = if specimen_id is some(id) {
    access.requests_for(db, id)
  } else {
    access.all_requests(db)
  }

  requests
    .filter_map(
      ((number, request)) => row_for(
        Summary(db, user_id, number, request),
        samples.taken(db, request),
      )
    )
    .sorted_by(row => (-row.decided_at.ms(), row.left))
}

export query list(user: User, db: State, specimen_id: Text?) -> List<Decided> {
  rows(db, user.id, specimen_id)
}

pub fn add_download(edit router: backend.Router) {
  router.read("GET /decisions.csv", (caller: SignedIn<Text>, request: Request) => {
    database.read(
      request,
      db => sheets.download("decisions.csv", to_sheet(rows(db, caller.id, none))),
    )
  })
}

fn to_sheet(decided: [Decided]) -> csv.Writer {
  // The catalog number is a code, or a spreadsheet might take it for a date.
  var sheet = csv.Writer.for_people(',', [:general, :general, :words, :words, :codes])
  sheet.write_row(headings)
  for row in decided {
    sheet.write_row([
      "{row.number}",
      "{time.date(row.decided_at)}",
      row.verdict.title,
      row.specimen,
      row.catalog_number,
      row.researcher,
      row.institution,
      row.method,
      "{row.amount}",
      "{row.approving}",
      "{row.curators}",
      "{row.left}",
      row.taken.map(mass => "{mass}") else "",
    ])
  }

  sheet
}

const headings: List<Text> = [
  "Request", "Date (UTC)", "Decision", "Specimen", "Catalog number", "Researcher", "Institution",
  "Method", "Requested (mg)", "Approving", "Curators", "Left (mg)", "Taken (mg)",
]
