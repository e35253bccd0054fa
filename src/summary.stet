// A request as every screen shows it.
import ../share/voting { Standing }
import ./records { Choice, Outcome, Proposal, Request }
import ./state { State }

pub table Verdict | title: Str  | tone: Literal {
  approved        | "Approved"  | "success"
  declined        | "Declined"  | "danger"
  withdrawn       | "Withdrawn" | ""
}

table verdict_of(outcome: Outcome) -> Verdict {
  :approved(_) => :approved
  :declined    => :declined
  :withdrawn   => :withdrawn
}

pub data ShownDecision { verdict: Verdict, note: Text, manager: Text, made_at: Moment }

pub data Summary {
  key number: Int,
  revision: Int,
  specimen_id: Text,
  // A request that has been decided has the name and number that it was decided under.
  specimen_name: Text,
  catalog_number: Text,
  relabeled_as: Text?,  // the present ones, if they differ
  proposal: Proposal,
  entered_at: Moment,
  standing: Standing,
  is_bar_raised: Bool,  // by an approval, an excess or a loss, while it waited
  my_choice: Choice?,
  decision: ShownDecision?,
}

pub fn Summary.new(db: State, user_id: Str, number: Int, request: Request) -> Summary {
  present = db.details_of(request.specimen_id).label()
  label = request.decision?.label else present
  standing = db.standing(number, request)
  stock_when_asked = db.stock_after(request.specimen_id, request.lines_before)
  first_bar = voting.bar_for(stock_when_asked, request.proposal.amount)
  Summary {
    number,
    revision: request.revision,
    specimen_id: request.specimen_id,
    specimen_name: label.name,
    catalog_number: label.catalog_number,
    relabeled_as: if label == present { none } else { present.text() },
    proposal: request.proposal,
    entered_at: request.entered_at,
    standing,
    is_bar_raised: request.decision is none and standing.bar() != first_bar,
    my_choice: db.choice_of(user_id, number, request.revision),
    decision: request.decision.map(made => ShownDecision {
      verdict: verdict_of(made.outcome),
      note: made.note,
      manager: db.name_of(made.manager_id),
      made_at: made.made_at,
    }),
  }
}
