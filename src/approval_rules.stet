// What rules.stet asks of each approval and each cut. None of it uses share/voting.stet or
// `State.standing`, which the mutations decide by, so a mistake in those can't be in the rules too.
part of state

pub fn State.has_the_votes(self, number: Int, request: Request) -> Bool {
  decision = request.decision else return true
  if decision.outcome is not :approved(_) { return true }

  committee = @curators.all().keys()
  approvals = count_approvals(committee, @votes, number, request.revision)
  left = decision.stock.remaining - request.proposal.amount
  if left * 2 >= decision.stock.original { return approvals * 2 > committee.size }
  approvals == committee.size and approvals > 0
}

fn count_approvals(
  committee: [Text],
  votes: store.Table<(Int, Text), Vote>,
  number: Int,
  revision: Int,
) -> Int {
  committee.count(id => {
    votes.get((number, id)) is some(vote)
      and vote.revision == revision
      and vote.ballot.choice is :approve
  })
}

fn State.is_in_ledger(self, number: Int, request: Request) -> Bool {
  decision = request.decision else return true
  :approved(place) = decision.outcome else return true
  cut = @cuts.get((request.specimen_id, place)) else return false
  cut.request == number
    and decision.stock.remaining == cut.left + request.proposal.amount
    and @specimens.get(request.specimen_id)?.details.original == decision.stock.original
}

fn State.follows_on(self, specimen_id: Str, place: Int, cut: Cut) -> Bool {
  request = @requests.get(cut.request) else return false
  if request.specimen_id != specimen_id or request.decision?.outcome != :approved(place) {
    return false
  }

  available = cut.left + request.proposal.amount
  if place == 1 {
    return @specimens.get(specimen_id)?.details.original == available
  }

  place > 1 and @cuts.get((specimen_id, place - 1))?.left == available
}
