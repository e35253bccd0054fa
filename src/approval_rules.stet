// The rules for each approval. None of it uses share/voting.stet or
// `State.standing`, which the mutations decide by, so a mistake in those can't be in the rules too.
part of state

fn check_approvals(before: State, after: State, edit tx: saved_state.Tx) {
  State { requests, .. } = after
  are_final = requests.all_old_rows(before.requests, request => request.decision is none)
  kept_final = tx.keeps_rule("a decision is final", are_final)
  proved require kept_final

  have_votes = requests.all_changes(before.requests, (number, _, request) => {
    request is some(saved) and before.has_the_votes(number, saved)
  })

  kept_votes = tx.keeps_rule("an approval has the votes for what it leaves", have_votes)
  proved require kept_votes

  have_lines = requests.all_changes(before.requests, (number, _, request) => {
    request is some(saved) and after.is_in_ledger(number, saved)
  })

  kept_lines = tx.keeps_rule("an approval is judged on the material in the ledger", have_lines)
  proved require kept_lines
}

pub fn State.has_the_votes(self, number: Int, request: Request) -> Bool {
  decision = request.decision else return true
  if decision.outcome is not :approved(_) { return true }

  committee = @curators.all().keys()
  approvals = count_approvals(committee, @votes, number, request.revision)
  seats = committee.size + @departed_objectors(number).size
  left = decision.stock.remaining - request.proposal.amount
  if left * 2 >= decision.stock.original { return approvals * 2 > seats }
  approvals == seats and approvals > 0
}

pub fn State.departed_objectors(self, number: Int) -> List<Text> {
  @voters_on(number).filter(id => @is_departed_objector(number, id))
}

fn State.is_departed_objector(self, number: Int, id: Str) -> Bool {
  not @curators.has(id)
    and @votes.get((number, id)) is some(vote)
    and vote.ballot.choice is not :approve
}

// The request is waiting, and has both the material and the votes.
pub spec fn State.should_pass(self, number: Int) -> Bool {
  request = @requests.row(number) else return false
  committee = @curators.all().keys()
  approvals = count_approvals(committee, @votes, number, request.revision)
  seats = committee.size + @departed_objectors(number).size
  request.decision is none and any stock: Stock {
    left = stock.remaining.units - request.proposal.amount.units
    @has_stock(request.specimen_id, stock)
      and left >= 0
      and approvals * 2 > seats
      and (left * 2 >= stock.original.units or approvals == seats)
  }
}

fn count_approvals(
  committee: [Text],
  votes: store.Table<(Int, Text), Vote>,
  number: Int,
  revision: Int,
) -> Int {
  committee.count(id => approves(votes.get((number, id)), revision))
}

fn approves(row: Vote?, revision: Int) -> Bool {
  row is some(vote) and vote.revision == revision and vote.ballot.choice is :approve
}

fn State.is_in_ledger(self, number: Int, request: Request) -> Bool {
  decision = request.decision else return true
  :approved(place) = decision.outcome else return true
  line = @ledger.get((request.specimen_id, place)) else return false
  line.cause == :approval(number)
    and decision.stock.remaining == line.left + request.proposal.amount
    and @specimens.get(request.specimen_id)?.details.original == decision.stock.original
}

// Taking a curator who opposed or abstained off the committee never helps that request pass,
// whichever wording they voted on.
pub proof fn removing_an_objector_never_helps(
  before: State,
  after: State,
  objector: Text,
  number: Int,
  request: Request,
) {
  require before.votes.row((number, objector)) is some(vote) and vote.ballot.choice is not :approve
  require identical(after.votes, before.votes)
  require before.curators.has(objector) and not after.curators.has(objector)
  require after.curators.differs_only_at(before.curators, objector)
  require before.committee() returns _ and after.committee() returns _
  require before.voters_on(number) returns _ and after.voters_on(number) returns _
  claim if after.has_the_votes(number, request) { before.has_the_votes(number, request) }

  // The committee loses at most one member, and gains no approval.
  (was, now) = (before.curators.all().keys(), after.curators.all().keys())
  pigeonhole(was, id => id, now + [objector])
  filter_keeps_distinct(now, id => approves(after.votes.row((number, id)), request.revision))
  pigeonhole(
    now.filter(id => approves(after.votes.row((number, id)), request.revision)),
    id => id,
    was.filter(id => approves(before.votes.row((number, id)), request.revision)),
  )

  // The seat that's kept makes up for that member.
  departed = before.departed_objectors(number)
  voters = before.voters_on(number)
  filter_keeps_distinct(voters, id => before.is_departed_objector(number, id))
  distinct_push(departed, objector, id => id)
  pigeonhole(departed + [objector], id => id, after.departed_objectors(number))
}

proof fn filter_keeps_distinct(ids: [Text], keeps: fn(Text) -> Bool) {
  require ids.all_distinct(id => id)
  claim ids.filter(keeps).all_distinct(id => id)

  if ids.size > 0 { filter_keeps_distinct(ids[..ids.size - 1], keeps) }
}
