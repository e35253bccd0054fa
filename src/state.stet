// What the server saves. Rows are held in memory, and each change is synced to a log on disk before
// the reply is sent. rules.stet has what every change must obey.
part rules
part approval_rules
part decision_rules
part ledger_rules
part cut_rules
part return_rules
part weighing_rules
part minute_rules

import server/members
import server/saved_state
import server/store
import ../share/material { Mass, Milligrams, Stock, mg }
import ../share/spelling
import ../share/voting { Standing, Tally }
import ./records {
  Ballot, Choice, Decision, Entry, EntryIndexes, FormerNumberIndexes, Line, Request, RequestIndexes,
  Return, ReturnIndexes, Sample, SampleIndexes, Specimen, SpecimenDetails, SpecimenIndexes,
  UserName, Vote, Weighing,
}
import ./roles { Role }

pub type State {
  // By user id. Show these to others, and not email addresses.
  pub names: store.Table<Text, UserName> = store.Table(),
  // The committee, by user id, with when each took their seat.
  pub curators: store.Table<Text, Moment> = store.Table(),
  pub specimens: store.Table<Text, Specimen, store.InMemory, SpecimenIndexes> = store.Table(),
  // When a fixed specimen last gave up a catalog number, by its id and that number as it was
  // written. The row stays if the specimen takes the number back.
  pub former_numbers: store.Table<(Text, Text), Moment, store.InMemory, FormerNumberIndexes> =
    store.Table(),
  // By their numbers, which count from 1.
  pub requests: store.Table<Int, Request, store.InMemory, RequestIndexes> = store.Table(),
  // By the request's number and the curator's id, so nobody has two.
  pub votes: store.Table<(Int, Text), Vote> = store.Table(),
  // By the request's number. An approval that has none was saved before cuts were recorded, and
  // counts as cut exactly.
  pub samples: store.Table<Int, Sample, store.InMemory, SampleIndexes> = store.Table(),
  // The ledgers, by the specimen's id and a place that counts from 1. The last line of a ledger is
  // the only record of what remains.
  pub ledger: store.Table<(Text, Int), Line> = store.Table(),
  // By their numbers, which count from 1.
  pub returns: store.Table<Int, Return, store.InMemory, ReturnIndexes> = store.Table(),
  // Each specimen's last weighing, by its id. The minutes have the earlier ones.
  pub weighings: store.Table<Text, Weighing> = store.Table(),
  pub minutes: store.Table<Text, Entry, store.InMemory, EntryIndexes> = store.Table(),
}

// The ledger is saved under the name that it had when it held only approvals, then called cuts.
pub State is store.Tables { ledger as "cuts" }

pub const database = saved_state.Database<State>.new()

// Users sign in with an email address that they've shown is theirs. Their session is in a cookie.
pub const store_options: saved_state.Options = saved_state.Options {
  members: members.Options {
    token_transport: :cookie,
    names: :confirmed_emails,
    top_role: Role.manager.rank,  // So that a manager who leaves can be removed by another.
  },
}

pub fn State.name_of(self, user_id: Str) -> UserName {
  @names.get(user_id) else panic("every account is given a name")
}

// One's own name can be respelled, and that of a withdrawn invitee is free, since they have no
// account. One with a fault can only be kept.
pub fn State.may_take_name(self, accounts: members.Members, user_id: Str, name: Str) -> Bool {
  spec is_free = (@names.row(user_id) is some(own)
      and spelling.comparison_key(own) == spelling.comparison_key(name))
    or no_other_account_is_named(@names, accounts, user_id, spelling.comparison_key(name))
  claim result == (is_free and (spelling.fault_in(name) is none or @names.row(user_id) == name))

  if spelling.fault_in(name) is not none { return @names.get(user_id) == name }
  key = spelling.comparison_key(name)
  if @names.get(user_id) is some(own) and spelling.comparison_key(own) == key { return true }
  not @names.all().to_list().any(((id, held)) => {
    accounts.get(id) is not none and spelling.comparison_key(held) == key
  })
}

pub fn is_active_curator(member: members.Member) -> Bool {
  member.role == Role.curator.rank and not member.disabled
}

pub fn State.has_requests(self, specimen_id: Str) -> Bool {
  @requests.count_by(it => it.specimen, specimen_id) > 0
}

// For an id from a saved row. One from a caller goes to `access.specimen`.
pub fn State.details_of(self, specimen_id: Str) -> SpecimenDetails {
  @specimens.get(specimen_id)?.details else panic("a request's specimen exists")
}

pub fn State.line_count(self, specimen_id: Str) -> Int { @ledger.count_under(specimen_id) }

// A specimen is fixed once its ledger has a line, even if all of that has been returned. It then
// keeps its original amount, its place in the register, and any catalog number that it gives up.
pub fn State.is_fixed(self, specimen_id: Str) -> Bool { @line_count(specimen_id) > 0 }

pub fn State.add_line(edit self, specimen_id: Str, line: Line) {
  @ledger.insert((specimen_id, @line_count(specimen_id) + 1), line)
}

pub fn State.stock(self, specimen_id: Str) -> Stock {
  @stock_after(specimen_id, @line_count(specimen_id))
}

// What a specimen had when its ledger had that many lines.
pub fn State.stock_after(self, specimen_id: Str, lines: Int) -> Stock {
  original = @details_of(specimen_id).original
  if lines == 0 { return Stock { original, remaining: original } }
  line = @ledger.get((specimen_id, lines)) else panic("a ledger has no gaps")
  Stock { original, remaining: line.left }
}

// What remains, plus the samples that await their cut and the returns that are waiting.
pub fn State.should_weigh(self, specimen_id: Str) -> Milligrams {
  uncut = @samples.all_with_key(it => it.uncut, specimen_id).keys().map(number => {
    @requests.get(number)?.proposal.amount else panic("a sample has its request")
  })

  waiting = @waiting_returns(specimen_id).values()
  @stock(specimen_id).remaining + uncut.sum() + waiting.sum(row => row.amount)
}

// Oldest first. It's a walk, so a caller that only wants their numbers copies no rows.
pub fn State.waiting_returns(
  self,
  specimen_id: Str,
) -> store.Iter<Int, Return, store.InMemory, store.ByIndex<Int>> {
  from self

  @returns.all_with_key(it => it.waiting, specimen_id)
}

// What a loss took, or a sample with any excess. Returns none for any other line, and for a sample
// that awaits its cut.
pub fn State.taken_at(self, specimen_id: Str, place: Int) -> Mass? {
  match (try @ledger.get((specimen_id, place))).cause {
    :loss(loss) => loss.amount
    :approval(number) => {
      approved = (try @requests.get(number)).proposal.amount
      sample = @samples.get(number) else return approved
      max((try sample.cut).amount, approved)
    }
    else => none
  }
}

// The total of a line's returns that are confirmed or waiting.
pub fn State.claimed_back(self, specimen_id: Str, place: Int) -> Milligrams {
  Milligrams.units(@returns.sum_by(it => it.line, (specimen_id, place)))
}

// The most that a new return against that line can be for, or none if it can't have one.
pub fn State.returnable(self, specimen_id: Str, place: Int) -> Milligrams? {
  (try @taken_at(specimen_id, place)) - @claimed_back(specimen_id, place)
}

pub fn State.committee(self) -> List<Text> { @curators.all().keys() }

pub fn State.committee_for(self, request: Request) -> List<Text> {
  // `standing` and its claims both call this, so only this claim would notice a mistake in it.
  claim result
    == if request.decision is some(decision) { decision.committee } else { @curators.all().keys() }

  request.decision?.committee else @committee()
}

// Those who have left the committee, and whose latest vote on the request opposes or abstains. They
// keep their seats on it even if that vote was set aside, or an edit would get rid of them.
pub fn State.kept_seats(self, number: Int, request: Request) -> List<Text> {
  claim if request.decision is some(decision) {
    result == decision.kept_seats
  } else {
    result == @departed_objectors(number)
  }

  if request.decision is some(decision) { return decision.kept_seats }
  @voters_on(number).filter(id => {
    not @curators.has(id) and @votes.get((number, id))?.ballot.choice is some(:oppose | :abstain)
  })
}

pub fn State.voters_on(self, number: Int) -> List<Text> {
  // The rules call this too, so only this claim would notice a mistake in it.
  claim every id: Text { result.has(id) == (@votes.row((number, id)) is not none) }
  claim result.all_distinct(id => id)

  @votes.all().under(number).keys().map(key => key.1)
}

// The numbers of a specimen's waiting requests.
pub fn State.waiting_for(self, specimen_id: Str) -> List<Int> {
  @requests.all_with_key(it => it.waiting, specimen_id).keys()
}

// Returns none if the curator hasn't voted on this revision of the request.
pub fn State.choice_of(self, curator_id: Str, number: Int, revision: Int) -> Choice? {
  vote = try @votes.get((number, curator_id))
  if vote.revision == revision { vote.ballot.choice } else { none }
}

// A request that has been decided stands as it did then.
pub fn State.standing(self, number: Int, request: Request) -> Standing {
  spec kept = @kept_seats(number, request).size
  claim result.tally.approving
    == count_approvals(@committee_for(request), @votes, number, request.revision)
  claim result.tally.withholding
    == count_withheld(@committee_for(request), @votes, number, request.revision) + kept
  claim result.tally.curators == @committee_for(request).size + kept
  claim result.tally.approving + result.tally.withholding <= result.tally.curators
  claim result.amount == request.proposal.amount
  claim if request.decision is some(decision) {
    result.stock == decision.stock
  } else {
    @ledger_ends_at(request.specimen_id, result.stock)
  }

  stock = request.decision?.stock else @stock(request.specimen_id)
  (committee, kept_seats) = (@committee_for(request), @kept_seats(number, request))
  tally = Tally {
    curators: committee.size + kept_seats.size,
    approving: committee.count(id => @choice_of(id, number, request.revision) == :approve),
    withholding: kept_seats.size
      + committee.count(id => @choice_of(id, number, request.revision) is some(:oppose | :abstain)),
    abstaining: committee.count(id => @choice_of(id, number, request.revision) == :abstain)
      + kept_seats.count(id => @votes.get((number, id))?.ballot.choice == :abstain),
  }

  Standing { stock, amount: request.proposal.amount, tally }
}
