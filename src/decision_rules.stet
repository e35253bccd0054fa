// The rules for what a decision puts on record, which the roll call, the table of decisions and the
// spreadsheet are drawn from. Like approval_rules.stet, it uses none of the mutations' helpers.
part of state

fn check_decisions(before: State, after: State, edit tx: saved_state.Tx) {
  are_signed = all_new_decisions(before, after, (_, _, decision) => {
    decision.manager_id == tx.user_id and decision.made_at == tx.now
  })

  kept_signed = tx.keeps_rule("a decision says who made it, and when", are_signed)
  proved require kept_signed

  list_who_sat = all_new_decisions(before, after, (number, _, decision) => {
    decision.committee == before.curators.all().keys()
      and decision.kept_seats == before.departed_objectors(number)
  })

  kept_committees = tx.keeps_rule("a decision lists exactly those who sat", list_who_sat)
  proved require kept_committees

  name_specimen = all_new_decisions(before, after, (_, request, decision) => {
    decision.label is some(label)
      and before.specimens.get(request.specimen_id)?.details is some(details)
      and label.name == details.name
      and label.catalog_number == details.catalog_number
  })

  kept_labels = tx.keeps_rule("a decision keeps its specimen's name and number", name_specimen)
  proved require kept_labels

  match_ledger = all_new_decisions(before, after, (_, request, decision) => {
    // An approval is tied to its own line, by `is_in_ledger`.
    decision.outcome is :approved(_) or after.ledger_ends_at(request.specimen_id, decision.stock)
  })

  kept_stocks = tx.keeps_rule("a request is closed on the material in the ledger", match_ledger)
  proved require kept_stocks

  were_lost = all_new_decisions(before, after, (number, request, decision) => {
    decision.outcome is not :declined or before.cannot_pass(number, request, decision.stock)
  })

  kept_declines = tx.keeps_rule("a request is declined only if it can't pass", were_lost)
  proved require kept_declines
}

// Tests each request that this change has decided, with its number.
fn all_new_decisions(
  before: State,
  after: State,
  rule: fn(Int, Request, Decision) -> Bool,
) -> Bool {
  after.requests.all_changes(before.requests, (number, old_row, new_row) => {
    request = new_row else return true
    decision = request.decision else return true
    old_row?.decision is not none or rule(number, request, decision)
  })
}

pub spec fn State.has_stock(self, specimen_id: Str, stock: Stock) -> Bool {
  last = @ledger.count_in(:under(specimen_id))
  @specimens.row(specimen_id)?.details.original == stock.original
    and if last == 0 {
      stock.remaining == stock.original
    } else {
      0 < last <= Int.max_value() and @ledger.row((specimen_id, last))?.left == stock.remaining
    }
}

fn State.ledger_ends_at(self, specimen_id: Str, stock: Stock) -> Bool {
  claim result == @has_stock(specimen_id, stock)

  if @specimens.get(specimen_id)?.details.original != stock.original { return false }
  last = @ledger.count_under(specimen_id)
  if last == 0 { return stock.remaining == stock.original }
  @ledger.get((specimen_id, last))?.left == stock.remaining
}

// A curator who hasn't voted may yet approve, and an empty committee has given no answer at all.
fn State.cannot_pass(self, number: Int, request: Request, stock: Stock) -> Bool {
  left = stock.remaining - request.proposal.amount
  if left < 0 { return true }

  (committee, departed) = (@curators.all().keys(), @departed_objectors(number).size)
  withheld = count_withheld(committee, @votes, number, request.revision) + departed
  withheld > 0 and (left * 2 < stock.original or withheld * 2 >= committee.size + departed)
}

fn count_withheld(
  committee: [Text],
  votes: store.Table<(Int, Text), Vote>,
  number: Int,
  revision: Int,
) -> Int {
  committee.count(id => {
    votes.get((number, id)) is some(vote)
      and vote.revision == revision
      and vote.ballot.choice is not :approve
  })
}
