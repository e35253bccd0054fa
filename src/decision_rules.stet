// The rules for what a decision puts on record, which the roll call, the table of decisions and the
// spreadsheet are drawn from. Like approval_rules.stet, it uses none of the mutations' helpers.
part of state

fn check_decisions(before: State, after: State, edit tx: saved_state.Tx) {
  are_signed = all_new_decisions(before, after, (_, _, decision) => {
    decision.manager_id == tx.user_id and decision.made_at == tx.now
  })

  kept_signed = tx.keeps_rule("a decision says who made it, and when", are_signed)
  proved require kept_signed

  list_who_sat = all_new_decisions(before, after, (_, _, decision) => {
    decision.committee == before.curators.all().keys()
  })

  kept_committees = tx.keeps_rule("a decision lists exactly those who sat", list_who_sat)
  proved require kept_committees

  match_ledger = all_new_decisions(before, after, (_, request, decision) => {
    // An approval is tied to its own cut, by `is_in_ledger`.
    decision.outcome is :approved(_) or after.ledger_ends_at(request.specimen_id, decision.stock)
  })

  kept_stocks = tx.keeps_rule("a request is closed on the material in the ledger", match_ledger)
  proved require kept_stocks
}

// Tests each request that this change has decided, with its number.
fn all_new_decisions(
  before: State,
  after: State,
  rule: fn(Int, Request, Decision) -> Bool,
) -> Bool {
  after.requests.all_changes(before.requests, (number, old_row, new_row) => {
    request = new_row else return true
    decision = request.decision else return true
    old_row?.decision is not none or rule(number, request, decision)
  })
}

fn State.ledger_ends_at(self, specimen_id: Str, stock: Stock) -> Bool {
  if @specimens.get(specimen_id)?.details.original != stock.original { return false }
  last = @cuts.count_under(specimen_id)
  if last == 0 { return stock.remaining == stock.original }
  @cuts.get((specimen_id, last))?.left == stock.remaining
}
