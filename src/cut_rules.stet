// The rules for the record of what really came off a specimen.
part of state

fn check_cuts(before: State, after: State, edit tx: saved_state.Tx) {
  State { samples, ledger, .. } = after
  await_cuts = all_new_decisions(before, after, (number, request, decision) => {
    decision.outcome is not :approved(_)
      or samples.get(number) == Sample { specimen_id: request.specimen_id }
  })

  kept_waiting = tx.keeps_rule("a new approval awaits its cut", await_cuts)
  proved require kept_waiting

  are_once = samples.all_changes(before.samples, (number, old_row, new_row) => {
    now = new_row else return false
    was = old_row
      else return before.requests.get(number)?.decision is none
        and after.requests.get(number)?.decision?.outcome is some(:approved(_))
    was.cut is none
      and now.specimen_id == was.specimen_id
      and now.cut is some(cut)
      and tx.role >= Role.manager.rank
      and cut.manager_id == tx.user_id
      and cut.made_at == tx.now
  })

  kept_once = tx.keeps_rule("a manager records a cut once, and in their own name", are_once)
  proved require kept_once

  are_settled = samples.all_changes(before.samples, (number, _, row) => {
    is_settled(before, after, number, row?.cut else return true)
  })

  kept_settled =
    tx.keeps_rule("a cut that differs has a reason, and an excess or a return", are_settled)
  proved require kept_settled

  are_new = ledger.all_changes(before.ledger, ((specimen_id, place), _, line) => {
    some(:excess(number)) = line?.cause else return true
    before.samples.get(number)?.cut is none and place == ledger.count_under(specimen_id)
  })

  kept_excesses = tx.keeps_rule("an excess is deducted once, as its cut is recorded", are_new)
  proved require kept_excesses
}

fn is_settled(before: State, after: State, number: Int, cut: records.Cut) -> Bool {
  Request { specimen_id, proposal, decision, .. } = after.requests.get(number) else return false
  some(:approved(place)) = decision?.outcome else return false
  if cut.amount == proposal.amount { return true }
  if cut.reason.is_blank() { return false }
  if cut.amount > proposal.amount { return after.last_cause(specimen_id) == :excess(number) }

  newest = after.returns.size()
  not before.returns.has(newest)
    and after.returns.get(newest) is some(row)
    and row.specimen_id == specimen_id
    and row.against == place
    and row.amount == proposal.amount - cut.amount
}
