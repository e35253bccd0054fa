// The rules for the ledgers. Like approval_rules.stet, it uses none of the mutations' helpers.
part of state

fn check_ledger(before: State, after: State, edit tx: saved_state.Tx) {
  State { specimens, ledger, .. } = after
  only_grow = ledger.all_old_rows(before.ledger, _ => false)
  kept_lines = tx.keeps_rule("a ledger's lines never change", only_grow)
  proved require kept_lines

  follow_on = ledger.all_changes(before.ledger, ((specimen_id, place), _, line) => {
    line is some(saved) and after.follows_on(specimen_id, place, saved)
  })

  kept_sums = tx.keeps_rule("a line follows on from what the last one left", follow_on)
  proved require kept_sums

  are_fixed = specimens.all_changes(before.specimens, (id, old_row, new_row) => {
    was = old_row else return true
    new_row?.details.original == was.details.original or ledger.count_under(id) == 0
  })

  kept_originals = tx.keeps_rule("the original amount is fixed by the first line", are_fixed)
  proved require kept_originals

  are_signed = ledger.all_changes(before.ledger, (_, _, line) => {
    some(:loss(loss)) = line?.cause else return true
    tx.role >= Role.manager.rank and loss.manager_id == tx.user_id and loss.made_at == tx.now
  })

  kept_losses = tx.keeps_rule("only a manager records a loss, and in their own name", are_signed)
  proved require kept_losses
}

fn State.follows_on(self, specimen_id: Str, place: Int, line: Line) -> Bool {
  available = @left_before(specimen_id, place) else return false
  match line.cause {
    :approval(number) => @requests.get(number) is some(request)
      and request.specimen_id == specimen_id
      and request.decision?.outcome == :approved(place)
      and line.left == available - request.proposal.amount
    :excess(number) => @requests.get(number) is some(request)
      and request.specimen_id == specimen_id
      and @samples.get(number)?.cut is some(cut)
      and cut.amount > request.proposal.amount
      and line.left == available - (cut.amount - request.proposal.amount)
    :loss(loss) => line.left == available - loss.amount
    :returned(number) => @returns.get(number) is some(row)
      and row.specimen_id == specimen_id
      and row.answer?.ruling == :confirmed
      and line.left == available + row.amount
  }
}

// Returns none if a line at that place would leave a gap.
fn State.left_before(self, specimen_id: Str, place: Int) -> Mass? {
  if place == 1 { return (try @specimens.get(specimen_id)).details.original }
  if place > 1 { @ledger.get((specimen_id, place - 1))?.left } else { none }
}

fn State.last_cause(self, specimen_id: Str) -> records.Cause? {
  @ledger.get((specimen_id, @ledger.count_under(specimen_id)))?.cause
}
