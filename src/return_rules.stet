// The rules for returns, which are the only way for material to come back.
part of state

fn check_returns(before: State, after: State, edit tx: saved_state.Tx) {
  State { returns, .. } = after
  is_manager = tx.role >= Role.manager.rank

  are_entered = returns.all_changes(before.returns, (_, old_row, new_row) => {
    (none, some(row)) = (old_row, new_row) else return true
    is_manager and row.manager_id == tx.user_id and row.entered_at == tx.now and row.answer is none
  })

  kept_entries = tx.keeps_rule("a manager enters a return, and it then waits", are_entered)
  proved require kept_entries

  are_final = returns.all_changes(before.returns, (_, old_row, new_row) => {
    was = old_row else return true
    was.answer is none and new_row is some(now) and now == Return { ..was, answer: now.answer }
  })

  kept_final = tx.keeps_rule("a return only changes by its first answer", are_final)
  proved require kept_final

  // An answer can't add to the total, and what a line took never changes.
  are_covered = returns.all_changes(before.returns, (_, old_row, new_row) => {
    (none, some(row)) = (old_row, new_row) else return true
    after.could_give_back(
      row.specimen_id,
      row.against,
      after.claimed_back(row.specimen_id, row.against),
    )
  })

  kept_totals = tx.keeps_rule("nothing gets back more than it took", are_covered)
  proved require kept_totals

  are_answered = returns.all_changes(before.returns, (_, _, new_row) => {
    row = new_row else return true
    answer = row.answer else return true
    answer.user_id == tx.user_id and answer.made_at == tx.now and match answer.ruling {
      :confirmed => false
      :rejected => before.curators.has(tx.user_id)
      :withdrawn => is_manager
    }
  })

  kept_answers = tx.keeps_rule("a return is answered by someone who may", are_answered)
  proved require kept_answers
}

fn State.could_give_back(self, specimen_id: Str, place: Int, total: Milligrams) -> Bool {
  match @ledger.get((specimen_id, place))?.cause {
    some(:loss(loss)) => total <= loss.amount
    else => false
  }
}
