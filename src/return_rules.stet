// The rules for returns, which are the only way for material to come back.
part of state

fn check_returns(before: State, after: State, edit tx: saved_state.Tx) {
  State { ledger, returns, .. } = after
  is_manager = tx.role >= Role.manager.rank

  are_entered = returns.all_changes(before.returns, (_, old_row, new_row) => {
    (none, some(row)) = (old_row, new_row) else return true
    is_manager and row.manager_id == tx.user_id and row.entered_at == tx.now and row.answer is none
  })

  kept_entries = tx.keeps_rule("a manager enters a return, and it then waits", are_entered)
  proved require kept_entries

  are_final = returns.all_changes(before.returns, (_, old_row, new_row) => {
    was = old_row else return true
    was.answer is none and new_row is some(now) and now == Return { ..was, answer: now.answer }
  })

  kept_final = tx.keeps_rule("a return only changes by its first answer", are_final)
  proved require kept_final

  // An answer can't add to the total, and what a line took never changes.
  are_covered = returns.all_changes(before.returns, (_, old_row, new_row) => {
    (none, some(row)) = (old_row, new_row) else return true
    after.could_give_back(
      row.specimen_id,
      row.against,
      after.claimed_back(row.specimen_id, row.against),
    )
  })

  kept_totals = tx.keeps_rule("nothing gets back more than it took", are_covered)
  proved require kept_totals

  are_answered = returns.all_changes(before.returns, (number, _, new_row) => {
    row = new_row else return true
    answer = row.answer else return true
    answer.user_id == tx.user_id and answer.made_at == tx.now and match answer.ruling {
      :confirmed => before.curators.has(tx.user_id)
        and row.manager_id != tx.user_id
        and after.last_cause(row.specimen_id) == :returned(number)
      :rejected => before.curators.has(tx.user_id)
      :withdrawn => is_manager
    }
  })

  kept_answers = tx.keeps_rule("a return is answered by someone who may", are_answered)
  proved require kept_answers

  // Only a ledger's last line can be such a line, so one return can't have two.
  are_confirmed = ledger.all_changes(before.ledger, ((specimen_id, place), _, row) => {
    line = row else return true
    if after.left_before(specimen_id, place) is some(available) and line.left <= available {
      return true
    }

    :returned(number) = line.cause else return false
    waiting = before.returns.get(number) else return false
    waiting.answer is none
      and waiting.manager_id != tx.user_id
      and before.curators.has(tx.user_id)
      and place == ledger.count_under(specimen_id)
  })

  kept_rises = tx.keeps_rule("material only rises by a curator's confirming", are_confirmed)
  proved require kept_rises

  ask_again = ledger.all_changes(before.ledger, ((specimen_id, _), _, line) => {
    if line?.cause is not some(:returned(_)) { return true }
    before.requests.all_with_key(it => it.waiting, specimen_id).keys().all(number => {
      request = before.requests.get(number) else return true
      not is_eased(before, after, request)
        or (after.requests.get(number) is some(revised) and revised.revision > request.revision)
    })
  })

  kept_bars = tx.keeps_rule("a return that lowers a bar sets votes aside", ask_again)
  proved require kept_bars
}

// The change takes a request from unanimity to a majority, or makes it fit again.
fn is_eased(before: State, after: State, request: Request) -> Bool {
  Request { specimen_id, proposal, .. } = request
  original = before.specimens.get(specimen_id)?.details.original else return false
  (some(had), some(has)) =
    (before.left_at_end(specimen_id), after.left_at_end(specimen_id)) else return false
  (would_leave, will_leave) = (had - proposal.amount, has - proposal.amount)
  would_leave < 0 <= will_leave or would_leave * 2 < original <= will_leave * 2
}

fn State.left_at_end(self, specimen_id: Str) -> Mass? {
  @left_before(specimen_id, @ledger.count_under(specimen_id) + 1)
}

fn State.could_give_back(self, specimen_id: Str, place: Int, total: Milligrams) -> Bool {
  match @ledger.get((specimen_id, place))?.cause {
    some(:loss(loss)) => total <= loss.amount
    some(:approval(number)) => {
      approved = @requests.get(number)?.proposal.amount else return false
      sample = @samples.get(number) else return total <= approved
      sample.cut is some(cut) and (total <= approved or total <= cut.amount)
    }
    else => false
  }
}
