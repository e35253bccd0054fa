// The rules for weighings. Those for the ledger cover the loss that one finds, as they do any
// other.
part of state

fn check_weighings(before: State, after: State, edit tx: saved_state.Tx) {
  State { specimens, ledger, weighings, .. } = after
  are_signed = weighings.all_changes(before.weighings, (id, _, row) => {
    weighing = row else return not specimens.has(id)
    tx.role >= Role.manager.rank
      and weighing.manager_id == tx.user_id
      and weighing.made_at == tx.now
  })

  kept_signed =
    tx.keeps_rule("a manager records a weighing, and it stays until the next", are_signed)
  proved require kept_signed

  are_current = weighings.all_changes(before.weighings, (id, _, row) => {
    weighing = row else return true
    before.specimens.has(id) and weighing.expected == before.should_weigh(id)
  })

  kept_figures = tx.keeps_rule("a weighing is against what the specimen should weigh", are_current)
  proved require kept_figures

  are_settled = weighings.all_changes(before.weighings, (id, _, row) => {
    Weighing { reading, expected, note, .. } = row else return true
    new_lines = ledger.count_under(id) - before.ledger.count_under(id)
    if reading >= expected { return new_lines == 0 }
    new_lines == 1
      and after.last_cause(id) is some(:loss(loss))
      and loss.amount == expected - reading
      and loss.reading == reading
      and loss.reason == note
  })

  kept_settled = tx.keeps_rule("a weighing deducts just what it finds missing", are_settled)
  proved require kept_settled

  // If the return were then turned down, the same material would have been deducted twice.
  await_returns = ledger.all_changes(before.ledger, ((id, _), _, line) => {
    some(:loss(loss)) = line?.cause else return true
    loss.reading is none or before.returns.all_with_key(it => it.waiting, id).keys().is_empty()
  })

  kept_waiting = tx.keeps_rule("no weighing deducts while a return waits", await_returns)
  proved require kept_waiting
}
