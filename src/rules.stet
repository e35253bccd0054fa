// The rules that are checked after every change, whichever mutation made it. If one is broken,
// nothing is saved. Each `proved require` has `stet prove` show that no mutation can break its
// rule.
part of state

pub State is saved_state.Stored {
  keeps_members = true
  keeps_jobs = true
  staff_role = Role.manager.rank

  fn rules(before: State, after: State, edit tx: saved_state.Tx) {
    // A new table won't compile until it's listed here.
    State { names, curators, specimens, requests, votes, cuts, minutes } = after
    is_manager = tx.role >= Role.manager.rank

    is_own_name = names.all_changes(before.names, (id, _, _) => id == tx.user_id)
    tx.guard_rule("only a manager sets someone else's name", is_own_name or is_manager)

    leaves_records_alone = curators.all_changes(before.curators, (_, _, _) => false)
      and specimens.all_changes(before.specimens, (_, _, _) => false)
      and requests.all_changes(before.requests, (_, _, _) => false)
    kept_managers =
      tx.keeps_rule("only a manager keeps the records", is_manager or leaves_records_alone)
    proved require kept_managers

    tx.guard_rule("the committee is all of the curators", after.seats_match(tx.members))

    are_own_votes = votes.all_changes(before.votes, ((_, voter_id), _, _) => {
      voter_id == tx.user_id and before.curators.has(voter_id)
    })

    kept_own_votes =
      tx.keeps_rule("only a curator votes, and only in their own name", are_own_votes)
    proved require kept_own_votes

    are_timely = votes.all_changes(before.votes, ((number, _), _, vote) => {
      requests.get(number) is some(request)
        and request.decision is none
        and vote?.revision == request.revision
    })

    kept_timely = tx.keeps_rule("a vote is on a waiting request, as it now reads", are_timely)
    proved require kept_timely

    asks_again = requests.all_changes(before.requests, (_, old_row, new_row) => {
      (some(was), some(now)) = (old_row, new_row) else return true
      now.revision > was.revision or now == Request { ..was, decision: now.decision }
    })

    kept_revisions = tx.keeps_rule("changing a request sets its votes aside", asks_again)
    proved require kept_revisions

    are_final = requests.all_old_rows(before.requests, request => request.decision is none)
      and cuts.all_old_rows(before.cuts, _ => false)
    kept_final = tx.keeps_rule("a decision is final", are_final)
    proved require kept_final

    have_votes = requests.all_changes(before.requests, (number, _, request) => {
      request is some(saved) and before.has_the_votes(number, saved)
    })

    kept_votes = tx.keeps_rule("an approval has the votes for what it leaves", have_votes)
    proved require kept_votes

    are_cut = requests.all_changes(before.requests, (number, _, request) => {
      request is some(saved) and after.is_in_ledger(number, saved)
    })

    kept_cuts = tx.keeps_rule("an approval is judged on the material in the ledger", are_cut)
    proved require kept_cuts

    follow_on = cuts.all_changes(before.cuts, ((specimen_id, place), _, cut) => {
      cut is some(saved) and after.follows_on(specimen_id, place, saved)
    })

    kept_ledger = tx.keeps_rule("a cut takes its amount from what the last one left", follow_on)
    proved require kept_ledger

    are_fixed = specimens.all_changes(before.specimens, (id, old_row, new_row) => {
      (some(was), some(now)) = (old_row, new_row) else return true
      was.details.original == now.details.original or cuts.count_under(id) == 0
    })

    kept_originals = tx.keeps_rule("the original amount is fixed by the first cut", are_fixed)
    proved require kept_originals

    only_grow = minutes.all_old_rows(before.minutes, _ => false)
    kept_minutes = tx.keeps_rule("the minutes are never changed", only_grow)
    proved require kept_minutes
  }

  // A new release also tests these on the rows that it starts with.
  fn invariants(before: State, after: State, edit checks: saved_state.Checks) {
    State { specimens, requests, .. } = after
    has_specimen = requests.all_new_values(
      before.requests,
      it => it.specimen_id,
      id => specimens.has(id),
    )
      and specimens.all_changes(
        before.specimens,
        (id, _, _) => specimens.has(id) or not after.has_requests(id),
      )
    kept_specimens = checks.keeps_rule("a request's specimen exists", has_specimen)
    proved require kept_specimens
  }
}

// A museum has few accounts, so this can look at all of them each time.
fn State.seats_match(self, accounts: members.Members) -> Bool {
  active = accounts.list().items.filter(is_active_curator)
  active.size == @curators.size() and active.all(curator => @curators.has(curator.id))
}
