// The rules that are checked after every change, whichever mutation made it. If one is broken,
// nothing is saved. Each `proved require` has `stet prove` show that no mutation can break its
// rule.
part of state

pub State is saved_state.Stored {
  keeps_members = true
  keeps_jobs = true
  staff_role = Role.manager.rank

  fn rules(before: State, after: State, edit tx: saved_state.Tx) {
    // A new table won't compile until it's listed here, as a reminder to give it a rule.
    State {
      names: _,
      curators: _,
      specimens: _,
      former_numbers: _,
      requests: _,
      votes: _,
      samples: _,
      ledger: _,
      returns: _,
      weighings: _,
      minutes,
    } = after

    check_roles(before, after, edit tx)
    check_committee(before, after, edit tx)
    check_names(before, after, edit tx)
    check_catalog(before, after, edit tx)
    check_votes(before, after, edit tx)
    check_approvals(before, after, edit tx)
    check_ledger(before, after, edit tx)
    check_cuts(before, after, edit tx)
    check_returns(before, after, edit tx)
    check_weighings(before, after, edit tx)
    check_decisions(before, after, edit tx)

    // Keep a rule here. Without one, the helpers' proofs aren't passed on to each mutation.
    only_grow = minutes.all_old_rows(before.minutes, _ => false)
    kept_minutes = tx.keeps_rule("the minutes are never changed", only_grow)
    proved require kept_minutes
    check_minutes(before, after, edit tx)
  }

  // A new release also tests these on the rows that it starts with.
  fn invariants(before: State, after: State, edit checks: saved_state.Checks) {
    State { specimens, requests, .. } = after
    has_specimen = requests.all_new_values(
      before.requests,
      it => it.specimen_id,
      id => specimens.has(id),
    )
      and specimens.all_changes(
        before.specimens,
        (id, _, _) => specimens.has(id) or not after.has_requests(id),
      )
    kept_specimens = checks.keeps_rule("a request's specimen exists", has_specimen)
    proved require kept_specimens
  }
}

fn check_roles(before: State, after: State, edit tx: saved_state.Tx) {
  State { names, curators, specimens, former_numbers, requests, .. } = after
  is_manager = tx.role >= Role.manager.rank

  is_own_name = names.all_changes(before.names, (id, _, _) => id == tx.user_id)
  kept_names = tx.keeps_rule("only a manager sets someone else's name", is_own_name or is_manager)
  proved require kept_names

  leaves_records_alone = curators.all_changes(before.curators, (_, _, _) => false)
    and specimens.all_changes(before.specimens, (_, _, _) => false)
    and former_numbers.all_changes(before.former_numbers, (_, _, _) => false)
    and requests.all_changes(before.requests, (_, old_row, new_row) => {
      // A curator who confirms a return sets aside the votes on the requests that it eases.
      (some(was), some(now)) = (old_row, new_row) else return false
      now == Request { ..was, revision: was.revision + 1, lines_before: now.lines_before }
        and is_eased(before, after, was)
    })

  kept_managers =
    tx.keeps_rule("only a manager keeps the records", is_manager or leaves_records_alone)
  proved require kept_managers
}

// The prover can't see what Stet's library does to an account, so the first rule is only checked.
// The second, with the claims in people.stet and main.stet, proves this app's part of it.
fn check_committee(before: State, after: State, edit tx: saved_state.Tx) {
  tx.guard_rule("the committee is all of the curators", after.seats_match(tx.members))

  follow_accounts = after.curators.all_changes(before.curators, (id, _, _) => {
    after.seat_matches(tx.members, id)
  })

  kept_seats = tx.keeps_rule("a seat only changes to match its account", follow_accounts)
  proved require kept_seats
}

// Two accounts that already share one may keep it.
fn check_names(before: State, after: State, edit tx: saved_state.Tx) {
  are_free = after.names.all_changes(before.names, (id, old_row, new_row) => {
    key = spelling.comparison_key(new_row else return true)
    if old_row is some(earlier) and spelling.comparison_key(earlier) == key { return true }
    after.has_no_namesake(tx.members, id, key)
  })

  kept_free = tx.keeps_rule("an account isn't given another's name", are_free)
  proved require kept_free

  are_legible = after.names.all_changes(before.names, (_, old_row, new_row) => {
    new_row == old_row or spelling.fault_in(new_row else return true) is none
  })

  kept_legible = tx.keeps_rule("a new name reads as it's spelled", are_legible)
  proved require kept_legible
}

fn State.has_no_namesake(self, accounts: members.Members, id: Str, key: Str) -> Bool {
  claim result == no_other_account_is_named(@names, accounts, id, key)

  @names.all().to_list().all(((other, name)) => {
    other == id or accounts.get(other) is none or spelling.comparison_key(name) != key
  })
}

spec fn no_other_account_is_named(
  names: store.Table<Text, UserName>,
  accounts: members.Members,
  id: Str,
  key: Str,
) -> Bool {
  every other: Text {
    if other != id and names.row(other) is some(name) and accounts.get(other) is not none {
      spelling.comparison_key(name) != key
    }
  }
}

fn check_catalog(before: State, after: State, edit tx: saved_state.Tx) {
  are_unique = after.specimens.all_new_values(
    before.specimens,
    it => it.details.catalog_number,
    number => after.specimens.count_by(it => it.catalog, spelling.comparison_key(number)) == 1,
  )

  tx.guard_rule("a specimen isn't given another's catalog number", are_unique)

  State { specimens, former_numbers, .. } = after
  are_legible = specimens.all_changes(before.specimens, (_, old_row, new_row) => {
    number = new_row?.details.catalog_number else return true
    old_row?.details.catalog_number == number or spelling.fault_in(number) is none
  })

  kept_legible = tx.keeps_rule("a new catalog number reads as it's spelled", are_legible)
  proved require kept_legible

  are_remembered = specimens.all_changes(before.specimens, (id, old_row, new_row) => {
    number = old_row?.details.catalog_number else return true
    new_row?.details.catalog_number == number
      or before.ledger.count_under(id) == 0
      or former_numbers.has((id, number))
  }) and former_numbers.all_changes(before.former_numbers, (_, _, row) => row is not none)

  kept_numbers = tx.keeps_rule("former numbers are kept once a ledger has a line", are_remembered)
  proved require kept_numbers

  are_own = specimens.all_changes(before.specimens, (id, old_row, new_row) => {
    number = new_row?.details.catalog_number else return true
    owners =
      before.former_numbers.all_with_key(it => it.catalog, spelling.comparison_key(number)).keys()
    old_row?.details.catalog_number == number or owners.all(key => key.0 == id)
  })

  kept_owners = tx.keeps_rule("a specimen isn't given another's former number", are_own)
  proved require kept_owners
}

fn check_votes(before: State, after: State, edit tx: saved_state.Tx) {
  State { specimens, requests, votes, .. } = after
  are_own_votes = votes.all_changes(before.votes, ((_, voter_id), _, _) => {
    voter_id == tx.user_id and before.curators.has(voter_id)
  })

  kept_own_votes = tx.keeps_rule("only a curator votes, and only in their own name", are_own_votes)
  proved require kept_own_votes

  are_timely = votes.all_changes(before.votes, ((number, _), _, vote) => {
    requests.get(number) is some(request)
      and request.decision is none
      and vote?.revision == request.revision
  })

  kept_timely = tx.keeps_rule("a vote is on a waiting request, as it now reads", are_timely)
  proved require kept_timely

  asks_again = requests.all_changes(before.requests, (_, old_row, new_row) => {
    (some(was), some(now)) = (old_row, new_row) else return true
    now.revision > was.revision or now == Request { ..was, decision: now.decision }
  })

  kept_revisions = tx.keeps_rule("changing a request sets its votes aside", asks_again)
  proved require kept_revisions

  // Votes that are already cast would otherwise count for another specimen, or for a lower bar.
  // This names the details that may change under them, so it covers one that's added later.
  asks_all_again = specimens.all_changes(before.specimens, (id, old_row, new_row) => {
    (some(was), some(now)) = (old_row, new_row) else return true
    SpecimenDetails { collection, description, .. } = now.details
    if now.details == SpecimenDetails { ..was.details, collection, description } { return true }
    before.requests.all_with_key(it => it.specimen, id).keys().all(number => {
      request = before.requests.get(number) else return true
      request.decision is not none
        or (requests.get(number) is some(revised) and revised.revision > request.revision)
    })
  })

  kept_corrections = tx.keeps_rule("changing a specimen sets votes aside", asks_all_again)
  proved require kept_corrections
}

// A museum has few accounts, so this can look at all of them each time.
fn State.seats_match(self, accounts: members.Members) -> Bool {
  active = accounts.list().items.filter(is_active_curator)
  active.size == @curators.size() and active.all(curator => @curators.has(curator.id))
}

// This doesn't use `is_active_curator`, which the mutations go by.
pub fn State.seat_matches(self, accounts: members.Members, id: Str) -> Bool {
  account = accounts.get(id) else return not @curators.has(id)
  @curators.has(id) == (account.role == Role.curator.rank and not account.disabled)
}
