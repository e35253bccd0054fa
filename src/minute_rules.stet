// The rules for the minutes. An entry's words are all that a reader has, so these spell out the
// words, and an entry about something else won't do.
part of state

fn check_minutes(before: State, after: State, edit tx: saved_state.Tx) {
  State { names, curators, votes, samples, ledger, returns, weighings, minutes, .. } = after
  are_signed = minutes.all_changes(before.minutes, (_, _, row) => {
    entry = row else return true
    entry.author_id == tx.user_id
      and entry.made_at == tx.now
      and (before.names.get(tx.user_id) == entry.author or names.get(tx.user_id) == entry.author)
  })

  kept_signed = tx.keeps_rule("an entry says who wrote it, and when", are_signed)
  proved require kept_signed

  has_votes = votes.all_changes(before.votes, ((number, _), _, row) => {
    ballot = row?.ballot else return false
    has_new_entry(before, after, tx.now, entry => tells_of_vote(entry, number, ballot))
  })

  kept_votes = tx.keeps_rule("each vote is in the minutes", has_votes)
  proved require kept_votes

  has_decisions = has_each_decision(before, after)
  kept_decisions = tx.keeps_rule("each decision is in the minutes", has_decisions)
  proved require kept_decisions

  has_cuts = samples.all_changes(before.samples, (number, _, row) => {
    cut = row?.cut else return true
    has_new_entry(before, after, tx.now, entry => tells_of_cut(entry, number, cut))
  })

  kept_cuts = tx.keeps_rule("each cut is in the minutes", has_cuts)
  proved require kept_cuts

  has_losses = ledger.all_changes(before.ledger, ((id, _), _, row) => {
    some(Line { cause: :loss(loss), left }) = row else return true
    specimen = after.words_for(id) else return false
    has_new_entry(before, after, tx.now, entry => tells_of_loss(entry, specimen, loss, left))
  })

  kept_losses = tx.keeps_rule("each loss is in the minutes", has_losses)
  proved require kept_losses

  has_weighings = weighings.all_changes(before.weighings, (id, _, row) => {
    weighing = row else return true
    specimen = after.words_for(id) else return false
    has_new_entry(before, after, tx.now, entry => tells_of_weighing(entry, specimen, weighing))
  })

  kept_weighings = tx.keeps_rule("each weighing is in the minutes", has_weighings)
  proved require kept_weighings

  has_returns = returns.all_changes(before.returns, (number, _, row) => {
    saved = row else return false
    specimen = after.words_for(saved.specimen_id) else return false
    has_new_entry(before, after, tx.now, entry => tells_of_return(entry, specimen, number, saved))
  })

  kept_returns = tx.keeps_rule("each return and its answer are in the minutes", has_returns)
  proved require kept_returns

  has_seats = curators.all_changes(before.curators, (id, _, seat) => {
    name = names.get(id) else return false
    is_seated = seat is not none
    has_new_entry(before, after, tx.now, entry => tells_of_seat(entry, name, is_seated))
  })

  kept_seats = tx.keeps_rule("each change to the committee is in the minutes", has_seats)
  proved require kept_seats

  // A roll call shows people by the names that they have now.
  has_names = names.all_changes(before.names, (id, old_row, new_row) => {
    earlier = old_row else return true
    name = new_row else return false
    has_new_entry(before, after, tx.now, entry => tells_of_name(entry, id, earlier, name))
  })

  kept_names = tx.keeps_rule("each change of name is in the minutes", has_names)
  proved require kept_names
}

// Many specimens share a name, so an entry gives the catalog number too.
fn State.words_for(self, specimen_id: Str) -> Text? {
  details = (try @specimens.get(specimen_id)).details
  "{details.name} ({details.catalog_number})"
}

// Returns whether this change has written an entry that fits.
fn has_new_entry(before: State, after: State, now: Moment, fits: fn(Entry) -> Bool) -> Bool {
  claim every id: Text {
    if before.minutes.row(id) is none and after.minutes.row(id) is some(entry) {
      if entry.made_at == now and fits(entry) { result }
    }
  }

  after.minutes.all_with_key(it => it.made_at, now).keys().any(id => {
    not before.minutes.has(id) and after.minutes.get(id) is some(entry) and fits(entry)
  })
}

fn has_each_decision(before: State, after: State) -> Bool {
  claim if decisions_are_minuted(before, after) { result }

  all_new_decisions(before, after, (number, _, decision) => {
    has_new_entry(before, after, decision.made_at, it => tells_of_decision(it, number, decision))
  })
}

// The same rule without the index, in the form that the loop in `decisions.finalize` keeps.
pub spec fn decisions_are_minuted(before: State, after: State) -> Bool {
  every number: Int {
    if after.requests.row(number) is some(request) and request.decision is some(decision) {
      before.requests.row(number)?.decision is not none or any id: Text {
        before.minutes.row(id) is none
          and after.minutes.row(id) is some(entry)
          and entry.made_at == decision.made_at
          and tells_of_decision(entry, number, decision)
      }
    }
  }
}

fn tells_of_vote(entry: Entry, number: Int, ballot: Ballot) -> Bool {
  verb = match ballot.choice {
    :approve => "voted for"
    :oppose => "voted against"
    :abstain => "abstained on"
  }

  entry.request == number
    and entry.deed == "{verb} request {number}"
    and entry.quote == ballot.reason
}

fn tells_of_decision(entry: Entry, number: Int, decision: Decision) -> Bool {
  if entry.request != number or entry.quote != decision.note { return false }
  match decision.outcome {
    :approved(_) => entry.deed.starts_with("finalized request {number}, with ")
      and decision.label is some(label)
      and entry.deed.ends_with(" of {label.name} ({label.catalog_number})")
    :declined => entry.deed == "declined request {number}"
    :withdrawn => entry.deed == "withdrew request {number}"
  }
}

fn tells_of_cut(entry: Entry, number: Int, cut: records.Cut) -> Bool {
  entry.request == number
    and entry.deed.starts_with("recorded a cut of {mg(cut.amount)} for request {number}, ")
    and entry.quote == cut.reason
}

fn tells_of_loss(entry: Entry, specimen: Str, loss: records.Loss, left: Mass) -> Bool {
  entry.deed == "recorded a loss of {mg(loss.amount)}, leaving {mg(left)} of {specimen}"
    and entry.quote == loss.reason
}

fn tells_of_weighing(entry: Entry, specimen: Str, weighing: Weighing) -> Bool {
  Weighing { reading, expected, note, .. } = weighing
  entry.deed
      == "recorded a weighing of {mg(reading)} for {specimen}, which should have weighed {mg(expected)}"
    and entry.quote == note
}

fn tells_of_return(entry: Entry, specimen: Str, number: Int, row: Return) -> Bool {
  verb = match row.answer?.ruling {
    none => "entered"
    some(:confirmed) => "confirmed"
    some(:rejected) => "rejected"
    some(:withdrawn) => "withdrew"
  }

  entry.deed.starts_with("{verb} return {number}, of {mg(row.amount)} to {specimen}, ")
    and entry.quote == (row.answer?.note else row.reason)
}

fn tells_of_seat(entry: Entry, name: Str, is_seated: Bool) -> Bool {
  if is_seated { return entry.deed == "added {name} to the committee" }
  entry.deed == "removed {name} from the committee"
}

fn tells_of_name(entry: Entry, user_id: Str, earlier: Str, name: Str) -> Bool {
  (entry.author_id == user_id and entry.deed == "changed their name to {name}")
    or entry.deed == "changed {earlier}'s name to {name}"
}
