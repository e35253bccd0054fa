// These tests break each rule on purpose. The mutations never do, so nothing else would notice if
// one were weakened or removed.
import ./helpers { proposed }
import ./records { Label }

// The records that a change starts from, with the accounts that go with them.
type Snapshot { db: State, accounts: members.Members, curators: List<Text> }

// Has one specimen of 100 mg, whose id is "dodo". Requests 1 and 2 each ask for 30 mg of it.
fn Snapshot.new(curator_count: Int) -> Snapshot {
  var db = State {}, tx = saved_state.fake_tx("", Moment.epoch())
  for i in 0..curator_count {
    member = members.add_account(edit tx, "curator{i}@example.com", members.no_password(), database)
    members.set_role(edit tx, member.id, Role.curator.rank, members.allowed_by_app(), database)
    db.curators.insert(member.id, tx.now)
    db.names.insert(member.id, "Curator {i}")
  }

  db.names.insert("mary", "Mary")
  db.specimens.insert("dodo", dodo(100))
  for number in 1..=2 { db.requests.insert(number, asking_for(30)) }
  Snapshot { curators: db.curators.all().keys(), db, accounts: tx.members }
}

fn dodo(original: Int) -> Specimen {
  details = records.SpecimenDetails {
    catalog_number: "1",
    name: "Dodo",
    collection: "Birds",
    description: "",
    original: Milligrams(original),
  }

  Specimen { details, recorded_at: Moment.epoch() }
}

fn asking_for(amount: Int, specimen_id: Str = "dodo") -> Request {
  Request { specimen_id, proposal: proposed(Milligrams(amount)), entered_at: Moment.epoch() }
}

// The entries' ids count from "1".
fn put_entry(edit db: State, author_id: Str, deed: Str, request: Int? = none, quote: Str = "") {
  author: Text = db.names.get(author_id) else "A stranger"
  entry = Entry { author_id, author, deed, quote, request, made_at: Moment.epoch() }
  db.minutes.insert("{db.minutes.size() + 1}", entry)
}

fn put_vote(edit db: State, number: Int, voter_id: Str, choice: Choice = :approve) {
  ballot = Ballot { choice, reason: "I've read it." }
  verbs = ["voted for", "voted against", "abstained on"]
  put_entry(edit db, voter_id, "{verbs[Int(choice)]} request {number}", number, ballot.reason)
  db.votes.put((number, voter_id), Vote {
    ballot,
    revision: 1,
    remaining: 100,
    cast_at: Moment.epoch(),
  })
}

// Returns the name of the rule that the edit breaks, or "allowed".
fn Snapshot.verdict(self, role: Role, user_id: Str, make_edit: fn(edit State)) -> Text {
  var after = copy @db, tx = saved_state.fake_tx(user_id, Moment.epoch(), role.rank)
  tx.members = copy @accounts
  make_edit(edit after)
  saved_state.run_rules(@db, after, edit tx)
  if tx.broken_rule is some(rule) { "{rule.text()}" } else { "allowed" }
}

fn Snapshot.as_manager(self, make_edit: fn(edit State)) -> Text {
  @verdict(:manager, "mary", make_edit)
}

test "only a manager sets someone else's name" {
  saved = Snapshot(1)
  expect saved.verdict(:observer, "ann", db => db.names.put("ann", "Ann")) == "allowed"
  expect saved.as_manager(db => db.names.put("ann", "Ann")) == "allowed"
  expect saved.verdict(:curator, "bo", db => db.names.put("ann", "Ann"))
    == "only a manager sets someone else's name"
}

test "only a manager keeps the records" {
  (saved, role) = (Snapshot(1), each(Role.observer, Role.curator))
  (ann, rule) = (saved.curators[0], "only a manager keeps the records")
  expect saved.as_manager(db => correct(edit db, 5, [1, 2])) == "allowed"
  expect saved.verdict(role, ann, db => db.specimens.put("dodo", dodo(5))) == rule
  expect saved.verdict(role, ann, db => db.requests.put(3, asking_for(5))) == rule
  expect saved.verdict(role, ann, db => db.curators.remove(ann)) == rule
  expect saved.verdict(role, ann, db => db.former_numbers.put(("dodo", "2"), Moment.epoch()))
    == rule
}

test "the committee is all of the curators" {
  (saved, rule) = (Snapshot(2), "the committee is all of the curators")
  expect saved.as_manager(db => db.curators.remove(saved.curators[0])) == rule
  expect saved.as_manager(db => db.curators.put("mary", Moment.epoch())) == rule
}

// The rule above is checked first, so no change reaches the one that calls this with a bad seat.
test "a seat only matches the account of a curator who isn't disabled" {
  (role, is_disabled, is_seated) = (each(Role.all), each(true, false), each(true, false))
  var db = State {}, tx = saved_state.fake_tx("", Moment.epoch())
  member = members.add_account(edit tx, "ann@example.com", members.no_password(), database)
  members.set_role(edit tx, member.id, role.rank, members.allowed_by_app(), database)
  if is_disabled {
    members.disable(edit tx, member.id, members.allowed_by_app(), database)
  }

  if is_seated {
    for id in [member.id, "nobody"] { db.curators.put(id, tx.now) }
  }

  should_sit = role is :curator and not is_disabled
  expect db.seat_matches(tx.members, member.id) == (is_seated == should_sit)
  expect db.seat_matches(tx.members, "nobody") == (not is_seated)
}

test "a request's specimen exists" {
  (saved, rule) = (Snapshot(1), "a request's specimen exists")
  expect saved.as_manager(db => db.requests.put(3, asking_for(5))) == "allowed"
  expect saved.as_manager(db => db.requests.put(3, asking_for(5, "unicorn"))) == rule
  expect saved.as_manager(db => db.specimens.remove("dodo")) == rule
}

fn put_specimen(edit db: State, id: Str, catalog_number: records.CatalogNumber, name: Str = "Auk") {
  details = SpecimenDetails { ..dodo(100).details, catalog_number, name }
  db.specimens.put(id, Specimen { ..dodo(100), details })
}

test "a specimen isn't given another's catalog number" {
  rule = "a specimen isn't given another's catalog number"
  var saved = Snapshot(1)
  expect saved.as_manager(db => put_specimen(edit db, "auk", "2")) == "allowed"
  expect saved.as_manager(db => put_specimen(edit db, "auk", "1\u{200b}")) == rule

  // One that was saved with such a number can still be edited, or given a number of its own.
  put_specimen(edit saved.db, "auk", "1\u{200b}")
  expect saved.as_manager(db => put_specimen(edit db, "auk", "1\u{200b}", "Moa")) == "allowed"
  expect saved.as_manager(db => put_specimen(edit db, "auk", "2")) == "allowed"
  expect saved.as_manager(db => put_specimen(edit db, "auk", "1")) == rule
}

test "a new catalog number reads as it's spelled" {
  number = each("\u{202e}32", "\u{3164}")
  var saved = Snapshot(1)
  expect saved.as_manager(db => put_specimen(edit db, "auk", number))
    == "a new catalog number reads as it's spelled"

  put_specimen(edit saved.db, "auk", number)
  expect saved.as_manager(db => put_specimen(edit db, "auk", number, "Moa")) == "allowed"
}

test "only a curator votes, and only in their own name" {
  (saved, rule) = (Snapshot(2), "only a curator votes, and only in their own name")
  (ann, bo) = (saved.curators[0], saved.curators[1])
  expect saved.verdict(:curator, ann, db => put_vote(edit db, 1, ann)) == "allowed"
  expect saved.verdict(:curator, ann, db => put_vote(edit db, 1, bo)) == rule
  expect saved.as_manager(db => put_vote(edit db, 1, ann)) == rule
  expect saved.as_manager(db => put_vote(edit db, 1, "mary")) == rule
}

test "changing a request sets its votes aside" {
  (saved, larger) = (Snapshot(1), asking_for(50))
  expect saved.as_manager(db => db.requests.put(1, Request { ..larger, revision: 2 })) == "allowed"
  expect saved.as_manager(db => db.requests.put(1, larger))
    == "changing a request sets its votes aside"
}

// Corrects the dodo's amount, and sets aside the votes on just those requests.
fn correct(edit db: State, original: Int, setting_aside: [Int]) {
  db.specimens.put("dodo", dodo(original))
  for number in setting_aside {
    _ = db.requests.update(number, it => { it.revision += 1 })
  }
}

test "changing a specimen sets votes aside" {
  (original, rule) = (each(50, 500), "changing a specimen sets votes aside")
  var saved = Snapshot(1)
  expect saved.as_manager(db => correct(edit db, original, [1, 2])) == "allowed"
  expect saved.as_manager(db => correct(edit db, original, [1])) == rule
  expect saved.as_manager(db => correct(edit db, original, [2])) == rule

  force_decision(edit saved.db, 2, :withdrawn)
  expect saved.as_manager(db => correct(edit db, original, [1])) == "allowed"
}

test "only a specimen's collection and description can change under the votes" {
  (saved, rule) = (Snapshot(1), "changing a specimen sets votes aside")
  details = dodo(100).details
  (changed, verdict) = each(
    (SpecimenDetails { ..details, name: "dodo" }, rule),
    (SpecimenDetails { ..details, catalog_number: "2" }, rule),
    (SpecimenDetails { ..details, collection: "Eggs", description: "Cracked." }, "allowed"),
  )

  expect saved.as_manager(db => db.specimens.put("dodo", Specimen {
    ..dodo(100),
    details: changed,
  })) == verdict
}

// ## Approvals

// Decides a request without any of the checks in decisions.stet.
fn force_decision(edit db: State, number: Int, outcome: records.Outcome, judged_on: Int = 100) {
  decision = Decision {
    outcome,
    note: "",
    label: db.details_of("dodo").label(),
    stock: Stock { original: 100, remaining: Milligrams(judged_on) },
    committee: db.committee(),
    kept_seats: db.departed_objectors(number),
    manager_id: "mary",
    made_at: Moment.epoch(),
  }

  _ = db.requests.update(number, request => { request.decision = decision })
  deed = match outcome {
    :approved(_) => "finalized request {number}, with enough in favor, leaving less of Dodo (1)"
    :declined => "declined request {number}"
    :withdrawn => "withdrew request {number}"
  }

  put_entry(edit db, "mary", deed, number)
}

fn force_approval(edit db: State, number: Int, place: Int, judged_on: Int, left: Int) {
  force_decision(edit db, number, :approved(place), judged_on)
  db.samples.put(number, Sample { specimen_id: "dodo" })
  db.ledger.put(("dodo", place), Line { cause: :approval(number), left: Milligrams(left) })
}

// That many of the curators have approved both requests, and the rest have abstained.
fn approved_by(approving: Int, out_of: Int) -> Snapshot {
  var saved = Snapshot(out_of)
  for i, id in saved.curators {
    for number in 1..=2 {
      put_vote(edit saved.db, number, id, if i < approving { :approve } else { :abstain })
    }
  }

  saved
}

fn approve_first(edit db: State) {
  force_approval(edit db, 1, place: 1, judged_on: 100, left: 70)
}

fn approve_both(edit db: State) {
  approve_first(edit db)
  force_approval(edit db, 2, place: 2, judged_on: 70, left: 40)
}

test "an approval has the votes for what it leaves" {
  rule = "an approval has the votes for what it leaves"
  expect approved_by(3, out_of: 4).as_manager(approve_first) == "allowed"
  expect approved_by(2, out_of: 4).as_manager(approve_first) == rule
  expect approved_by(4, out_of: 4).as_manager(approve_both) == "allowed"
  expect approved_by(3, out_of: 4).as_manager(approve_both) == rule
  expect approved_by(0, out_of: 0).as_manager(db => {
    db.requests.put(3, asking_for(90))
    force_approval(edit db, 3, place: 1, judged_on: 100, left: 10)
  }) == rule
}

test "someone who objected and left is among those whom an approval needs" {
  (choice, revision) = (each(Choice.all), each(0, 1))
  var saved = approved_by(1, out_of: 1)
  put_vote(edit saved.db, 1, "a former curator", choice)
  _ = saved.db.votes.update((1, "a former curator"), it => { it.revision = revision })
  expect saved.as_manager(approve_first)
    == if choice is :approve { "allowed" } else { "an approval has the votes for what it leaves" }
}

test "an approval is judged on the material in the ledger" {
  (saved, rule) = (approved_by(2, out_of: 3), "an approval is judged on the material in the ledger")
  expect saved.as_manager(db => {
    approve_first(edit db)
    force_approval(edit db, 2, place: 2, judged_on: 100, left: 40)
  }) == rule

  expect saved.as_manager(db => {
    approve_first(edit db)
    force_approval(edit db, 2, place: 1, judged_on: 100, left: 70)
  }) == rule
}

test "a line follows on from what the last one left" {
  (saved, rule) = (approved_by(3, out_of: 3), "a line follows on from what the last one left")
  expect saved.as_manager(db => force_approval(edit db, 1, place: 1, judged_on: 90, left: 60))
    == rule
  expect saved.as_manager(db => force_approval(edit db, 1, place: 2, judged_on: 100, left: 70))
    == rule
  expect saved.as_manager(db => db.ledger.put(("dodo", 1), Line { cause: :approval(1), left: 70 }))
    == rule
  expect saved.as_manager(db => {
    approve_first(edit db)
    force_approval(edit db, 2, place: 2, judged_on: 100, left: 70)
  }) == rule
}

test "nothing that a decision rests on changes afterward" {
  var saved = approved_by(3, out_of: 3)
  approve_first(edit saved.db)
  ann = saved.curators[0]
  expect saved.as_manager(db => db.requests.put(1, asking_for(30))) == "a decision is final"
  expect saved.as_manager(db => db.ledger.remove(("dodo", 1))) == "a ledger's lines never change"
  expect saved.as_manager(db => correct(edit db, 500, [2]))
    == "the original amount is fixed by the first line"
  expect saved.verdict(:curator, ann, db => put_vote(edit db, 1, ann, :oppose))
    == "a vote is on a waiting request, as it now reads"
}

// Gives the dodo, whose number is "1", another.
fn renumber(edit db: State, catalog_number: records.CatalogNumber) {
  put_specimen(edit db, "dodo", catalog_number, "Dodo")
  _ = db.requests.update(2, it => { it.revision += 1 })
}

test "a number that's given up once the ledger has a line is kept, and is its specimen's own" {
  var saved = approved_by(3, out_of: 3)
  approve_first(edit saved.db)
  rule = "former numbers are kept once a ledger has a line"
  expect saved.as_manager(db => renumber(edit db, "2")) == rule

  renumber(edit saved.db, "2")
  saved.db.former_numbers.put(("dodo", "1"), Moment.epoch())
  expect saved.as_manager(db => db.former_numbers.remove(("dodo", "1"))) == rule
  expect saved.as_manager(db => put_specimen(edit db, "auk", " 1"))
    == "a specimen isn't given another's former number"
  expect saved.as_manager(db => {
    renumber(edit db, "1")
    db.former_numbers.put(("dodo", "2"), Moment.epoch())
  }) == "allowed"
}

// ## Losses

// Mary records a loss from the dodo, which is its ledger's next line.
fn force_loss(edit db: State, amount: Int, left: Int, manager_id: Str = "mary") {
  loss = records.Loss {
    amount: Milligrams(amount),
    reason: "Dropped.",
    manager_id,
    made_at: Moment.epoch(),
  }

  db.add_line("dodo", Line { cause: :loss(loss), left: Milligrams(left) })
  deed = "recorded a loss of {amount} mg, leaving {left} mg of Dodo (1)"
  put_entry(edit db, "mary", deed, quote: loss.reason)
}

test "a loss takes just its amount, and fixes the specimen in the register" {
  rule = "a line follows on from what the last one left"
  var saved = Snapshot(1)
  for number in 1..=2 { saved.db.requests.remove(number) }
  expect saved.as_manager(db => force_loss(edit db, 40, left: 60)) == "allowed"
  expect saved.as_manager(db => force_loss(edit db, 40, left: 61)) == rule

  force_loss(edit saved.db, 40, left: 60)
  expect saved.as_manager(db => force_loss(edit db, 10, left: 50)) == "allowed"
  expect saved.as_manager(db => force_loss(edit db, 10, left: 90)) == rule

  saved.db.former_numbers.put(("dodo", "1"), Moment.epoch())
  fixed = "the original amount is fixed by the first line"
  expect saved.as_manager(db => correct(edit db, 500, [])) == fixed
  expect saved.as_manager(db => db.specimens.remove("dodo")) == fixed
}

test "only a manager records a loss, and in their own name" {
  (saved, rule) = (Snapshot(1), "only a manager records a loss, and in their own name")
  expect saved.verdict(:curator, "mary", db => force_loss(edit db, 40, left: 60)) == rule
  expect saved.as_manager(db => force_loss(edit db, 40, left: 60, manager_id: "max")) == rule
}

// ## Returns

// Mary enters a return against that line of the dodo's ledger.
fn put_return(edit db: State, amount: Int, against: Int = 1, manager_id: Str = "mary") {
  number = db.returns.size() + 1
  db.returns.put(number, Return {
    specimen_id: "dodo",
    against,
    amount: Milligrams(amount),
    reason: "Found.",
    manager_id,
    entered_at: Moment.epoch(),
  })

  deed = "entered return {number}, of {amount} mg to Dodo (1), against a line"
  put_entry(edit db, "mary", deed, quote: "Found.")
}

fn put_answer(edit db: State, user_id: Str, ruling: records.Ruling, number: Int = 1) {
  answer = records.Answer { ruling, note: "", user_id, made_at: Moment.epoch() }
  _ = db.returns.update(number, it => { it.answer = answer })
  verb = ["confirmed", "rejected", "withdrew"][Int(ruling)]
  amount = db.returns.get(number)?.amount else panic("it was entered")
  put_entry(edit db, user_id, "{verb} return {number}, of {mg(amount)} to Dodo (1), against a line")
}

// The dodo has lost 40 mg, and a return of 10 mg of that is waiting.
fn with_return() -> Snapshot {
  var saved = Snapshot(2)
  force_loss(edit saved.db, 40, left: 60)
  put_return(edit saved.db, 10)
  saved
}

test "a manager enters a return, and it then waits" {
  (saved, rule) = (with_return(), "a manager enters a return, and it then waits")
  expect saved.verdict(:curator, "mary", db => put_return(edit db, 5)) == rule
  expect saved.as_manager(db => put_return(edit db, 5, manager_id: "max")) == rule
  expect saved.as_manager(db => {
    put_return(edit db, 5)
    put_answer(edit db, "mary", :withdrawn, 2)
  }) == rule
}

test "a return only changes by its first answer" {
  rule = "a return only changes by its first answer"
  var saved = with_return()
  expect saved.as_manager(db => db.returns.remove(1)) == rule
  expect saved.as_manager(db => {
    _ = db.returns.update(1, it => { it.amount = 40 })
  }) == rule

  put_answer(edit saved.db, saved.curators[0], :rejected)
  expect saved.as_manager(db => put_answer(edit db, "mary", :withdrawn)) == rule
}

test "nothing gets back more than it took" {
  rule = "nothing gets back more than it took"
  var saved = with_return()
  expect saved.as_manager(db => put_return(edit db, 30)) == "allowed"
  expect saved.as_manager(db => put_return(edit db, 31)) == rule
  expect saved.as_manager(db => put_return(edit db, 1, against: 2)) == rule
  put_answer(edit saved.db, "mary", :withdrawn)
  expect saved.as_manager(db => put_return(edit db, 40)) == "allowed"
}

test "a return is answered by someone who may" {
  (saved, rule) = (with_return(), "a return is answered by someone who may")
  (ann, bo) = (saved.curators[0], saved.curators[1])
  expect saved.verdict(:curator, ann, db => put_answer(edit db, ann, :rejected)) == "allowed"
  expect saved.verdict(:curator, ann, db => put_answer(edit db, bo, :rejected)) == rule
  expect saved.verdict(:curator, ann, db => put_answer(edit db, ann, :withdrawn)) == rule
  expect saved.as_manager(db => put_answer(edit db, "mary", :withdrawn)) == "allowed"
  expect saved.as_manager(db => put_answer(edit db, "mary", :rejected)) == rule
}

// Confirms return 1, and sets aside the votes on just those requests.
fn force_return(edit db: State, user_id: Str, left: Int = 70, setting_aside: [Int] = []) {
  put_answer(edit db, user_id, :confirmed)
  db.add_line("dodo", Line { cause: :returned(1), left: Milligrams(left) })
  for number in setting_aside {
    _ = db.requests.update(number, it => { it.revision += 1 })
  }
}

test "a return is confirmed by a curator who didn't enter it, and adds its amount once" {
  var saved = with_return()
  (ann, bo) = (copy saved.curators[0], copy saved.curators[1])
  _ = saved.db.returns.update(1, it => { it.manager_id = bo })
  (answered, rises) =
    ("a return is answered by someone who may", "material only rises by a curator's confirming")
  expect saved.verdict(:curator, ann, db => force_return(edit db, ann)) == "allowed"
  expect saved.verdict(:curator, bo, db => force_return(edit db, bo)) == answered
  expect saved.as_manager(db => force_return(edit db, "mary")) == answered
  expect saved.verdict(:curator, ann, db => put_answer(edit db, ann, :confirmed)) == answered
  expect saved.verdict(:curator, ann, db => force_return(edit db, ann, left: 71))
    == "a line follows on from what the last one left"

  again = Line { cause: :returned(1), left: 80 }
  expect saved.verdict(:curator, ann, db => {
    force_return(edit db, ann)
    db.add_line("dodo", again)
  }) == rises

  force_return(edit saved.db, ann)
  expect saved.verdict(:curator, ann, db => db.add_line("dodo", again)) == rises
}

test "a return sets aside the votes on just the requests whose bar it lowers" {
  // It takes what remains from 60 mg to 70 mg.
  (amount, is_lowered) = each(
    (10, false),
    (11, true),
    (20, true),
    (21, false),
    (60, false),
    (61, true),
    (70, true),
    (71, false),
  )
  var saved = with_return()
  ann = copy saved.curators[0]
  saved.db.requests.put(1, asking_for(amount))
  expect saved.verdict(:curator, ann, db => force_return(edit db, ann))
    == if is_lowered { "a return that lowers a bar sets votes aside" } else { "allowed" }
  expect saved.verdict(:curator, ann, db => force_return(edit db, ann, setting_aside: [1]))
    == if is_lowered { "allowed" } else { "only a manager keeps the records" }
  expect saved.verdict(:curator, ann, db => {
    force_return(edit db, ann)
    db.requests.put(1, Request { ..asking_for(5), revision: 2 })
  }) == "only a manager keeps the records"
}

// ## Cuts

// Request 1 has been approved for 30 mg, and awaits its cut.
fn awaiting_cut() -> Snapshot {
  var saved = approved_by(1, out_of: 1)
  approve_first(edit saved.db)
  saved
}

fn put_cut(edit db: State, amount: Int, reason: Str = "The saw.", manager_id: Str = "mary") {
  cut = records.Cut { amount: Milligrams(amount), reason, manager_id, made_at: Moment.epoch() }
  db.samples.put(1, Sample { specimen_id: "dodo", cut })
  put_entry(edit db, "mary", "recorded a cut of {amount} mg for request 1, or so", 1, reason)
}

fn put_excess(edit db: State, left: Int) {
  db.add_line("dodo", Line { cause: :excess(1), left: Milligrams(left) })
}

test "a new approval awaits its cut" {
  is_cut = each(true, false)
  expect approved_by(1, out_of: 1).as_manager(db => {
    approve_first(edit db)
    if is_cut { put_cut(edit db, 30) } else { db.samples.remove(1) }
  }) == "a new approval awaits its cut"
}

test "a manager records a cut once, and in their own name" {
  rule = "a manager records a cut once, and in their own name"
  var saved = awaiting_cut()
  expect saved.as_manager(db => put_cut(edit db, 30)) == "allowed"
  expect saved.as_manager(db => put_cut(edit db, 30, manager_id: "max")) == rule
  expect saved.verdict(:curator, "mary", db => put_cut(edit db, 30)) == rule
  expect saved.as_manager(db => db.samples.remove(1)) == rule
  expect saved.as_manager(db => db.samples.put(2, Sample { specimen_id: "dodo" })) == rule

  put_cut(edit saved.db, 30)
  expect saved.as_manager(db => put_cut(edit db, 30, "Again.")) == rule

  // This is how an approval was saved before cuts were recorded.
  saved.db.samples.remove(1)
  expect saved.as_manager(db => db.samples.put(1, Sample { specimen_id: "dodo" })) == rule
}

// Records a cut for the 30 mg, with a line that leaves that much, or a return of that much.
fn verdict_on_cut(amount: Int, reason: Str, left: Int?, returned: Int?) -> Text {
  awaiting_cut().as_manager(db => {
    put_cut(edit db, amount, reason)
    if left is some(rest) { put_excess(edit db, rest) }
    if returned is some(shortfall) { put_return(edit db, shortfall) }
  })
}

test verdict_on_cut {
  35, "The saw.", 65, none   => "allowed"
  25, "The saw.", none, 5    => "allowed"
  35, "The saw.", 66, none   => "a line follows on from what the last one left"
  25, "The saw.", 75, 5      => "a line follows on from what the last one left"
  35, " ", 65, none          => "a cut that differs has a reason, and an excess or a return"
  35, "The saw.", none, none => "a cut that differs has a reason, and an excess or a return"
  25, "The saw.", none, none => "a cut that differs has a reason, and an excess or a return"
  25, "The saw.", none, 6    => "a cut that differs has a reason, and an excess or a return"
  35, "The saw.", 65, 35     => "allowed"
  35, "The saw.", 65, 36     => "nothing gets back more than it took"
}

test "an excess is deducted once, and a sample that awaits its cut gets nothing back" {
  rule = "an excess is deducted once, as its cut is recorded"
  var saved = awaiting_cut()
  expect saved.as_manager(db => put_return(edit db, 1)) == "nothing gets back more than it took"
  expect saved.as_manager(db => {
    put_cut(edit db, 35)
    for left in [65, 60] { put_excess(edit db, left) }
  }) == rule

  put_cut(edit saved.db, 35)
  put_excess(edit saved.db, 65)
  expect saved.as_manager(db => put_excess(edit db, 60)) == rule
}

// ## Weighings

// Mary weighs the dodo, and deducts nothing.
fn put_weighing(edit db: State, reading: Int, expected: Int, manager_id: Str = "mary") {
  db.weighings.put("dodo", Weighing {
    reading: Milligrams(reading),
    expected: Milligrams(expected),
    note: "Dusty.",
    manager_id,
    made_at: Moment.epoch(),
  })

  deed = "recorded a weighing of {reading} mg for Dodo (1), which should have weighed {expected} mg"
  put_entry(edit db, "mary", deed, quote: "Dusty.")
}

test "a manager records a weighing, and it stays until the next" {
  rule = "a manager records a weighing, and it stays until the next"
  var saved = Snapshot(1)
  for number in 1..=2 { saved.db.requests.remove(number) }
  expect saved.as_manager(db => put_weighing(edit db, 100, 100)) == "allowed"
  expect saved.verdict(:curator, "mary", db => put_weighing(edit db, 100, 100)) == rule
  expect saved.as_manager(db => put_weighing(edit db, 100, 100, manager_id: "max")) == rule

  put_weighing(edit saved.db, 100, 100)
  expect saved.as_manager(db => {
    _ = db.weighings.update("dodo", it => { it.made_at += 1s })
  }) == rule

  expect saved.as_manager(db => db.weighings.remove("dodo")) == rule
  expect saved.as_manager(db => {
    db.weighings.remove("dodo")
    db.specimens.remove("dodo")
  }) == "allowed"
}

test "a weighing is against what the specimen should weigh" {
  rule = "a weighing is against what the specimen should weigh"
  (saved, right, remaining) = each((awaiting_cut(), 100, 70), (with_return(), 70, 60))
  expect saved.as_manager(db => put_weighing(edit db, right, right)) == "allowed"
  expect saved.as_manager(db => put_weighing(edit db, right, remaining)) == rule
}

// Mary records a loss from the dodo, which shows that reading and note.
fn put_weighed_loss(edit db: State, lost: Int, shown: Int, reason: Str = "Dusty.") {
  (amount, made_at) = (Milligrams(lost), Moment.epoch())
  loss = records.Loss { amount, reason, reading: Milligrams(shown), manager_id: "mary", made_at }
  db.add_line("dodo", Line { cause: :loss(loss), left: db.stock("dodo").remaining - amount })
  deed = "recorded a loss of {lost} mg, leaving {mg(db.stock("dodo").remaining)} of Dodo (1)"
  put_entry(edit db, "mary", deed, quote: reason)
}

// Weighs the dodo of 100 mg, and records those losses.
fn verdict_on_weighing(reading: Int, losses: List<Int>, shown: Int, reason: Str) -> Text {
  Snapshot(1).as_manager(db => {
    put_weighing(edit db, reading, 100)
    for lost in losses { put_weighed_loss(edit db, lost, shown, reason) }
  })
}

test verdict_on_weighing {
  90, [10], 90, "Dusty."     => "allowed"
  110, [], 110, "Dusty."     => "allowed"
  90, [], 90, "Dusty."       => "a weighing deducts just what it finds missing"
  90, [9], 90, "Dusty."      => "a weighing deducts just what it finds missing"
  90, [10, 10], 90, "Dusty." => "a weighing deducts just what it finds missing"
  90, [10], 91, "Dusty."     => "a weighing deducts just what it finds missing"
  90, [10], 90, ""           => "a weighing deducts just what it finds missing"
  100, [10], 100, "Dusty."   => "a weighing deducts just what it finds missing"
  110, [10], 110, "Dusty."   => "a weighing deducts just what it finds missing"
}

test "no weighing deducts while a return waits" {
  var saved = with_return()
  expect saved.as_manager(db => force_loss(edit db, 5, left: 55)) == "allowed"
  expect saved.as_manager(db => {
    put_weighing(edit db, 65, 70)
    put_weighed_loss(edit db, 5, 65)
  }) == "no weighing deducts while a return waits"

  put_answer(edit saved.db, "mary", :withdrawn)
  expect saved.as_manager(db => {
    put_weighing(edit db, 55, 60)
    put_weighed_loss(edit db, 5, 55)
  }) == "allowed"
}

// ## What a decision records

// Decides request 1, and then alters the record of that in the same change.
fn verdict_if_altered(is_approved: Bool, alter: fn(edit Decision)) -> Text {
  approved_by(2, out_of: 3).as_manager(db => {
    if is_approved { approve_first(edit db) } else { force_decision(edit db, 1, :withdrawn) }
    _ = db.requests.update(1, request => {
      if edit request.decision is some(decision) { alter(edit decision) }
    })
  })
}

test "a decision says who made it, and when" {
  (is_approved, rule) = (each(true, false), "a decision says who made it, and when")
  expect verdict_if_altered(is_approved, _ => {}) == "allowed"
  expect verdict_if_altered(is_approved, it => { it.manager_id = "max" }) == rule
  expect verdict_if_altered(is_approved, it => { it.made_at += 1s }) == rule
}

test "a decision lists exactly those who sat" {
  (is_approved, rule) = (each(true, false), "a decision lists exactly those who sat")
  expect verdict_if_altered(is_approved, it => it.committee.truncate(2)) == rule
  expect verdict_if_altered(is_approved, it => it.committee.push("mary")) == rule
  expect verdict_if_altered(is_approved, it => { it.committee[2] = it.committee[0] }) == rule
  expect verdict_if_altered(is_approved, it => it.kept_seats.push("mary")) == rule

  var saved = Snapshot(1)
  put_vote(edit saved.db, 1, "a former curator", :abstain)
  expect saved.as_manager(db => {
    force_decision(edit db, 1, :withdrawn)
    _ = db.requests.update(1, request => {
      if edit request.decision is some(decision) { decision.kept_seats.clear() }
    })
  }) == rule
}

test "a decision keeps its specimen's name and number" {
  (is_approved, rule) = (each(true, false), "a decision keeps its specimen's name and number")
  label = dodo(100).details.label()
  wrong: Label? = each(none, Label { ..label, name: "Auk" }, Label { ..label, catalog_number: "2" })
  expect verdict_if_altered(is_approved, it => { it.label = wrong }) == rule
}

test "a request is closed on the material in the ledger" {
  rule = "a request is closed on the material in the ledger"
  outcome = each(records.Outcome.declined, :withdrawn)
  var saved = approved_by(0, out_of: 3)
  expect saved.as_manager(db => force_decision(edit db, 2, outcome, judged_on: 100)) == "allowed"
  expect saved.as_manager(db => force_decision(edit db, 2, outcome, judged_on: 70)) == rule

  approve_first(edit saved.db)
  expect saved.as_manager(db => force_decision(edit db, 2, outcome, judged_on: 70)) == "allowed"
  expect saved.as_manager(db => force_decision(edit db, 2, outcome, judged_on: 100)) == rule

  saved.db.specimens.put("dodo", dodo(200))
  expect saved.as_manager(db => force_decision(edit db, 2, outcome, judged_on: 70)) == rule
}

// Declines a request for that amount, on which the first of the curators have made these choices.
fn may_decline(amount: Int, curator_count: Int, choices: List<Choice>) -> Bool {
  var saved = Snapshot(curator_count)
  saved.db.requests.put(1, asking_for(amount))
  for i, choice in choices { put_vote(edit saved.db, 1, saved.curators[i], choice) }
  verdict = saved.as_manager(db => force_decision(edit db, 1, :declined))
  expect verdict is "allowed" | "a request is declined only if it can't pass"
  verdict == "allowed"
}

test may_decline {
  50, 4, [:oppose, :abstain] => true
  50, 5, [:oppose, :abstain] => false
  50, 4, [:oppose, :approve] => false
  51, 4, [:oppose, :approve] => true
  51, 4, [:approve]          => false
  100, 1, [:approve]         => false
  101, 1, [:approve]         => true
  50, 0, []                  => false
}

test "a request isn't declined on votes that no longer count" {
  rule = "a request is declined only if it can't pass"
  var saved = approved_by(0, out_of: 1)
  saved.db.requests.put(1, Request { ..asking_for(30), revision: 2 })
  expect saved.as_manager(db => force_decision(edit db, 1, :declined)) == rule

  saved.db.requests.put(3, asking_for(90))
  put_vote(edit saved.db, 3, "a former curator", :approve)
  expect saved.as_manager(db => force_decision(edit db, 3, :declined)) == rule
  put_vote(edit saved.db, 3, "a former curator", :oppose)
  expect saved.as_manager(db => force_decision(edit db, 3, :declined)) == "allowed"
}

// ## Minutes

test "the minutes are never changed" {
  entry = Entry {
    author_id: "mary",
    author: "Mary",
    deed: "erred",
    quote: "",
    request: none,
    made_at: Moment.epoch(),
  }

  var saved = Snapshot(1)
  saved.db.minutes.put("1", entry)
  rule = "the minutes are never changed"
  expect saved.as_manager(db => db.minutes.put("2", entry)) == "allowed"
  expect saved.as_manager(db => db.minutes.put("1", Entry { ..entry, author: "Ann" })) == rule
  expect saved.as_manager(db => db.minutes.remove("1")) == rule
}

fn alter_last_entry(edit db: State, alter: fn(edit Entry)) {
  expect db.minutes.update("{db.minutes.size()}", alter)
}

test "an entry says who wrote it, and when" {
  field = each("author_id", "author", "made_at")
  expect Snapshot(1).as_manager(db => {
    put_entry(edit db, "mary", "erred")
    alter_last_entry(edit db, entry => match field {
      "author_id" => entry.author_id = "max"
      "author" => entry.author = "Curator 0"
      else => entry.made_at += 1s
    })
  }) == "an entry says who wrote it, and when"
}

// The ways in which an entry can fail to say what happened.
type Slip = left_out | wrong_deed | wrong_request | wrong_quote

fn Slip.make(self, edit db: State, wrong_deed: Str) {
  match self {
    :left_out => db.minutes.remove("{db.minutes.size()}")
    :wrong_deed => alter_last_entry(edit db, it => { it.deed = wrong_deed })
    :wrong_request => alter_last_entry(edit db, it => { it.request = 9 })
    :wrong_quote => alter_last_entry(edit db, it => { it.quote = "No comment." })
  }
}

test "each vote is in the minutes" {
  (saved, slip) = (Snapshot(1), each(Slip.all))
  ann = saved.curators[0]
  expect saved.verdict(:curator, ann, db => {
    put_vote(edit db, 1, ann, :oppose)
    slip.make(edit db, wrong_deed: "voted for request 1")
  }) == "each vote is in the minutes"
}

test "an earlier entry doesn't stand for a new vote" {
  var saved = Snapshot(1)
  ann = copy saved.curators[0]
  for choice in [Choice.approve, :oppose] { put_vote(edit saved.db, 1, ann, choice) }
  expect saved.verdict(:curator, ann, db => {
    put_vote(edit db, 1, ann, :approve)
    db.minutes.remove("3")
  }) == "each vote is in the minutes"
}

test "each decision is in the minutes" {
  (slip, rule) = (each(Slip.all), "each decision is in the minutes")
  expect approved_by(1, out_of: 1).as_manager(db => {
    approve_both(edit db)
    slip.make(edit db, wrong_deed: "finalized request 2, so request 3 now needs every curator")
  }) == rule

  for outcome in [records.Outcome.declined, :withdrawn] {
    expect approved_by(0, out_of: 1).as_manager(db => {
      force_decision(edit db, 1, outcome)
      slip.make(edit db, wrong_deed: "finalized request 1, with enough in favor")
    }) == rule
  }
}

test "each cut is in the minutes" {
  slip = each(Slip.all)
  expect awaiting_cut().as_manager(db => {
    put_cut(edit db, 30)
    slip.make(edit db, wrong_deed: "recorded a cut of 3 mg for request 1, or so")
  }) == "each cut is in the minutes"
}

test "each loss is in the minutes" {
  slip = each(Slip.left_out, :wrong_deed, :wrong_quote)
  expect Snapshot(1).as_manager(db => {
    force_loss(edit db, 40, left: 60)
    slip.make(edit db, wrong_deed: "recorded a loss of 4 mg, leaving 60 mg of Dodo (1)")
  }) == "each loss is in the minutes"
}

test "each weighing is in the minutes" {
  slip = each(Slip.left_out, :wrong_deed, :wrong_quote)
  expect Snapshot(1).as_manager(db => {
    put_weighing(edit db, 110, 100)
    slip.make(
      edit db,
      wrong_deed: "recorded a weighing of 110 mg for Dodo (1), which should have weighed 110 mg",
    )
  }) == "each weighing is in the minutes"
}

test "each return and its answer are in the minutes" {
  (slip, is_answer) = (each(Slip.left_out, :wrong_deed, :wrong_quote), each(true, false))
  expect with_return().as_manager(db => {
    if is_answer { put_answer(edit db, "mary", :withdrawn) } else { put_return(edit db, 5) }
    slip.make(edit db, wrong_deed: "entered return 1, of 10 mg to Dodo (1), against a line")
  }) == "each return and its answer are in the minutes"
}

test "an entry in the minutes has to give its specimen's own catalog number" {
  wrong = each("Dodo", "Dodo (2)")
  (saved, kind, rule) = each(
    (approved_by(1, out_of: 1), "approval", "each decision is in the minutes"),
    (Snapshot(1), "loss", "each loss is in the minutes"),
    (Snapshot(1), "weighing", "each weighing is in the minutes"),
    (with_return(), "return", "each return and its answer are in the minutes"),
  )

  expect saved.as_manager(db => {
    match kind {
      "approval" => approve_first(edit db)
      "loss" => force_loss(edit db, 40, left: 60)
      "weighing" => put_weighing(edit db, 100, 100)
      else => put_return(edit db, 5)
    }

    alter_last_entry(edit db, it => { it.deed = it.deed.replace("Dodo (1)", wrong) })
  }) == rule
}

// Disables or enables the only curator's account, and moves their seat to match.
fn verdict_on_seat(is_seated: Bool, deed: Str?) -> Text {
  var saved = Snapshot(1), tx = saved_state.fake_tx("", Moment.epoch())
  id = copy saved.curators[0]
  if is_seated {
    saved.db.curators.remove(id)
  } else {
    tx.members = copy saved.accounts
    members.disable(edit tx, id, members.allowed_by_app(), database)
    saved.accounts = tx.members
  }

  saved.as_manager(db => {
    if is_seated { db.curators.put(id, Moment.epoch()) } else { db.curators.remove(id) }
    if deed is some(words) { put_entry(edit db, "mary", words) }
  })
}

test "each change to the committee is in the minutes" {
  (added, removed) = ("added Curator 0 to the committee", "removed Curator 0 from the committee")
  (is_seated, right, wrong) = each((true, added, removed), (false, removed, added))
  rule = "each change to the committee is in the minutes"
  expect verdict_on_seat(is_seated, right) == "allowed"
  expect verdict_on_seat(is_seated, none) == rule
  expect verdict_on_seat(is_seated, wrong) == rule
  expect verdict_on_seat(is_seated, right.replace("Curator 0", "Mary")) == rule
}

fn put_name(edit db: State, user_id: Str, deed: Str, name: UserName = "Eve") {
  put_entry(edit db, "mary", deed)
  db.names.put(user_id, name)
}

test "each change of name is in the minutes" {
  (saved, rule) = (Snapshot(1), "each change of name is in the minutes")
  (ann, own) = (saved.curators[0], "changed their name to Eve")
  expect saved.as_manager(db => put_name(edit db, "mary", own)) == "allowed"
  expect saved.as_manager(db => put_name(edit db, ann, "changed Curator 0's name to Eve"))
    == "allowed"
  expect saved.as_manager(db => put_name(edit db, ann, own)) == rule
  expect saved.as_manager(db => db.names.put(ann, "Eve")) == rule
  expect saved.as_manager(db => db.names.remove(ann)) == rule
}

fn Snapshot.verdict_on_name(self, user_id: Str, name: UserName) -> Text {
  @as_manager(
    db => put_name(edit db, user_id, "changed {@db.name_of(user_id)}'s name to {name}", name)
  )
}

test "an account isn't given another's name" {
  var saved = Snapshot(2)
  (ann, bo) = (copy saved.curators[0], copy saved.curators[1])
  saved.db.names.put(ann, "Ann")
  saved.db.names.put("a withdrawn invitee", "Di")
  expect saved.verdict_on_name(bo, " ANN") == "an account isn't given another's name"
  expect saved.verdict_on_name(bo, "Di") == "allowed"

  saved.db.names.put(bo, "Ann")
  expect saved.verdict_on_name(bo, " ANN") == "allowed"
}

test "a new name reads as it's spelled" {
  (saved, name) = (Snapshot(1), each("\u{202e}Curator 0", "\u{3164}"))
  expect saved.verdict_on_name(saved.curators[0], name) == "a new name reads as it's spelled"
}
