// These tests break each rule on purpose. The mutations never do, so nothing else would notice if
// one were weakened or removed.
import ../share/material { Milligrams }
import ./requests { proposed }

// The records that a change starts from, with the accounts that go with them.
type Museum { db: State, accounts: members.Members, curators: List<Text> }

// Has one specimen of 100 mg, whose id is "dodo". Requests 1 and 2 each ask for 30 mg of it.
fn Museum.new(curator_count: Int) -> Museum {
  var db = State {}, tx = saved_state.fake_tx("", Moment.epoch())
  for i in 0..curator_count {
    member = members.add_account(edit tx, "curator{i}@example.com", members.no_password(), database)
    members.set_role(edit tx, member.id, Role.curator.rank, members.allowed_by_app(), database)
    db.curators.insert(member.id, tx.now)
  }

  db.specimens.insert("dodo", dodo(100))
  for number in 1..=2 { db.requests.insert(number, asking_for(30)) }
  Museum { curators: db.curators.all().keys(), db, accounts: tx.members }
}

fn dodo(original: Int) -> Specimen {
  details = records.SpecimenDetails {
    catalog_number: "1",
    name: "Dodo",
    collection: "Birds",
    description: "",
    original: Milligrams(original),
  }

  Specimen { details, recorded_at: Moment.epoch() }
}

fn asking_for(amount: Int, specimen_id: Str = "dodo") -> Request {
  Request { specimen_id, proposal: proposed(Milligrams(amount)), entered_at: Moment.epoch() }
}

fn put_vote(edit db: State, number: Int, voter_id: Str, choice: Choice = :approve) {
  ballot = records.Ballot { choice, reason: "I've read it." }
  db.votes.put((number, voter_id), Vote {
    ballot,
    revision: 1,
    remaining: 100,
    cast_at: Moment.epoch(),
  })
}

// Returns the name of the rule that the edit breaks, or "allowed".
fn Museum.verdict(self, role: Role, user_id: Str, make_edit: fn(edit State)) -> Text {
  var after = copy @db, tx = saved_state.fake_tx(user_id, Moment.epoch(), role.rank)
  tx.members = copy @accounts
  make_edit(edit after)
  saved_state.run_rules(@db, after, edit tx)
  if tx.broken_rule is some(rule) { "{rule.text()}" } else { "allowed" }
}

fn Museum.as_manager(self, make_edit: fn(edit State)) -> Text {
  @verdict(:manager, "mary", make_edit)
}

test "only a manager sets someone else's name" {
  museum = Museum(1)
  expect museum.verdict(:observer, "ann", db => db.names.put("ann", "Ann")) == "allowed"
  expect museum.as_manager(db => db.names.put("ann", "Ann")) == "allowed"
  expect museum.verdict(:curator, "bo", db => db.names.put("ann", "Ann"))
    == "only a manager sets someone else's name"
}

test "only a manager keeps the records" {
  (museum, role) = (Museum(1), each(Role.observer, Role.curator))
  (ann, rule) = (museum.curators[0], "only a manager keeps the records")
  expect museum.as_manager(db => db.specimens.put("dodo", dodo(5))) == "allowed"
  expect museum.verdict(role, ann, db => db.specimens.put("dodo", dodo(5))) == rule
  expect museum.verdict(role, ann, db => db.requests.put(3, asking_for(5))) == rule
  expect museum.verdict(role, ann, db => db.curators.remove(ann)) == rule
}

test "the committee is all of the curators" {
  (museum, rule) = (Museum(2), "the committee is all of the curators")
  expect museum.as_manager(db => db.curators.remove(museum.curators[0])) == rule
  expect museum.as_manager(db => db.curators.put("mary", Moment.epoch())) == rule
}

test "a request's specimen exists" {
  (museum, rule) = (Museum(1), "a request's specimen exists")
  expect museum.as_manager(db => db.requests.put(3, asking_for(5))) == "allowed"
  expect museum.as_manager(db => db.requests.put(3, asking_for(5, "unicorn"))) == rule
  expect museum.as_manager(db => db.specimens.remove("dodo")) == rule
}

test "only a curator votes, and only in their own name" {
  (museum, rule) = (Museum(2), "only a curator votes, and only in their own name")
  (ann, bo) = (museum.curators[0], museum.curators[1])
  expect museum.verdict(:curator, ann, db => put_vote(edit db, 1, ann)) == "allowed"
  expect museum.verdict(:curator, ann, db => put_vote(edit db, 1, bo)) == rule
  expect museum.as_manager(db => put_vote(edit db, 1, ann)) == rule
  expect museum.as_manager(db => put_vote(edit db, 1, "mary")) == rule
}
