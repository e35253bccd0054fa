// What the tests share. No other test file has helpers for others to import, apart from `play` in
// main.tests and the model in model.tests.
import calls { Edit, ExportCall, Seen }
import json
import tasks
import test_tabs { BrowserTab, css }
import server/scenarios {
  Call, Checkpoint, TestClient, anonymous, as_user, becomes_true, checkpoint, last_as_reply,
}
import ../share/material { Amount, Mass, Milligrams }
import ./account
import ./decisions { Terms }
import ./ledger
import ./minutes
import ./people
import ./records {
  Ballot, CatalogNumber, Choice, Proposal, Reason, Remarks, SpecimenDetails, Title, UserName,
}
import ./requests
import ./reset
import ./returns { Confirmation }
import ./roles { Role }
import ./samples
import ./specimens
import ./votes { Question }
import ./weighings

// ## People

// The settings in `play` add a manager, who is `signed_in("manager")`.
pub fn signed_in(name: Str) -> TestClient {
  signing_in = Server.account.sign_in("{name}@example.com", "a-password")
  as_user(name).with_login(anonymous().post_call(signing_in))
}

pub fn sign_in_by_form(tab: BrowserTab, name: Str, password: Str) {
  tab.type("Email", "{name}@example.com")
  tab.type("Password", password)
  tab.click("Sign in")
}

// Returns the code in the newest mail to them, which starts with that or with a link that ends in
// it.
pub fn mailed_code(name: Str, since: Checkpoint) -> Text {
  to_them: Text = "MAIL {name.lower_ascii()}@example.com"
  expect becomes_true(20s, () => not since.outgoing_calls(to_them).is_empty())
  line = copy last_as_reply(since.outgoing_calls(to_them)).body.lines()[0]
  Text(line.cut('#').1 else line)
}

// Returns someone whom the manager has invited, and their account's id.
pub fn invited(name: Str, role: Role = :observer) -> (TestClient, Text) {
  (manager, since) = (signed_in("manager"), checkpoint())
  manager.send(Server.people.invite(name, "{name}@example.com", role))
  anonymous().send(Server.reset.set_password(mailed_code(name, since), "a-password"))
  (signed_in(name), id_of(manager, name))
}

pub fn id_of(manager: TestClient, name: Str) -> Text {
  everyone = manager.send(Server.people.list())
  copy (everyone.first_where(it => it.email == "{name}@example.com") else panic("not listed")).id
}

pub fn give_role(manager: TestClient, name: Str, role: Role) {
  manager.send(Server.people.set_role(id_of(manager, name), role))
}

pub fn rename(person: TestClient, name: UserName) {
  _ = person.send(Server.account.rename(Edit.of(person.send(Server.account.me()).name, name)))
}

pub const nothing_visible = "Nothing in that can be seen."

pub const changes_direction =
  "That has an invisible character that changes the direction of text. Please type it afresh."

// ## A museum

// A manager, three curators, and the id of a specimen of 1,000 mg.
pub data Museum { manager: TestClient, ann: TestClient, bo: TestClient, cy: TestClient, dodo: Text }

pub fn Museum.new() -> Museum {
  manager = signed_in("manager")
  Museum {
    ann: invited("ann", :curator).0,
    bo: invited("bo", :curator).0,
    cy: invited("cy", :curator).0,
    dodo: recorded(manager, "Dodo", 1_000),
    manager,
  }
}

// A museum in which request 1 has been approved for that amount.
pub fn with_sample(amount: Amount) -> Museum {
  museum = Museum()
  museum.manager.send(finalizing([backed(museum, amount, votes: 2)]))
  museum
}

// ## Specimens

pub fn described(name: Str, original: Amount) -> SpecimenDetails {
  SpecimenDetails {
    catalog_number: "NH {name}",
    name,
    collection: "Birds",
    description: "",
    original,
  }
}

pub fn numbered(catalog_number: CatalogNumber) -> SpecimenDetails {
  SpecimenDetails { ..described("Dodo", 100), catalog_number }
}

pub fn recorded(manager: TestClient, name: Str, original: Amount) -> Text {
  manager.send(Server.specimens.add(described(name, original)))
}

pub fn amend(manager: TestClient, id: Str, make_edit: fn(edit SpecimenDetails)) {
  seen = manager.send(Server.specimens.one(id)).details
  var details = copy seen
  make_edit(edit details)
  _ = manager.send(Server.specimens.update(id, Edit.of(seen, details)))
}

pub fn relabel(manager: TestClient, id: Str, name: Title, catalog_number: CatalogNumber) {
  amend(manager, id, it => {
    it.name = name
    it.catalog_number = catalog_number
  })
}

// ## Requests and votes

pub fn proposed(amount: Amount) -> Proposal {
  Proposal {
    researcher: "Dr. Reyes",
    institution: "Leiden",
    method: "Ancient DNA",
    purpose: "To find its nearest relatives.",
    amount,
  }
}

pub fn entered(manager: TestClient, specimen_id: Str, amount: Amount) -> Int {
  manager.send(Server.requests.enter(specimen_id, proposed(amount)))
}

pub fn change_amount(manager: TestClient, number: Int, amount: Amount) {
  seen = manager.send(Server.requests.one(number)).proposal
  _ = manager.send(Server.requests.revise(number, Edit.of(seen, proposed(amount))))
}

pub const in_favor: Ballot = Ballot { choice: :approve, reason: "It's worth it." }

// Returns what the curator's screen has for the request now.
pub fn question_for(curator: TestClient, number: Int) -> Seen<Question> {
  Seen.of(curator.send(Server.votes.roll_call(number)).question else panic("they may vote"))
}

pub fn vote(curator: TestClient, number: Int, choice: Choice, reason: Reason = "I've read it.") {
  curator.send(Server.votes.cast(question_for(curator, number), Ballot { choice, reason }))
}

pub fn approve_by(curators: [TestClient], number: Int) {
  for curator in curators { vote(curator, number, :approve) }
}

// Enters a request for the dodo, which that many of the three curators approve.
pub fn backed(museum: Museum, amount: Amount, votes: Size) -> Int {
  number = entered(museum.manager, museum.dodo, amount)
  approve_by([museum.ann, museum.bo, museum.cy][..votes], number)
  number
}

// ## Decisions

// A request's revision goes up by one each time that its votes are set aside.
pub fn finalizing(numbers: [Int], revision: Int = 1) -> ExportCall<()> {
  Server.decisions.finalize(Seen.of(numbers.map(number => Terms { number, revision })))
}

pub fn declining(number: Int) -> ExportCall<()> {
  Server.decisions.decline(Seen.of(Terms { number, revision: 1 }), "")
}

pub fn withdrawing(number: Int) -> ExportCall<()> {
  Server.decisions.withdraw(Seen.of(Terms { number, revision: 1 }), "No grant.")
}

pub fn ways_to_decide(number: Int) -> List<ExportCall<()>> {
  [finalizing([number]), declining(number), withdrawing(number)]
}

// ## The ledger

pub fn cutting(number: Int, amount: Mass, reason: Remarks = "The saw.") -> ExportCall<()> {
  Server.samples.record_cut(number, amount, reason)
}

pub fn losing(museum: Museum, amount: Amount, reason: Reason = "Dropped.") -> ExportCall<()> {
  Server.ledger.record_loss(museum.dodo, amount, reason)
}

pub fn weighing(
  museum: Museum,
  reading: Mass,
  seen: Milligrams = 1_000,
  note: Remarks = "",
) -> ExportCall<()> {
  Server.weighings.record(museum.dodo, Seen.of(seen), reading, note)
}

// The manager enters a return against that line of the dodo's ledger.
pub fn returned(museum: Museum, amount: Amount, against: Int) -> Int {
  museum.manager.send(Server.returns.enter(museum.dodo, against, amount, "Found."))
}

// The call that confirms a return, from a curator who was told that it eases those requests.
pub fn confirming(number: Int, eased: List<Int> = []) -> ExportCall<()> {
  Server.returns.confirm(Seen.of(Confirmation { number, eased }))
}

// ## Ways of calling

// Sends two calls at the same moment, and returns their statuses in the order given. The test runs
// with each of them starting first, and with the server's tasks in many orders.
pub fn race(one: Call, other: Call) -> List<Int> {
  (racing, first) = ([one, other], each(0, 1))
  statuses = simulate(only: [], () => tasks.map([first, 1 - first], i => racing[i].send().status()))
  [statuses[first], statuses[1 - first]]
}

// The manager sends the dodo's id with fields that the types wouldn't let a page send. Returns the
// status.
pub fn post_unchecked(museum: Museum, export_path: Str, fields: [(Str, Str)]) -> Int {
  var body = json.object().put("specimen_id", museum.dodo)
  for (name, value) in fields { body = body.put(name, value) }
  museum.manager.post("/_calls/{export_path}", body.finish()).status()
}

// ## Reading back

pub fn remaining(museum: Museum) -> Mass {
  museum.manager.send(Server.specimens.one(museum.dodo)).stock.remaining
}

// Gives the votes that a request needs, and those that it has.
pub fn score(museum: Museum, number: Int) -> (Int?, Int) {
  standing = museum.manager.send(Server.requests.one(number)).standing
  (standing.votes_needed(), standing.tally.approving)
}

// The last few entries in the minutes, oldest first.
pub fn last_minutes(reader: TestClient, count: Size) -> List<Text> {
  entries = reader.send(Server.minutes.latest(none)).minutes[..count].reversed()
  entries.map(it => "{it.author} {it.deed}" + if it.quote == "" { "" } else { ": {it.quote}" })
}

// The subjects of the mails that they've been sent since then, in alphabetical order.
pub fn subjects_to(name: Str, since: Checkpoint) -> List<Text> {
  since.outgoing_calls("MAIL {name}@example.com").map(it => it.header("subject")).sorted()
}

// What the dodo's screen says that it should weigh.
pub fn weight(museum: Museum) -> Text {
  sentence = museum.cy.open_tab("/specimens/{museum.dodo}").texts(css(".weight strong")).join("")
  sentence.replace("It should weigh ", "").replace("mg.", "mg")
}

// What the dodo's screen says of its last weighing.
pub fn weighed(tab: BrowserTab) -> Text { tab.texts(css(".weighed, .card .alert")).join(" ") }

// The ledger on a specimen's screen, as someone who has no buttons sees it.
pub fn lines_on(tab: BrowserTab) -> List<Text> {
  tab.texts(css(".ledger td")).chunks(6).map(cells => cells.join(" | "))
}
