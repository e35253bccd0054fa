// Mails a curator when a request or a return needs them, when a cut goes beyond its approval, or
// when they're taken off the committee. A notice is queued in the change that calls for it. Its
// letter is written when it's sent, so its figures are current.
//
// Each kind has its own queue. Waiting mail is saved under that queue's `name`, so renaming one
// would leave its mail unsent.
import error
import json { Json }
import smtp
import server/backend { Tx }
import server/jobs
import server/mail
import ../share/material { mg }
import ./mail_settings { Mailer }
import ./state { database, State }

pub fn add_senders(edit router: backend.Router) {
  router.background(() => keep_sending(CallsToVote {}, call_to_vote))
  router.background(() => keep_sending(CallsToConfirm {}, call_to_confirm))
  router.background(() => keep_sending(Excesses {}, excess_letter))
  router.background(() => keep_sending(Removals {}, removal_letter))
}

// Both were once one type, which saved either number as "number".
data RequestNotice { curator_id: Text, request_number: Int }
data ReturnNotice { curator_id: Text, return_number: Int }

RequestNotice is Json {
  is_saved = true
  request_number as "number"
}

ReturnNotice is Json {
  is_saved = true
  return_number as "number"
}

// It leaves out who asked and for what specimen, which only those who sign in may see.
data Letter { curator_id: Text, subject: Text, text: Text }

// ## A request needs votes

data CallsToVote {}

CallsToVote is jobs.Queue {
  name = "notices"
  Value = RequestNotice
}

pub fn ask_for_votes(db: State, edit tx: Tx, request_number: Int) {
  tell_committee(db, edit tx, CallsToVote {}, curator_id => RequestNotice {
    curator_id,
    request_number,
  })
}

fn call_to_vote(db: State, site_url: Href, notice: RequestNotice) -> Letter? {
  RequestNotice { curator_id, request_number: number } = notice
  request = try db.requests.get(number)
  has_approved = db.choice_of(curator_id, number, request.revision) == :approve
  if has_approved or request.decision is not none or not db.curators.has(curator_id) { return none }

  standing = db.standing(number, request)
  (left, needed) = (try standing.left(), try standing.votes_needed())
  link: Href = "{site_url}/requests/{number}"
  text = """
    Request {number} asks for a sample of {mg(standing.amount)}.
    That leaves {left.percent()} of the original, and needs {needed} of {standing.tally.curators} votes.

    {link}

    """

  Letter { curator_id, subject: "Request {number} needs your vote", text }
}

// ## A return is waiting

data CallsToConfirm {}

CallsToConfirm is jobs.Queue {
  name = "returns"
  Value = ReturnNotice
}

pub fn ask_to_confirm(db: State, edit tx: Tx, return_number: Int) {
  tell_committee(db, edit tx, CallsToConfirm {}, curator_id => ReturnNotice {
    curator_id,
    return_number,
  })
}

fn call_to_confirm(db: State, site_url: Href, notice: ReturnNotice) -> Letter? {
  ReturnNotice { curator_id, return_number: number } = notice
  row = try db.returns.get(number)
  if row.answer is not none or not db.curators.has(curator_id) { return none }

  link: Href = "{site_url}/specimens/{row.specimen_id}"
  text = """
    Return {number} would put {mg(row.amount)} back on a specimen, which can lower the bar on its requests.
    It changes nothing until one curator confirms it, and any curator can reject it.

    {link}

    """

  Letter { curator_id, subject: "Return {number} is waiting for a curator", text }
}

// ## A cut went beyond its approval

data Excesses {}

Excesses is jobs.Queue {
  name = "excesses"
  Value = RequestNotice
}

pub fn tell_of_excess(db: State, edit tx: Tx, request_number: Int) {
  tell_committee(db, edit tx, Excesses {}, curator_id => RequestNotice {
    curator_id,
    request_number,
  })
}

fn excess_letter(db: State, site_url: Href, notice: RequestNotice) -> Letter? {
  RequestNotice { curator_id, request_number: number } = notice
  if not db.curators.has(curator_id) { return none }

  approved = (try db.requests.get(number)).proposal.amount
  cut = try db.samples.get(number)?.cut
  link: Href = "{site_url}/requests/{number}"
  text = """
    Request {number} was approved for {mg(approved)}, and {mg(cut.amount)} came off.
    The {mg(cut.amount - approved)} beyond the approval has been deducted.

    {link}

    """

  Letter { curator_id, subject: "Request {number} was cut beyond its approval", text }
}

// ## A curator was taken off

// Each notice is a former curator's id.
data Removals {}
Removals is jobs.Queue { name = "removals" }

pub fn tell_of_removal(edit tx: Tx, curator_id: Str) {
  Removals {}.add(edit tx, "committee", curator_id)
}

// It goes even if they've been seated again since, as they'd otherwise never know.
fn removal_letter(_: State, site_url: Href, curator_id: Text) -> Letter? {
  link: Href = "{site_url}/minutes"
  text = """
    A collections manager took you off the committee.
    You keep a seat on any waiting request where your latest vote opposes or abstains.

    {link}

    """

  Letter { curator_id, subject: "You were taken off the committee", text }
}

// ## Queuing and sending

fn tell_committee<Q: jobs.Queue>(
  db: State,
  edit tx: Tx,
  queue: Q,
  notice_for: fn(Text) -> Q.Value,
) {
  for curator_id in db.committee() { queue.add(edit tx, "committee", notice_for(curator_id)) }
}

// Runs until the server stops. `write` returns none for a notice that's no longer called for.
fn keep_sending<Q: jobs.Queue>(queue: Q, write: pure fn(State, Href, Q.Value) -> Letter?) {
  // account_mail.stet logs what's wrong with the settings.
  (mailer, site_url) = (mail_settings.mailer(), mail_settings.site_url()) catch _ { return }
  queue.run_calls(database, :one_peer, job => {
    if write(database.state(), site_url, job.value) is some(letter) { send(mailer, letter) }
  })
}

fn send(mailer: Mailer, letter: Letter) {
  Letter { curator_id, subject, text } = letter
  curator = database.members().get(curator_id) else return
  address = smtp.Address.parse_international(curator.name)
    else fail jobs.give_up(error.other("bad address"))
  message = smtp.Mail {
    sender: smtp.Mailbox { name: "", address: mailer.sender },
    to: [smtp.Mailbox { name: "", address }],
    subject,
    text,
  }

  with mail.Transport = mailer.relay { jobs.require_sent(mail.try_send("", message)) }
}
