// Mails a curator when a request or a return needs them, when a cut goes beyond its approval, or
// when they're taken off the committee. A notice is queued in the change that calls for it. It's
// written when it's sent, so its figures are current.
import error
import json { Json }
import smtp
import server/backend { Tx }
import server/jobs
import server/mail
import ../share/material { mg }
import ./mail_settings { Mailer }
import ./state { database, State }

// `number` is a request's, or in the queue of returns, a return's.
data Notice { curator_id: Text, number: Int }
Notice is Json { is_saved = true }

data Notices {}

Notices is jobs.Queue {
  name = "notices"
  Value = Notice
}

pub fn ask_for_votes(db: State, edit tx: Tx, number: Int) {
  for curator_id in db.committee() {
    Notices {}.add(edit tx, "committee", Notice { curator_id, number })
  }
}

data Returns {}

Returns is jobs.Queue {
  name = "returns"
  Value = Notice
}

pub fn ask_to_confirm(db: State, edit tx: Tx, number: Int) {
  for curator_id in db.committee() {
    Returns {}.add(edit tx, "committee", Notice { curator_id, number })
  }
}

data Excesses {}

Excesses is jobs.Queue {
  name = "excesses"
  Value = Notice
}

pub fn tell_of_excess(db: State, edit tx: Tx, number: Int) {
  for curator_id in db.committee() {
    Excesses {}.add(edit tx, "committee", Notice { curator_id, number })
  }
}

// Each job is a former curator's id.
data Removals {}
Removals is jobs.Queue { name = "removals" }

pub fn tell_of_removal(edit tx: Tx, curator_id: Str) {
  Removals {}.add(edit tx, "committee", curator_id)
}

// These run until the server stops. account_mail.stet logs what's wrong with the settings.
pub fn send_calls_to_vote() {
  (mailer, site_url) = (mail_settings.mailer(), mail_settings.site_url()) catch _ { return }
  Notices {}.run_calls(database, :one_peer, job => {
    text = compose(database.state(), site_url, job.value) else return
    send(mailer, job.value.curator_id, "Request {job.value.number} needs your vote", text)
  })
}

pub fn send_calls_to_confirm() {
  (mailer, site_url) = (mail_settings.mailer(), mail_settings.site_url()) catch _ { return }
  Returns {}.run_calls(database, :one_peer, job => {
    text = compose_return(database.state(), site_url, job.value) else return
    send(mailer, job.value.curator_id, "Return {job.value.number} is waiting for a curator", text)
  })
}

pub fn send_excesses() {
  (mailer, site_url) = (mail_settings.mailer(), mail_settings.site_url()) catch _ { return }
  Excesses {}.run_calls(database, :one_peer, job => {
    text = compose_excess(database.state(), site_url, job.value) else return
    send(
      mailer,
      job.value.curator_id,
      "Request {job.value.number} was cut beyond its approval",
      text,
    )
  })
}

// The mail goes even if they've been seated again since, as they'd otherwise never know.
pub fn send_removals() {
  (mailer, site_url) = (mail_settings.mailer(), mail_settings.site_url()) catch _ { return }
  link: Href = "{site_url}/minutes"
  text = """
    A collections manager took you off the committee.
    You keep a seat on any waiting request where your latest vote opposes or abstains.

    {link}

    """

  Removals {}.run_calls(database, :one_peer, job => {
    send(mailer, job.value, "You were taken off the committee", text)
  })
}

fn send(mailer: Mailer, curator_id: Str, subject: Str, text: Str) {
  curator = database.members().get(curator_id) else return
  address = smtp.Address.parse_international(curator.name)
    else fail jobs.give_up(error.other("bad address"))
  message = smtp.Mail {
    sender: smtp.Mailbox { name: "", address: mailer.sender },
    to: [smtp.Mailbox { name: "", address }],
    subject,
    text,
  }

  with mail.Transport = mailer.relay { jobs.require_sent(mail.try_send("", message)) }
}

// Returns none if there's nothing to ask of this curator. The mail leaves out who asked and for
// what specimen, which only those who sign in may see.
fn compose(db: State, site_url: Href, notice: Notice) -> Text? {
  Notice { curator_id, number } = notice
  request = try db.requests.get(number)
  has_approved = db.choice_of(curator_id, number, request.revision) == :approve
  if has_approved or request.decision is not none or not db.curators.has(curator_id) { return none }

  standing = db.standing(number, request)
  (left, needed) = (try standing.left(), try standing.votes_needed())
  link: Href = "{site_url}/requests/{number}"
  """
    Request {number} asks for a sample of {mg(standing.amount)}.
    That leaves {left.percent()} of the original, and needs {needed} of {standing.tally.curators} votes.

    {link}

    """
}

fn compose_return(db: State, site_url: Href, notice: Notice) -> Text? {
  Notice { curator_id, number } = notice
  row = try db.returns.get(number)
  if row.answer is not none or not db.curators.has(curator_id) { return none }

  link: Href = "{site_url}/specimens/{row.specimen_id}"
  """
    Return {number} would put {mg(row.amount)} back on a specimen, which can lower the bar on its requests.
    It changes nothing until one curator confirms it, and any curator can reject it.

    {link}

    """
}

fn compose_excess(db: State, site_url: Href, notice: Notice) -> Text? {
  Notice { curator_id, number } = notice
  if not db.curators.has(curator_id) { return none }

  approved = (try db.requests.get(number)).proposal.amount
  cut = try db.samples.get(number)?.cut
  link: Href = "{site_url}/requests/{number}"
  """
    Request {number} was approved for {mg(approved)}, and {mg(cut.amount)} came off.
    The {mg(cut.amount - approved)} beyond the approval has been deducted.

    {link}

    """
}
