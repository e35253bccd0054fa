// Asks a manager to confirm what finalizing, a loss or an excess will do, since it can't be undone.
import calls
import widgets/dialog
import ../../share/material { Amount, Milligrams, Stock, mg }
import ../../share/voting { Standing }
import ../../share/wording { requests_named, settle_first }
import ../../src/decisions { Terms }
import ../../src/ledger
import ../../src/specimens
import ../../src/summary { Summary }

pub fn terms_of(request: Summary) -> Terms {
  Terms { number: request.number, revision: request.revision }
}

pub fn is_ready(request: Summary) -> Bool {
  request.decision is none and request.standing.prospect() is :passes
}

// Has a sentence for each of a specimen's requests whose bar would rise if `finalized` left `left`.
pub fn knock_on_effects(requests: [Summary], finalized: [Int], left: Stock) -> List<Text> {
  var effects = List<Text>()
  for request in requests {
    bar = voting.bar_for(left, request.proposal.amount)
    stays_waiting = request.decision is none and not finalized.has(request.number)
    if not stays_waiting or bar == request.standing.bar() { continue }
    effect = if bar is none { "ask for more than remains" } else { "need every curator" }
    effects.push("Request {request.number} will then {effect}.")
  }

  effects
}

// What a manager is about to take from a specimen.
type Deduction =
  | approval(finalized: List<Int>)
  | unvoted(Amount)
  | weighing(expected: Milligrams, missing: Amount)

// Says what it would do now. Returns none if the server would refuse it.
fn forecast(specimen_id: Text, deduction: Deduction) -> Text? {
  file = await Server.specimens.one(specimen_id)
  var left = file.stock, finalized = List<Int>()
  match deduction {
    :approval(numbers) => finalized = numbers
    :unvoted(amount) => left = try left.after(amount)
    :weighing(expected, missing) => {
      book = await Server.ledger.of_specimen(specimen_id)
      if book.should_weigh != expected { return none }

      // The server would save it, with no question asked, if the return were confirmed meanwhile.
      if settle_first(book.returns.map(it => it.number)) is some(refusal) {
        fail calls.invalid(refusal, field: "reading")
      }

      left = try left.after(missing)
    }
  }

  for number in finalized {
    request = try file.requests.first_where(it => it.number == number and it.decision is none)
    turn = Standing { ..request.standing, stock: left }
    if turn.prospect() is not :passes { return none }
    left = turn.passed_on()
  }

  var sentences: List<Text> = [
    "This leaves {mg(left.remaining)}, {left.percent()} of the original.",
  ]
  sentences += knock_on_effects(file.requests, finalized, left)
  sentences.push("It can't be undone.")
  sentences.join(" ")
}

pub fn confirm(specimen_id: Text, finalized: List<Int>) -> Bool {
  told = await forecast(specimen_id, :approval(finalized))
    else fail calls.invalid("Something has just changed. Look again before you finalize.")
  await ask(specimen_id, :approval(finalized), "Approve {requests_named(finalized)}?", told)
}

// For a loss or an excess, from a form whose field is named "amount".
pub fn confirm_unvoted(specimen_id: Text, amount: Amount, title: Text) -> Bool {
  told = await forecast(specimen_id, :unvoted(amount))
    else fail calls.invalid("That would deduct more than remains.", field: "amount")
  await ask(specimen_id, :unvoted(amount), title, told)
}

// For a reading that's below what the manager saw that the specimen should weigh.
pub fn confirm_weighing(specimen_id: Text, expected: Milligrams, missing: Amount) -> Bool {
  // If it can't be done, the server refuses it, and says why.
  told = await forecast(specimen_id, :weighing(expected, missing)) else return true
  await ask(specimen_id, :weighing(expected, missing), "Record a loss of {mg(missing)}?", told)
}

// The question may stay open while others work, so it's asked again if it's no longer true.
fn ask(specimen_id: Text, deduction: Deduction, title: Text, take first_told: Text) -> Bool {
  (accept, done) = if deduction is :approval(_) {
    ("Approve and deduct", "approved")
  } else {
    ("Record and deduct", "recorded")
  }

  var told = first_told, preface = ""
  while await dialog.confirm(title, detail: preface + told, accept: accept) {
    // If it can no longer be done, the server refuses it, and says why.
    latest = await forecast(specimen_id, deduction) else return true
    if latest == told { return true }
    told = latest
    preface = "Nothing is {done} yet, since something changed while you were deciding. "
  }

  false
}
