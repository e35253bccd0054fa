// Tells a manager what an approval, a loss, an excess or a low weighing will do, and asks them to
// agree, since it can't be undone. Each `confirm_` function returns whether to send the change.
//
// A deduction is only sent with no question so that the server can refuse it, and say why. That's
// done for an excess that has no reason, and for a `:refused_reading`.
import calls
import widgets/dialog
import ../../share/material { Amount, Mass, Milligrams, Stock, mg }
import ../../share/voting
import ../../share/wording { requests_named, settle_first }
import ../../src/ledger
import ../../src/specimens { SpecimenFile }
import ../../src/summary { Summary }
import ./finalizing

pub fn confirm_approval(specimen_id: Text, numbers: List<Int>) -> Bool {
  await ask(specimen_id, :approval(numbers), "Approve {requests_named(numbers)}?")
}

pub fn confirm_loss(specimen_id: Text, amount: Amount) -> Bool {
  await ask(specimen_id, :unvoted(amount), "Record a loss of {mg(amount)}?")
}

pub fn confirm_cut(request: Summary, cut: Mass, reason: Text) -> Bool {
  excess = Amount.of(cut - request.proposal.amount) else return true  // It deducts nothing.
  if reason.is_blank() { return true }                                // The server asks for one.
  await ask(request.specimen_id, :unvoted(excess), "Record {mg(excess)} beyond the approval?")
}

// `expected` is what the manager saw that the specimen should weigh.
pub fn confirm_weighing(specimen_id: Text, expected: Milligrams, reading: Mass) -> Bool {
  missing = Amount.of(expected - reading) else return true  // It deducts nothing.
  await ask(specimen_id, :weighing(expected, missing), "Record a loss of {mg(missing)}?")
}

type Deduction =
  | approval(numbers: List<Int>)
  | unvoted(Amount)  // a loss or an excess, from a form whose field is named "amount"
  | weighing(expected: Milligrams, missing: Amount)

// What a deduction would do now, or else why the server would refuse it.
type Forecast =
  | effects(Text)
  | no_longer_passes
  | more_than_remains
  | refused_reading  // It's against an old figure, or short by more than remains.
  | returns_wait(refusal: Text)

// The question may stay open while others work, so it's asked again if it's no longer true.
fn ask(specimen_id: Text, deduction: Deduction, title: Text) -> Bool {
  (accept, done) = if deduction is :approval(_) {
    ("Approve and deduct", "approved")
  } else {
    ("Record and deduct", "recorded")
  }

  var agreed: Text? = none
  loop {
    effects = match await forecast(specimen_id, deduction) {
      :effects(latest) => latest

      // The page refuses these itself, or one could be saved unasked if things changed on its way.
      :no_longer_passes if agreed is none =>
        fail calls.invalid("Something has just changed. Look again before you finalize.")
      :more_than_remains if agreed is none =>
        fail calls.invalid("That would deduct more than remains.", field: "amount")
      :returns_wait(refusal) => fail calls.invalid(refusal, field: "reading")

      // These are sent, for the server to refuse. The first two have been agreed to by now.
      :no_longer_passes | :more_than_remains | :refused_reading => return true
    }

    if effects == agreed { return true }
    detail = if agreed is none {
      effects
    } else {
      "Nothing is {done} yet, since something changed while you were deciding. {effects}"
    }

    if not await dialog.confirm(title, detail: detail, accept: accept) { return false }
    agreed = effects
  }
}

fn forecast(specimen_id: Text, deduction: Deduction) -> Forecast {
  file = await Server.specimens.one(specimen_id)
  match deduction {
    :approval(numbers) => {
      left = finalizing.left_by(file, numbers) else return :no_longer_passes
      :effects(describe(file, numbers, left))
    }
    :unvoted(amount) => {
      left = file.stock.after(amount) else return :more_than_remains
      :effects(describe(file, [], left))
    }
    :weighing(expected, missing) => {
      book = await Server.ledger.of_specimen(specimen_id)
      if book.should_weigh != expected { return :refused_reading }
      if settle_first(book.returns.map(it => it.number)) is some(refusal) {
        return :returns_wait(refusal)
      }

      left = file.stock.after(missing) else return :refused_reading
      :effects(describe(file, [], left))
    }
  }
}

fn describe(file: SpecimenFile, finalized: [Int], left: Stock) -> Text {
  var sentences: List<Text> = [
    "This leaves {mg(left.remaining)}, {left.percent()} of the original.",
  ]
  sentences += knock_on_effects(file.requests, finalized, left)
  sentences.push("It can't be undone.")
  sentences.join(" ")
}

// Has a sentence for each of a specimen's requests whose bar would rise if `finalized` left `left`.
pub fn knock_on_effects(requests: [Summary], finalized: [Int], left: Stock) -> List<Text> {
  var effects = List<Text>()
  for request in requests {
    bar = voting.bar_for(left, request.proposal.amount)
    stays_waiting = request.decision is none and not finalized.has(request.number)
    if not stays_waiting or bar == request.standing.bar() { continue }
    effect = if bar is none { "ask for more than remains" } else { "need every curator" }
    effects.push("Request {request.number} will then {effect}.")
  }

  effects
}
