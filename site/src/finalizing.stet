// Asks a manager to confirm what finalizing will do, since it can't be undone.
import calls
import locale
import widgets/dialog
import ../../share/material { Stock, mg }
import ../../share/voting { Standing }
import ../../src/decisions { Terms }
import ../../src/specimens
import ../../src/summary { Summary }

pub fn terms_of(request: Summary) -> Terms {
  Terms { number: request.number, revision: request.revision }
}

pub fn is_ready(request: Summary) -> Bool {
  request.decision is none and request.standing.prospect() is :passes
}

// Gives "request 3" or "requests 3 and 5".
pub fn named(numbers: [Int]) -> Text {
  noun = if numbers.size == 1 { "request" } else { "requests" }
  "{noun} {locale.list(numbers.map(number => "{number}"))}"
}

// Has a sentence for each of a specimen's requests whose bar would rise if `finalized` left `left`.
pub fn knock_on_effects(requests: [Summary], finalized: [Int], left: Stock) -> List<Text> {
  var effects = List<Text>()
  for request in requests {
    bar = voting.bar_for(left, request.proposal.amount)
    stays_waiting = request.decision is none and not finalized.has(request.number)
    if not stays_waiting or bar == request.standing.bar() { continue }
    effect = if bar is none { "ask for more than remains" } else { "need every curator" }
    effects.push("Request {request.number} will then {effect}.")
  }

  effects
}

// Says what finalizing these in order would do now. Returns none if they wouldn't all pass.
fn forecast(specimen_id: Text, finalized: List<Int>) -> Text? {
  file = await Server.specimens.one(specimen_id)
  var left = file.stock
  for number in finalized {
    request = try file.requests.first_where(it => it.number == number and it.decision is none)
    turn = Standing { ..request.standing, stock: left }
    if turn.prospect() is not :passes { return none }
    left = turn.passed_on()
  }

  var sentences: List<Text> = [
    "This leaves {mg(left.remaining)}, {left.percent()} of the original.",
  ]
  sentences += knock_on_effects(file.requests, finalized, left)
  sentences.push("It can't be undone.")
  sentences.join(" ")
}

// The question may stay open while others work, so it's asked again if it's no longer true.
pub fn confirm(specimen_id: Text, finalized: List<Int>) -> Bool {
  var told = await forecast(specimen_id, finalized)
    else fail calls.invalid("Something has just changed. Look again before you finalize.")
  var preface = ""
  while await dialog.confirm(
    "Approve {named(finalized)}?",
    detail: preface + told,
    accept: "Approve and deduct",
  ) {
    // If they no longer pass, the server refuses them, and says why.
    latest = await forecast(specimen_id, finalized) else return true
    if latest == told { return true }
    told = latest
    preface = "Nothing is approved yet, since something changed while you were deciding. "
  }

  false
}
