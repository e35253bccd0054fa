// Asks a manager to confirm what finalizing will do, since it can't be undone.
import locale
import widgets/dialog
import ../../share/material { Stock, mg }
import ../../share/voting
import ../../src/decisions { Terms }
import ../../src/summary { Summary }

pub fn terms_of(request: Summary) -> Terms {
  Terms { number: request.number, revision: request.revision }
}

pub fn is_ready(request: Summary) -> Bool {
  request.decision is none and request.standing.prospect() is :passes
}

// Gives "request 3" or "requests 3 and 5".
pub fn named(numbers: [Int]) -> Text {
  noun = if numbers.size == 1 { "request" } else { "requests" }
  "{noun} {locale.list(numbers.map(number => "{number}"))}"
}

// Has a sentence for each of a specimen's requests whose bar would rise if `finalized` left `left`.
pub fn knock_on_effects(requests: [Summary], finalized: [Int], left: Stock) -> List<Text> {
  var effects = List<Text>()
  for request in requests {
    bar = voting.bar_for(left, request.proposal.amount)
    stays_waiting = request.decision is none and not finalized.has(request.number)
    if not stays_waiting or bar == request.standing.bar() { continue }
    effect = if bar is none { "ask for more than remains" } else { "need every curator" }
    effects.push("Request {request.number} will then {effect}.")
  }

  effects
}

pub fn confirm(requests: List<Summary>, finalized: List<Int>, left: Stock) -> Bool {
  var sentences: List<Text> = [
    "This leaves {mg(left.remaining)}, {left.percent()} of the original.",
  ]
  sentences += knock_on_effects(requests, finalized, left)
  sentences.push("It can't be undone.")
  await dialog.confirm(
    "Approve {named(finalized)}?",
    detail: sentences.join(" "),
    accept: "Approve and deduct",
  )
}
