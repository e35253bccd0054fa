// Words that name several requests or returns by their numbers.
import locale

// Gives "request 3" or "requests 3 and 5". Only the page says this, so the list is punctuated as
// its reader's language has it.
pub fn requests_named(numbers: [Int]) -> Text { named("request", numbers, it => locale.list(it)) }

// Says why a low reading is refused while these returns wait, or returns none if none does. The
// server says this too, and doesn't know the reader's language, so both use a plain list.
pub fn settle_first(returns: [Int]) -> Text? {
  claim (result is none) == returns.is_empty()

  if returns.is_empty() { return none }
  (verb, pronoun) = if returns.size == 1 { ("is", "it") } else { ("are", "them") }
  waiting = named("return", returns, plain_list)
  "A low reading can't be saved while {waiting} {verb} waiting. Settle {pronoun} first."
}

fn named(noun: Str, numbers: [Int], list: fn([Text]) -> Text) -> Text {
  plural = if numbers.size == 1 { "" } else { "s" }
  "{noun}{plural} {list(numbers.map(number => "{number}"))}"
}

// Gives "1, 2 and 3".
fn plain_list(items: [Text]) -> Text {
  if items.size < 2 { return items.join("") }
  "{items[..items.size - 1].join(", ")} and {items[items.size - 1]}"
}
