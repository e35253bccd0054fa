// The committee's rule. The server decides by it, and the page uses it to show what would happen.
import ./material { Amount, Stock }

pub table Bar | title: Str {
  majority    | "Majority"
  unanimity   | "Unanimity"
}

// Returns none if there's too little left, since no vote can approve that.
pub fn bar_for(stock: Stock, amount: Amount) -> Bar? {
  spec rest = stock.remaining.units - amount.units
  claim (result is none) == (rest < 0)
  claim (result == :majority) == (2 * rest >= stock.original.units)

  left = try stock.after(amount)
  if left.has_half() { :majority } else { :unanimity }
}

// With no curators it's still 1, so an empty committee isn't unanimous.
pub fn Bar.votes_needed(self, curators: Size) -> Int {
  match self {
    :majority => curators / 2 + 1
    :unanimity => max(curators, 1)
  }
}

// The votes that count. `withholding` is those who oppose or abstain, or who did so and then left
// the committee. They stay among the request's `curators`.
pub data Tally {
  curators: Size,
  approving: Size = 0,
  withholding: Size = 0,
  abstaining: Size = 0,  // How many of those abstain. It's only shown, and decides nothing.
}

// All that a request is judged on.
pub data Standing { stock: Stock, amount: Amount, tally: Tally }

pub type Prospect =
  | passes
  | undecided  // The curators who haven't voted could still carry it.
  | blocked    // It can't pass unless a curator changes their vote.
  | too_little_left
  | no_curators

pub fn Standing.left(self) -> Stock? { @stock.after(@amount) }
pub fn Standing.bar(self) -> Bar? { bar_for(@stock, @amount) }
pub fn Standing.votes_needed(self) -> Int? { (try @bar()).votes_needed(@tally.curators) }

pub fn Standing.prospect(self) -> Prospect {
  spec left = @stock.remaining.units - @amount.units
  claim (result is :passes)
    == if 2 * left >= @stock.original.units {
      2 * @tally.approving > @tally.curators
    } else {
      left >= 0 and @tally.approving >= @tally.curators and @tally.approving > 0
    }

  claim (result is :too_little_left) == (left < 0)
  claim if result is not :passes and left >= 0 {
    is_denied = if 2 * left >= @stock.original.units {
      2 * @tally.withholding >= @tally.curators
    } else {
      @tally.withholding > 0
    }

    (result is :no_curators) == (@tally.curators == 0)
      and (result is :blocked) == (@tally.curators > 0 and is_denied)
  }

  needed = @votes_needed() else return :too_little_left
  if @tally.approving >= needed { return :passes }
  if @tally.curators == 0 { return :no_curators }
  if @tally.curators - @tally.withholding < needed { :blocked } else { :undecided }
}

pub fn Standing.is_lost(self) -> Bool { @prospect() is :blocked | :too_little_left }

// The number that the screens show is the fewest approvals that pass a request.
pub proof fn votes_needed_is_exact(standing: Standing) {
  claim (standing.prospect() is :passes)
    == (standing.votes_needed() is some(needed) and standing.tally.approving >= needed)
}

// A request is lost just when it would fail even if everyone who hasn't voted were to approve.
pub proof fn lost_means_hopeless(now: Standing, at_best: Standing) {
  require now.tally.curators > 0
  require now.tally.approving <= at_best.tally.approving
  require at_best.tally.approving + now.tally.withholding == now.tally.curators
  require at_best.tally.curators == now.tally.curators
  require at_best.stock == now.stock and at_best.amount == now.amount
  claim now.is_lost() == (at_best.prospect() is not :passes)
}

// A request never gets easier to pass because another has been approved, or because it asks for
// more.
pub proof fn the_bar_never_falls(easier: Standing, harder: Standing) {
  require harder.tally == easier.tally and harder.stock.original == easier.stock.original
  require harder.stock.remaining <= easier.stock.remaining and harder.amount >= easier.amount
  claim if harder.prospect() is :passes { easier.prospect() is :passes }
}

// Splitting a request in two gets no more material out of the same votes.
pub proof fn splitting_gains_nothing(whole: Standing, first: Standing, second: Standing) {
  require first.tally == whole.tally and second.tally == whole.tally
  require first.stock == whole.stock and first.left() == second.stock
  require first.amount + second.amount == whole.amount
  claim if second.prospect() is :passes { whole.prospect() is :passes }
}

// What the next request is judged on. One that falls short takes nothing.
pub fn Standing.passed_on(self) -> Stock {
  claim result.original == @stock.original
  claim if @prospect() is :passes {
    result.remaining + @amount == @stock.remaining
  } else {
    result.remaining == @stock.remaining
  }

  if @prospect() is :passes and @left() is some(left) { left } else { @stock }
}

// Returns how each request would stand at its turn, if they were finalized in this order.
pub fn in_turn(stock: Stock, requests: [Standing]) -> List<Standing> {
  claim result.size == requests.size
  claim every i, turn in result {
    turn
      == Standing { ..requests[i], stock: if i == 0 { stock } else { result[i - 1].passed_on() } }
  }

  var turns = List<Standing>()
  for request in requests {
    turns.push(Standing { ..request, stock: turns.last()?.passed_on() else stock })
  }

  turns
}
