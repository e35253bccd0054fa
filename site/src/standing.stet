// How a request stands, in words and marks.
import ../../share/material { mg }
import ../../share/voting { Standing }

// Gives "Leaves 700 mg, 70% of the original".
pub fn leaves_text(standing: Standing) -> Text {
  left = standing.left() else return "Only {mg(standing.stock.remaining)} remains"
  if left.remaining == 0 { return "Takes the last of the specimen" }
  "Leaves {mg(left.remaining)}, {left.percent()} of the original"
}

// Gives "Majority: needs 3 of 5, has 2".
pub fn votes_text(standing: Standing) -> Text {
  (some(bar), tally) = (standing.bar(), standing.tally) else return "No vote can approve this"
  if tally.curators == 0 { return "There are no curators to vote" }
  "{bar.title}: needs {bar.votes_needed(tally.curators)} of {tally.curators}, has {tally.approving}"
}

pub view ProspectBadge(standing: Standing) {
  match standing.prospect() {
    :passes => <span class="badge success">"Has the votes"</span>
    :undecided => <span class="badge">"Voting"</span>
    :blocked => <span class="badge danger">"Blocked"</span>
    :too_little_left => <span class="badge danger">"Too little left"</span>
    :no_curators => <span class="badge warning">"No curators"</span>
  }
}

// A mark for each curator, with a line after the last approval that's needed.
pub view Seats(standing: Standing) {
  live tally = standing.tally
  live last_open = @tally.curators - @tally.withholding

  <div class="seats" aria-hidden="true">
    for seat in 1..=@tally.curators {
      <i
        class.approving={seat <= @tally.approving}
        class.abstaining={@last_open < seat <= @last_open + @tally.abstaining}
        class.opposing={seat > @last_open + @tally.abstaining}
        class.last-needed={standing.votes_needed() == seat}
      ></i>
    }
  </div>
}
