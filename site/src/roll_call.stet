// Who has voted on a request and why, and the form in which a curator votes.
import avatar { Avatar }
import calls
import widgets/relative_time { RelativeTime }
import ../../share/material { Mass, mg }
import ../../src/records { Choice }
import ../../src/votes { Question, ShownVote, Voter }
import ./layout { LongField }

pub view VoteForm(question: Question, counted: Choice?) {
  live decision = calls.deciding_on(question)
  var is_changing = false

  if counted is some(choice) and not @is_changing {
    <div class="card heading">
      <p role="status">
        "You {choice.past_tense}. You can change that until the request is decided."
      </p>
      <button on.click={@is_changing = true}>"Change my vote"</button>
    </div>
  } else {
    <form
      class="card ballot"
      on.submit={
        await Server.votes.cast(@decision.seen, form)
        @is_changing = false
      }
    >
      <fieldset name="choice">
        <legend>"Your vote"</legend>
        <div class="choices">
          for choice in Choice.all {
            <label><input type="radio" name="choice" value={choice} required/>{choice.verb}</label>
          }
        </div>
      </fieldset>
      <LongField label="Your reason" name="reason" required/>
      <small class="muted">
        "Everyone here can read your vote and your reason. Abstaining doesn't lower the bar."
      </small>
      <footer>
        if @is_changing {
          <button type="button" on.click={@is_changing = false}>"Cancel"</button>
        }
        <button class="primary">"Cast my vote"</button>
      </footer>
    </form>
  }
}

// `remaining` is what the request is judged on.
pub view Voters(voters: List<Voter>, remaining: Mass) {
  <ul class="voters">
    for voter in voters {
      <li>
        <Avatar name={voter.name}/>
        <div>
          <div class="heading">
            <strong>{voter.name}</strong>
            if voter.vote is some(vote) {
              <ChoiceBadge vote={vote}/>
            } else {
              <span class="choice muted">"No vote"</span>
            }
          </div>
          if voter.vote is some(vote) { <VoteDetail vote={vote} remaining={remaining}/> }
        </div>
      </li>
    }
  </ul>
}

view ChoiceBadge(vote: ShownVote) {
  live choice = vote.ballot.choice

  if vote.status is :counts | :seat_kept {
    <span
      class="choice badge"
      class.success={@choice is :approve}
      class.danger={@choice is :oppose}
    >
      {@choice.verb}
    </span>
  } else {
    <del class="choice badge">{@choice.verb}</del>
  }
}

view VoteDetail(vote: ShownVote, remaining: Mass) {
  <p class="prose">{vote.ballot.reason}</p>
  <small class="muted row">
    <RelativeTime at={vote.cast_at} is_past={true}/>
    if caveat(vote, remaining) is some(text) { <span class="warning">{text}</span> }
  </small>
}

fn caveat(vote: ShownVote, remaining: Mass) -> Text? {
  match vote.status {
    :left_committee => "Not counted: they left the committee"
    :seat_kept => "Left the committee, but their seat counts as withholding approval"
    :request_changed => "Not counted: cast before an edit, or a return that lowered the bar"
    :counts if vote.remaining > remaining => "Cast when {mg(vote.remaining)} remained"
    :counts => none
  }
}
