// One request: what it would leave, who has voted and why, and what can be done about it.
import locale
import ../../share/material { mg }
import ../../src/account
import ../../src/minutes
import ../../src/requests
import ../../src/samples
import ../../src/summary { ShownDecision, Summary }
import ../../src/votes { Question }
import ./gauge { Gauge }
import ./layout { Shell }
import ./minutes_screen { PageLinks, Timeline }
import ./request_buttons { RequestButtons }
import ./roll_call { VoteForm, Voters }
import ./sample_views { SampleSection }
import ./standing { ProspectBadge, Seats, votes_text }

view RequestScreen(number: Int, before: Text? = none) at "/requests/{number}" in Shell {
  live me = await Server.account.me()
  live request = await Server.requests.one(number)
  live roll = await Server.votes.roll_call(number)
  live history = await Server.minutes.of_request(number, before)
  live sample = await Server.samples.of_request(number)
  live proposal = @request.proposal

  <title>"Request {number}"</title>
  <header>
    <hgroup>
      <h1>"{mg(@proposal.amount)} of {@request.specimen_name}"</h1>
      <p>
        "Request {number} · "
        <a href="/specimens/{@request.specimen_id}">{@request.catalog_number}</a>
        " · entered {locale.moment_date(@request.entered_at)}"
      </p>
      if @request.relabeled_as is some(label) { <p>"The specimen is now {label}."</p> }
    </hgroup>
    if @me.may_manage and @request.decision is none { <RequestButtons request={@request}/> }
  </header>
  if @request.decision is some(decision) {
    <DecisionNotice decision={decision}/>
  } else if @request.is_bar_raised {
    <RaisedNotice is_out_of_reach={@request.standing.bar() is none}/>
  }
  <RequestFigures request={@request}/>
  <div class="with-aside">
    <div>
      if @sample is some(sample) {
        <SampleSection request={@request} sample={sample} me={@me}/>
      }
      <section class="stack">
        <div class="heading">
          <h2>"Votes"</h2>
          if @request.decision is none { <ProspectBadge standing={@request.standing}/> }
        </div>
        <div class="tally">
          <Seats standing={@request.standing}/><p>{votes_text(@request.standing)}</p>
        </div>
        if @roll.question is some(question) {
          // The two queries may be a moment apart, and a vote is on the wording that's drawn.
          <VoteForm
            question={Question { ..question, revision: @request.revision }}
            counted={@request.my_choice}
          />
        }
        <Voters voters={@roll.voters} remaining={@request.standing.stock.remaining}/>
      </section>
      <section class="stack">
        <h2>"History"</h2>
        <Timeline entries={@history.minutes}/>
        <PageLinks address="/requests/{number}" before={before} next={@history.next}/>
      </section>
    </div>
    <aside class="first-when-narrow">
      <section class="stack">
        <h2>{@proposal.method}</h2>
        <p class="prose">{@proposal.purpose}</p>
        <div class="titled">
          <span>{@proposal.researcher}</span><small>{@proposal.institution}</small>
        </div>
      </section>
    </aside>
  </div>
}

view DecisionNotice(decision: ShownDecision) {
  <div class="alert {decision.verdict.tone}" role="status">
    <div>
      <p>
        <strong>"{decision.verdict.title} on {locale.moment_date(decision.made_at)}. "</strong>
        "Recorded by {decision.manager}. The figures and votes are as they stood then."
      </p>
      if not decision.note.is_blank() { <p class="prose">{decision.note}</p> }
    </div>
  </div>
}

view RaisedNotice(is_out_of_reach: Bool) {
  <p class="alert warning" role="status">
    "Material has been deducted while this request waited, as its history shows. "
    if is_out_of_reach {
      "There's no longer enough left for it."
    } else {
      "It would now leave less than half, so it needs every curator."
    }
  </p>
}

view RequestFigures(request: Summary) {
  live stock = request.standing.stock
  live amount = request.standing.amount
  live is_taken = request.decision?.verdict == :approved

  <div class="card stack">
    <dl class="stats">
      <div><dt>"Original"</dt><dd>{mg(@stock.original)}</dd></div>
      <div>
        <dt>
          if request.decision is none { "Remains now" } else { "Remained then" }
        </dt>
        <dd>{mg(@stock.remaining)}</dd>
        <dd>{@stock.percent()}</dd>
      </div>
      <div><dt>"Requested"</dt><dd>{mg(@amount)}</dd></div>
      if request.standing.left() is some(left) {
        <div>
          <dt>
            if @is_taken { "Left" } else { "Would remain" }
          </dt>
          <dd>{mg(left.remaining)}</dd>
          <dd class.warning={not left.has_half()}>{left.percent()}</dd>
        </div>
      } else {
        <div><dt>"Short by"</dt><dd class="danger">{mg(@amount - @stock.remaining)}</dd></div>
      }
    </dl>
    <Gauge stock={@stock} asked={@amount} has_key={true} is_taken={@is_taken}/>
  </div>
}
