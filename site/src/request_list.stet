// Waiting requests, each with what it would leave and the votes that it needs.
import ../../share/material { mg }
import ../../share/voting { Standing }
import ../../src/summary { Summary }
import ./gauge { Gauge }
import ./standing { ProspectBadge, Seats, leaves_text, votes_text }

pub view RequestList(requests: List<Summary>) {
  <ul class="requests">
    for request in requests { <RequestCard request={request}/> }
  </ul>
}

view RequestCard(request: Summary) {
  live proposal = request.proposal

  <li class="card request">
    <div class="heading">
      <div class="titled">
        <a href="/requests/{request.number}">"{mg(@proposal.amount)} of {request.specimen_name}"</a>
        <small>"No. {request.number} · {@proposal.method} · {@proposal.researcher}"</small>
      </div>
      <div class="row">
        if request.my_choice is some(choice) {
          <small class="muted">"You {choice.past_tense}"</small>
        }
        if request.is_bar_raised and request.standing.bar() is not none {
          <span class="badge warning">"Bar raised"</span>
        }
        <ProspectBadge standing={request.standing}/>
      </div>
    </div>
    <Measures standing={request.standing}/>
  </li>
}

pub view Measures(standing: Standing) {
  <div class="measures">
    <div><Gauge stock={standing.stock} asked={standing.amount}/><p>{leaves_text(standing)}</p></div>
    <div><Seats standing={standing}/><p>{votes_text(standing)}</p></div>
  </div>
}
