// The first screen, which has the requests that are before the committee.
import avatar { Avatar }
import icons { Icon }
import ../../share/voting { Bar }
import ../../src/account { Me }
import ../../src/requests { Curator, Docket }
import ../../src/summary { Summary }
import ./layout { Shell }
import ./request_list { RequestList }
import ./return_views { WaitingReturns }
import ./sample_views { UncutSamples }

view DocketScreen() at "/" in Shell {
  live me = await Server.account.me()
  live docket = await Server.requests.docket()
  live mine = @docket.waiting.filter(request => is_turn_of(@me, request))
  live others = @docket.waiting.filter(request => not is_turn_of(@me, request))

  <title>"Requests"</title>
  <header>
    <hgroup>
      <h1>"Before the committee"</h1>
      if @docket.waiting.is_empty() {
        <p>"No requests are waiting."</p>
      } else {
        <p>"{@docket.waiting.size.with_noun("request is", "requests are")} waiting."</p>
      }
    </hgroup>
    if @me.may_manage and @docket.has_specimens {
      <a class="button primary" href="/new-request"><Icon name={icons.plus}/>"Enter a request"</a>
    }
  </header>
  <div class="with-aside">
    <div>
      if @me.may_manage {
        <FirstSteps docket={@docket}/>
        <Rivals ready={@mine}/>
      }
      if @docket.waiting.is_empty() {
        <p class="empty">"When a collections manager enters a request, it appears here."</p>
      }
      <Group
        title={if @me.may_vote { "Needs your vote" } else { "Ready to finalize" }}
        requests={@mine}
      />
      <Group title="Waiting" requests={@others}/>
      <WaitingReturns returns={@docket.returns} me={@me}/>
      <UncutSamples samples={@docket.uncut}/>
    </div>
    <Committee curators={@docket.committee}/>
  </div>
}

fn is_turn_of(me: Me, request: Summary) -> Bool {
  prospect = request.standing.prospect()
  if me.may_vote {
    return request.my_choice is none and prospect is not :too_little_left
  }

  me.may_manage and prospect is :passes
}

view Group(title: Str, requests: List<Summary>) {
  if not requests.is_empty() {
    <section class="stack" aria-label={title}>
      <h2>{title}</h2>
      <RequestList requests={requests}/>
    </section>
  }
}

view FirstSteps(docket: Docket) {
  if docket.committee.is_empty() {
    <p class="alert warning">
      <span>
        "Nothing can be approved until you " <a href="/people">"invite the curators"</a> "."
      </span>
    </p>
  }
  if not docket.has_specimens {
    <p class="alert">
      <span>
        "Before you can enter a request, " <a href="/specimens">"record a specimen"</a> "."
      </span>
    </p>
  }
}

// Points out each specimen that has more than one request ready.
view Rivals(ready: List<Summary>) {
  for id, name in Map.of(ready, request => (request.specimen_id, request.specimen_name)) key id {
    count = ready.count(request => request.specimen_id == id)
    if count > 1 {
      <p class="alert heading">
        <span>"{count} requests for {name} have the votes."</span>
        <a href="/specimens/{id}/finalize">"Finalize together"</a>
      </p>
    }
  }
}

view Committee(curators: List<Curator>) {
  <aside>
    <section class="stack">
      <h2>"What approval takes"</h2>
      <dl class="rule">
        <Threshold bar={:majority} curators={curators.size}>
          "if at least half of the original material would remain"
        </Threshold>
        <Threshold bar={:unanimity} curators={curators.size}>"if less than half would"</Threshold>
      </dl>
    </section>
    <section class="stack">
      <h2>"Curators"</h2>
      if curators.is_empty() { <p class="muted">"There are none yet."</p> }
      <ul class="people">
        for curator in curators {
          <li><Avatar name={curator.name}/><p>{curator.name}</p></li>
        }
      </ul>
    </section>
  </aside>
}

view Threshold(bar: Bar, curators: Size, children: view()) {
  <div class="bar-{bar.name}">
    <dt>
      {bar.title}
      if curators > 0 { ", {bar.votes_needed(curators)} of {curators}" }
    </dt>
    <dd>children()</dd>
  </div>
}
