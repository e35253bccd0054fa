// Where a manager finalizes several requests for one specimen, and sees how their order matters.
import calls { Seen }
import router
import extra/sortable { Sortable }
import widgets/toasts
import ../../share/material { mg }
import ../../share/voting { Standing }
import ../../share/wording { requests_named }
import ../../src/decisions
import ../../src/specimens
import ../../src/summary { Summary }
import ./deductions
import ./finalizing
import ./gauge { Gauge }
import ./layout { Shell }
import ./request_list { Measures }

// A request, as it would stand once those above it had been finalized.
data Turn { request: Summary, standing: Standing }

view TogetherScreen(id: Text) at "/specimens/{id}/finalize" in Shell {
  live file = await Server.specimens.to_finalize(id)
  var order: List<Int> = []

  // One that gains its votes after the manager has chosen an order goes last.
  live ready = @file.requests.filter(finalizing.is_ready)
    .sorted_by(it => @order.find(it.number) else @order.size)
  live standings = voting.in_turn(@file.stock, @ready.map(request => request.standing))
  live turns =
    List.filled_by(@ready.size, i => Turn { request: @ready[i], standing: @standings[i] })
  live passing = @turns.filter(turn => turn.standing.prospect() is :passes)
  live terms = @passing.map(turn => finalizing.terms_of(turn.request))
  live numbers = @terms.map(it => it.number)
  live left = @standings.last()?.passed_on() else @file.stock

  fn reorder(move: sortable.Move<Int>) {
    @order = @ready.map(request => request.number)
    move.apply(edit @order, number => number)
  }

  fn finalize() {
    // Only what the question names is sent, even if the screen changes behind it.
    // allow(unchecked-edit): the question restates these requests, and what they leave.
    (asked, seen) = (copy @numbers, Seen.of(@terms))
    if await deductions.confirm_approval(id, asked) {
      await Server.decisions.finalize(seen)
      toasts.show("Approved {requests_named(asked)}.", kind: :success)
      router.push("/specimens/{id}")
    }
  }

  <title>"Finalize together"</title>
  <header>
    <hgroup>
      <h1>"Finalize together"</h1>
      <p>
        <a href="/specimens/{id}">{@file.details.name}</a> " · {mg(@file.stock.remaining)} remains"
      </p>
    </hgroup>
  </header>
  if @turns.is_empty() {
    <p class="empty">"No request for this specimen has the votes that it needs."</p>
  } else {
    <div class="with-aside">
      <div>
        <p>
          "Each of these has the votes by itself. Together, each is judged on what the ones above it leave. Drag them to change the order."
        </p>
        <Sortable
          class="turns"
          items={@turns}
          id={turn => turn.request.number}
          name={turn => "request {turn.request.number}"}
          label="Order of requests"
          on.move={reorder(value)}
        >
          view row(turn) { <TurnRow turn={turn}/> }
        </Sortable>
      </div>
      <aside>
        <section class="card stack outcome">
          <h2>"In this order"</h2>
          <Gauge stock={@file.stock} asked={@file.stock.remaining - @left.remaining}/>
          <p>"You approve {requests_named(@numbers)}, and {mg(@left.remaining)} remains."</p>
          for effect in deductions.knock_on_effects(@file.requests, @numbers, @left) {
            <p class="warning">{effect}</p>
          }
          <button class="primary" on.click={await finalize()}>
            "Finalize {@numbers.size.with_noun("request", "requests")}"
          </button>
        </section>
      </aside>
    </div>
  }
}

view TurnRow(turn: Turn) {
  live proposal = turn.request.proposal

  <div class="request">
    <div class="heading">
      <div class="titled">
        <span>"{mg(@proposal.amount)} for {@proposal.researcher}"</span>
        <small>"No. {turn.request.number} · {@proposal.method}"</small>
      </div>
      if turn.standing.prospect() is :passes {
        <span class="badge success">"Passes"</span>
      } else {
        <span class="badge warning">"Keeps waiting"</span>
      }
    </div>
    <Measures standing={turn.standing}/>
  </div>
}
