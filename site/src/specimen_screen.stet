// One specimen: what's left of it, the requests that are waiting, and where the rest went.
import calls
import router
import widgets/dialog
import ../../share/material { Stock, mg }
import ../../src/account
import ../../src/archive
import ../../src/ledger { Ledger }
import ../../src/specimens { SpecimenFile }
import ../../src/summary { Summary }
import ./archive_screen { DecisionTable }
import ./finalizing
import ./gauge { Gauge }
import ./layout { Shell }
import ./ledger_forms { LossDialog }
import ./ledger_table { LedgerTable }
import ./request_list { RequestList }
import ./return_views { WaitingReturns }
import ./sample_views { UncutSamples }
import ./specimen_forms { SpecimenEditor }
import ./weighing_views { LastWeighing, WeighingButton }

view SpecimenScreen(id: Text) at "/specimens/{id}" in Shell {
  live me = await Server.account.me()
  live file = await Server.specimens.one(id)
  live decided = await Server.archive.list(id)
  live book = await Server.ledger.of_specimen(id)
  live specimen = @file.details
  live waiting = @file.requests.filter(request => request.decision is none)

  <title>{@specimen.name}</title>
  <header>
    <hgroup>
      <h1>{@specimen.name}</h1>
      <p>"{@specimen.catalog_number} · {@specimen.collection}"</p>
      if not @file.former_numbers.is_empty() { <p>"Formerly {@file.former_numbers.join(", ")}"</p> }
    </hgroup>
    if @me.may_manage { <SpecimenButtons file={@file} book={@book}/> }
  </header>
  if not @specimen.description.is_blank() { <p class="prose">{@specimen.description}</p> }
  <SpecimenFigures stock={@file.stock} waiting={@waiting} book={@book}/>
  <section>
    <header>
      <h2>"Waiting requests"</h2>
      if @me.may_manage and @waiting.count(finalizing.is_ready) > 1 {
        <a class="button" href="/specimens/{id}/finalize">"Finalize together"</a>
      }
    </header>
    if @waiting.is_empty() {
      <p class="empty">"No requests are waiting for this specimen."</p>
    } else {
      <RequestList requests={@waiting}/>
    }
  </section>
  <WaitingReturns returns={@book.returns} me={@me}/>
  <UncutSamples samples={@book.uncut}/>
  <section class="ledger">
    <h2>"Ledger"</h2>
    if @book.lines.is_empty() {
      <p class="empty">"Nothing has been deducted from this specimen."</p>
    } else {
      <LedgerTable specimen_id={id} lines={@book.lines} may_manage={@me.may_manage}/>
    }
  </section>
  if not @decided.is_empty() {
    <section class="decided">
      <h2>"Decided requests"</h2>
      <DecisionTable decided={@decided} is_for_one_specimen={true}/>
    </section>
  }
}

view SpecimenFigures(stock: Stock, waiting: List<Summary>, book: Ledger) {
  live asked = waiting.sum(request => request.proposal.amount)

  <div class="card stack">
    <dl class="stats">
      <div><dt>"Original"</dt><dd>{mg(stock.original)}</dd></div>
      <div>
        <dt>"Remains"</dt>
        <dd>{mg(stock.remaining)}</dd>
        <dd class.warning={not stock.has_half()}>{stock.percent()}</dd>
      </div>
      <div><dt>"A majority can still give"</dt><dd>{mg(stock.above_half())}</dd></div>
      <div>
        <dt>"Asked for"</dt>
        <dd>{mg(@asked)}</dd>
        if @asked > stock.remaining { <dd class="danger">"More than remains"</dd> }
      </div>
    </dl>
    <Gauge stock={stock} has_key={true}/>
    <p class="weight">
      <strong>"It should weigh {mg(book.should_weigh)}."</strong>
      " That's what remains, plus any samples that await their cut and any waiting returns. The bar is judged only on what remains."
    </p>
    <LastWeighing book={book}/>
  </div>
}

view SpecimenButtons(file: SpecimenFile, book: Ledger) {
  live decision = calls.deciding_on(file.details)
  var is_editing = false
  var is_recording_loss = false

  fn delete() {
    if await dialog.confirm(
      "Delete {file.details.name}?",
      accept: "Delete specimen",
      is_destructive: true,
    ) {
      await Server.specimens.delete(file.id, @decision.seen)
      router.replace("/specimens")
    }
  }

  <div class="row">
    if file.requests.is_empty() and not file.is_fixed {
      <button class="ghost" on.click={await delete()}>"Delete"</button>
    }
    <button class="ghost" on.click={@is_editing = true}>"Edit"</button>
    <WeighingButton specimen_id={file.id} book={book}/>
    if file.stock.remaining > 0 {
      <button class="ghost" on.click={@is_recording_loss = true}>"Record a loss"</button>
      <a class="button primary" href="/new-request?specimen={file.id}">"Enter a request"</a>
    }
  </div>
  if @is_editing {
    <SpecimenEditor file={file} on.close={@is_editing = false}/>
  }
  if @is_recording_loss {
    <LossDialog specimen_id={file.id} on.close={@is_recording_loss = false}/>
  }
}
