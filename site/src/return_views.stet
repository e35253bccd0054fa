// Returns, and what a curator or a manager can do with one that's waiting.
import calls { Seen }
import locale
import widgets/dialog { Dialog }
import ../../share/material { mg }
import ../../share/wording { requests_named }
import ../../src/account { Me }
import ../../src/records { Reason }
import ../../src/returns { ShownReturn }
import ./layout { FormFooter, LongField }

pub view WaitingReturns(returns: List<ShownReturn>, me: Me) {
  if not returns.is_empty() {
    <section class="stack">
      <h2>"Waiting returns"</h2>
      <ReturnList returns={returns} me={me}/>
    </section>
  }
}

pub view ReturnList(returns: List<ShownReturn>, me: Me) {
  <ul class="requests returns">
    for row in returns { <ReturnCard row={row} me={me}/> }
  </ul>
}

view ReturnCard(row: ShownReturn, me: Me) {
  <li class="card stack">
    <div class="heading">
      <div class="titled">
        <a href="/specimens/{row.specimen_id}">"{mg(row.amount)} back to {row.specimen_name}"</a>
        <small>
          "Return {row.number}, against {row.source} · entered by {row.manager} on {locale.moment_date(row.entered_at)}"
        </small>
      </div>
      if row.answer is some(answer) {
        <span class="badge {answer.ruling.tone}">{answer.ruling.title}</span>
      } else {
        <span class="badge">"Waiting"</span>
      }
    </div>
    <p class="prose">{row.reason}</p>
    if row.answer is some(answer) {
      <small class="muted">
        "{answer.ruling.title} by {answer.person} on {locale.moment_date(answer.made_at)}"
      </small>
      if not answer.note.is_blank() { <p class="prose">{answer.note}</p> }
    } else if me.may_vote or me.may_manage {
      <Answers row={row} is_curator={me.may_vote}/>
    }
  </li>
}

view Answers(row: ShownReturn, is_curator: Bool) {
  live verb = if is_curator { "Reject" } else { "Withdraw" }
  var is_refusing = false

  fn confirm() {
    told = await Server.returns.to_confirm(row.number)
    votes = if told.eased.is_empty() {
      Text("No votes are set aside.")
    } else {
      "It lowers the bar on {requests_named(told.eased)}, where the votes are set aside and the committee is asked again."
    }

    detail = "This adds {mg(row.amount)} to what remains of {row.specimen_name}. {votes} It can't be undone."
    if await dialog.confirm(
      "Confirm return {row.number}?",
      detail: detail,
      accept: "Confirm and add",
    ) {
      // allow(unchecked-edit): the question restates `told`, which no refresh changes.
      await Server.returns.confirm(Seen.of(told))
    }
  }

  fn refuse(note: Reason) {
    if is_curator {
      await Server.returns.reject(row.number, note)
    } else {
      await Server.returns.withdraw(row.number, note)
    }

    @is_refusing = false
  }

  <div class="row">
    if is_curator and not row.is_mine {
      <button aria-label="Confirm return {row.number}" on.click={await confirm()}>"Confirm"</button>
    }
    <button aria-label="{@verb} return {row.number}" on.click={@is_refusing = true}>{@verb}</button>
    if is_curator and row.is_mine {
      <small class="muted">"You entered this, so another curator has to confirm it."</small>
    }
  </div>
  if @is_refusing {
    <Dialog aria-label="Answer the return" on.close={@is_refusing = false}>
      <form on.submit={await refuse(form)}>
        <h2>"{@verb} return {row.number}?"</h2>
        <p class="muted">"What remains stays as it is. The first answer is final."</p>
        <LongField label="Reason" name="note" required autofocus/>
        <FormFooter verb="{@verb} the return" on.cancel={@is_refusing = false}/>
      </form>
    </Dialog>
  }
}
