// What a manager can do with a waiting request.
import calls
import widgets/dialog { Dialog }
import ../../src/decisions { Terms }
import ../../src/summary { Summary }
import ./deductions
import ./finalizing
import ./layout { FormFooter, LongField }
import ./request_forms { RequestEditor }

type Task = editing | declining | withdrawing

pub view RequestButtons(request: Summary) {
  live decision = calls.deciding_on(finalizing.terms_of(request))
  live batch = calls.deciding_on<List<Terms>>([finalizing.terms_of(request)])
  var open: Task? = none

  fn finalize() {
    if await deductions.confirm_approval(request.specimen_id, [request.number]) {
      await Server.decisions.finalize(@batch.seen)
    }
  }

  <div class="row">
    <button class="ghost" on.click={@open = :editing}>"Edit"</button>
    <button class="ghost" on.click={@open = :withdrawing}>"Withdraw"</button>
    if request.standing.is_lost() { <button on.click={@open = :declining}>"Decline"</button> }
    if request.standing.prospect() is :passes {
      <button class="primary" on.click={await finalize()}>"Finalize"</button>
    }
  </div>
  match @open {
    some(:editing) => <RequestEditor request={request} on.close={@open = none}/>
    some(:declining) => <Dialog aria-label="Decline the request" on.close={@open = none}>
      <form on.submit={await Server.decisions.decline(@decision.seen, form)}>
        <ClosingFields
          verb="Decline"
          number={request.number}
          label="Note (optional)"
          on.cancel={@open = none}
        />
      </form>
    </Dialog>
    some(:withdrawing) => <Dialog aria-label="Withdraw the request" on.close={@open = none}>
      <form on.submit={await Server.decisions.withdraw(@decision.seen, form)}>
        <ClosingFields
          verb="Withdraw"
          number={request.number}
          label="Reason"
          on.cancel={@open = none}
        />
      </form>
    </Dialog>
    none => {}
  }
}

view ClosingFields(verb: Str, number: Int, label: Str, on.cancel) {
  <h2>"{verb} request {number}?"</h2>
  <p class="muted">"This ends the vote, and takes no material. It can't be undone."</p>
  <LongField label={label} name="note"/>
  <FormFooter verb="{verb} request" is_destructive={true} on.cancel={on.cancel()}/>
}
