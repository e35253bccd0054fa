// When a specimen was last weighed, and the dialog in which a manager records a weighing.
import calls
import locale
import widgets/dialog { Dialog }
import ../../share/material { Mass, mg }
import ../../share/wording { settle_first }
import ../../src/ledger { Ledger }
import ../../src/records { Remarks }
import ../../src/weighings
import ./deductions
import ./layout { Field, FormFooter, LongField }

pub view LastWeighing(book: Ledger) {
  if book.last_weighing is some(last) {
    <p class="weighed">
      "Last weighed on {locale.moment_date(last.made_at)}, at {mg(last.reading)}. Recorded by {last.manager}."
    </p>

    // This goes once the books have moved on, as when a return has been entered.
    if last.reading > last.expected and last.expected == book.should_weigh {
      <p class="alert warning" role="status">
        "That's {mg(last.reading - last.expected)} more than it should weigh, and nothing was added. "
        if book.lines.is_empty() {
          "If the original amount is wrong, a manager can still correct it."
        } else {
          "Material only comes back by a return, which a curator confirms."
        }
      </p>
    }
  } else {
    <p class="weighed">"It has never been weighed."</p>
  }
}

pub view WeighingButton(specimen_id: Text, book: Ledger) {
  live decision = calls.deciding_on(book.should_weigh)
  var is_open = false

  fn record(reading: Mass, note: Remarks) {
    seen = @decision.seen
    if await deductions.confirm_weighing(specimen_id, seen.value, reading) {
      await Server.weighings.record(specimen_id, seen, reading, note)
      @is_open = false
    }
  }

  <button class="ghost" on.click={@is_open = true}>"Record a weighing"</button>
  if @is_open {
    <Dialog aria-label="New weighing" on.close={@is_open = false}>
      <form on.submit={await record(form)}>
        <h2>"Record a weighing"</h2>
        <p class="muted">
          "It should weigh {mg(book.should_weigh)}. "
          if book.returns.is_empty() { "Any less is deducted at once, as a loss. " }
          "Any more is recorded, and adds nothing."
        </p>
        if settle_first(book.returns.map(it => it.number)) is some(refusal) {
          <p class="alert warning">{refusal}</p>
        }
        if not book.uncut.is_empty() {
          <p class="alert warning">
            "If a sample has already come off, record its cut first, or it will be deducted twice."
          </p>
        }
        <Field label="Reading (mg)" name="reading" inputmode="decimal" required autofocus/>
        <LongField label="Note (optional)" name="note"/>
        <FormFooter verb="Record" on.cancel={@is_open = false}/>
      </form>
    </Dialog>
  }
}
