// The dialogs in which a manager tells the ledger what has happened to a specimen.
import widgets/dialog { Dialog }
import ../../share/material { Amount, Mass, mg }
import ../../src/ledger
import ../../src/records { Reason, Remarks }
import ../../src/returns
import ../../src/samples
import ../../src/summary { Summary }
import ./deductions
import ./layout { Field, FormFooter, LongField }

pub view LossDialog(specimen_id: Text, on.close) {
  fn record(amount: Amount, reason: Reason) {
    if await deductions.confirm_loss(specimen_id, amount) {
      await Server.ledger.record_loss(specimen_id, amount, reason)
      await on.close()
    }
  }

  <Dialog aria-label="New loss" on.close={on.close()}>
    <form on.submit={await record(form)}>
      <h2>"Record a loss"</h2>
      <p class="muted">
        "This is for damage, a low weighing, or a cut that was made before it was registered."
      </p>
      <Field label="Lost (mg)" name="amount" inputmode="decimal" required autofocus/>
      <LongField label="Reason" name="reason" required/>
      <FormFooter verb="Record" on.cancel={on.close()}/>
    </form>
  </Dialog>
}

pub view CutDialog(request: Summary, on.close) {
  fn record(amount: Mass, reason: Remarks) {
    if await deductions.confirm_cut(request, amount, reason) {
      await Server.samples.record_cut(request.number, amount, reason)
      await on.close()
    }
  }

  <Dialog aria-label="The cut" on.close={on.close()}>
    <form on.submit={await record(form)}>
      <h2>"Record the cut for request {request.number}"</h2>
      <p class="muted">
        "{mg(request.proposal.amount)} was approved. Any more is deducted at once, and any less becomes a return for a curator to confirm. A cut is only recorded once."
      </p>
      <Field label="Came off (mg)" name="amount" inputmode="decimal" required autofocus/>
      <LongField label="Reason, if it differs" name="reason"/>
      <FormFooter verb="Record" on.cancel={on.close()}/>
    </form>
  </Dialog>
}

// `against` is a line's place in the specimen's ledger.
pub view ReturnDialog(specimen_id: Text, against: Int, returnable: Mass, on.close) {
  <Dialog aria-label="New return" on.close={on.close()}>
    <form
      on.submit={
        _ = await Server.returns.enter(specimen_id, against, form)
        on.close()
      }
    >
      <h2>"Enter a return against line {against}"</h2>
      <p class="muted">
        "Up to {mg(returnable)} can be returned, which is also how to put a mistyped figure right. It changes nothing until a curator confirms it."
      </p>
      <Field label="Returned (mg)" name="amount" inputmode="decimal" required autofocus/>
      <LongField label="Reason" name="reason" required/>
      <FormFooter verb="Put it to the curators" on.cancel={on.close()}/>
    </form>
  </Dialog>
}
