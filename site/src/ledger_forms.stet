// The dialogs in which a manager tells the ledger what has happened to a specimen.
import widgets/dialog { Dialog }
import ../../share/material { Amount, mg }
import ../../src/ledger
import ../../src/records { Reason }
import ./finalizing
import ./layout { Field, LongField }

pub view LossDialog(specimen_id: Text, on.close) {
  fn record(amount: Amount, reason: Reason) {
    if await finalizing.confirm_unvoted(specimen_id, amount, "Record a loss of {mg(amount)}?") {
      await Server.ledger.record_loss(specimen_id, amount, reason)
      await on.close()
    }
  }

  <Dialog aria-label="New loss" on.close={on.close()}>
    <form on.submit={await record(form)}>
      <h2>"Record a loss"</h2>
      <p class="muted">
        "This is for damage, a low weighing, or a cut that was made before it was registered."
      </p>
      <Field label="Lost (mg)" name="amount" inputmode="decimal" required autofocus/>
      <LongField label="Reason" name="reason" required/>
      <footer>
        <button type="button" on.click={on.close()}>"Cancel"</button>
        <button class="primary">"Record"</button>
      </footer>
    </form>
  </Dialog>
}
