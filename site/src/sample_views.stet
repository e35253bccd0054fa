// Approved samples: what came off for one, and those that await their cut.
import locale
import ../../share/material { Mass, compared, mg }
import ../../src/account { Me }
import ../../src/samples { SampleFile, Uncut }
import ../../src/summary { Summary }
import ./ledger_forms { CutDialog, ReturnDialog }
import ./return_views { ReturnList }

pub view SampleSection(request: Summary, sample: SampleFile, me: Me) {
  live returnable: Mass = sample.returnable else 0
  var is_recording = false
  var is_returning = false

  <section class="stack sample">
    <div class="heading">
      <h2>"The cut"</h2>
      if me.may_manage and sample.taken is none {
        <button class="primary" on.click={@is_recording = true}>"Record the cut"</button>
      } else if me.may_manage and @returnable > 0 {
        <button on.click={@is_returning = true}>"Enter a return"</button>
      }
    </div>
    if sample.cut is some(cut) {
      <p class.warning={cut.amount > request.proposal.amount}>
        "{mg(cut.amount)} came off, {compared(cut.amount, request.proposal.amount)}."
      </p>
      if not cut.reason.is_blank() { <p class="prose">{cut.reason}</p> }
      <small class="muted">"Recorded by {cut.manager} on {locale.moment_date(cut.made_at)}"</small>
    } else if sample.taken is none {
      <p>"The sample has been deducted, and awaits its cut."</p>
    } else {
      <p>"This was approved before cuts were recorded, so it counts as cut exactly."</p>
    }
    if sample.taken is some(taken) {
      <p><strong>"{mg(taken)} is taken"</strong>", counting any excess and confirmed returns."</p>
    }
    if not sample.returns.is_empty() { <ReturnList returns={sample.returns} me={me}/> }
  </section>
  if @is_returning {
    <ReturnDialog
      specimen_id={request.specimen_id}
      against={sample.place}
      returnable={@returnable}
      on.close={@is_returning = false}
    />
  }
  if @is_recording {
    <CutDialog request={request} on.close={@is_recording = false}/>
  }
}

pub view UncutSamples(samples: List<Uncut>) {
  if not samples.is_empty() {
    <section class="stack uncut">
      <h2>"Awaiting their cut"</h2>
      <ul class="requests">
        for sample in samples {
          <li class="card request">
            <div class="titled">
              <a href="/requests/{sample.number}">
                "{mg(sample.amount)} of {sample.specimen_name}"
              </a>
              <small>"No. {sample.number} · {sample.researcher}"</small>
            </div>
          </li>
        }
      </ul>
    </section>
  }
}
