// The dialogs in which a manager records a specimen, and corrects one.
import editing { Draft }
import router
import widgets/dialog { Dialog }
import ../../share/material { mg }
import ../../src/records { SpecimenDetails }
import ../../src/specimens { SpecimenFile }
import ./layout { Field, FormFooter, LongField }

pub view NewSpecimenDialog(on.close) {
  var draft = Draft<SpecimenDetails>.blank()

  <Dialog aria-label="New specimen" on.close={on.close()}>
    <form
      edits={edit @draft}
      key={1}
      on.submit={
        id = await Server.specimens.add(form)
        router.push("/specimens/{id}")
      }
    >
      <h2>"Record a specimen"</h2>
      <SpecimenFields specimen={edit @draft}/>
      <FormFooter verb="Record" on.cancel={on.close()}/>
    </form>
  </Dialog>
}

pub view SpecimenEditor(file: SpecimenFile, on.close) {
  var draft = Draft.of(file.details)
  var is_overtaken = false
  live is_relabeled = @draft.name.value() != file.details.name
    or @draft.catalog_number.value() != file.details.catalog_number

  // A locked field would keep what was typed in it, and the form could never be saved.
  task take_back_correction {
    run while file.is_fixed

    if @draft.original.value() != file.details.original {
      @draft.original.set(file.details.original)
      @is_overtaken = true
    }
  }

  <Dialog aria-label="Edit the specimen" on.close={on.close()}>
    <form
      edits={edit @draft}
      key={file.id}
      on.submit={
        await Server.specimens.update(file.id, form)
        on.close()
      }
    >
      <h2>"Edit the specimen"</h2>
      <SpecimenFields specimen={edit @draft} is_fixed={file.is_fixed}/>
      if @is_overtaken {
        <p class="alert warning" role="status">
          "Material has just been deducted, so the amount stays at {mg(file.details.original)}."
        </p>
      }
      if @draft.original.value() != file.details.original and not file.requests.is_empty() {
        <p class="alert warning">
          "Correcting the amount sets aside the votes on its waiting requests."
        </p>
      }
      if @is_relabeled and file.requests.any(request => request.decision is none) {
        <p class="alert warning">
          "Changing the name or the catalog number sets aside the votes on its waiting requests."
        </p>
      }
      <FormFooter verb="Save" on.cancel={on.close()}/>
    </form>
  </Dialog>
}

view SpecimenFields(edit specimen: Draft<SpecimenDetails>, is_fixed: Bool = false) {
  <Field label="Name" value={edit @specimen.name} required/>
  <div class="pair">
    <Field label="Catalog number" value={edit @specimen.catalog_number} required/>
    <Field label="Collection" value={edit @specimen.collection} required/>
  </div>
  <Field
    label="Usable material (mg)"
    inputmode="decimal"
    value={edit @specimen.original}
    disabled={is_fixed}
    required
  />
  <small class="muted">
    "This is the original amount. It's fixed by the first approval or loss."
  </small>
  <LongField label="Description (optional)" value={edit @specimen.description}/>
}
