// One specimen: what's left of it, the requests that are waiting, and where the rest went.
import calls
import router
import widgets/dialog
import ../../share/material { mg }
import ../../src/account
import ../../src/specimens { SpecimenFile }
import ./layout { Shell }
import ./specimen_forms { SpecimenEditor }

view SpecimenScreen(id: Text) at "/specimens/{id}" in Shell {
  live me = await Server.account.me()
  live file = await Server.specimens.one(id)
  live specimen = @file.details

  <title>{@specimen.name}</title>
  <header>
    <hgroup>
      <h1>{@specimen.name}</h1>
      <p>"{@specimen.catalog_number} · {@specimen.collection}"</p>
    </hgroup>
    if @me.may_manage { <ManagerButtons file={@file}/> }
  </header>
  if not @specimen.description.is_blank() { <p class="prose">{@specimen.description}</p> }
  <dl class="stats">
    <div><dt>"Original"</dt><dd>{mg(@specimen.original)}</dd></div>
  </dl>
}

view ManagerButtons(file: SpecimenFile) {
  live decision = calls.deciding_on(file.details)
  var is_editing = false

  action delete() {
    skip if running

    if await dialog.confirm(
      "Delete {file.details.name}?",
      accept: "Delete specimen",
      is_destructive: true,
    ) {
      await Server.specimens.delete(file.id, @decision.seen)
      router.replace("/")
    }
  }

  <div class="row">
    <button class="ghost" on.click={delete()}>"Delete"</button>
    <button class="ghost" on.click={@is_editing = true}>"Edit"</button>
  </div>
  if @is_editing {
    <SpecimenEditor file={file} on.close={@is_editing = false}/>
  }
}
