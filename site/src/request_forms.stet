// Where a manager enters a request, and changes one.
import editing { Draft }
import router
import text_search
import widgets/combobox { Combobox }
import widgets/dialog { Dialog }
import ../../share/material { Stock, mg }
import ../../share/spelling { comparison_key }
import ../../share/voting { Standing, Tally }
import ../../src/records { Proposal }
import ../../src/requests
import ../../src/specimens { ListedSpecimen }
import ../../src/summary { Summary }
import ./layout { Field, FormFooter, LongField, Shell }
import ./request_list { Measures }

view NewRequestScreen(edit specimen: Text = "") at "/new-request" in Shell {
  live register = await Server.specimens.list()
  live curators = await Server.requests.committee_size()
  live chosen = @register.first_where(listed => listed.id == @specimen)
  var draft = Draft<Proposal>.blank()

  <title>"Enter a request"</title>
  <header>
    <hgroup>
      <h1>"Enter a request"</h1>
      <p>"The curators can vote as soon as it's entered."</p>
    </hgroup>
  </header>
  <form
    class="card entry"
    edits={edit @draft}
    key={1}
    on.submit={
      number = await Server.requests.enter(@specimen, form)
      router.push("/requests/{number}")
    }
  >
    if @chosen is some(listed) {
      <div class="heading">
        <SpecimenLabel listed={listed}/>
        <button type="button" class="link" on.click={@specimen = ""}>"Choose another"</button>
      </div>
      <ProposalFields proposal={edit @draft} stock={listed.stock} curators={@curators}/>
      <FormFooter verb="Put it to the curators" on.cancel={router.push("/")}/>
    } else {
      <SpecimenPicker register={@register} on.pick={@specimen = value}/>
    }
  </form>
}

const most_listed = 50

view SpecimenPicker(register: List<ListedSpecimen>, on.pick: Text) {
  var typed = ""
  live keys = register.map(it => comparison_key(it.catalog_number))

  // Enter picks the first, so a specimen whose whole number is typed goes there.
  live matches = {
    key = comparison_key(@typed)
    var whole = List<ListedSpecimen>(), partial = List<ListedSpecimen>()
    for i, listed in register {
      if key != "" and key == @keys[i] {
        whole.push(listed)
      } else if text_search.contains("{listed.name} {listed.catalog_number}", @typed) {
        partial.push(listed)
      }
    }

    whole + partial
  }

  <Combobox
    aria-label="Specimen"
    placeholder="Find the specimen by its name or catalog number"
    mode={:always_open}
    no_options="No specimen in the register matches."
    text={@typed}
    options={@matches[..min(@matches.size, most_listed)]}
    on.input={@typed = value}
    on.pick={on.pick(value.id)}
    autofocus
  >
    view row(listed) { <SpecimenLabel listed={listed}/> }
  </Combobox>
  <p class="muted" role="status">
    if @matches.size > most_listed {
      "Only {most_listed} of {@matches.size.with_commas()} matches are listed. Type more of the name, or the whole catalog number."
    }
  </p>
}

view SpecimenLabel(listed: ListedSpecimen) {
  <div class="titled">
    <span>{listed.name}</span>
    <small>
      "{listed.catalog_number} · {mg(listed.stock.remaining)} of {mg(listed.stock.original)} remains"
    </small>
  </div>
}

pub view RequestEditor(request: Summary, on.close) {
  var draft = Draft.of(request.proposal)

  <Dialog aria-label="Edit the request" on.close={on.close()}>
    <form
      edits={edit @draft}
      key={request.number}
      on.submit={
        await Server.requests.revise(request.number, form)
        on.close()
      }
    >
      <h2>"Edit request {request.number}"</h2>
      <p class="alert warning">
        "Any change sets aside the votes so far, and the curators vote again."
      </p>
      <ProposalFields
        proposal={edit @draft}
        stock={request.standing.stock}
        curators={request.standing.tally.curators}
      />
      <FormFooter verb="Save" on.cancel={on.close()}/>
    </form>
  </Dialog>
}

view ProposalFields(edit proposal: Draft<Proposal>, stock: Stock, curators: Size) {
  <div class="pair">
    <Field label="Researcher" value={edit @proposal.researcher} required autofocus/>
    <Field label="Institution" value={edit @proposal.institution} required/>
  </div>
  <LongField label="Purpose" value={edit @proposal.purpose} required/>
  <div class="pair">
    <Field label="Method" value={edit @proposal.method} required/>
    <Field label="Sample (mg)" inputmode="decimal" value={edit @proposal.amount} required/>
  </div>
  if @proposal.amount.value() is some(amount) {
    <Measures standing={Standing { stock, amount, tally: Tally { curators } }}/>
  }
}
