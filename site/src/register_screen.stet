// Every specimen, and how much of it is left.
import icons { Icon }
import locale
import extra/data_table { DataTable }
import ../../share/material { mg }
import ../../src/account
import ../../src/specimens
import ./gauge { Gauge }
import ./layout { Shell }
import ./specimen_forms { NewSpecimenDialog }

view RegisterScreen() at "/specimens" in Shell {
  live me = await Server.account.me()
  live register = await Server.specimens.list()
  live columns = [
    data_table.column("name", "Specimen", cell_class: "wrap", also_shows: ["catalog_number"]),
    data_table.column("collection", "Collection", filter: true),
    data_table.column("stock.original", "Original"),
    data_table.column("stock.remaining", "Remains"),
    data_table.column("per_mille_left", "Share left", searchable: false),
    data_table.column("waiting", "Waiting"),
    data_table.column("weighed_at", "Last weighed", searchable: false),
  ]
  live table = data_table.table(@register, row => row.id, @columns, default_sort: "name")
  var is_adding = false

  <title>"Specimens"</title>
  <header>
    <hgroup>
      <h1>"Specimens"</h1>
      <p>"Each specimen's usable material, and how much of it is left."</p>
    </hgroup>
    if @me.may_manage {
      <button class="primary" on.click={@is_adding = true}>
        <Icon name={icons.plus}/>"Record a specimen"
      </button>
    }
  </header>
  <DataTable table={@table} label="Specimens" empty="No specimens have been recorded yet.">
    view cell(row, field) {
      match field {
        "name" => <div class="titled">
          <a class="row-link" href="/specimens/{row.id}">{row.name}</a>
          <small>{row.catalog_number}</small>
        </div>
        "stock.original" => "{mg(row.stock.original)}"
        "stock.remaining" => "{mg(row.stock.remaining)}"
        "per_mille_left" => <div class="share"><Gauge stock={row.stock}/>{row.stock.percent()}</div>
        "weighed_at" => if row.weighed_at is some(moment) {
          "{locale.moment_date(moment)}"
        } else {
          "Never"
        }
        else => "{@table.cell_text(row, field)}"
      }
    }
  </DataTable>
  if @is_adding { <NewSpecimenDialog on.close={@is_adding = false}/> }
}
