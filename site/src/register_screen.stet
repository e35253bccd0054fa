// Every specimen, and how much of it is left.
import extra/data_table { DataTable }
import ../../src/specimens
import ./layout { Shell }

view RegisterScreen() at "/" in Shell {
  live register = await Server.specimens.list()
  live columns = [
    data_table.column("name", "Specimen", cell_class: "wrap", also_shows: ["catalog_number"]),
    data_table.column("collection", "Collection", filter: true),
    data_table.column("original", "Original"),
  ]
  live table = data_table.table(@register, row => row.id, @columns, default_sort: "name")

  <title>"Specimens"</title>
  <header><h1>"Specimens"</h1></header>
  <DataTable table={@table} label="Specimens" empty="No specimens have been recorded yet."/>
}
