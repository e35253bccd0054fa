// A specimen's ledger, oldest line first.
import locale
import extra/data_table { DataTable }
import ../../share/material { mg }
import ../../src/ledger { ShownLine }
import ./ledger_forms { ReturnDialog }

pub view LedgerTable(specimen_id: Text, lines: List<ShownLine>, may_manage: Bool) {
  live columns = [
    data_table.column("place", "Line"),
    data_table.column("kind", "What", cell_class: "wrap", also_shows: [
      "request", "reading", "reason",
    ]),
    data_table.column("made_at", "Date"),
    data_table.column("person", "By", cell_class: "wrap"),
    data_table.column("amount", "Amount"),
    data_table.column("left", "Left after"),
  ]
  live actions: List<data_table.Column> = if may_manage {
    [data_table.actions_column("Returns", width: 130)]
  } else {
    []
  }

  live table =
    data_table.table(lines, line => "{line.place}", @columns + @actions, default_sort: "place")
  var chosen: Int? = none

  <DataTable table={@table} label="Lines of the ledger">
    view cell(line, field) {
      match field {
        "kind" => <div class="titled">
          <span>{line.kind.title}</span>
          if line.request is some(number) {
            <small><a href="/requests/{number}">"Request {number}"</a></small>
          }
          if line.request is none and line.against is some(place) {
            <small>"Against line {place}"</small>
          }
          if line.reading is some(reading) { <small>"Weighed at {mg(reading)}"</small> }
          if not line.reason.is_blank() { <small class="prose">{line.reason}</small> }
        </div>
        "made_at" => "{locale.moment_date(line.made_at)}"
        "amount" => "{if line.kind is :returned { "+" } else { "−" }}{mg(line.amount)}"
        "left" => "{mg(line.left)}"
        "actions" => if line.returnable is some(room) and room > 0 {
          <button
            class="ghost small"
            aria-label="Enter a return against line {line.place}"
            on.click={@chosen = line.place}
          >
            "Enter a return"
          </button>
        }
        else => "{@table.cell_text(line, field)}"
      }
    }
  </DataTable>
  if lines.first_where(it => it.place == @chosen) is some(line) and line.returnable is some(room) {
    <ReturnDialog
      specimen_id={specimen_id}
      against={line.place}
      returnable={room}
      on.close={@chosen = none}
    />
  }
}
