// The requests that have been decided.
import icons { Icon }
import locale
import extra/data_table { DataTable }
import ../../share/material { mg }
import ../../src/archive { Decided }
import ./layout { Shell }

view ArchiveScreen() at "/decisions" in Shell {
  live decided = await Server.archive.list(none)

  <title>"Decisions"</title>
  <header>
    <hgroup>
      <h1>"Decisions"</h1>
      <p>"Every request that has been approved, declined or withdrawn."</p>
    </hgroup>
    <a class="button" href="/decisions.csv" download>
      <Icon name={icons.download}/>"Download as CSV"
    </a>
  </header>
  <DecisionTable decided={@decided}/>
}

pub view DecisionTable(decided: List<Decided>, is_for_one_specimen: Bool = false) {
  live repeats_heading = is_for_one_specimen and decided.all(row => row.relabeled_as is none)
  live columns = [
    data_table.column("researcher", "Request", cell_class: "wrap", also_shows: [
      "number", "method",
    ]),
    data_table.column(
      "specimen",
      "Specimen",
      hidden: @repeats_heading,
      cell_class: "wrap",
      also_shows: ["catalog_number", "relabeled_as"],
    ),
    data_table.column("decided_at", "Date"),
    data_table.column("verdict", "Decision", filter: true),
    data_table.column("approving", "In favor"),
    data_table.column("amount", "Requested"),
    data_table.column("left", "Left after"),
  ]
  live table = data_table.table(decided, row => "{row.number}", @columns)

  <DataTable table={@table} label="Decided requests" empty="Nothing has been decided yet.">
    view cell(row, field) {
      match field {
        "researcher" => <div class="titled">
          <a class="row-link" href="/requests/{row.number}">{row.researcher}</a>
          <small>"No. {row.number} · {row.method}"</small>
        </div>
        "specimen" => <div class="titled">
          <span>{row.specimen}</span>
          <small>{row.catalog_number}</small>
          if row.relabeled_as is some(label) { <small>"Now {label}"</small> }
        </div>
        "decided_at" => "{locale.moment_date(row.decided_at)}"
        "verdict" => <span class="badge {row.verdict.tone}">{row.verdict.title}</span>
        "approving" => "{row.approving} of {row.curators}"
        "amount" => "{mg(row.amount)}"
        "left" => "{mg(row.left)}"
        else => "{@table.cell_text(row, field)}"
      }
    }
  </DataTable>
}
