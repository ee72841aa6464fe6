// A table of runs, each with a bar that shows how its cost was divided.
import fields
import extra/data_table
import ../../share/clock { length_text }
import ../../share/units { naira }
import ../../src/reports { RunSummary }
import ./pager { Pager }

data RunRow { run: RunSummary }

RunRow is fields.Fields

const columns = [
  data_table.column("when", "Run", cell_class: "wrap", has_data: false),
  data_table.column("split", "Split", has_data: false),
  data_table.column("run.fuel_cost", "Fuel", sortable: false, cell_class: "card-top"),
  data_table.column("run.my_share", "Your share", sortable: false),
  data_table.column("run.is_settled", "Status", sortable: false),
]

pub view RunsTable(runs: List<RunSummary>, empty: Str = "") {
  live rows = runs.map(run => RunRow { run })
  live table = data_table.table(@rows, row => row.run.id, columns)

  <data_table.Table table={@table} label="Runs" empty={empty} class="runs">
    view cell(row, field) { <RunCell run={row.run} field={field}/> }
  </data_table.Table>
  <Pager table={@table}/>
  if not runs.is_empty() {
    <ul class="legend">
      <li><span class="swatch idling"></span>"Members' idling"</li>
      <li><span class="swatch load"></span>"Members' load"</li>
      <li><span class="swatch unclaimed"></span>"The makerspace"</li>
    </ul>
  }
}

view RunCell(run: RunSummary, field: Str) {
  match field {
    "when" => {
      <a class="row-link" href="/runs/{run.id}">"{clock.day_text(run.span.start)}"</a>
      <small>"{run.span.hours_text()}, {length_text(run.span.minutes())}"</small>
    }
    "split" => <SplitBar run={run}/>
    "run.fuel_cost" => "{naira(run.fuel_cost)}"
    "run.is_settled" => if run.is_settled {
      <span class="status success">"Settled"</span>
    } else {
      <span class="status warning">"Open"</span>
    }
    else => if run.my_share is some(share) { <strong>"{naira(share)}"</strong> } else { "–" }
  }
}

view SplitBar(run: RunSummary) {
  live label = "Idling {naira(run.members_idling)}, load {naira(run.members_load)}, makerspace {naira(run.makerspace)}"

  <div class="split-bar" role="img" aria-label={@label}>
    <span class="idling" style.flex-grow="{run.members_idling}"></span>
    <span class="load" style.flex-grow="{run.members_load}"></span>
    <span class="unclaimed" style.flex-grow="{run.makerspace}"></span>
  </div>
}
