// The runs that were timed, and that a steward has yet to give a fuel cost.
import fields
import icons { Icon }
import extra/data_table { Column }
import widgets/dialog
import ../../share/clock { length_text }
import ../../src/generator { ShownWaitingRun }
import ../../src/runs
import ./pager { Pager }

data WaitingRow { run: ShownWaitingRun }

WaitingRow is fields.Fields

const columns: List<Column> = [
  data_table.column("when", "Run", has_data: false),
  data_table.column("run.marked_on_by", "Marked on by", sortable: false),
  data_table.column("run.marked_off_by", "Marked off by", sortable: false),
]

pub view WaitingTable(
  waiting: List<ShownWaitingRun>,
  is_steward: Bool,
  on.record: ShownWaitingRun,
) {
  live all_columns = if is_steward {
    columns + [data_table.actions_column("Record", width: 140)]
  } else {
    columns
  }

  live table =
    data_table.table(waiting.map(run => WaitingRow { run }), row => row.run.id, @all_columns)

  <data_table.Table table={@table} label="Waiting runs" class="waiting">
    view cell(row, field) {
      match field {
        "when" => {
          "{clock.day_text(row.run.span.start)}"
          <small>"{row.run.span.hours_text()}, {length_text(row.run.span.minutes())}"</small>
        }
        "run.marked_on_by" => "{row.run.marked_on_by}"
        "run.marked_off_by" => "{row.run.marked_off_by}"
        else => <WaitingButtons run={row.run} on.record={on.record(row.run)}/>
      }
    }
  </data_table.Table>
  <Pager table={@table}/>
}

view WaitingButtons(run: ShownWaitingRun, on.record) {
  live label = run.span.full_text()

  fn discard() {
    id = copy run.id
    if await dialog.confirm(
      "Discard this waiting run?",
      detail: "{@label}. Nobody will be charged for that time, unless a run is recorded by hand.",
      accept: "Discard",
      is_destructive: true,
    ) {
      await Server.runs.discard_waiting(id)
    }
  }

  <div class="row-buttons">
    <button aria-label="Record {@label}" on.click={on.record()}>"Record"</button>
    <button class="ghost icon" aria-label="Discard {@label}" on.click={await discard()}>
      <Icon name={icons.trash_2}/>
    </button>
  </div>
}
