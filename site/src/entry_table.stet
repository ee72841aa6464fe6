// A table of entries, with buttons to correct or remove them.
import calls
import fields
import icons { Icon }
import extra/data_table { Column }
import widgets/dialog
import ../../share/clock
import ../../share/units
import ../../src/entries
import ../../src/logbook { ShownEntry }
import ./entry_forms { EntryEditor }
import ./pager { Pager }

data EntryRow { entry: ShownEntry }

EntryRow is fields.Fields

pub const day_column = data_table.column("day", "Day", has_data: false)

pub const member_column =
  data_table.column("entry.member", "Who", sortable: false, cell_class: "wrap")

pub const machine_column =
  data_table.column("entry.machine", "Machine", sortable: false, cell_class: "wrap")

pub const time_column = data_table.column("time", "Time", has_data: false)

pub const generator_column =
  data_table.column("entry.generator_minutes", "On the generator", sortable: false)

pub view EntryTable(shown: List<ShownEntry>, columns: List<Column>, empty: Str) {
  live all_columns = columns + [data_table.actions_column("Change", width: 88)]
  live rows = shown.map(entry => EntryRow { entry })
  live table = data_table.table(@rows, row => row.entry.id, @all_columns)
  var editing_id: Text? = none
  live editing = shown.first_where(it => it.id == @editing_id)

  // The form goes when its entry does, and mustn't come back with it.
  task forget_a_missing_entry {
    run while @editing_id is not none and @editing is none

    @editing_id = none
  }

  <data_table.Table table={@table} label="Entries" empty={empty} class="entries">
    view cell(row, field) {
      <EntryCell entry={row.entry} field={field} on.correct={@editing_id = row.entry.id}/>
    }
  </data_table.Table>
  <Pager table={@table}/>
  if @editing is some(entry) {
    <EntryEditor entry={entry} on.close={@editing_id = none}/>
  }
}

view EntryCell(entry: ShownEntry, field: Str, on.correct) {
  match field {
    "day" => {
      "{clock.day_text(entry.span.start)}"
      <LoggedBy entry={entry}/>
    }
    "entry.member" => {
      {entry.member}
      <LoggedBy entry={entry}/>
    }
    "entry.machine" => {
      "{entry.machine} "
      <span class="muted watts">"{units.power(entry.watts)}"</span>
    }
    "time" => "{entry.span.hours_text()}"
    "entry.generator_minutes" => if entry.generator_minutes == 0 {
      <span class="muted">"No run"</span>
    } else {
      "{clock.length_text(entry.generator_minutes)}"
    }
    else => <EntryButtons entry={entry} on.correct={on.correct()}/>
  }
}

view LoggedBy(entry: ShownEntry) {
  if entry.logged_by is some(steward) { <small>"Logged by {steward}"</small> }
}

view EntryButtons(entry: ShownEntry, on.correct) {
  live decision = calls.deciding_on(entry.details)
  live label = "{entry.machine}, {entry.span.full_text()}"

  fn remove() {
    detail = "{entry.member}: {@label}. The other shares of that time will be worked out again."
    if await dialog.confirm(
      "Remove this entry?",
      detail: detail,
      accept: "Remove",
      is_destructive: true,
    ) {
      await Server.entries.remove(entry.id, @decision.seen)
    }
  }

  if entry.is_settled {
    <span class="muted">"Settled"</span>
  } else if entry.may_change {
    <div class="row-buttons">
      <button class="ghost icon" aria-label="Correct {@label}" on.click={on.correct()}>
        <Icon name={icons.pencil}/>
      </button>
      <button class="ghost icon" aria-label="Remove {@label}" on.click={await remove()}>
        <Icon name={icons.trash_2}/>
      </button>
    </div>
  }
}
