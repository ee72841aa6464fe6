// The machines and their wattages.
import editing { Draft }
import fields
import icons { Icon }
import page
import extra/data_table
import ../../share/units
import ../../src/account
import ../../src/machines { ListedMachine, MachineDetails }
import ./layout { Field, FormButtons, FormDialog, Shell }
import ./pager { Pager }

data MachineRow { id: Text, name: Text, watts: Int, is_retired: Bool }

MachineRow is fields.Fields

fn row_for(machine: ListedMachine) -> MachineRow {
  MachineDetails { name, watts, is_retired } = machine.details
  MachineRow { id: machine.id, name, watts, is_retired }
}

view MachinesScreen() at "/machines" in Shell {
  live listed = await Server.machines.list()
  live is_steward = await Server.account.is_steward()
  live columns = [
    data_table.column("name", "Machine", cell_class: "wrap"),
    data_table.column("watts", "Power"),
    data_table.actions_column("Edit"),
  ]
  live table = data_table.table(@listed.map(row_for), row => row.id, @columns)
  var is_adding = false
  var editing_id: Text? = none

  <title>"Machines"</title>
  <header>
    <hgroup>
      <h1>"Machines"</h1>
      <p>"The more power a machine draws, the more of a run's load it pays for."</p>
    </hgroup>
    if @is_steward {
      <button class="primary" on.click={@is_adding = true}>
        <Icon name={icons.plus}/>"Add a machine"
      </button>
    }
  </header>
  <data_table.Table
    table={@table}
    label="Machines"
    cards={false}
    empty="The steward hasn't listed any machines yet."
  >
    view cell(row, field) {
      match field {
        "name" => {
          {row.name}
          if row.is_retired { " " <span class="badge">"Retired"</span> }
        }
        "watts" => "{units.power(row.watts)}"
        else => if @is_steward {
          <button class="ghost icon" aria-label="Edit {row.name}" on.click={@editing_id = row.id}>
            <Icon name={icons.pencil}/>
          </button>
        }
      }
    }
  </data_table.Table>
  <Pager table={@table}/>
  if @is_adding { <NewMachine on.close={@is_adding = false}/> }
  if @listed.first_where(it => it.id == @editing_id) is some(machine) {
    <MachineEditor machine={machine} on.close={@editing_id = none}/>
  }
}

view NewMachine(on.close) {
  var draft = Draft<MachineDetails>.blank()
  var request = page.uuid()

  <FormDialog title="Add a machine" on.close={on.close()}>
    <form
      edits={edit @draft}
      key={0}
      on.submit={
        _ = await Server.machines.add(form, _request: @request)
        on.close()
      }
    >
      <MachineFields machine={edit @draft}/>
      <FormButtons submit="Add" on.cancel={on.close()}/>
    </form>
  </FormDialog>
}

view MachineEditor(machine: ListedMachine, on.close) {
  var draft = Draft.of(machine.details)
  var request = page.uuid()

  <FormDialog title="Edit {machine.details.name}" on.close={on.close()}>
    <form
      edits={edit @draft}
      key={machine.id}
      on.submit={
        await Server.machines.update(machine.id, form, _request: @request)
        on.close()
      }
    >
      <MachineFields machine={edit @draft}/>
      <p class="muted">"A new wattage applies to every run that isn't settled yet."</p>
      <label><input type="checkbox" checked={edit @draft.is_retired}/>"Retired"</label>
      <FormButtons submit="Save" on.cancel={on.close()}/>
    </form>
  </FormDialog>
}

view MachineFields(edit machine: Draft<MachineDetails>) {
  <Field label="Name" value={edit @machine.name} required autocomplete="off" autofocus/>
  <Field label="Power in watts" value={edit @machine.watts} inputmode="numeric" required/>
}
