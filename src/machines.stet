// The makerspace's machines. Every member sees them, and a steward keeps the list.
import calls { Edit }
import server/backend { Staff, Tx, User }
import ../share/requests { RequestId }
import ../share/units { Watts }
import ./holds
import ./names { check_visible, key_of }
import ./state { Machine, MachineName, State }

pub data MachineDetails { name: MachineName, watts: Watts, is_retired: Bool = false }
pub data ListedMachine { key id: Text, details: MachineDetails }

// They're in order of their names, with the retired ones last.
export query list(_: User, db: State) -> List<ListedMachine> {
  by_name = db.machines.all_by(it => it.name)
  listed = by_name.map(row => ListedMachine { id: row.key(), details: details_of(row.value()) })
  listed.sorted_by(machine => machine.details.is_retired)
}

export mutation add(
  _: Staff,
  edit db: State,
  edit tx: Tx,
  details: MachineDetails,
  _request: RequestId = "",
) -> Text {
  id = tx.new_id()
  save(edit db, id, details)
  id
}

export mutation update(
  _: Staff,
  edit db: State,
  id: Text,
  change: Edit<MachineDetails>,
  _request: RequestId = "",
) -> MachineDetails {
  saved = db.machines.get(id) else fail calls.not_found("There's no such machine.")
  details = change.over(details_of(saved))
  save(edit db, id, details)
  details
}

fn details_of(machine: Machine) -> MachineDetails {
  MachineDetails { name: machine.name, watts: machine.watts, is_retired: machine.is_retired }
}

pub fn save(edit db: State, id: Str, details: MachineDetails) {
  // An earlier build may have saved namesakes, and those can still be corrected or retired.
  if db.machines.get(id)?.name != details.name { check_name(db, id, details.name) }
  if details.is_retired and db.timers.get(id) is some(timer) {
    fail calls.invalid("{holds.describe(db, id, timer)}, so it can't be retired yet.")
  }

  db.machines.put(id, Machine {
    name: details.name,
    watts: details.watts,
    is_retired: details.is_retired,
  })
}

fn check_name(db: State, id: Str, name: Str) {
  check_visible(name)
  key = key_of(name)
  if db.machines.all()
      .to_list()
      .any(((other_id, other)) => other_id != id and key_of(other.name) == key) {
    fail calls.invalid(
      "Another machine has that name. Add a number to tell them apart.",
      field: "name",
    )
  }
}
