// What the server saves, and the rules that it follows. Rows are held in memory, and each change is
// synced to a log on disk before the reply is sent.
import unicode
import server/members
import server/saved_state
import server/store
import ../share/units { Watts }
import ./roles { Role }

// A form shows the message that follows each `where`.
pub type UserName = Text
  where not it.is_blank() and it.char_count() <= 100, "Enter a name of up to 100 characters."

pub type MachineName = Text
  where not it.is_blank() and it.char_count() <= 60, "Enter a name of up to 60 characters."

pub data Machine { name: MachineName, watts: Watts, is_retired: Bool = false }

pub data MachineIndexes { name: store.Index<Text> }

pub MachineIndexes is store.Indexes<Text, Machine> {
  fn add_keys(edit self, _id: Text, machine: Machine) {
    @name.add_unique(unicode.name_key(machine.name))
  }
}

pub type State {
  // By user id. Show these to others, and not email addresses.
  pub names: store.Table<Text, UserName> = store.Table(),
  pub machines: store.Table<Text, Machine, store.InMemory, MachineIndexes> = store.Table(),
}

pub State is store.Tables

pub const database = saved_state.Database<State>.new()

// Users sign in with an email address that they've shown is theirs. Their session is in a cookie.
pub const store_options: saved_state.Options = saved_state.Options {
  members: members.Options {
    token_transport: :cookie,
    names: :confirmed_emails,
    // This lets an admin who leaves be removed by another.
    top_role: Role.admin.rank(),
  },
}

pub State is saved_state.Stored {
  keeps_members = true
  keeps_jobs = true
  staff_role = Role.steward.rank()  // The lowest rank for an export that takes `Staff`.

  // This runs after every change, whichever mutation or job made it. If a rule is broken, nothing
  // is saved.
  fn rules(before: State, after: State, edit tx: saved_state.Tx) {
    State { names, machines } = after
    is_steward = tx.role >= Role.steward.rank()

    only_own_name = names.all_changes(before.names, (member_id, _, _) => member_id == tx.user_id)
    tx.guard_rule("only a steward can set someone else's name", only_own_name or is_steward)

    machines_by_steward = machines.all_changes(before.machines, (_, _, machine) => {
      is_steward and machine is not none
    })

    tx.guard_rule("only a steward lists machines, and none is deleted", machines_by_steward)
  }
}
