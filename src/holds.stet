// Says who holds a machine or the generator, and for what time, on a screen or in a refusal.
import server/backend { User }
import ../share/clock { Minute }
import ./access
import ./account { name_of }
import ./state { Entry, GeneratorTimer, State, Timer }

pub data ShownTimer {
  key id: Text,
  machine_id: Text,
  machine: Text,
  member: Text,
  start: Minute,
  is_mine: Bool,
  may_change: Bool,
}

pub fn show(db: State, user: User, machine_id: Str, timer: Timer) -> ShownTimer {
  ShownTimer {
    id: timer.id,
    machine_id,
    machine: db.machine(machine_id).name,
    member: name_of(db, timer.member_id),
    start: timer.start,
    is_mine: timer.member_id == user.id,
    may_change: access.may_act_for(user, timer.member_id),
  }
}

pub fn describe(db: State, machine_id: Str, timer: Timer) -> Text {
  (who, machine) = (name_of(db, timer.member_id), db.machine(machine_id).name)
  "{who} has had {machine} since {clock.minute_text(timer.start)}"
}

pub fn describe_entry(db: State, entry: Entry) -> Text {
  (who, machine) = (name_of(db, entry.member_id), db.machine(entry.machine_id).name)
  "{who} has already claimed {machine} for {entry.span.full_text()}"
}

pub fn describe_generator(db: State, timer: GeneratorTimer) -> Text {
  who = name_of(db, timer.marked_on_by)
  "The generator has been on since {clock.minute_text(timer.start)}, when {who} marked it on"
}
