// Members start a timer on a machine as they begin to use it, and stopping it logs their time.
import calls
import time
import server/backend { Tx, User }

import ../share/clock { Span }
import ./access
import ./entries
import ./holds { ShownTimer }
import ./past { current_minute, timed_span }
import ./state { Entry, State, Timer }

// The user's own come first, and then the oldest.
export query going(user: User, db: State) -> List<ShownTimer> {
  shown = db.timers.all().to_list().map(((machine_id, it)) => holds.show(db, user, machine_id, it))
  shown.sorted_by(timer => (not timer.is_mine, timer.start))
}

export mutation start(
  user: User,
  edit db: State,
  edit tx: Tx,
  member_id: Text,
  machine_id: Text,
) -> Text {
  entries.check_choices(db, user, member_id, machine_id)
  entries.check_in_use(db, machine_id)
  if db.timers.get(machine_id) is some(other) {
    fail calls.invalid("{holds.describe(db, machine_id, other)}.")
  }

  timer = Timer { id: tx.new_id(), member_id, start: current_minute(tx.now) }
  if not db.is_free_from(machine_id, timer.start) { fail past.clock_is_behind() }
  db.timers.insert(machine_id, timer)
  timer.id
}

// With no `end`, it ends now. Returns the entry's times, or none if it left no entry.
export mutation stop(
  user: User,
  edit db: State,
  edit tx: Tx,
  machine_id: Text,
  id: Text,
  end: time.TimeOfDay?,
) -> Span? {
  Timer { member_id, start, .. } = access.timer_to_change(db, user, machine_id, id)
  db.timers.remove(machine_id)
  span = try timed_span(start, end, tx.now)
  _ = entries.add(edit db, edit tx, Entry { member_id, machine_id, span, logged_by: user.id })
  span
}

export mutation discard(user: User, edit db: State, machine_id: Text, id: Text) {
  _ = access.timer_to_change(db, user, machine_id, id)
  db.timers.remove(machine_id)
}
