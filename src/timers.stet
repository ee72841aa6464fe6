// Members start a timer on a machine as they begin to use it, and stopping it logs their time.
import calls { Edit }
import time
import server/backend { Now, Tx, User }
import ../share/clock { Minute, Span }
import ../share/requests { RequestId }
import ./access
import ./entries
import ./holds { ShownTimer }
import ./past { changed_start, current_minute, is_changed_start, is_end, timed_span }
import ./roles { Role }
import ./state { Entry, State, Timer }

// The user's own come first, and then the oldest.
export query going(user: User, db: State) -> List<ShownTimer> {
  shown = db.timers.all().to_list().map(((machine_id, it)) => holds.show(db, user, machine_id, it))
  shown.sorted_by(timer => (not timer.is_mine, timer.start))
}

// This is a query of its own, since one that takes the time is run every few seconds while it's
// shown.
export query server_minute(_: User, now: Now) -> Minute { current_minute(now) }

export mutation start(
  user: User,
  edit db: State,
  edit tx: Tx,
  member_id: Text,
  machine_id: Text,
  _request: RequestId = "",
) -> Text {
  claim if succeeds {
    db.timers.row(machine_id) is some(timer) and timer.id == result and timer.member_id == member_id
  }

  claim db.timers.differs_only_at((old db).timers, machine_id)
  claim identical(db, State { ..old db, timers: db.timers })

  entries.check_choices(db, user, member_id, machine_id)
  entries.check_not_retired(db, machine_id)
  if db.timers.get(machine_id) is some(other) {
    fail calls.invalid("{holds.describe(db, machine_id, other)}.")
  }

  timer = Timer { id: tx.new_id(), member_id, start: current_minute(tx.now) }
  if not db.no_entry_or_settled_run_ends_after(machine_id, timer.start) {
    fail past.clock_is_behind()
  }

  db.timers.insert(machine_id, timer)
  timer.id
}

// It keeps its id, so a screen that still shows the old start can stop it.
export mutation change_start(
  user: User,
  edit db: State,
  edit tx: Tx,
  machine_id: Text,
  id: Text,
  change: Edit<time.TimeOfDay>,
  _request: RequestId = "",
) -> time.TimeOfDay {
  // Its member or a steward can give it any start in the last 12 hours that no record ends after.
  claim if (old db).keeps_timed_minutes()
      and (old db).timers.row(machine_id) is some(was)
      and was.id == id
      and (user.id == was.member_id or user.role >= Role.steward.rank())
      and change.over(clock.time_at(was.start)) returns typed {
    every minute: Minute {
      if is_changed_start(minute, was.start, typed, tx.now)
          and (old db).spec_no_entry_ends_after(machine_id, minute)
          and (old db).spec_no_settled_run_ends_after(minute) {
        succeeds
      }
    }
  }

  // That timer gets the start that was typed. Nothing else changes, so nobody is charged.
  claim if succeeds {
    (old db).timers.row(machine_id) is some(was)
      and was.id == id
      and db.timers.row(machine_id) is some(timer)
      and timer == Timer { ..was, start: timer.start }
      and change.over(clock.time_at(was.start)) returns typed
      and is_changed_start(timer.start, was.start, typed, tx.now)
  }

  claim if fails { identical(db, old db) }
  claim db.timers.differs_only_at((old db).timers, machine_id)
  claim identical(db, State { ..old db, timers: db.timers })

  timer = access.timer_to_change(db, user, machine_id, id)
  start = changed_start(timer.start, change.over(clock.time_at(timer.start)), tx.now)
  if start != timer.start {
    // A machine that has a timer is never retired, but the rules' proofs start from any saved rows.
    entries.check_not_retired(db, machine_id)
    check_no_entry_or_settled_run_ends_after(db, machine_id, start)
    db.timers.put(machine_id, Timer { ..timer, start })
  }

  clock.time_at(start)
}

// This names whichever record ends last, so that the time it gives is one that would work.
fn check_no_entry_or_settled_run_ends_after(db: State, machine_id: Str, start: Minute) {
  settled = db.settled_run_ending_after(start)
  if db.entry_ending_after(machine_id, start) is some(entry)
      and entry.span.end > (settled?.span.end else start) {
    fail past.starts_too_early(holds.describe_entry(db, entry), entry.span)
  }

  if settled is some(run) {
    fail past.starts_too_early("The run of {run.span.full_text()} is settled", run.span)
  }
}

// With no `end`, it ends now. Returns the entry's times, or none if it left no entry.
export mutation stop(
  user: User,
  edit db: State,
  edit tx: Tx,
  machine_id: Text,
  id: Text,
  end: time.TimeOfDay?,
) -> Span? {
  // Nobody can take the minutes that a member is timing: any later end that has come is saved.
  claim if (old db).keeps_timed_minutes()
      and (old db).timers.row(machine_id) is some(timer)
      and timer.id == id
      and (user.id == timer.member_id or user.role >= Role.steward.rank()) {
    every minute in timer.start + 1..timer.start + 24 * 60 {
      if is_end(minute, end, tx.now) { succeeds and result is some(span) and span.end == minute }
    }
  }

  // That timer becomes one entry, or none in the minute that it began. Nothing else changes.
  claim if succeeds { removes_timer(old db, db, machine_id, id) }
  claim if succeeds and (old db).timers.row(machine_id) is some(timer) {
    match result {
      some(span) => span.start == timer.start
        and is_end(span.end, end, tx.now)
        and adds_entry(old db, db, Entry {
          member_id: timer.member_id,
          machine_id,
          span,
          logged_by: user.id,
        })
      none => timer.start == clock.minute_of(tx.now) and identical(db.entries, (old db).entries)
    }
  }

  claim identical(db, State { ..old db, timers: db.timers, entries: db.entries })

  Timer { member_id, start, .. } = access.timer_to_change(db, user, machine_id, id)
  db.timers.remove(machine_id)
  span = try timed_span(start, end, tx.now)

  // This never refuses, since a timer's member and machine exist. But the rules' proofs start from
  // any saved rows, so they only know that of the new entry if it's checked here.
  entries.check_choices(db, user, member_id, machine_id)
  _ = entries.add(edit db, edit tx, Entry { member_id, machine_id, span, logged_by: user.id })
  span
}

export mutation discard(user: User, edit db: State, machine_id: Text, id: Text) {
  claim if succeeds { removes_timer(old db, db, machine_id, id) }
  claim identical(db, State { ..old db, timers: db.timers })

  _ = access.timer_to_change(db, user, machine_id, id)
  db.timers.remove(machine_id)
}

spec fn removes_timer(before: State, after: State, machine_id: Text, id: Text) -> Bool {
  before.timers.row(machine_id)?.id == id
    and after.timers.row(machine_id) is none
    and after.timers.differs_only_at(before.timers, machine_id)
}

spec fn adds_entry(before: State, after: State, entry: Entry) -> Bool {
  any id: Text {
    before.entries.row(id) is none
      and after.entries.row(id) == entry
      and after.entries.differs_only_at(before.entries, id)
  }
}
