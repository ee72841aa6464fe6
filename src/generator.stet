// Members mark the generator on and off. That leaves a waiting run, for a steward to record.
import calls { Edit }
import time
import server/backend { Tx, User }
import ../share/clock { Minute, Span }
import ../share/requests { RequestId }
import ./access
import ./account { name_of }
import ./holds
import ./past { changed_start, current_minute, is_changed_start, is_end, timed_span }
import ./roles { Role }
import ./state { GeneratorTimer, State, WaitingRun }

pub data ShownGenerator {
  id: Text,
  marked_on_by: Text,
  start: Minute,
  may_discard: Bool,
  may_change_start: Bool,
}

pub data ShownWaitingRun { key id: Text, span: Span, marked_on_by: Text, marked_off_by: Text }

// Gives none if it's off.
export query running(user: User, db: State) -> ShownGenerator? {
  db.generator.map(timer => ShownGenerator {
    id: timer.id,
    marked_on_by: name_of(db, timer.marked_on_by),
    start: timer.start,
    may_discard: access.may_act_for(user, timer.marked_on_by),
    may_change_start: access.may_act_for(user, timer.marked_on_by),
  })
}

// The oldest comes first.
export query waiting(_: User, db: State) -> List<ShownWaitingRun> {
  db.waiting_runs.all_by(it => it.start).to_list().map(((id, run)) => ShownWaitingRun {
    id,
    span: run.span,
    marked_on_by: name_of(db, run.marked_on_by),
    marked_off_by: name_of(db, run.marked_off_by),
  })
}

export mutation mark_on(user: User, edit db: State, edit tx: Tx, _request: RequestId = "") -> Text {
  claim identical(db, State { ..old db, generator: db.generator })

  if db.generator is some(other) { fail calls.invalid("{holds.describe_generator(db, other)}.") }
  timer = GeneratorTimer { id: tx.new_id(), marked_on_by: user.id, start: current_minute(tx.now) }
  if not db.no_run_ends_after(timer.start) { fail past.clock_is_behind() }
  db.generator = timer
  timer.id
}

// It keeps its id, so a screen that still shows the old start can mark it off.
export mutation change_start(
  user: User,
  edit db: State,
  edit tx: Tx,
  id: Text,
  change: Edit<time.TimeOfDay>,
  _request: RequestId = "",
) -> time.TimeOfDay {
  // Whoever marked it on, or a steward, can give it any start in the last 12 hours that no run ends
  // after.
  claim if (old db).generator is some(was)
      and was.id == id
      and (user.id == was.marked_on_by or user.role >= Role.steward.rank())
      and change.over(clock.time_at(was.start)) returns typed {
    every minute: Minute {
      if is_changed_start(minute, was.start, typed, tx.now)
          and (old db).spec_no_run_ends_after(minute) {
        succeeds
      }
    }
  }

  // That timer gets the start that was typed. Nothing else changes, so nobody is charged.
  claim if succeeds {
    (old db).generator is some(was)
      and was.id == id
      and db.generator is some(timer)
      and timer == GeneratorTimer { ..was, start: timer.start }
      and change.over(clock.time_at(was.start)) returns typed
      and is_changed_start(timer.start, was.start, typed, tx.now)
  }

  claim if fails { identical(db, old db) }
  claim identical(db, State { ..old db, generator: db.generator })

  timer = find_timer(db, id)
  access.check_may_change_generator_start(user, timer)
  start = changed_start(timer.start, change.over(clock.time_at(timer.start)), tx.now)
  if start != timer.start {
    check_no_run_ends_after(db, start)
    db.generator = GeneratorTimer { ..timer, start }
  }

  clock.time_at(start)
}

// This names whichever run ends last, so that the time it gives is one that would work.
fn check_no_run_ends_after(db: State, start: Minute) {
  recorded = db.run_ending_after(start)
  if db.waiting_run_ending_after(start) is some(run)
      and run.span.end > (recorded?.span.end else start) {
    fail past.starts_too_early("The run of {run.span.full_text()} is waiting", run.span)
  }

  if recorded is some(run) {
    fail past.starts_too_early("The run of {run.span.full_text()} is recorded", run.span)
  }
}

// With no `end`, it ends now. Returns the waiting run's times, or none if it left no run.
export mutation mark_off(
  user: User,
  edit db: State,
  edit tx: Tx,
  id: Text,
  end: time.TimeOfDay?,
) -> Span? {
  // Anyone can mark it off at any later end that has come.
  claim if (old db).generator is some(timer) and timer.id == id {
    every minute in timer.start + 1..timer.start + 24 * 60 {
      if is_end(minute, end, tx.now) { succeeds and result is some(span) and span.end == minute }
    }
  }

  // That timer becomes at most one waiting run, and no machine starts or stops.
  claim if succeeds { (old db).generator?.id == id and db.generator is none }
  claim if succeeds and result is some(span) { db.waiting_runs.row(id)?.span == span }
  claim db.waiting_runs.differs_only_at((old db).waiting_runs, id)
  claim identical(db, State { ..old db, generator: db.generator, waiting_runs: db.waiting_runs })

  GeneratorTimer { marked_on_by, start, .. } = find_timer(db, id)
  db.generator = none
  span = try timed_span(start, end, tx.now)
  db.waiting_runs.insert(id, WaitingRun { span, marked_on_by, marked_off_by: user.id })
  span
}

export mutation discard(user: User, edit db: State, id: Text) {
  claim if succeeds {
    (old db).generator?.id == id and identical(db, State { ..old db, generator: none })
  }

  access.check_may_discard_generator(user, find_timer(db, id))
  db.generator = none
}

// A screen that's out of date sends an earlier timer's id, and so can't touch a later one.
fn find_timer(db: State, id: Str) -> GeneratorTimer {
  if db.generator is some(timer) and timer.id == id { return timer }
  fail calls.not_found("That timer has already been marked off or discarded.")
}
