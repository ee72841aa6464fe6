// A steward records the generator's runs.
import calls { Edit, Seen }
import server/backend { Staff, Tx }
import ../share/clock { Times }
import ../share/requests { RequestId }
import ../share/units { Amount, Percent }
import ./holds
import ./past { past_span }
import ./state { Note, Run, State }

pub data RunDetails { times: Times, fuel_cost: Amount, idling_percent: Percent, note: Note = "" }

const first_idling_percent = 40

pub fn details_of(run: Run) -> RunDetails {
  RunDetails {
    times: run.span.times(),
    fuel_cost: run.fuel_cost,
    idling_percent: run.idling_percent,
    note: run.note,
  }
}

pub fn find_run(db: State, id: Str) -> Run {
  db.runs.get(id) else fail calls.not_found("There's no such run. It may have been deleted.")
}

pub fn find_open_run(db: State, id: Str) -> Run {
  run = find_run(db, id)
  if run.is_settled() {
    fail calls.invalid("This run has been settled. To change it, reopen it.")
  }

  run
}

// A generator idles at much the same rate each time, so the form offers the latest run's portion.
export query usual_idling(_: Staff, db: State) -> Percent {
  db.latest_run()?.idling_percent else first_idling_percent
}

export mutation record(
  _: Staff,
  edit db: State,
  edit tx: Tx,
  details: RunDetails,
  _request: RequestId = "",
) -> Text {
  claim if succeeds { is_saved_as(db, result, details) }

  id = tx.new_id()
  db.runs.insert(id, checked_run(db, id, details, tx.now))
  id
}

// The run replaces the waiting one, whatever its times have been corrected to.
export mutation record_waiting(
  staff: Staff,
  edit db: State,
  edit tx: Tx,
  waiting_id: Text,
  details: RunDetails,
) -> Text {
  claim if succeeds { is_saved_as(db, result, details) }

  // It becomes one run, and only once.
  claim if succeeds {
    (old db).waiting_runs.row(waiting_id) is not none
      and db.waiting_runs.row(waiting_id) is none
      and db.waiting_runs.differs_only_at((old db).waiting_runs, waiting_id)
      and db.runs.differs_only_at((old db).runs, result)
  }

  discard_waiting(staff, edit db, waiting_id)
  record(staff, edit db, edit tx, details)
}

// A waiting run is never edited, so a screen that's out of date can't have shown a different one.
export mutation discard_waiting(_: Staff, edit db: State, id: Text) {
  if not db.waiting_runs.has(id) {
    fail calls.not_found("That waiting run has already been recorded or discarded.")
  }

  db.waiting_runs.remove(id)
}

export mutation update(
  _: Staff,
  edit db: State,
  edit tx: Tx,
  id: Text,
  change: Edit<RunDetails>,
  _request: RequestId = "",
) -> RunDetails {
  run = checked_run(db, id, change.over(details_of(find_open_run(db, id))), tx.now)
  db.runs.put(id, run)
  details_of(run)
}

// The entries stay, and cost nothing until another run covers them.
export mutation delete(_: Staff, edit db: State, id: Text, seen: Seen<RunDetails>) {
  seen.check_unchanged(details_of(find_open_run(db, id)))
  db.runs.remove(id)
}

fn checked_run(db: State, id: Str, details: RunDetails, now: Moment) -> Run {
  span = past_span(details.times, now)
  if db.clashing_run(id, span) is some(other) {
    fail calls.invalid("That overlaps the run of {other.span.full_text()}.")
  }

  if db.waiting_run_during(span) is some(other) {
    fail calls.invalid(
      "That overlaps the waiting run of {other.span.full_text()}. Record or discard it on Home."
    )
  }

  if db.generator_holding(span) is some(timer) {
    fail calls.invalid("{holds.describe_generator(db, timer)}, so no run can end after that.")
  }

  RunDetails { fuel_cost, idling_percent, note, .. } = details
  Run { span, fuel_cost, idling_percent, note }
}

spec fn is_saved_as(db: State, id: Str, details: RunDetails) -> Bool {
  db.runs.row(id) is some(run)
    and run.span == details.times.span()
    and (run.fuel_cost, run.idling_percent) == (details.fuel_cost, details.idling_percent)
    and not run.is_settled()
}
