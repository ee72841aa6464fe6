// Members log which machine they used, and when.
import calls { Edit, Seen }
import server/backend { Tx, User }
import ../share/clock { Span, Times }
import ../share/requests { RequestId }
import ./access
import ./holds
import ./past { past_span }
import ./state { Entry, State }

pub data EntryDetails { member_id: Text, machine_id: Text, times: Times }

pub data Member { key id: Text, name: Text }

// `members` has those whom this user may log for.
pub data Choices { my_id: Text, members: List<Member> }

pub fn details_of(entry: Entry) -> EntryDetails {
  EntryDetails {
    member_id: entry.member_id,
    machine_id: entry.machine_id,
    times: entry.span.times(),
  }
}

export query choices(user: User, db: State) -> Choices {
  everyone = db.names.all().map(row => Member { id: row.key(), name: row.value() })
  members = everyone.filter(member => access.may_act_for(user, member.id))
  Choices { my_id: user.id, members: members.sorted_by(member => member.name.lower_ascii()) }
}

export mutation log(
  user: User,
  edit db: State,
  edit tx: Tx,
  details: EntryDetails,
  _request: RequestId = "",
) -> Text {
  claim if succeeds { is_saved_as(db, result, details) }

  entry = checked_entry(db, user, details, tx.now)
  add(edit db, edit tx, entry)
}

pub fn add(edit db: State, edit tx: Tx, entry: Entry) -> Text {
  check_not_retired(db, entry.machine_id)
  id = tx.new_id()
  check_time_is_free(db, id, entry)
  db.entries.insert(id, entry)
  id
}

export mutation update(
  user: User,
  edit db: State,
  edit tx: Tx,
  id: Text,
  change: Edit<EntryDetails>,
  _request: RequestId = "",
) -> EntryDetails {
  saved = access.entry_to_change(db, user, id)
  check_unsettled(db, saved.span)
  entry = checked_entry(db, user, change.over(details_of(saved)), tx.now)
  if entry.machine_id != saved.machine_id { check_not_retired(db, entry.machine_id) }
  check_time_is_free(db, id, entry)
  db.entries.put(id, entry)
  details_of(entry)
}

export mutation remove(user: User, edit db: State, id: Text, seen: Seen<EntryDetails>) {
  saved = access.entry_to_change(db, user, id)
  check_unsettled(db, saved.span)
  seen.check_unchanged(details_of(saved))
  db.entries.remove(id)
}

fn checked_entry(db: State, user: User, details: EntryDetails, now: Moment) -> Entry {
  EntryDetails { member_id, machine_id, times } = details
  check_choices(db, user, member_id, machine_id)
  Entry { member_id, machine_id, span: past_span(times, now), logged_by: user.id }
}

pub fn check_choices(db: State, user: User, member_id: Str, machine_id: Str) {
  access.check_may_log_for(user, member_id)
  if not db.names.has(member_id) { fail calls.invalid("Choose a member.", field: "member_id") }
  if not db.machines.has(machine_id) {
    fail calls.invalid("Choose a machine.", field: "machine_id")
  }
}

pub fn check_not_retired(db: State, machine_id: Str) {
  if db.machine(machine_id).is_retired {
    fail calls.invalid("That machine has been retired.", field: "machine_id")
  }
}

fn check_unsettled(db: State, span: Span) {
  if db.settled_run_during(span) is some(run) {
    fail calls.invalid(
      "The run of {run.span.full_text()} is settled. A steward has to reopen it first."
    )
  }
}

fn check_time_is_free(db: State, id: Str, entry: Entry) {
  if db.timer_holding(entry) is some(timer) {
    holder = holds.describe(db, entry.machine_id, timer)
    fail calls.invalid("{holder}, so no entry on it can end after that.")
  }

  check_unsettled(db, entry.span)
  if db.clashing_entry(id, entry) is some(other) {
    fail calls.invalid("{holds.describe_entry(db, other)}.")
  }
}

spec fn is_saved_as(db: State, id: Str, details: EntryDetails) -> Bool {
  db.entries.row(id) is some(entry)
    and entry.member_id == details.member_id
    and entry.machine_id == details.machine_id
    and entry.span == details.times.span()
}
