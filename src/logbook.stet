// Entries as the screens list them.
import time
import server/backend { Now, User }
import ../share/clock { Span }
import ./access
import ./account { name_of }
import ./billing
import ./entries { EntryDetails }
import ./state { Entry, State }

// `logged_by` is the name of a steward who saved it for the member.
pub data ShownEntry {
  key id: Text,
  details: EntryDetails,
  span: Span,
  member: Text,
  machine: Text,
  watts: Int,
  generator_minutes: Int,
  logged_by: Text?,
  is_settled: Bool,
  may_change: Bool,
}

pub data LogMonth { month: time.YearMonth, this_month: time.YearMonth, entries: List<ShownEntry> }

// Gives the newest first. With no month, it's that of the entry that was last added.
export query mine(user: User, db: State, now: Now, month: time.YearMonth?) -> LogMonth {
  own = db.entries.all_with_key(it => it.member, user.id).to_list()
  this_month = clock.month_at(clock.minute_of(now))
  shown_month =
    month else own.last().map(((_, entry)) => clock.month_at(entry.span.start)) else this_month
  (first, end) = clock.month_bounds(shown_month)
  in_month = own.filter(((_, entry)) => first <= entry.span.start < end)
  shown = in_month.map(((id, entry)) => show_entry(db, user, id, entry))
  LogMonth { month: shown_month, this_month, entries: shown.sorted_by(entry => -entry.span.start) }
}

pub fn show_entry(db: State, user: User, id: Str, entry: Entry) -> ShownEntry {
  runs = db.runs_during(entry.span)
  settled_run = db.settled_run_during(entry.span)
  ShownEntry {
    id,
    details: entries.details_of(entry),
    span: entry.span,
    member: name_of(db, entry.member_id),
    machine: db.machine(entry.machine_id).name,
    watts: billing.charged_watts(db, settled_run, entry.machine_id),
    generator_minutes: runs.sum(((_, run)) => entry.span.minutes_within(run.span)),
    logged_by: if entry.logged_by != entry.member_id { name_of(db, entry.logged_by) } else { none },
    is_settled: settled_run is not none,
    may_change: settled_run is none and access.may_act_for(user, entry.member_id),
  }
}
