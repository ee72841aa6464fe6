// What each run cost, and whom. Every member sees all of it, so that they can check their share.
import server/backend { User }
import ../share/bill { Bill }
import ../share/clock { Span }
import ./account { name_of }
import ./billing { bill_for }
import ./logbook { ShownEntry, show_entry }
import ./runs { RunDetails, find_run }
import ./state { State }

// `names` has everyone on the bill, by id. An entry's `generator_minutes` are those in this run.
pub data RunReport {
  id: Text,
  details: RunDetails,
  span: Span,
  bill: Bill,
  names: Map<Text, Text>,
  entries: List<ShownEntry>,
  my_id: Text,
}

export query of_run(user: User, db: State, id: Text) -> RunReport {
  run = find_run(db, id)
  bill = bill_for(db, run)
  entries = db.entries_during(run.span).map(((entry_id, entry)) => ShownEntry {
    ..show_entry(db, user, entry_id, entry),
    generator_minutes: entry.span.minutes_within(run.span),
  })

  RunReport {
    id,
    details: runs.details_of(run),
    span: run.span,
    names: Map.of(bill.charges, charge => (copy charge.member_id, name_of(db, charge.member_id))),
    bill,
    entries,
    my_id: user.id,
  }
}
