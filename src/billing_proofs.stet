// The terms that the claims in billing.stet use. They read the tables by themselves, and share no
// lookup with the code. None of this runs.
part of billing

// The split is given each saved entry that touches the run, once, in some order, and nothing else.
pub spec fn is_split_of_entries(bill: Bill, db: State, run: Run) -> Bool {
  fuel = Fuel { span: run.span, cost: run.fuel_cost, idling_percent: run.idling_percent }
  any usages: List<Usage> {
    is_permutation(usages, saved_usages(db, run.span)) and bill == split.split(fuel, usages)
  }
}

spec fn saved_usages(db: State, run: Span) -> [Usage] {
  db.entries_touching(run).map(row => as_usage(db, row.1))
}

// The rules keep every entry's machine in the list, so the 1 is never used.
spec fn as_usage(db: State, entry: Entry) -> Usage {
  watts = db.machines.row(entry.machine_id)?.watts else 1
  Usage { member_id: entry.member_id, watts, span: entry.span }
}

spec fn logged_time_in(db: State, member_id: Str, run: Span) -> Bool {
  any id: Text {
    db.entries.row(id) is some(entry) and entry.member_id == member_id and entry.span.overlaps(run)
  }
}

spec fn unlogged_minutes(db: State, run: Span) -> Int {
  range_list(run.start, run.end).count(minute => not is_logged(db, minute))
}

spec fn is_logged(db: State, minute: Int) -> Bool {
  any id: Text { db.entries.row(id) is some(entry) and entry.span.has(minute) }
}
