// The terms that claims about the saved rows use, and their lemmas. None of this runs.
part of state

// This looks through the whole table, so it doesn't depend on the index or on its range.
pub spec fn State.entries_touching(self, span: Span) -> [(Text, Entry)] {
  claim result.all_distinct(row => row.0)
  claim every (id, entry) in result { @entries.row(id) == entry and entry.span.overlaps(span) }
  claim every id: Text {
    if @entries.row(id) is some(entry) and entry.span.overlaps(span) { result.has((id, entry)) }
  }

  prove @entries.entries().all_distinct(row => row.0)

  @entries.entries().filter(((_, entry)) => entry.span.overlaps(span))
}

pub spec fn contents_of(stored: Private<Payment>) -> Payment? {
  stored.read(private_rows.read_as(stored.owner))
}

pub spec fn standing(payment: Payment?) -> Int {
  if payment is some(it) and it.voided_by is none { it.amount } else { 0 }
}

pub spec fn State.paid_by(self, member_id: Str) -> Int {
  @payments.entries()
    .filter(row => row.1.owner == member_id)
    .sum(row => standing(contents_of(row.1)))
}

// The next three specify the lookups in state.stet that ask whether a record ends after a minute.
// They read every row and use no index, so that a slip in a lookup can't change them too.
pub spec fn State.spec_no_entry_ends_after(self, machine_id: Str, minute: Int) -> Bool {
  every id: Text {
    if @entries.row(id) is some(entry) and entry.machine_id == machine_id {
      entry.span.end <= minute
    }
  }
}

pub spec fn State.spec_no_settled_run_ends_after(self, minute: Int) -> Bool {
  every id: Text {
    if @runs.row(id) is some(run) and run.settlement is not none { run.span.end <= minute }
  }
}

pub spec fn State.spec_no_run_ends_after(self, minute: Int) -> Bool {
  (every id: Text {
    if @runs.row(id) is some(run) { run.span.end <= minute }
  })
    and every id: Text {
      if @waiting_runs.row(id) is some(run) { run.span.end <= minute }
    }
}

// A lookup that finds the right rows, and none of them twice, has what a full search would.
proof fn lists_each_once<V: Exact + Equal>(
  table: [(Text, V)],
  found: [(Text, V)],
  is_wanted: fn((Text, V)) -> Bool,
) {
  require table.all_distinct(row => row.0) and found.all_distinct(row => row.0)
  require every row in found { table.has(row) and is_wanted(row) }
  require every row in table {
    if is_wanted(row) { found.has(row) }
  }

  claim is_permutation(found, table.filter(is_wanted))

  wanted = table.filter(is_wanted)
  prove every row in found + wanted { found.count_of(row) == wanted.count_of(row) } by {
    prove found.has(row) and wanted.has(row)
    is_there_once(found, row)
    is_there_once(wanted, row)
  }
}

proof fn is_there_once<V: Exact + Equal>(rows: [(Text, V)], wanted: (Text, V)) {
  require rows.all_distinct(row => row.0)
  claim rows.count_of(wanted) == if rows.has(wanted) { 1 } else { 0 }

  if rows.size > 0 { is_there_once(rows[..rows.size - 1], wanted) }
}
