// The terms that claims about the saved rows use, and their lemmas. None of this runs.
part of state

// This looks through the whole table, so it doesn't depend on the index or on its range.
pub spec fn State.entries_touching(self, span: Span) -> [(Text, Entry)] {
  claim result.all_distinct(row => row.0)
  claim every (id, entry) in result { @entries.row(id) == entry and entry.span.overlaps(span) }
  claim every id: Text {
    if @entries.row(id) is some(entry) and entry.span.overlaps(span) { result.has((id, entry)) }
  }

  prove @entries.entries().all_distinct(row => row.0)

  @entries.entries().filter(((_, entry)) => entry.span.overlaps(span))
}

proof fn lists_each_once(db: State, span: Span, rows: [(Text, Entry)]) {
  require rows.all_distinct(row => row.0)
  require every (id, entry) in rows { db.entries.row(id) == entry and entry.span.overlaps(span) }
  require every id: Text {
    if db.entries.row(id) is some(entry) and entry.span.overlaps(span) { rows.has((id, entry)) }
  }

  claim is_permutation(rows, db.entries_touching(span))

  touching = db.entries_touching(span)
  prove every row in rows + touching { rows.count_of(row) == touching.count_of(row) } by {
    prove db.entries.row(row.0) == row.1 and row.1.span.overlaps(span)
    prove rows.has(row) and touching.has(row)
    is_there_once(rows, row)
    is_there_once(touching, row)
  }
}

proof fn is_there_once(rows: [(Text, Entry)], wanted: (Text, Entry)) {
  require rows.all_distinct(row => row.0)
  claim rows.count_of(wanted) == if rows.has(wanted) { 1 } else { 0 }

  if rows.size > 0 { is_there_once(rows[..rows.size - 1], wanted) }
}
