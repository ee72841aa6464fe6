// The terms that the claims in balances.stet use. None of this runs.
part of balances

// A balance is the settled charges, less the payments that stand.
spec fn is_right(account: Account, db: State) -> Bool {
  account.charged == settled_charges(db, account.member_id)
    and account.paid == db.paid_by(account.member_id)
    and account.owed == account.charged - account.paid
}

// Each line's balance is its change plus those of the lines below it, and they come to what's owed.
spec fn adds_up(lines: [Line], owed: Int) -> Bool {
  lines.sum(line => line.change) == owed
    and every i, line in lines { line.balance == lines[i..].sum(it => it.change) }
}

spec fn settled_charges(db: State, member_id: Str) -> Int {
  db.runs.entries().sum(row => settled_charge(row.1, member_id))
}

spec fn settled_charge(run: Run, member_id: Str) -> Int {
  if run.settlement?.bill.charge_of(member_id) is some(charge) {
    charge.idling + charge.load
  } else {
    0
  }
}

spec fn has_standing_charges(lines: [Line], db: State, member_id: Str) -> Bool {
  every (id, run) in db.runs.entries() {
    if run.settlement?.bill.charge_of(member_id) is some(charge) {
      lines.any(line => {
        line.id == id
          and line.reason == :run(run.span)
          and line.change == charge.idling + charge.load
      })
    }
  }
}

spec fn has_struck_charges(lines: [Line], db: State, member_id: Str) -> Bool {
  every (number, reopening) in db.reopenings.entries() {
    if reopening.settlement.bill.charge_of(member_id) is not none {
      lines.any(line => is_struck_line(line, db, number, reopening, member_id))
    }
  }
}

spec fn has_no_other_struck_charges(lines: [Line], db: State, member_id: Str) -> Bool {
  every line in lines {
    if line.reason is :taken_back(_) {
      db.reopenings.entries().any(row => is_struck_line(line, db, row.0, row.1, member_id))
    }
  }
}

// The line counts for nothing, says what the record does, and links to the run while there is one.
spec fn is_struck_line(
  line: Line,
  db: State,
  number: Int,
  record: Reopening,
  member_id: Str,
) -> Bool {
  line.reason is :taken_back(shown)
    and record.settlement.bill.charge_of(member_id) is some(charge)
    and line.id == "{number}"
    and line.minute == record.span.start
    and line.change == 0
    and shown.amount == charge.idling + charge.load
    and shown.span == record.span
    and db.names.row(record.reopened_by) is some(name)
    and shown.reopened_by == name
    and shown.reopened_at == record.reopened_at
    and match shown.run_id {
      some(id) => id == record.run_id and db.runs.row(id) is not none
      none => db.runs.row(record.run_id) is none
    }
}

spec fn is_same_change(a: Line, b: Line) -> Bool {
  a.id == b.id and a.minute == b.minute and a.reason == b.reason and a.change == b.change
}
