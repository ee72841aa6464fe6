// The terms that the claims in balances.stet use. None of this runs.
part of balances

// A balance is the settled charges, less the payments that stand.
spec fn is_right(account: Account, db: State) -> Bool {
  account.charged == settled_charges(db, account.member_id)
    and account.paid == db.paid_by(account.member_id)
    and account.owed == account.charged - account.paid
}

// Each line's balance is its change plus those of the lines below it, and they come to what's owed.
spec fn adds_up(lines: [Line], owed: Int) -> Bool {
  lines.sum(line => line.change) == owed
    and every i, line in lines { line.balance == lines[i..].sum(it => it.change) }
}

spec fn settled_charges(db: State, member_id: Str) -> Int {
  db.runs.entries().sum(row => settled_charge(row.1, member_id))
}

spec fn settled_charge(run: Run, member_id: Str) -> Int {
  if run.settlement?.bill.charge_of(member_id) is some(charge) {
    charge.idling + charge.load
  } else {
    0
  }
}
