// What members owe: their charges in settled runs, less their payments. balances_proofs.stet has
// the claims' terms.
part balances_proofs

import calls
import server/backend { User }
import ../share/clock { Span }
import ./access
import ./account { name_of }
import ./roles { Role }
import ./state { Payment, Reopening, Run, State, standing }

// A charge in a run that was then reopened. `run_id` is none once that run has been deleted.
pub data TakenBack {
  amount: Int,
  span: Span,
  run_id: Text?,
  reopened_by: Text,
  reopened_at: Moment,
}

pub type Reason =
  | run(span: Span)
  | taken_back(TakenBack)
  | payment(note: Text, recorded_by: Text)
  | voided_payment(amount: Int, voided_by: Text)

// `id` is the run's or the payment's, or the reopening's number. `change` is what it added to the
// balance.
pub data Line { key id: Text, minute: Int, reason: Reason, change: Int, balance: Int = 0 }

pub data Account { key member_id: Text, name: Text, charged: Int, paid: Int, owed: Int }

// The newest line comes first.
pub data Statement { account: Account, lines: List<Line> }

// With no id, it's the user's own.
export query statement(user: User, db: State, member_id: Text?) -> Statement {
  spec asked_for = member_id else user.id
  claim succeeds
    == ((asked_for == user.id or user.role >= Role.steward.rank())
      and db.names.row(asked_for) is not none)
  claim if succeeds {
    result.account.member_id == asked_for and is_right(result.account, db)
  }

  claim if succeeds { adds_up(result.lines, result.account.owed) }

  // A charge is on the statement while its run is settled, and for good once it's taken back.
  claim if succeeds { has_standing_charges(result.lines, db, asked_for) }
  claim if succeeds { has_struck_charges(result.lines, db, asked_for) }
  claim if succeeds { has_no_other_struck_charges(result.lines, db, asked_for) }

  id = member_id else user.id
  access.check_may_see_balance(user, id)
  if not db.names.has(id) { fail calls.not_found("There's no such member.") }
  statement_of(db, user, id)
}

// Whoever owes most comes first.
export query everyone(user: User, db: State) -> List<Account> {
  claim succeeds == (user.role >= Role.steward.rank())
  claim if succeeds {
    every account in result { is_right(account, db) }
  }

  claim if succeeds {
    is_permutation(result.map(it => it.member_id), db.names.entries().map(row => row.0))
  }

  access.check_steward(user)
  accounts = db.names.all().keys().map(id => {
    add_up(id, name_of(db, id), charge_lines(db, id), payment_lines(db, user, id))
  })

  prove identical(accounts.map(it => it.member_id), db.names.entries().map(row => row.0))
  spec unsorted = accounts
  sorted = accounts.sorted_by(it => (-it.owed, it.name.lower_ascii()))
  proof permutation_map(sorted, unsorted, it => it.member_id)
  sorted
}

pub fn statement_of(db: State, user: User, member_id: Str) -> Statement {
  (charges, payments) = (charge_lines(db, member_id), payment_lines(db, user, member_id))
  Statement {
    account: add_up(member_id, name_of(db, member_id), charges, payments),
    lines: with_balances(taken_back_lines(db, member_id) + charges + payments),
  }
}

fn add_up(member_id: Str, name: Str, charges: [Line], payments: [Line]) -> Account {
  (charged, paid) = (charges.sum(line => line.change), -payments.sum(line => line.change))
  Account { member_id, name, charged, paid, owed: charged - paid }
}

// Puts the newest line first, and gives each the balance that it left. Of those in the same minute,
// the last to be given goes on top.
fn with_balances(changes: [Line]) -> List<Line> {
  claim adds_up(result, changes.sum(line => line.change))
  claim every change in changes { result.any(line => is_same_change(line, change)) }
  claim every line in result { changes.any(change => is_same_change(line, change)) }

  var lines = changes.sorted_by(line => line.minute).reversed(), balance = 0
  spec ordered = lines
  for i in reverse 0..lines.size {
    invariant lines.size == ordered.size
    invariant every j, line in lines { is_same_change(line, ordered[j]) }
    invariant lines.sum(line => line.change) == changes.sum(line => line.change)
    invariant balance == lines[i..].sum(it => it.change)
    invariant every j in i..lines.size { lines[j].balance == lines[j..].sum(it => it.change) }

    balance += lines[i].change
    lines[i].balance = balance
  }

  lines
}

pub fn payment_lines(db: State, user: User, member_id: Str) -> List<Line> {
  claim every line in result { line.reason is not :taken_back(_) }
  claim if access.may_act_for(user, member_id) {
    -result.sum(line => line.change) == db.paid_by(member_id)
  }

  payments = access.payments_of(db, user, member_id)
  lines = payments.map(((id, payment)) => payment_line(db, id, payment))
  prove every i, line in lines { line.change == -standing(payments[i].1) }
  lines
}

pub fn charge_lines(db: State, member_id: Str) -> List<Line> {
  claim result.sum(line => line.change) == settled_charges(db, member_id)
  claim has_standing_charges(result, db, member_id)
  claim every line in result { line.reason is :run(_) }

  ids = db.runs.all().keys()
  by_run = ids.map(id => db.runs.read(id, run => charge_line(id, run, member_id)) else none)
  prove every i, line in by_run {
    (line?.change else 0) == settled_charge(db.runs.entries()[i].1, member_id)
  }

  prove identical(
    by_run.map(line => line?.change else 0),
    db.runs.entries().map(row => settled_charge(row.1, member_id)),
  )
  by_run.filter_map(line => line)
}

fn charge_line(id: Str, run: Run, member_id: Str) -> Line? {
  charge = try run.settlement?.bill.charge_of(member_id)
  Line { id, minute: run.span.start, reason: :run(run.span), change: charge.total() }
}

// The first to be taken back comes first.
pub fn taken_back_lines(db: State, member_id: Str) -> List<Line> {
  claim has_struck_charges(result, db, member_id)
  claim has_no_other_struck_charges(result, db, member_id)
  claim result.sum(line => line.change) == 0

  db.reopenings.all()
    .to_list()
    .filter_map(((number, reopening)) => { taken_back_line(db, number, reopening, member_id) })
}

fn taken_back_line(db: State, number: Int, reopening: Reopening, member_id: Str) -> Line? {
  charge = try reopening.settlement.bill.charge_of(member_id)
  taken_back = TakenBack {
    amount: charge.total(),
    span: reopening.span,
    run_id: if db.runs.has(reopening.run_id) { reopening.run_id } else { none },
    reopened_by: name_of(db, reopening.reopened_by),
    reopened_at: reopening.reopened_at,
  }

  Line { id: "{number}", minute: reopening.span.start, reason: :taken_back(taken_back), change: 0 }
}

fn payment_line(db: State, id: Str, payment: Payment) -> Line {
  minute = clock.minute_of(payment.recorded_at)
  if payment.voided_by is some(steward_id) {
    return Line {
      id,
      minute,
      reason: :voided_payment(payment.amount, name_of(db, steward_id)),
      change: 0,
    }
  }

  Line {
    id,
    minute,
    reason: :payment(payment.note, name_of(db, payment.recorded_by)),
    change: -payment.amount,
  }
}
