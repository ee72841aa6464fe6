// What members owe: their charges in settled runs, less their payments.
import calls
import server/backend { User }
import ../share/clock { Span }
import ./access
import ./account { name_of }
import ./state { Payment, State }

pub type Reason =
  | run(span: Span)
  | payment(note: Text, recorded_by: Text)
  | voided_payment(amount: Int, voided_by: Text)

// `id` is the run's or the payment's. `change` is what it added to the balance.
pub data Line { key id: Text, minute: Int, reason: Reason, change: Int, balance: Int = 0 }

pub data Account { key member_id: Text, name: Text, charged: Int, paid: Int, owed: Int }

// The newest line comes first.
pub data Statement { account: Account, lines: List<Line> }

// With no id, it's the user's own.
export query statement(user: User, db: State, member_id: Text?) -> Statement {
  id = member_id else user.id
  access.check_may_see_balance(user, id)
  if not db.names.has(id) { fail calls.not_found("There's no such member.") }
  statement_of(db, user, id)
}

// Whoever owes most comes first.
export query everyone(user: User, db: State) -> List<Account> {
  access.check_steward(user)
  accounts = db.names.all().keys().map(id => statement_of(db, user, id).account)
  accounts.sorted_by(it => (-it.owed, it.name.lower_ascii()))
}

fn statement_of(db: State, user: User, member_id: Str) -> Statement {
  charges = charge_lines(db, member_id)
  payments =
    access.payments_of(db, user, member_id).map(((id, payment)) => payment_line(db, id, payment))
  (charged, paid) = (charges.sum(line => line.change), -payments.sum(line => line.change))

  var lines = (charges + payments).sorted_by(line => line.minute), balance = 0
  for edit line in lines {
    balance += line.change
    line.balance = balance
  }

  Statement {
    account: Account {
      member_id,
      name: name_of(db, member_id),
      charged,
      paid,
      owed: charged - paid,
    },
    lines: lines.reversed(),
  }
}

fn charge_lines(db: State, member_id: Str) -> List<Line> {
  var lines = List<Line>()
  for row in db.runs.all() {
    charge = row.read(run => run.settlement?.bill.charge_of(member_id)) else continue
    span = row.read(run => run.span)
    lines.push(Line {
      id: row.key(),
      minute: span.start,
      reason: :run(span),
      change: charge.total(),
    })
  }

  lines
}

fn payment_line(db: State, id: Str, payment: Payment) -> Line {
  minute = clock.minute_of(payment.recorded_at)
  if payment.voided_by is some(steward_id) {
    return Line {
      id,
      minute,
      reason: :voided_payment(payment.amount, name_of(db, steward_id)),
      change: 0,
    }
  }

  Line {
    id,
    minute,
    reason: :payment(payment.note, name_of(db, payment.recorded_by)),
    change: -payment.amount,
  }
}
