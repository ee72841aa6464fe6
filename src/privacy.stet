// Proves that nothing which a member can read depends on anyone else's payments. Nothing calls this
// code, and main.stet imports it so that it's proved.
import csv
import time
import server/backend { Now, User }
import server/private_rows { Private }
import ./access
import ./account { Profile }
import ./balances { Account, Statement }
import ./entries { Choices }
import ./generator { ShownGenerator, ShownWaitingRun }
import ./holds { ShownTimer }
import ./logbook { LogMonth }
import ./machines { ListedMachine }
import ./reports { RunReport, RunSummary, RunsMonth }
import ./roles { Role }
import ./spreadsheet
import ./state { Payment, State }
import ./timers

// Each read of the tables that doesn't take `Staff`, with its arguments. Add a case for a new one.
pub type Read =
  | my_name
  | my_profile
  | statement(member_id: Text?)
  | everyone
  | choices
  | my_log(month: time.YearMonth?)
  | machines
  | run(id: Text)
  | month(month: time.YearMonth?)
  | open_runs
  | sheet(month: time.YearMonth)
  | timers
  | server_minute
  | generator
  | waiting_runs

type Reply =
  | name(Text)
  | profile(Profile)
  | statement(Statement)
  | accounts(List<Account>)
  | choices(Choices)
  | log(LogMonth)
  | machines(List<ListedMachine>)
  | run(RunReport)
  | month(RunsMonth)
  | runs(List<RunSummary>)
  | sheet(csv.Writer)
  | timers(List<ShownTimer>)
  | minute(Int)
  | generator(ShownGenerator?)
  | waiting_runs(List<ShownWaitingRun>)

fn reply_to(db: State, user: User, now: Now, asked: Read) -> Reply {
  match asked {
    :my_name => :name(account.my_name(user, db))
    :my_profile => :profile(account.my_profile(user, db))
    :statement(member_id) => :statement(balances.statement(user, db, member_id))
    :everyone => :accounts(balances.everyone(user, db))
    :choices => :choices(entries.choices(user, db))
    :my_log(month) => :log(logbook.mine(user, db, now, month))
    :machines => :machines(machines.list(user, db))
    :run(id) => :run(reports.of_run(user, db, id))
    :month(month) => :month(reports.of_month(user, db, now, month))
    :open_runs => :runs(reports.open_runs(user, db))
    :sheet(month) => :sheet(spreadsheet.sheet_for(db, month))
    :timers => :timers(timers.going(user, db))
    :server_minute => :minute(timers.server_minute(user, now))
    :generator => :generator(generator.running(user, db))
    :waiting_runs => :waiting_runs(generator.waiting(user, db))
  }
}

type Outcome<E> = replied(Reply) | refused(E)

fn outcome<E>(call: fn() -> Reply fails E) -> Outcome<E> {
  :replied(call() catch refusal { return :refused(refusal) })
}

// Adding, changing or removing someone else's payment changes no reply to a member, and no refusal.
pub fn hidden_payment_changes_no_reply(
  edit db: State,
  user: User,
  now: Now,
  asked: Read,
  payment_id: Text,
  other: Private<Payment>?,
) -> ProofOnly<Bool> fails nothing {
  claim result

  // This doesn't ask access.stet, or a mistake there would change the rule along with the code.
  is_own = db.payments.get(payment_id)?.owner == user.id or other?.owner == user.id
  if is_own or user.role >= Role.steward.rank() { return proof_only(true) }

  before = outcome(() => reply_to(db, user, now, asked))
  own_before = db.payments_owned_by(user.id)
  if other is some(row) { db.payments.put(payment_id, row) } else { db.payments.remove(payment_id) }
  own_after = db.payments_owned_by(user.id)
  after = outcome(() => reply_to(db, user, now, asked))

  // The index finds the member's own payments as it did before, and in the same order.
  prove every (id, stored) in own_before { id != payment_id and db.payments.row(id) == stored }
  prove every (id, stored) in own_after { id != payment_id and (old db).payments.row(id) == stored }
  prove every (id, stored) in own_before { own_after.has((id, stored)) }
  prove every (id, stored) in own_after { own_before.has((id, stored)) }
  proof same_members_sorted(own_before, own_after, (a, b) => a.0 < b.0)

  // So each part of their own statement is the same. No other read looks at a payment.
  prove identical(access.payments_of(old db, user, user.id), access.payments_of(db, user, user.id))
  prove if balances.payment_lines(old db, user, user.id) returns first {
    if balances.payment_lines(db, user, user.id) returns second { identical(first, second) }
  }

  prove identical(balances.charge_lines(old db, user.id), balances.charge_lines(db, user.id))
  prove identical(
    balances.taken_back_lines(old db, user.id),
    balances.taken_back_lines(db, user.id),
  )
  prove if balances.statement_of(old db, user, user.id) returns first {
    if balances.statement_of(db, user, user.id) returns second { identical(first, second) }
  }

  prove if asked is :statement(_) { identical(before, after) }
  proof_only(identical(before, after))
}
