// Who may do what. An export that's only for stewards takes `Staff`, or calls `check_steward` if it
// needs the `User`. Every other test of who the user is goes here.
import calls
import server/backend { User }
import server/private_rows { Private }
import ./roles { Role }
import ./state { Entry, GeneratorTimer, Payment, State, Timer, contents_of, standing }

pub fn is_steward(user: User) -> Bool { user.role >= Role.steward.rank() }

pub fn check_steward(user: User) {
  if not is_steward(user) { fail calls.forbidden("Only a steward can do that.") }
}

pub fn may_act_for(user: User, member_id: Str) -> Bool { user.id == member_id or is_steward(user) }

pub fn check_may_log_for(user: User, member_id: Str) {
  if not may_act_for(user, member_id) {
    fail calls.forbidden("Only a steward can log or change someone else's time.")
  }
}

pub fn entry_to_change(db: State, user: User, id: Str) -> Entry {
  entry = db.entries.get(id) else fail calls.not_found("That entry has been removed.")
  check_may_log_for(user, entry.member_id)
  entry
}

// A screen that's out of date sends an earlier timer's id, and so can't touch a later one.
pub fn timer_to_change(db: State, user: User, machine_id: Str, id: Str) -> Timer {
  if db.timers.get(machine_id) is some(timer) and timer.id == id {
    check_may_log_for(user, timer.member_id)
    return timer
  }

  fail calls.not_found("That timer has already been stopped or discarded.")
}

pub fn check_may_discard_generator(user: User, timer: GeneratorTimer) {
  if not may_act_for(user, timer.marked_on_by) {
    fail calls.forbidden("Only whoever marked it on, or a steward, can discard that timer.")
  }
}

pub fn check_may_change_generator_start(user: User, timer: GeneratorTimer) {
  if not may_act_for(user, timer.marked_on_by) {
    fail calls.forbidden("Only whoever marked it on, or a steward, can change its start.")
  }
}

pub fn check_may_see_balance(user: User, member_id: Str) {
  if not may_act_for(user, member_id) {
    fail calls.forbidden("Only a steward can see someone else's balance.")
  }
}

pub fn read_payment(user: User, stored: Private<Payment>) -> Payment? {
  claim (result is not none) == (stored.owner == user.id or user.role >= Role.steward.rank())
  claim result is none or result == contents_of(stored)

  if not may_act_for(user, stored.owner) { return none }
  stored.read(private_rows.read_as(stored.owner))
}

// Returns the member's payments that this user may see, with their ids, oldest first.
pub fn payments_of(db: State, user: User, member_id: Str) -> List<(Text, Payment)> {
  claim if user.id == member_id or user.role >= Role.steward.rank() {
    result.sum(row => standing(row.1)) == db.paid_by(member_id)
  }

  read_payments(user, db.payments_owned_by(member_id))
}

fn read_payments(user: User, rows: [(Text, Private<Payment>)]) -> List<(Text, Payment)> {
  spec may_read_all = every row in rows { may_act_for(user, row.1.owner) }
  claim if may_read_all {
    result.sum(row => standing(row.1)) == rows.sum(row => standing(contents_of(row.1)))
  }

  var readable = List<(Text, Payment)>()
  for done, (id, stored) in rows {
    invariant if may_read_all {
      readable.sum(row => standing(row.1)) == rows[..done].sum(row => standing(contents_of(row.1)))
    }

    if read_payment(user, stored) is some(payment) { readable.push((id, payment)) }
  }

  readable
}
