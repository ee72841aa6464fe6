// The rules that every change to the saved data has to follow. A change that breaks one saves
// nothing. Where a `proved require` follows a rule, it's also proved that no mutation would.
//
// Each kind of record has a section. Its `_rules` are about a change, and who makes it. Its
// `_invariants` hold for all the rows, so a new release also checks them when its server starts.
// The sections' proofs only reach the mutations while `rules` and `invariants` each have a
// `proved require` of their own.
part of state

pub State is saved_state.Stored {
  keeps_members = true
  keeps_jobs = true
  staff_role = Role.steward.rank()  // The lowest rank for an export that takes `Staff`.

  fn rules(before: State, after: State, edit tx: saved_state.Tx) {
    // A new table won't compile until it's listed here. Give it its rules and invariants too.
    State {
      names: _,
      machines: _,
      runs: _,
      entries: _,
      payments: _,
      reopenings: _,
      timers: _,
      generator: _,
      waiting_runs: _,
    } = after

    name_rules(before, after, edit tx)
    machine_rules(before, after, edit tx)
    entry_rules(before, after, edit tx)
    recorded_run_rules(before, after, edit tx)
    settlement_rules(before, after, edit tx)
    payment_rules(before, after, edit tx)
    timer_rules(before, after, edit tx)
    generator_rules(before, after, edit tx)

    // rules.tests breaks the rules on purpose, and so has to skip their proofs. `keeps_rule` allows
    // for that by itself, and this line needs the `if`.
    if not tx.skips_proof {
      proved require loses_no_settlement(before, after)
    }
  }

  fn invariants(before: State, after: State, edit checks: saved_state.Checks) {
    name_invariants(before, after, edit checks)
    entry_invariants(before, after, edit checks)
    recorded_run_invariants(before, after, edit checks)
    payment_invariants(before, after, edit checks)
    timer_invariants(before, after, edit checks)
    generator_invariants(before, after, edit checks)
    server_start_invariants(before, after, edit checks)

    proved require if before.has_no_clashes() and checks.have_passed() { after.has_no_clashes() }
    proved require if before.keeps_timed_minutes() and checks.have_passed() {
      after.keeps_timed_minutes()
    }

    proved require if before.keeps_generator_minutes() and checks.have_passed() {
      after.keeps_generator_minutes()
    }
  }
}

fn is_steward(tx: saved_state.Tx) -> Bool { tx.role >= Role.steward.rank() }

// ## People's names

fn name_rules(before: State, after: State, edit tx: saved_state.Tx) {
  only_own_name =
    after.names.all_changes(before.names, (member_id, _, _) => member_id == tx.user_id)
  kept_own_name =
    tx.keeps_rule("only a steward can set someone else's name", only_own_name or is_steward(tx))
  proved require kept_own_name

  // This isn't an invariant, since an earlier build may have saved namesakes.
  names_apart = after.names.all_changes(before.names, (id, _, _) => not after.has_namesake(id))
  kept_names_apart = tx.keeps_rule("nobody is given a name that's taken", names_apart)
  proved require kept_names_apart
}

fn name_invariants(before: State, after: State, edit checks: saved_state.Checks) {
  names_stay = after.names.all_changes(before.names, (id, _, _) => {
    after.names.has(id) or not after.has_records_of(id)
  })

  kept_names_stay = checks.keeps_rule("someone who is in the books keeps their name", names_stay)
  proved require kept_names_stay
}

// ## Machines

// A timer also keeps its machine from being retired (`timer_invariants`).
fn machine_rules(before: State, after: State, edit tx: saved_state.Tx) {
  by_steward = after.machines.all_changes(before.machines, (_, _, _) => is_steward(tx))
  kept_by_steward = tx.keeps_rule("only a steward changes machines", by_steward)
  proved require kept_by_steward

  machines_stay = after.machines.all_changes(before.machines, (id, _, _) => after.machines.has(id))
  kept_machines_stay = tx.keeps_rule("no machine is deleted", machines_stay)
  proved require kept_machines_stay
}

// ## Entries

// A settled run also locks its entries (`settlement_rules`), and a timer keeps new ones off its
// minutes (`timer_invariants`).
fn entry_rules(before: State, after: State, edit tx: saved_state.Tx) {
  own_entries = after.entries.all_old_rows(before.entries, entry => entry.member_id == tx.user_id)
    and after.entries.all_new_values(
      before.entries,
      entry => entry.member_id,
      id => id == tx.user_id,
    )
  kept_own_entries =
    tx.keeps_rule("only a steward touches someone else's entry", own_entries or is_steward(tx))
  proved require kept_own_entries

  signed_entries = after.entries.all_changes(before.entries, (_, _, entry) => {
    entry is none or entry?.logged_by == tx.user_id
  })

  kept_signed_entries = tx.keeps_rule("an entry says who logged it", signed_entries)
  proved require kept_signed_entries

  not_retired = after.entries.all_new_values(
    before.entries,
    entry => entry.machine_id,
    id => after.machines.get(id)?.is_retired != true,
  )
  kept_not_retired = tx.keeps_rule("a retired machine takes no new entries", not_retired)
  proved require kept_not_retired

  now = clock.minute_of(tx.now)
  in_the_past = after.entries.all_new_values(before.entries, it => it.span.end, end => end <= now)
  kept_in_the_past = tx.keeps_rule("nobody logs an entry that hasn't ended", in_the_past)
  proved require kept_in_the_past
}

fn entry_invariants(before: State, after: State, edit checks: saved_state.Checks) {
  entries_apart = after.entries.all_changes(before.entries, (id, _, saved) => {
    entry = saved else return true
    after.clashing_entry(id, entry) is none
  })

  kept_entries_apart =
    checks.keeps_rule("no machine is claimed twice for the same minute", entries_apart)
  proved require kept_entries_apart

  has_machine =
    after.entries.all_new_values(before.entries, it => it.machine_id, id => after.machines.has(id))
  has_member =
    after.entries.all_new_values(before.entries, it => it.member_id, id => after.names.has(id))
  kept_references =
    checks.keeps_rule("an entry's member and machine exist", has_machine and has_member)
  proved require kept_references
}

// ## Recorded runs

// The generator's timer and the waiting runs also keep a run off their minutes
// (`generator_invariants`).
fn recorded_run_rules(before: State, after: State, edit tx: saved_state.Tx) {
  by_steward = after.runs.all_changes(before.runs, (_, _, _) => is_steward(tx))
  kept_by_steward = tx.keeps_rule("only a steward changes runs", by_steward)
  proved require kept_by_steward

  now = clock.minute_of(tx.now)
  in_the_past = after.runs.all_new_values(before.runs, it => it.span.end, end => end <= now)
  kept_in_the_past = tx.keeps_rule("nobody records a run that hasn't ended", in_the_past)
  proved require kept_in_the_past
}

fn recorded_run_invariants(before: State, after: State, edit checks: saved_state.Checks) {
  runs_apart = after.runs.all_changes(before.runs, (id, old_run, saved) => {
    run = saved else return true
    old_run?.span == run.span or after.clashing_run(id, run.span) is none
  })

  kept_runs_apart = checks.keeps_rule("no two runs share a minute", runs_apart)
  proved require kept_runs_apart
}

// ## Settled runs, and the records of reopening them

// A timer that's still going also keeps a run from being settled (`timer_invariants`).
fn settlement_rules(before: State, after: State, edit tx: saved_state.Tx) {
  settled_as_split = after.runs.all_changes(before.runs, (_, _, saved) => {
    run = saved else return true
    not run.is_settled() or run.settlement?.bill == billing.bill_from_entries(after, run)
  })

  kept_settled_as_split =
    tx.keeps_rule("a run is settled with the charges that its entries give", settled_as_split)
  proved require kept_settled_as_split

  wattages_kept = after.runs.all_changes(before.runs, (_, _, saved) => {
    run = saved else return true
    settlement = run.settlement else return true
    after.entries_during(run.span).all(((_, entry)) => {
      settlement.wattages.get(entry.machine_id) == after.machines.get(entry.machine_id)?.watts
    })
  })

  kept_wattages = tx.keeps_rule("a run is settled with the wattages that it used", wattages_kept)
  proved require kept_wattages

  settled_runs = after.runs.all_changes(before.runs, (_, old_run, new_run) => {
    run = old_run else return true
    not run.is_settled() or new_run == Run { ..run, settlement: none }
  })

  kept_settled_runs = tx.keeps_rule("a settled run can only be reopened", settled_runs)
  proved require kept_settled_runs

  settled_entries = after.entries.all_changes(before.entries, (_, old_entry, new_entry) => {
    not before.is_locked(old_entry) and not before.is_locked(new_entry)
  })

  kept_settled_entries = tx.keeps_rule("no entry changes in a settled run", settled_entries)
  proved require kept_settled_entries

  next_number = before.reopenings.size()
  leaves_record = after.runs.all_changes(before.runs, (id, old_run, _) => {
    run = old_run else return true
    settlement = run.settlement else return true
    after.reopenings.get(next_number) == Reopening {
      run_id: id,
      span: run.span,
      fuel_cost: run.fuel_cost,
      settlement,
      reopened_by: tx.user_id,
      reopened_at: tx.now,
    }
  })

  kept_leaves_record =
    tx.keeps_rule("reopening a run records how it was settled, and who reopened it", leaves_record)
  proved require kept_leaves_record

  none_made_up = after.reopenings.all_changes(before.reopenings, (number, _, saved) => {
    id = saved?.run_id else return true
    number == next_number
      and before.runs.get(id)?.is_settled() == true
      and after.runs.get(id) != before.runs.get(id)
  })

  kept_none_made_up = tx.keeps_rule("only reopening a run adds such a record", none_made_up)
  proved require kept_none_made_up

  reopenings_stay = after.reopenings.all_old_rows(before.reopenings, _ => false)
  kept_reopenings_stay = tx.keeps_rule("the record of a reopening never changes", reopenings_stay)
  proved require kept_reopenings_stay
}

fn State.is_locked(self, saved: Entry?) -> Bool {
  saved is some(entry) and @settled_run_during(entry.span) is not none
}

// A bill that stood or was on record is still one or the other, with the same times.
spec fn loses_no_settlement(before: State, after: State) -> Bool {
  (every number: Int {
    if before.reopenings.row(number) is some(record) { after.reopenings.row(number) == record }
  })
    and every id: Text {
      if before.runs.row(id) is some(run) and run.settlement is some(settlement) {
        after.runs.row(id) == run or any number: Int {
          after.reopenings.row(number) is some(record)
            and record.run_id == id
            and record.span == run.span
            and record.settlement.bill == settlement.bill
        }
      }
    }
}

// ## Payments

fn payment_rules(before: State, after: State, edit tx: saved_state.Tx) {
  by_steward = after.payments.all_changes(before.payments, (_, _, _) => is_steward(tx))
  kept_by_steward = tx.keeps_rule("only a steward changes payments", by_steward)
  proved require kept_by_steward

  signed_payments = after.payments.all_changes(before.payments, (_, old_row, new_row) => {
    if old_row is not none { return true }
    stored = new_row else return true
    payment = stored.read(private_rows.read_as(stored.owner)) else return false
    payment.recorded_by == tx.user_id and payment.voided_by is none
  })

  kept_signed_payments =
    tx.keeps_rule("a new payment stands, and says who recorded it", signed_payments)
  proved require kept_signed_payments

  payments_stay = after.payments.all_changes(before.payments, (_, old_row, new_row) => {
    stored = old_row else return true
    payment = stored.read(private_rows.read_as(stored.owner)) else return false
    payment.voided_by is none
      and new_row == Private(stored.owner, Payment { ..payment, voided_by: tx.user_id })
  })

  kept_payments_stay = tx.keeps_rule("a payment can only be voided", payments_stay)
  proved require kept_payments_stay
}

fn payment_invariants(before: State, after: State, edit checks: saved_state.Checks) {
  has_member =
    after.payments.all_new_values(before.payments, it => it.owner, id => after.names.has(id))
  kept_has_member = checks.keeps_rule("a payment's member exists", has_member)
  proved require kept_has_member
}

// ## A machine's timer

fn timer_rules(before: State, after: State, edit tx: saved_state.Tx) {
  own_timers = after.timers.all_changes(before.timers, (_, old_timer, new_timer) => {
    (old_timer is none or old_timer?.member_id == tx.user_id)
      and (new_timer is none or new_timer?.member_id == tx.user_id)
  })

  kept_own_timers =
    tx.keeps_rule("only a steward touches someone else's timer", own_timers or is_steward(tx))
  proved require kept_own_timers

  now = clock.minute_of(tx.now)
  timed_from_now = after.timers.all_changes(before.timers, (_, old_timer, saved) => {
    timer = saved else return true
    was = old_timer else return timer.start == now
    timer == Timer { ..was, start: timer.start } and is_recent(timer.start, now)
  })

  kept_timed_from_now = tx.keeps_rule(
    "a timer begins in the current minute, and only its start changes, to a recent one",
    timed_from_now,
  )
  proved require kept_timed_from_now
}

// This has its own 12 hours, so that a slip in the mutations' limit breaks a rule.
fn is_recent(start: Int, now: Int) -> Bool { now - 12 * 60 <= start <= now }

fn timer_invariants(before: State, after: State, edit checks: saved_state.Checks) {
  has_member =
    after.timers.all_new_values(before.timers, it => it.member_id, id => after.names.has(id))
  kept_has_member = checks.keeps_rule("a timer's member exists", has_member)
  proved require kept_has_member

  machines_held = after.timers.all_changes(before.timers, (machine_id, _, saved) => {
    timer = saved else return true
    after.machines.get(machine_id)?.is_retired == false
      and after.no_entry_or_settled_run_ends_after(machine_id, timer.start)
  })
    and after.entries.all_changes(before.entries, (_, _, saved) => {
      entry = saved else return true
      after.timer_holding(entry) is none
    })
    and after.machines.all_changes(before.machines, (id, _, machine) => {
      machine?.is_retired == false or not after.timers.has(id)
    })

  kept_machines_held =
    checks.keeps_rule("a timer holds its machine from its start onward", machines_held)
  proved require kept_machines_held

  none_left_out = after.runs.all_changes(before.runs, (_, _, saved) => {
    run = saved else return true
    not run.is_settled() or after.timers_before(run.span.end).is_empty()
  })

  kept_none_left_out =
    checks.keeps_rule("no run is settled while an earlier timer is going", none_left_out)
  proved require kept_none_left_out
}

// Nothing stands in the way of any timer's becoming an entry, which `timers.stop` relies on.
pub spec fn State.keeps_timed_minutes(self) -> Bool {
  every machine_id: Text {
    if @timers.row(machine_id) is some(timer) {
      @names.row(timer.member_id) is not none
        and @machines.row(machine_id)?.is_retired == false
        and @spec_no_entry_ends_after(machine_id, timer.start)
        and @spec_no_settled_run_ends_after(timer.start)
    }
  }
}

// ## The generator's timer, and waiting runs

fn generator_rules(before: State, after: State, edit tx: saved_state.Tx) {
  now = clock.minute_of(tx.now)
  marked_on_now = match (before.generator, after.generator) {
    (none, some(timer)) => timer.start == now and timer.marked_on_by == tx.user_id
    else => true
  }

  kept_marked_on_now =
    tx.keeps_rule("the generator's timer begins now, and says who marked it on", marked_on_now)
  proved require kept_marked_on_now

  only_start_moves = match (before.generator, after.generator) {
    (some(was), some(timer)) if timer != was => timer
        == GeneratorTimer { ..was, start: timer.start }
      and is_recent(timer.start, now)
      and (was.marked_on_by == tx.user_id or is_steward(tx))
    else => true
  }

  kept_only_start_moves = tx.keeps_rule(
    "only the generator's start changes, to a recent one, by whoever marked it on or a steward",
    only_start_moves,
  )
  proved require kept_only_start_moves

  // Anyone may mark it off, which only leaves no run in the minute that it began.
  own_to_discard = match (before.generator, after.generator) {
    (some(timer), none) =>
      after.waiting_runs.has(timer.id) or timer.start == now or timer.marked_on_by == tx.user_id
    else => true
  }

  kept_own_to_discard = tx.keeps_rule(
    "only a steward discards the generator's timer for someone else",
    own_to_discard or is_steward(tx),
  )
  proved require kept_own_to_discard

  marked_off = after.waiting_runs.all_changes(before.waiting_runs, (id, old_run, saved) => {
    run = saved else return is_steward(tx)
    old_run is none
      and before.generator
        == GeneratorTimer { id, marked_on_by: run.marked_on_by, start: run.span.start }
      and after.generator is none
      and run.marked_off_by == tx.user_id
      and run.span.end <= now
  })

  kept_marked_off = tx.keeps_rule(
    "a waiting run comes from marking the generator off, and stays until a steward removes it",
    marked_off,
  )
  proved require kept_marked_off
}

fn generator_invariants(before: State, after: State, edit checks: saved_state.Checks) {
  begins_after_runs = match after.generator {
    some(timer) => after.generator == before.generator or after.no_run_ends_after(timer.start)
    none => true
  }

  generator_held = begins_after_runs
    and after.runs.all_new_values(
      before.runs,
      run => run.span,
      span => {
        after.generator_holding(span) is none and after.waiting_run_during(span) is none
      },
    )
  kept_generator_held = checks.keeps_rule(
    "no run takes a minute from the generator's timer or from a waiting run",
    generator_held,
  )
  proved require kept_generator_held
}

// No run has a minute of the generator's timer, or of a waiting run.
spec fn State.keeps_generator_minutes(self) -> Bool {
  (if @generator is some(timer) { @spec_no_run_ends_after(timer.start) }) and every run_id: Text {
    every waiting_id: Text {
      if @runs.row(run_id) is some(run) and @waiting_runs.row(waiting_id) is some(waiting) {
        not run.span.overlaps(waiting.span)
      }
    }
  }
}

// ## All the rows, when the server starts

fn server_start_invariants(before: State, after: State, edit checks: saved_state.Checks) {
  // When the server starts, `before` is empty and every row counts as new. These two then walk the
  // rows in a way that the proofs in `invariants` can follow.
  may_be_server_start = before.runs.size() == 0 and before.entries.size() == 0
  checks.guard_rule("no saved rows clash", not may_be_server_start or after.finds_no_clashes())
  checks.guard_rule(
    "no saved row has a timed minute",
    not may_be_server_start or after.finds_timers_kept(),
  )
}

pub fn State.finds_no_clashes(self) -> Bool {
  claim if result { @has_no_clashes() }

  @runs.all().to_list().all(((id, run)) => @clashing_run(id, run.span) is none)
    and @entries.all().to_list().all(((id, entry)) => @clashing_entry(id, entry) is none)
}

pub fn State.finds_timers_kept(self) -> Bool {
  claim if result { @keeps_timed_minutes() and @keeps_generator_minutes() }

  if @generator is some(timer) and not @no_run_ends_after(timer.start) { return false }
  @runs.all().to_list().all(((_, run)) => @waiting_run_during(run.span) is none)
    and @timers.all().to_list().all(((machine_id, timer)) => {
      @names.has(timer.member_id)
        and @machines.get(machine_id)?.is_retired == false
        and @no_entry_or_settled_run_ends_after(machine_id, timer.start)
    })
}

// This says what must never happen without using the lookups that the rules and mutations share.
spec fn State.has_no_clashes(self) -> Bool {
  every first: Text {
    every second: Text {
      first == second or not (@share_fuel(first, second) or @share_machine(first, second))
    }
  }
}

spec fn State.share_fuel(self, first: Text, second: Text) -> Bool {
  @runs.row(first) is some(a) and @runs.row(second) is some(b) and a.span.overlaps(b.span)
}

spec fn State.share_machine(self, first: Text, second: Text) -> Bool {
  @entries.row(first) is some(a)
    and @entries.row(second) is some(b)
    and a.machine_id == b.machine_id
    and a.span.overlaps(b.span)
}

pub proof fn new_state_has_no_clashes() { claim State {}.has_no_clashes() }

pub proof fn new_state_keeps_timed_minutes() {
  claim State {}.keeps_timed_minutes() and State {}.keeps_generator_minutes()
}
