// The rules that every change to the saved data has to follow.
part of state

pub State is saved_state.Stored {
  keeps_members = true
  keeps_jobs = true
  staff_role = Role.steward.rank()  // The lowest rank for an export that takes `Staff`.

  // This runs after every change, whichever mutation or job made it. If a rule is broken, nothing
  // is saved.
  fn rules(before: State, after: State, edit tx: saved_state.Tx) {
    State { names, machines, runs, entries, payments } = after
    is_steward = tx.role >= Role.steward.rank()

    only_own_name = names.all_changes(before.names, (member_id, _, _) => member_id == tx.user_id)
    tx.guard_rule("only a steward can set someone else's name", only_own_name or is_steward)

    machines_by_steward = machines.all_changes(before.machines, (_, _, machine) => {
      is_steward and machine is not none
    })

    tx.guard_rule("only a steward lists machines, and none is deleted", machines_by_steward)

    runs_by_steward = runs.all_changes(before.runs, (_, _, _) => is_steward)
    tx.guard_rule("only a steward changes a run", runs_by_steward)

    only_own_entries = entries.all_old_rows(before.entries, entry => entry.member_id == tx.user_id)
      and entries.all_new_values(before.entries, entry => entry.member_id, id => id == tx.user_id)
    tx.guard_rule("only a steward touches someone else's entry", only_own_entries or is_steward)

    entries_are_signed = entries.all_changes(before.entries, (_, _, saved) => {
      entry = saved else return true
      entry.logged_by == tx.user_id
    })

    tx.guard_rule("an entry says who logged it", entries_are_signed)

    settled_runs_stay = runs.all_changes(before.runs, (_, old_run, new_run) => {
      run = old_run else return true
      not run.is_settled() or new_run == Run { ..run, settlement: none }
    })

    tx.guard_rule("a settled run can only be reopened", settled_runs_stay)

    settled_entries_stay = entries.all_changes(before.entries, (_, old_entry, new_entry) => {
      not before.is_locked(old_entry) and not before.is_locked(new_entry)
    })

    tx.guard_rule("no entry changes in a settled run", settled_entries_stay)

    settled_as_split = runs.all_changes(before.runs, (_, _, saved) => {
      run = saved else return true
      settlement = run.settlement else return true
      settlement.bill == billing.bill_from_entries(after, run)
    })

    tx.guard_rule("a run is settled with the charges that its entries give", settled_as_split)

    payments_by_steward = payments.all_changes(before.payments, (_, _, _) => is_steward)
    tx.guard_rule("only a steward records or voids a payment", payments_by_steward)

    payments_stay = payments.all_changes(before.payments, (_, old_row, new_row) => {
      stored = old_row else return true
      payment = stored.read(private_rows.read_as(stored.owner)) else return false
      payment.voided_by is none
        and new_row == Private(stored.owner, Payment { ..payment, voided_by: tx.user_id })
    })

    tx.guard_rule("a payment can only be voided", payments_stay)

    now = clock.minute_of(tx.now)
    runs_have_ended = runs.all_new_values(before.runs, run => run.span.end, end => end <= now)
    entries_have_ended =
      entries.all_new_values(before.entries, entry => entry.span.end, end => end <= now)
    tx.guard_rule("nobody records what hasn't ended", runs_have_ended and entries_have_ended)
  }

  // These hold for all the rows, so a new release tests them when it starts too.
  fn invariants(before: State, after: State, edit checks: saved_state.Checks) {
    runs_are_apart = after.runs.all_changes(before.runs, (id, _, saved) => {
      run = saved else return true
      after.clashing_run(id, run.span) is none
    })

    checks.guard_rule("no two runs share a minute", runs_are_apart)

    entries_are_apart = after.entries.all_changes(before.entries, (id, _, saved) => {
      entry = saved else return true
      after.clashing_entry(id, entry) is none
    })

    checks.guard_rule("no machine is claimed twice for the same minute", entries_are_apart)

    references_exist = after.entries.all_new_values(
      before.entries,
      entry => (entry.member_id, entry.machine_id),
      ((member_id, machine_id)) => after.names.has(member_id) and after.machines.has(machine_id),
    )
    checks.guard_rule("an entry's member and machine exist", references_exist)

    payers_exist =
      after.payments.all_new_values(before.payments, row => row.owner, id => after.names.has(id))
    checks.guard_rule("a payment's member exists", payers_exist)

    names_stay = after.names.all_changes(before.names, (id, _, name) => {
      name is not none or not after.has_records_of(id)
    })

    checks.guard_rule("someone who has records keeps their name", names_stay)
  }
}

fn State.is_locked(self, saved: Entry?) -> Bool {
  saved is some(entry) and @settled_run_during(entry.span) is not none
}
