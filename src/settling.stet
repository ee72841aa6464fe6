// A steward settles a run once everyone has logged their time. Its charges are then final, and
// owed.
import calls { Seen }
import server/backend { Staff, Tx }
import ../share/bill { Bill }
import ../share/clock { Span }
import ../share/requests { RequestId }
import ../share/units { Watts }
import ./billing
import ./holds
import ./runs { find_open_run, find_run }
import ./state { Reopening, Run, Settlement, State }

// What settling makes final: the minutes that it closes to new entries, and their charges.
pub data Terms { span: Span, bill: Bill }

// An entry or a correction may arrive while the steward is reading, so they pass what they saw.
export mutation settle(
  staff: Staff,
  edit db: State,
  edit tx: Tx,
  id: Text,
  seen: Seen<Terms>,
  _request: RequestId = "",
) {
  run = find_open_run(db, id)
  if db.timers_before(run.span.end).first() is some((machine_id, timer)) {
    holder = holds.describe(db, machine_id, timer)
    fail calls.invalid("{holder}. Stop or discard that timer before you settle this run.")
  }

  bill = billing.bill_from_entries(db, run)
  seen.check_unchanged(
    Terms { span: run.span, bill },
    message: "The run or its charges have just changed. Check them, and settle again.",
  )
  settlement = Settlement {
    bill,
    wattages: wattages_in(db, run),
    settled_by: staff.id,
    settled_at: tx.now,
  }

  db.runs.put(id, Run { ..run, settlement })
}

// Passing the time keeps a late Reopen from undoing a newer settlement.
export mutation reopen(_: Staff, edit db: State, edit tx: Tx, id: Text, settled_at: Seen<Moment>) {
  run = find_run(db, id)
  settlement = run.settlement else fail calls.invalid("This run is already open.")
  settled_at.check_unchanged(settlement.settled_at)
  db.reopenings.insert(db.reopenings.size(), Reopening {
    run_id: id,
    span: run.span,
    fuel_cost: run.fuel_cost,
    settlement,
    reopened_by: tx.user_id,
    reopened_at: tx.now,
  })

  db.runs.put(id, Run { ..run, settlement: none })
}

fn wattages_in(db: State, run: Run) -> Map<Text, Watts> {
  claim every (_, entry) in db.entries_during(run.span) {
    result.get(entry.machine_id) == db.machines.row(entry.machine_id)?.watts
  }

  var wattages = Map<Text, Watts>()
  for (_, entry) in db.entries_during(run.span) {
    wattages[entry.machine_id] = db.machine(entry.machine_id).watts
  }

  wattages
}
