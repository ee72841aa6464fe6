// A steward settles a run once everyone has logged their time. Its charges are then final, and
// owed.
import calls { Seen }
import server/backend { Staff, Tx }
import ../share/bill { Bill }
import ../share/units { Watts }
import ./billing
import ./runs { find_open_run, find_run }
import ./state { Run, Settlement, State }

// An entry may arrive while the steward is reading the bill, so they pass the one that they saw.
export mutation settle(staff: Staff, edit db: State, edit tx: Tx, id: Text, seen: Seen<Bill>) {
  run = find_open_run(db, id)
  bill = billing.bill_from_entries(db, run)
  seen.check_unchanged(
    bill,
    message: "The charges have just changed. Check them, and settle again.",
  )
  settlement = Settlement {
    bill,
    wattages: wattages_in(db, run),
    settled_by: staff.id,
    settled_at: tx.now,
  }

  db.runs.put(id, Run { ..run, settlement })
}

// Passing the time keeps a late Reopen from undoing a newer settlement.
export mutation reopen(_: Staff, edit db: State, id: Text, settled_at: Seen<Moment>) {
  run = find_run(db, id)
  settlement = run.settlement else fail calls.invalid("This run is already open.")
  settled_at.check_unchanged(settlement.settled_at)
  db.runs.put(id, Run { ..run, settlement: none })
}

fn wattages_in(db: State, run: Run) -> Map<Text, Watts> {
  claim every (_, entry) in db.entries_during(run.span) {
    result.get(entry.machine_id) == db.machines.row(entry.machine_id)?.watts
  }

  var wattages = Map<Text, Watts>()
  for (_, entry) in db.entries_during(run.span) {
    wattages[entry.machine_id] = db.machine(entry.machine_id).watts
  }

  wattages
}
