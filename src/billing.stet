// Gives the split what it needs from the saved rows.
import ../share/bill { Bill }
import ./split { Fuel, Usage }
import ./state { Run, State }

// An open run's bill follows its entries and the machines' wattages, and a settled one's is fixed.
pub fn bill_for(db: State, run: Run) -> Bill {
  // Each run's charges equal its fuel cost.
  claim result.total() == run.fuel_cost

  // No open run's bill leaves the members with any of the unclaimed minutes' fuel.
  claim run.is_settled()
    or result.makerspace_total() * run.span.minutes() >= run.fuel_cost * result.unclaimed_minutes

  run.settlement?.bill else bill_from_entries(db, run)
}

pub fn bill_from_entries(db: State, run: Run) -> Bill {
  usages = db.entries_during(run.span).map(((_, entry)) => Usage {
    member_id: entry.member_id,
    watts: db.machine(entry.machine_id).watts,
    span: entry.span,
  })

  split.split(
    Fuel { span: run.span, cost: run.fuel_cost, idling_percent: run.idling_percent },
    usages,
  )
}

// Returns the wattage that a machine is charged at in a run, or else the one that's listed.
pub fn charged_watts(db: State, run: Run?, machine_id: Str) -> Int {
  run?.settlement?.wattages.get(machine_id) else db.machine(machine_id).watts
}
