// Gives the split what it needs from the saved rows.
import ../share/bill { Bill }
import ./split { Fuel, Usage }
import ./state { Run, State }

pub fn bill_for(db: State, run: Run) -> Bill {
  usages = db.entries_during(run.span).map(((_, entry)) => Usage {
    member_id: entry.member_id,
    watts: db.machine(entry.machine_id).watts,
    span: entry.span,
  })

  split.split(
    Fuel { span: run.span, cost: run.fuel_cost, idling_percent: run.idling_percent },
    usages,
  )
}
