// Gives the split what it needs from the saved rows. billing_proofs.stet has the claims' terms.
part billing_proofs

import ../share/bill { Bill }
import ../share/clock { Span }
import ./split { Fuel, Usage }
import ./state { Entry, Run, State }

// An open run's bill follows its entries and the machines' wattages, and a settled one's is fixed.
pub fn bill_for(db: State, run: Run) -> Bill {
  claim match run.settlement {
    some(settlement) => result == settlement.bill
    none => is_split_of_entries(result, db, run)
  }

  // Each run's charges equal its fuel cost.
  claim result.total() == run.fuel_cost

  // No open run's bill leaves the members with any of the unclaimed minutes' fuel.
  claim run.is_settled() or result.unclaimed_minutes == unlogged_minutes(db, run.span)
  claim run.is_settled()
    or result.makerspace_total() * run.span.minutes() >= run.fuel_cost * result.unclaimed_minutes

  // Nobody is charged for an open run that they logged no time in, and nobody who did is left out.
  claim run.is_settled() or every id: Text {
    result.charges.count(charge => charge.member_id == id)
      == if logged_time_in(db, id, run.span) { 1 } else { 0 }
  }

  run.settlement?.bill else bill_from_entries(db, run)
}

pub fn bill_from_entries(db: State, run: Run) -> Bill {
  claim is_split_of_entries(result, db, run)
  claim result.unclaimed_minutes == unlogged_minutes(db, run.span)

  fuel = Fuel { span: run.span, cost: run.fuel_cost, idling_percent: run.idling_percent }
  usages = usages_in(db, run.span)
  bill = split.split(fuel, usages)
  prove is_permutation(usages, saved_usages(db, run.span)) and bill == split.split(fuel, usages)
  bill
}

fn usages_in(db: State, run: Span) -> List<Usage> {
  claim is_permutation(result, saved_usages(db, run))
  claim every id: Text {
    result.any(it => it.member_id == id and it.span.overlaps(run)) == logged_time_in(db, id, run)
  }

  claim range_list(run.start, run.end)
      .count(minute => not result.any(usage => usage.span.has(minute)))
    == unlogged_minutes(db, run)

  entries = db.entries_during(run)
  usages = entries.map(((_, entry)) => Usage {
    member_id: entry.member_id,
    watts: db.machine(entry.machine_id).watts,
    span: entry.span,
  })

  prove identical(usages, entries.map(row => as_usage(db, row.1)))
  proof permutation_map(entries, db.entries_touching(run), row => as_usage(db, row.1))
  prove every minute in run.start..run.end {
    usages.any(usage => usage.span.has(minute)) == is_logged(db, minute)
  }

  proof count_same(
    range_list(run.start, run.end),
    minute => not usages.any(usage => usage.span.has(minute)),
    minute => not is_logged(db, minute),
  )
  usages
}

// Returns the wattage that a machine is charged at in a run, or else the one that's listed.
pub fn charged_watts(db: State, run: Run?, machine_id: Str) -> Int {
  run?.settlement?.wattages.get(machine_id) else db.machine(machine_id).watts
}
