// What each run cost, and whom. Every member sees all of it, so that they can check their share.
import time
import server/backend { Now, User }
import ../share/bill { Bill }
import ../share/clock { Span }
import ./account { name_of }
import ./billing { bill_for }
import ./holds { ShownTimer }
import ./logbook { ShownEntry, show_entry }
import ./runs { RunDetails, find_run }
import ./split { follows_load_rule }
import ./state { Reopening, Run, Settlement, State }

pub data Settled { by: Text, at: Moment }

pub data Share { key member_id: Text, name: Text, total: Int }

// A settlement that was taken back, with the run's times and fuel cost as they were then.
pub data EarlierSettlement {
  key number: Int,
  span: Span,
  fuel_cost: Int,
  shares: List<Share>,
  makerspace: Int,
  settled: Settled,
  reopened_by: Text,
  reopened_at: Moment,
}

// `names` has everyone on the bill, by id. An entry's watts and minutes are those that count in
// this run. Under the earlier rule, members shared the unclaimed minutes' load too.
pub data RunReport {
  id: Text,
  details: RunDetails,
  span: Span,
  bill: Bill,
  is_under_earlier_rule: Bool,
  names: Map<Text, Text>,
  entries: List<ShownEntry>,
  timers: List<ShownTimer>,  // Those that began before its end, oldest first.
  settled: Settled?,
  earlier: List<EarlierSettlement>,  // The latest comes first.
  my_id: Text,
}

export query of_run(user: User, db: State, id: Text) -> RunReport {
  claim if db.runs.row(id) is some(run) { succeeds and result.bill == bill_for(db, run) }

  // It lists each settlement that was taken back from this run and no other, latest first.
  claim if succeeds {
    every number: Int {
      result.earlier.any(it => it.number == number) == (db.reopenings.row(number)?.run_id == id)
    }
  }

  claim if succeeds {
    result.earlier.strictly_sorted((a, b) => a.number > b.number)
  }

  claim if succeeds {
    every shown in result.earlier {
      db.reopenings.row(shown.number) is some(record) and has_figures_of(shown, record)
    }
  }

  run = find_run(db, id)
  bill = bill_for(db, run)
  entries = db.entries_during(run.span).map(((entry_id, entry)) => ShownEntry {
    ..show_entry(db, user, entry_id, entry),
    watts: billing.charged_watts(db, run, entry.machine_id),
    generator_minutes: entry.span.minutes_within(run.span),
  })

  timers =
    db.timers_before(run.span.end).map(((machine_id, it)) => holds.show(db, user, machine_id, it))
  RunReport {
    id,
    details: runs.details_of(run),
    span: run.span,
    names: Map.of(bill.charges, charge => (copy charge.member_id, name_of(db, charge.member_id))),
    is_under_earlier_rule: not follows_load_rule(bill, run.span),
    bill,
    entries,
    timers: timers.sorted_by(timer => timer.start),
    settled: run.settlement.map(it => show_settled(db, it)),
    earlier: db.reopenings_of(id).reversed().map(((number, it)) => show_earlier(db, number, it)),
    my_id: user.id,
  }
}

spec fn has_figures_of(shown: EarlierSettlement, record: Reopening) -> Bool {
  bill = record.settlement.bill
  shown.span == record.span
    and shown.fuel_cost == record.fuel_cost
    and shown.makerspace == bill.makerspace_idling + bill.makerspace_load
    and shown.shares.size == bill.charges.size
    and every i, charge in bill.charges {
      shown.shares[i].member_id == charge.member_id
        and shown.shares[i].total == charge.idling + charge.load
    }
}

fn show_settled(db: State, settlement: Settlement) -> Settled {
  Settled { by: name_of(db, settlement.settled_by), at: settlement.settled_at }
}

fn show_earlier(db: State, number: Int, reopening: Reopening) -> EarlierSettlement {
  bill = reopening.settlement.bill
  EarlierSettlement {
    number,
    span: reopening.span,
    fuel_cost: reopening.fuel_cost,
    shares: bill.charges.map(charge => Share {
      member_id: charge.member_id,
      name: name_of(db, charge.member_id),
      total: charge.total(),
    }),
    makerspace: bill.makerspace_total(),
    settled: show_settled(db, reopening.settlement),
    reopened_by: name_of(db, reopening.reopened_by),
    reopened_at: reopening.reopened_at,
  }
}

// The three parts add up to the fuel cost. `my_share` is none if the user logged no time in it.
pub data RunSummary {
  key id: Text,
  span: Span,
  fuel_cost: Int,
  members_idling: Int,
  members_load: Int,
  makerspace: Int,
  my_share: Int?,
  is_settled: Bool,
}

pub data RunsMonth { month: time.YearMonth, this_month: time.YearMonth, runs: List<RunSummary> }

// Gives the runs that began in a month, newest first. With no month, it's that of the latest run.
export query of_month(user: User, db: State, now: Now, month: time.YearMonth?) -> RunsMonth {
  this_month = clock.month_at(clock.minute_of(now))
  shown_month =
    month else db.latest_run().map(run => clock.month_at(run.span.start)) else this_month
  summaries = db.runs_in(shown_month).reversed().map(((id, run)) => summarize(db, user, id, run))
  RunsMonth { month: shown_month, this_month, runs: summaries }
}

// The newest comes first.
export query open_runs(user: User, db: State) -> List<RunSummary> {
  var summaries = List<RunSummary>()
  for row in db.runs.all_by(it => it.start).reversed() {
    if row.read(run => run.is_settled()) { continue }
    summaries.push(summarize(db, user, row.key(), row.value()))
  }

  summaries
}

fn summarize(db: State, user: User, id: Str, run: Run) -> RunSummary {
  claim result.members_idling + result.members_load + result.makerspace == result.fuel_cost
  claim result.fuel_cost == run.fuel_cost

  bill = bill_for(db, run)
  RunSummary {
    id,
    span: run.span,
    fuel_cost: run.fuel_cost,
    members_idling: bill.members_idling(),
    members_load: bill.members_load(),
    makerspace: bill.makerspace_total(),
    my_share: bill.charge_of(user.id).map(charge => charge.total()),
    is_settled: run.is_settled(),
  }
}
