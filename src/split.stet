// Divides one run's fuel cost among the people who were working. split_proofs.stet has the terms
// that the claims use, and the lemmas.
part split_proofs

import ../share/bill { Bill, Charge }
import ../share/clock { Span }
import ../share/units { Amount, Naira, Percent, Watts }

pub data Fuel { span: Span, cost: Amount, idling_percent: Percent }

// One machine that a member had on. It may be partly or wholly outside the run.
pub data Usage { member_id: Text, watts: Watts, span: Span }

// The ids of the people who were working in one minute.
type Crew = List<Text>

// A minute's idling is counted in this many parts, which any crew of up to 16 divides exactly.
const parts_in_minute = 720_720

// The split's claim counts in these parts too, so it would allow coarse ones to drop shared idling.
claim parts_in_minute > 0 and every headcount in 1..=16 { parts_in_minute % headcount == 0 }

pub fn split(fuel: Fuel, usages: [Usage]) -> Bill {
  // The charges add up to the fuel cost, and the idling ones to its fixed portion.
  claim result.total() == fuel.cost and result.idling() == fuel.cost * fuel.idling_percent / 100

  // There's one charge for each person who worked during the run, and none for anyone else.
  claim every id: Text {
    result.charges.count(charge => charge.member_id == id)
      == if worked_in(fuel.span, id, usages) { 1 } else { 0 }
  }

  // Each minute's idling is shared equally by the people who were working in it.
  claim every charge in result.charges {
    parts = equal_parts(fuel.span, charge.member_id, result.charges.map(it => it.member_id), usages)
    charge.idling == result.idling() * parts / (fuel.span.minutes() * parts_in_minute)
  }

  // A charge counts each minute that its member worked, and each in which nobody else did. Keeping
  // the generator on alone costs all of those minutes' idling.
  claim every charge in result.charges {
    charge.minutes == minutes_worked(fuel.span, charge.member_id, usages)
      and charge.minutes_alone == minutes_by_themselves(fuel.span, charge.member_id, usages)
      and charge.idling_alone == result.idling() * charge.minutes_alone / fuel.span.minutes()
  }

  // The time alone is part of their time, and its cost is part of their idling and never an extra.
  claim every charge in result.charges {
    charge.minutes_alone <= charge.minutes and charge.idling_alone <= charge.idling
  }

  // The claimed minutes' part of the load goes by the energy that was used during the run.
  spec claimed_minutes = fuel.span.minutes() - empty_minutes(fuel.span, usages)
  claim every charge in result.charges {
    shared = result.load() * claimed_minutes / fuel.span.minutes()
    charge.watt_minutes == energy_used(fuel.span, charge.member_id, usages)
      and charge.load == shared * charge.watt_minutes / result.charges.sum(it => it.watt_minutes)
  }

  // When every minute is claimed, that's all of the load.
  claim every charge in result.charges {
    if empty_minutes(fuel.span, usages) == 0 {
      charge.load == result.load() * charge.watt_minutes / result.charges.sum(it => it.watt_minutes)
    }
  }

  // Nobody pays more idling than they would have alone, and nobody pays for an empty minute's.
  claim every charge in result.charges {
    charge.idling * fuel.span.minutes()
      <= result.idling() * minutes_worked(fuel.span, charge.member_id, usages)
  }

  claim result.makerspace_idling * fuel.span.minutes()
    >= result.idling() * empty_minutes(fuel.span, usages)

  // The makerspace pays at least the unclaimed minutes' share of the whole fuel cost.
  claim result.unclaimed_minutes == empty_minutes(fuel.span, usages)
  claim result.makerspace_total() * fuel.span.minutes() >= fuel.cost * result.unclaimed_minutes

  // No new bill is taken for one that was settled under the earlier rule.
  claim if follows_load_rule(result, fuel.span) returns follows { follows }

  run = fuel.span
  idling = fuel.cost * fuel.idling_percent / 100
  load = fuel.cost - idling

  members = members_in(run, usages)
  crews = crews_in(run, members, usages)
  unclaimed_minutes = crews.count(crew => crew.is_empty())
  claimed_load = claimed_part(load, run, unclaimed_minutes)
  all_energy = members.sum(id => energy_of(id, run, usages))
  charges = members.map(id => {
    charge_for(id, idling, claimed_load, crews, energy_of(id, run, usages), all_energy)
  })

  prove every id in members { 0 < energy_of(id, run, usages) <= all_energy }
  prove charges.sum(it => it.watt_minutes) == all_energy
  prove every charge in charges { 0 < charge.watt_minutes <= all_energy }
  prove every charge in charges {
    charge.load == claimed_load * charge.watt_minutes / all_energy
  }

  prove every charge in charges {
    charge.idling_alone == idling * charge.minutes_alone / run.minutes()
  }

  prove charges.map(it => it.member_id) == members
  proof load_fits(charges, claimed_load)
  proof parts_are_equal(run, members, usages, crews)
  proof crews_are_right(run, members, usages, crews)
  proof alone_is_right(run, members, usages, crews)
  prove every i, charge in charges {
    charge.member_id == members[i]
      and charge.minutes_alone == crews.count(crew => crew.size == 1 and crew.has(members[i]))
      and charge.minutes_alone == minutes_by_themselves(run, members[i], usages)
  }

  proof idling_fits(charges, members, idling, crews)

  Bill {
    unclaimed_minutes,
    makerspace_idling: left_over(idling, charges.sum(charge => charge.idling)),
    makerspace_load: left_over(load, charges.sum(charge => charge.load)),
    charges,
  }
}

// A saved bill may not, if it's from when members shared the unclaimed minutes' load too.
pub fn follows_load_rule(bill: Bill, run: Span) -> Bool {
  claimed_load = claimed_part(bill.load(), run, bill.unclaimed_minutes)
  all_energy = bill.watt_minutes()
  bill.charges.all(charge => charge.load == share(claimed_load, charge.watt_minutes, all_energy))
}

fn claimed_part(load: Naira, run: Span, unclaimed_minutes: Int) -> Naira {
  share(load, run.minutes() - unclaimed_minutes, run.minutes())
}

fn charge_for(
  member_id: Str,
  idling: Naira,
  claimed_load: Naira,
  crews: [Crew],
  watt_minutes: Int,
  all_energy: Int,
) -> Charge {
  claim result.minutes_alone <= result.minutes and result.idling_alone <= result.idling

  proof alone_costs_most(member_id, crews)
  minutes_alone = crews.count(crew => crew.size == 1 and crew.has(member_id))
  Charge {
    member_id,
    minutes: crews.count(crew => crew.has(member_id)),
    minutes_alone,
    watt_minutes,
    idling: share(idling, idling_parts(member_id, crews), crews.size * parts_in_minute),
    idling_alone: share(idling, minutes_alone, crews.size),
    load: share(claimed_load, watt_minutes, all_energy),
  }
}

fn members_in(run: Span, usages: [Usage]) -> List<Text> {
  claim every id: Text {
    result.count(it => it == id) == if worked_in(run, id, usages) { 1 } else { 0 }
  }

  var members = List<Text>()
  for usage in usages {
    if usage.span.overlaps(run) and not members.has(usage.member_id) {
      members.push(usage.member_id)
    }
  }

  members
}

// Returns a crew for each minute of the run.
fn crews_in(run: Span, members: [Text], usages: [Usage]) -> List<Crew> {
  claim are_crews(result, run, members, usages)

  List.filled_by(run.minutes(), i => crew_at(run.start + i, members, usages))
}

fn crew_at(minute: Int, members: [Text], usages: [Usage]) -> Crew {
  claim identical(result, members.filter(id => is_working(id, minute, usages)))

  switched_on = usages.filter(usage => usage.span.has(minute))
  members.filter(id => switched_on.any(usage => usage.member_id == id))
}

fn idling_parts(member_id: Str, crews: [Crew]) -> Int {
  claim result == parts_of(member_id, crews)

  crews.sum(crew => parts_for(member_id, crew))
}

fn parts_for(member_id: Str, crew: [Text]) -> Int {
  if crew.has(member_id) { parts_in_minute / crew.size } else { 0 }
}

// The result is in watt-minutes.
fn energy_of(member_id: Str, run: Span, usages: [Usage]) -> Int {
  claim result == energy_used(run, member_id, usages)
  claim result >= 0 and (result > 0) == worked_in(run, member_id, usages)

  usages.sum(usage => {
    if usage.member_id == member_id { usage.watts * usage.span.minutes_within(run) } else { 0 }
  })
}

// Rounding down treats equal work equally, whatever order the members come in.
fn share(amount: Naira, part: Int, whole: Int) -> Naira { Int(i128(amount) * part / whole) }

fn left_over(portion: Naira, charged: Int) -> Naira {
  // The members are never charged more than there is, so the makerspace never makes a profit.
  proved require 0 <= charged <= portion

  portion - charged
}
