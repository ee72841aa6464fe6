// Divides one run's fuel cost among the people who were working.
import ../share/bill { Bill, Charge }
import ../share/clock { Span }
import ../share/units { Amount, Naira, Percent, Watts }

pub data Fuel { span: Span, cost: Amount, idling_percent: Percent }

// One machine that a member had on. It may be partly or wholly outside the run.
pub data Usage { member_id: Text, watts: Watts, span: Span }

// The ids of the people who were working in one minute.
type Crew = List<Text>

// A minute's idling is counted in this many parts, which any crew of up to 16 divides exactly.
const parts_in_minute = 720_720

pub fn split(fuel: Fuel, usages: [Usage]) -> Bill {
  run = fuel.span
  idling = fuel.cost * fuel.idling_percent / 100
  load = fuel.cost - idling

  members = members_in(run, usages)
  crews = List.filled_by(run.minutes(), i => crew_at(run.start + i, members, usages))
  all_energy = members.sum(id => energy_of(id, run, usages))
  all_parts = run.minutes() * parts_in_minute

  charges = members.map(id => {
    minutes_alone = crews.count(crew => crew == [id])
    watt_minutes = energy_of(id, run, usages)
    Charge {
      member_id: id,
      minutes: crews.count(crew => crew.has(id)),
      minutes_alone,
      watt_minutes,
      idling: share(idling, crews.sum(crew => parts_for(id, crew)), all_parts),
      idling_alone: share(idling, minutes_alone, run.minutes()),
      load: share(load, watt_minutes, all_energy),
    }
  })

  Bill {
    unclaimed_minutes: crews.count(crew => crew.is_empty()),
    makerspace_idling: idling - charges.sum(charge => charge.idling),
    makerspace_load: load - charges.sum(charge => charge.load),
    charges,
  }
}

// Lists each person who had a machine on during the run, once.
fn members_in(run: Span, usages: [Usage]) -> List<Text> {
  var members = List<Text>()
  for usage in usages {
    if usage.span.overlaps(run) and not members.has(usage.member_id) {
      members.push(usage.member_id)
    }
  }

  members
}

fn crew_at(minute: Int, members: [Text], usages: [Usage]) -> Crew {
  switched_on = usages.filter(usage => usage.span.has(minute))
  members.filter(id => switched_on.any(usage => usage.member_id == id))
}

fn parts_for(member_id: Str, crew: [Text]) -> Int {
  if crew.has(member_id) { parts_in_minute / crew.size } else { 0 }
}

// The result is in watt-minutes.
fn energy_of(member_id: Str, run: Span, usages: [Usage]) -> Int {
  usages.sum(usage => {
    if usage.member_id == member_id { usage.watts * usage.span.minutes_within(run) } else { 0 }
  })
}

// Rounding down treats equal work equally, whatever order the members come in.
fn share(amount: Naira, part: Int, whole: Int) -> Naira { amount * part / whole }
