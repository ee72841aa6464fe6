// The terms that the claims in split.stet use, and the lemmas that prove them. None of this runs.
part of split

spec fn is_working(member_id: Str, minute: Int, usages: [Usage]) -> Bool {
  usages.any(usage => usage.member_id == member_id and usage.span.has(minute))
}

spec fn worked_in(run: Span, member_id: Str, usages: [Usage]) -> Bool {
  usages.any(usage => usage.member_id == member_id and usage.span.overlaps(run))
}

spec fn minutes_worked(run: Span, member_id: Str, usages: [Usage]) -> Int {
  range_list(run.start, run.end).count(minute => is_working(member_id, minute, usages))
}

spec fn is_alone(member_id: Str, minute: Int, usages: [Usage]) -> Bool {
  is_working(member_id, minute, usages)
    and usages.all(usage => usage.member_id == member_id or not usage.span.has(minute))
}

spec fn minutes_by_themselves(run: Span, member_id: Str, usages: [Usage]) -> Int {
  range_list(run.start, run.end).count(minute => is_alone(member_id, minute, usages))
}

// Counts a machine's watts once for each minute of the run in which it was on.
spec fn energy_used(run: Span, member_id: Str, usages: [Usage]) -> Int {
  usages.sum(usage => {
    minutes_on = range_list(run.start, run.end).count(minute => usage.span.has(minute))
    if usage.member_id == member_id { usage.watts * minutes_on } else { 0 }
  })
}

spec fn empty_minutes(run: Span, usages: [Usage]) -> Int {
  range_list(run.start, run.end).count(minute => not usages.any(usage => usage.span.has(minute)))
}

// Adds up someone's equal part of each minute that they worked, out of `everyone` in the run.
spec fn equal_parts(run: Span, member_id: Str, everyone: [Text], usages: [Usage]) -> Int {
  range_list(run.start, run.end).sum(minute => equal_part(minute, member_id, everyone, usages))
}

spec fn equal_part(minute: Int, member_id: Str, everyone: [Text], usages: [Usage]) -> Int {
  headcount = everyone.count(id => is_working(id, minute, usages))
  if headcount > 0 and is_working(member_id, minute, usages) {
    parts_in_minute / headcount
  } else {
    0
  }
}

spec fn parts_of(member_id: Str, crews: [Crew]) -> Int {
  claim 0 <= result <= parts_in_minute * crews.count(crew => crew.has(member_id))

  crews.sum(crew => parts_for(member_id, crew))
}

spec fn are_crews(crews: [Crew], run: Span, members: [Text], usages: [Usage]) -> Bool {
  crews.size == run.minutes() and every i, crew in crews {
    identical(crew, members.filter(id => is_working(id, run.start + i, usages)))
  }
}

// ## Lemmas

proof fn counts_match<A: Exact, B: Exact>(a: [A], b: [B], f: fn(A) -> Bool, g: fn(B) -> Bool) {
  require a.size == b.size and every i in 0..a.size { f(a[i]) == g(b[i]) }
  claim a.count(f) == b.count(g)

  if a.size > 0 { counts_match(a[1..], b[1..], f, g) }
}

proof fn sums_match<A: Exact, B: Exact>(a: [A], b: [B], f: fn(A) -> Int, g: fn(B) -> Int) {
  require a.size == b.size and every i in 0..a.size { f(a[i]) == g(b[i]) }
  claim a.sum(f) == b.sum(g)

  if a.size > 0 { sums_match(a[1..], b[1..], f, g) }
}

proof fn parts_are_equal(run: Span, members: [Text], usages: [Usage], crews: [Crew]) {
  require are_crews(crews, run, members, usages)
  claim every id in members { parts_of(id, crews) == equal_parts(run, id, members, usages) }

  prove every id in members { parts_of(id, crews) == equal_parts(run, id, members, usages) } by {
    sums_match(
      crews,
      range_list(run.start, run.end),
      crew => parts_for(id, crew),
      minute => equal_part(minute, id, members, usages),
    )
  }
}

proof fn crews_are_right(run: Span, members: [Text], usages: [Usage], crews: [Crew]) {
  require are_crews(crews, run, members, usages)
  require every id: Text { members.has(id) == worked_in(run, id, usages) }
  claim every crew in crews { members.count(id => crew.has(id)) == crew.size }
  claim every id in members {
    crews.count(crew => crew.has(id)) == minutes_worked(run, id, usages)
  }

  claim crews.count(crew => crew.is_empty()) == empty_minutes(run, usages)

  minutes = range_list(run.start, run.end)
  prove every i, crew in crews {
    every id in members { crew.has(id) == is_working(id, minutes[i], usages) }
  }

  prove every i, crew in crews { members.count(id => crew.has(id)) == crew.size } by {
    count_same(members, id => crew.has(id), id => is_working(id, run.start + i, usages))
  }

  prove every id in members {
    crews.count(crew => crew.has(id)) == minutes_worked(run, id, usages)
  } by {
    counts_match(crews, minutes, crew => crew.has(id), minute => is_working(id, minute, usages))
  }

  prove every i, crew in crews {
    every usage in usages {
      if usage.span.has(minutes[i]) { crew.has(usage.member_id) }
    }
  }

  prove every i, crew in crews {
    if not crew.is_empty() { is_working(crew[0], minutes[i], usages) }
  }

  counts_match(
    crews,
    minutes,
    crew => crew.is_empty(),
    minute => not usages.any(usage => usage.span.has(minute)),
  )
}

proof fn alone_is_right(run: Span, members: [Text], usages: [Usage], crews: [Crew]) {
  require are_crews(crews, run, members, usages)
  require every id: Text {
    members.count(it => it == id) == if worked_in(run, id, usages) { 1 } else { 0 }
  }

  claim every id in members {
    crews.count(crew => crew.size == 1 and crew.has(id)) == minutes_by_themselves(run, id, usages)
  }

  minutes = range_list(run.start, run.end)
  prove every id in members {
    crews.count(crew => crew.size == 1 and crew.has(id)) == minutes_by_themselves(run, id, usages)
  } by {
    prove every i, crew in crews {
      (crew.size == 1 and crew.has(id)) == is_alone(id, minutes[i], usages)
    } by {
      crew_of_one(run, members, usages, id, minutes[i])
    }

    counts_match(
      crews,
      minutes,
      crew => crew.size == 1 and crew.has(id),
      minute => is_alone(id, minute, usages),
    )
  }
}

proof fn crew_of_one(run: Span, members: [Text], usages: [Usage], member_id: Text, minute: Int) {
  require run.has(minute) and members.has(member_id)
  require every id: Text {
    members.count(it => it == id) == if worked_in(run, id, usages) { 1 } else { 0 }
  }

  spec crew = members.filter(id => is_working(id, minute, usages))
  claim (crew.size == 1 and crew.has(member_id)) == is_alone(member_id, minute, usages)

  prove every usage in usages {
    if usage.span.has(minute) { crew.has(usage.member_id) }
  } by {
    prove worked_in(run, usage.member_id, usages) or not usage.span.has(minute)
    prove members.count(it => it == usage.member_id) == 1 or not usage.span.has(minute)
    prove members.has(usage.member_id) or not usage.span.has(minute)
  }

  if is_alone(member_id, minute, usages) {
    count_same(members, id => is_working(id, minute, usages), id => id == member_id)
  }
}

// Someone who is alone gets all of a minute's parts.
proof fn alone_costs_most(member_id: Str, crews: [Crew]) {
  spec minutes_alone = crews.count(crew => crew.size == 1 and crew.has(member_id))
  claim minutes_alone <= crews.count(crew => crew.has(member_id))
  claim minutes_alone * parts_in_minute <= parts_of(member_id, crews)

  if crews.size > 0 { alone_costs_most(member_id, crews[1..]) }
}

// Shares that are rounded down add up to no more than exact ones would.
proof fn shares_fit(
  charges: [Charge],
  amount: Int,
  whole: Int,
  part: fn(Charge) -> Int,
  paid: fn(Charge) -> Int,
) {
  require every charge in charges { paid(charge) * whole <= amount * part(charge) }
  claim charges.sum(paid) * whole <= amount * charges.sum(part)

  if charges.size > 0 { shares_fit(charges[1..], amount, whole, part, paid) }
}

proof fn load_fits(charges: [Charge], load: Naira) {
  require every charge in charges {
    charges.sum(it => it.watt_minutes) > 0
      and charge.watt_minutes >= 0
      and charge.load == load * charge.watt_minutes / charges.sum(it => it.watt_minutes)
  }

  claim 0 <= charges.sum(charge => charge.load) <= load

  shares_fit(
    charges,
    load,
    charges.sum(it => it.watt_minutes),
    it => it.watt_minutes,
    it => it.load,
  )
}

// No minute gives out more parts than it has, and an empty one gives out none.
proof fn parts_fit(members: [Text], crews: [Crew]) {
  require every crew in crews { members.count(id => crew.has(id)) == crew.size }
  claim members.sum(id => parts_of(id, crews))
    <= parts_in_minute * (crews.size - crews.count(crew => crew.is_empty()))

  sum_by_rows_or_columns(
    members,
    crews,
    (id, crew) => parts_for(id, crew),
    id => parts_of(id, crews),
    crew => members.sum(id => parts_for(id, crew)),
  )
  prove every crew in crews {
    members.sum(id => parts_for(id, crew)) <= if crew.is_empty() { 0 } else { parts_in_minute }
  } by {
    minute_fits(members, crew)
  }

  sum_le(
    crews,
    crew => members.sum(id => parts_for(id, crew)),
    crew => if crew.is_empty() { 0 } else { parts_in_minute },
  )
  prove crews.sum(crew => if crew.is_empty() { 0 } else { parts_in_minute })
    == parts_in_minute * (crews.size - crews.count(crew => crew.is_empty()))
}

proof fn minute_fits(members: [Text], crew: [Text]) {
  claim members.sum(id => parts_for(id, crew))
    == if crew.is_empty() {
      0
    } else {
      members.count(id => crew.has(id)) * (parts_in_minute / crew.size)
    }

  if members.size > 0 { minute_fits(members[1..], crew) }
}

proof fn idling_fits(charges: [Charge], members: [Text], idling: Naira, crews: [Crew]) {
  require crews.size > 0 and charges.map(it => it.member_id) == members
  require every crew in crews { members.count(id => crew.has(id)) == crew.size }
  require every charge in charges {
    charge.idling == idling * parts_of(charge.member_id, crews) / (crews.size * parts_in_minute)
  }

  claim every charge in charges {
    charge.idling * crews.size <= idling * crews.count(crew => crew.has(charge.member_id))
  }

  claim (idling - charges.sum(it => it.idling)) * crews.size
    >= idling * crews.count(crew => crew.is_empty())
  claim 0 <= charges.sum(it => it.idling) <= idling

  whole = crews.size * parts_in_minute
  prove every charge in charges {
    charge.idling * whole <= idling * parts_of(charge.member_id, crews)
  }

  shares_fit(charges, idling, whole, it => parts_of(it.member_id, crews), it => it.idling)
  parts_fit(members, crews)
  prove charges.sum(it => parts_of(it.member_id, crews)) == members.sum(id => parts_of(id, crews))
}
