fn minutes(start: Int, end: Int) -> Span { Span { start: 1_000 + start, end: 1_000 + end } }

fn used(member_id: Str, watts: Watts, start: Int, end: Int) -> Usage {
  Usage { member_id, watts, span: minutes(start, end) }
}

// This idles away ₦20 a minute, and has ₦6,000 of load.
fn usual_run() -> Fuel {
  Fuel { span: minutes(0, 200), cost: 10_000, idling_percent: 40 }
}

fn shares(bill: Bill) -> List<(Text, Int, Int)> {
  bill.charges.map(charge => (copy charge.member_id, Int(charge.idling), Int(charge.load)))
}

test "idling goes by the minute, and load by energy" {
  bill = split(usual_run(), [used("ada", 100, 0, 100), used("bayo", 400, 50, 150)])
  expect shares(bill) == [("ada", 1_500, 900), ("bayo", 1_500, 3_600)]
  expect bill.charges.all(charge => charge.minutes_alone == 50 and charge.idling_alone == 1_000)
  expect (bill.unclaimed_minutes, bill.makerspace_idling, bill.makerspace_load)
    == (50, 1_000, 1_500)
}

test "a second machine adds to someone's load, and not to their idling" {
  usages = [used("ada", 100, 0, 200), used("ada", 100, 0, 200), used("bayo", 100, 0, 200)]
  expect shares(split(usual_run(), usages)) == [("ada", 2_000, 4_000), ("bayo", 2_000, 2_000)]
}

test "someone is alone until another person starts, however many machines they have on" {
  usages = [used("ada", 100, -20, 90), used("ada", 100, 10, 70), used("bayo", 400, 61, 90)]
  charges = split(usual_run(), usages).charges
  expect charges.map(it => (it.minutes, it.minutes_alone, Int(it.idling_alone)))
    == [(90, 61, 1_220), (29, 0, 0)]
}

test "machine time outside the run costs nothing" {
  usages = [used("ada", 100, -500, 100), used("bayo", 100, 100, 900), used("chi", 9_000, 200, 300)]
  expect shares(split(usual_run(), usages)) == [("ada", 2_000, 3_000), ("bayo", 2_000, 3_000)]
}

test "the makerspace pays for all of a run that nobody claims" {
  expect split(usual_run(), []) == Bill {
    charges: [],
    unclaimed_minutes: 200,
    makerspace_idling: 4_000,
    makerspace_load: 6_000,
  }
}

// This idles away ₦20 a minute, and has ₦30 a minute of load.
fn four_hours() -> Fuel {
  Fuel { span: minutes(0, 240), cost: 12_000, idling_percent: 40 }
}

test "a claimed minute counts once, however many people or machines are in it" {
  usages = [used("ada", 1_500, 0, 60), used("ada", 500, 0, 60), used("bayo", 60, 0, 60)]
  bill = split(four_hours(), usages)
  expect shares(bill) == [("ada", 600, 1_747), ("bayo", 600, 52)]
  expect (bill.makerspace_idling, bill.makerspace_load) == (3_600, 5_401)
}

test "the members' load is rounded down, and then each share of it" {
  fuel = Fuel { span: minutes(0, 7), cost: 1_000, idling_percent: 0 }
  bill = split(fuel, [used("ada", 1_500, 0, 2), used("bayo", 500, 0, 2)])
  expect shares(bill) == [("ada", 0, 213), ("bayo", 0, 71)] and bill.makerspace_total() == 716
}

test "an entry that begins as the run ends claims none of it" {
  bill = split(four_hours(), [used("ada", 60, 240, 300)])
  expect bill.charges.is_empty() and bill.makerspace_total() == 12_000
}

test "a share can rise when someone else claims an empty minute" {
  on_lathe = used("ada", 1_500, 0, 60)
  expect shares(split(four_hours(), [on_lathe])) == [("ada", 1_200, 1_800)]
  expect shares(split(four_hours(), [on_lathe, used("bayo", 60, 60, 120)]))
    == [("ada", 1_200, 3_461), ("bayo", 1_200, 138)]
}

test "a bill is from the earlier rule if any share is off, even by a naira" {
  fuel = four_hours()
  var bill = split(fuel, [used("ada", 1_500, 0, 239), used("bayo", 60, 0, 10)])
  expect follows_load_rule(bill, fuel.span) and follows_load_rule(split(fuel, []), fuel.span)
  bill.charges[each(0, 1)].load += 1
  bill.makerspace_load -= 1
  expect not follows_load_rule(bill, fuel.span)
}

test "equal work costs the same, and the makerspace pays the odd naira" {
  bill = split(usual_run(), ["ada", "bayo", "chi"].map(id => used(id, 100, 0, 200)))
  expect bill.charges.all(charge => charge.total() == 3_333) and bill.makerspace_idling == 1
}

test "the longest and dearest run adds up, with a crowd on the largest machines" {
  fuel = Fuel { span: minutes(0, 1_439), cost: 10_000_000, idling_percent: each(0, 37, 100) }
  bill = split(fuel, List.filled_by(41, i => used("{i}", 100_000, 0, 1_439)))
  expect bill.total() == 10_000_000
  expect bill.charges.all(charge => 243_880 <= charge.total() <= 10_000_000 / 41)
}

type Small = Int where 0 <= it < 40
type Person = ada | bayo | chi | dayo
data Stint { person: Person, watts: Watts, start: Small, extra_minutes: Small }

// This walks the run a minute at a time. Twelfths of a minute are exact for up to four people.
test "it matches a tally that's kept by hand" (
  stints: List<Stint>,
  cost: Amount,
  percent: Percent,
) {
  var twelfths = [0; 4], energy = [0; 4], unclaimed = 0
  for minute in 15..45 {
    var present = Set<Person>()
    for stint in stints {
      if minute < stint.start or minute > stint.start + stint.extra_minutes { continue }
      present.add(stint.person)
      energy[Int(stint.person)] += stint.watts
    }

    for person in present { twelfths[Int(person)] += 12 / present.size }
    if present.size == 0 { unclaimed += 1 }
  }

  usages =
    stints.map(it => used(it.person.name, it.watts, it.start, it.start + it.extra_minutes + 1))
  bill = split(Fuel { span: minutes(15, 45), cost, idling_percent: percent }, usages)
  idling = cost * percent / 100
  members_load = (cost - idling) * (30 - unclaimed) / 30
  expected = Person.all
    .filter(person => energy[Int(person)] > 0)
    .map(
      person => (
        Text(person.name),
        idling * twelfths[Int(person)] / (30 * 12),
        members_load * energy[Int(person)] / energy.sum(),
      )
    )

  expect shares(bill).sorted() == expected
  expect bill.unclaimed_minutes == unclaimed and bill.total() == cost
  expect bill.makerspace_total() * 30 >= cost * unclaimed
}

test "the dearest run adds up, however much energy one person used" {
  fuel = Fuel { span: minutes(0, 1_439), cost: 10_000_000, idling_percent: 0 }
  bill = split(fuel, List.filled(6_500, used("ada", 100_000, 0, 1_439)))
  expect shares(bill) == [("ada", 0, 10_000_000)]
}

// Every portion is divided by `share`, and nothing limits how many machines there are.
test "a share is rounded down to the naira, however large its whole" (
  amount: Naira,
  part: Size,
  rest: Size,
) {
  whole = part + rest + 1
  dropped = i128(amount) * part - i128(share(amount, part, whole)) * whole
  expect 0 <= dropped < whole
}
