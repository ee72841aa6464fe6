// These tests break each rule on purpose. The mutations never do, so nothing else would notice if a
// rule were weakened or removed. The sections are those of rules.stet.
import ./helpers/rows { marked_on, on_lathe, run_from, timer_of, waiting_from }

fn sample_state() -> State {
  var sample = State {}
  sample.names.insert("ada", "Ada Obi")
  for id in ["bayo", "steward"] { sample.names.insert(id, "Someone") }
  sample.machines.insert("lathe", Machine { name: "Lathe", watts: 1_500 })
  sample.machines.insert("kiln", Machine { name: "Kiln", watts: 900, is_retired: true })
  sample.entries.insert("firing", Entry { ..on_lathe("ada", 10, 20), machine_id: "kiln" })
  sample.runs.insert("open", run_from(100, 200))
  sample.entries.insert("ada's", on_lathe("ada", 100, 150))
  sample.entries.insert("locked", on_lathe("ada", 590, 610))
  sample.runs.insert("settled", settled(sample, run_from(500, 600)))
  sample.reopenings.insert(0, Reopening { ..reopening_of(sample), run_id: "deleted" })
  sample.payments.insert("cash", paid_by("ada", 500))
  sample.payments.insert("voided", paid_by("ada", 500, voided_by: "another steward"))
  sample
}

fn paid_by(
  member_id: Str,
  amount: Amount,
  recorded_by: Text = "steward",
  voided_by: Text? = none,
) -> Private<Payment> {
  Private(member_id, Payment {
    amount,
    note: "",
    recorded_by,
    recorded_at: Moment.epoch(),
    voided_by,
  })
}

fn settled(db: State, run: Run, lathe_watts: Watts? = 1_500) -> Run {
  var wattages = Map<Text, Watts>()
  if lathe_watts is some(watts) { wattages["lathe"] = watts }
  bill = billing.bill_from_entries(db, run)
  Run {
    ..run,
    settlement: Settlement { bill, wattages, settled_by: "steward", settled_at: Moment.epoch() },
  }
}

// The record that the steward should leave, if they reopen the sample's settled run.
fn reopening_of(db: State) -> Reopening {
  Reopening {
    run_id: "settled",
    span: Span { start: 500, end: 600 },
    fuel_cost: 5_000,
    settlement: db.runs.get("settled")?.settlement else panic("it's settled"),
    reopened_by: "steward",
    reopened_at: Moment.epoch() + 1_000m,
  }
}

fn reopen_as(edit db: State, run: Run) {
  db.reopenings.put(1, reopening_of(db))
  db.runs.put("settled", run)
}

// The rules are run 1,000 minutes after the start of 1970.
fn is_allowed(user_id: Str, make_edit: fn(edit State)) -> Bool {
  is_allowed_in(sample_state(), user_id, make_edit)
}

// Returns whether the rules let this user make the edit. Only "steward" has that rank.
fn is_allowed_in(before: State, user_id: Str, make_edit: fn(edit State)) -> Bool {
  role: Role = if user_id == "steward" { :steward } else { :member }
  var after = copy before, tx = saved_state.fake_tx(user_id, Moment.epoch() + 1_000m, role.rank())
  make_edit(edit after)
  saved_state.run_rules(before, after, edit tx)
  tx.broken_rule is none
}

// ## People's names

test "only a steward can set someone else's name" {
  expect is_allowed(each("ada", "steward"), db => db.names.put("ada", "Ada"))
  expect not is_allowed("bayo", db => db.names.put("ada", "Ada"))
}

test "nobody is given a name that's taken, and saved namesakes can be told apart" {
  expect not is_allowed("steward", db => db.names.put(each("bayo", "new"), "ADA OBI"))
  expect is_allowed("ada", db => db.names.put("ada", "ADA OBI"))
  expect is_allowed("bayo", db => db.names.put("bayo", "Bayo"))
}

test "someone who settled or reopened a run, or had a charge taken back, keeps their name" {
  var db = sample_state()
  for id in ["settler", "first settler", "reopener", "charged", "stranger"] {
    db.names.insert(id, "Someone")
  }

  record = reopening_of(db)
  settlement = Settlement { ..record.settlement, settled_by: "settler" }
  db.runs.put("settled", Run { ..run_from(500, 600), settlement })
  var earlier = Settlement { ..settlement, settled_by: "first settler" }
  earlier.bill.charges[0].member_id = "charged"
  db.reopenings.put(0, Reopening { ..record, settlement: earlier, reopened_by: "reopener" })

  id = each("settler", "first settler", "reopener", "charged", "stranger")
  var after = copy db, tx = saved_state.fake_tx("steward", Moment.epoch(), Role.steward.rank())
  after.names.remove(id)
  saved_state.run_rules(db, after, edit tx)
  expect (tx.broken_rule is none) == (id == "stranger")
}

test "someone who marked the generator on or off keeps their name" {
  var db = sample_state()
  match each(0..3) {
    0 => db.generator = marked_on("bayo", 900)
    1 => db.waiting_runs.put("waiting", waiting_from(700, 800))
    else => db.waiting_runs.put("waiting", WaitingRun {
      ..waiting_from(700, 800),
      marked_on_by: "ada",
      marked_off_by: "bayo",
    })
  }

  expect not is_allowed_in(db, "steward", after => after.names.remove("bayo"))
}

// ## Machines

test "only a steward lists machines, and none is deleted" {
  drill = Machine { name: "Drill", watts: 500 }
  id = each("lathe", "drill")
  expect is_allowed("steward", db => db.machines.put(id, drill))
  expect not is_allowed("ada", db => db.machines.put(id, drill))
  expect not is_allowed("steward", db => db.machines.remove("lathe"))
}

// ## Entries

test "only a steward touches someone else's entry" {
  expect is_allowed(each("ada", "steward"), db => db.entries.remove("ada's"))
  expect not is_allowed("bayo", db => db.entries.remove("ada's"))
  expect not is_allowed("bayo", db => db.entries.put("ada's", on_lathe("bayo", 100, 150)))
  expect not is_allowed(
    "bayo",
    db => db.entries.put("new", on_lathe("ada", 150, 160, logged_by: "bayo")),
  )
}

test "an entry says who logged it" {
  expect is_allowed(
    "steward",
    db => db.entries.put("new", on_lathe("ada", 150, 160, logged_by: "steward")),
  )
  expect not is_allowed("steward", db => db.entries.put("new", on_lathe("ada", 150, 160)))
}

test "a retired machine takes no new entries, and its old ones can be corrected" {
  on_kiln = Entry { ..on_lathe("ada", 30, 40), machine_id: "kiln" }
  expect not is_allowed("ada", db => db.entries.put(each("new", "ada's"), on_kiln))
  expect is_allowed("ada", db => db.entries.put("firing", on_kiln))
}

test "nobody logs an entry that hasn't ended" {
  expect is_allowed("ada", db => db.entries.put("new", on_lathe("ada", 900, 1_000)))
  expect not is_allowed("ada", db => db.entries.put("new", on_lathe("ada", 900, 1_001)))
}

test "no machine is claimed twice for the same minute" {
  who = each("ada", "bayo")
  (start, end) = each((0, 101), (149, 300), (120, 130), (0, 300))
  expect not is_allowed(who, db => db.entries.put("new", on_lathe(who, start, end)))
  expect is_allowed(who, db => db.entries.put("new", on_lathe(who, 150, 300)))
}

test "an entry's member and machine exist" {
  entry = on_lathe("ada", 150, 160, logged_by: "steward")
  expect not is_allowed("steward", db => db.entries.put("new", Entry { ..entry, member_id: "x" }))
  expect not is_allowed("steward", db => db.entries.put("new", Entry { ..entry, machine_id: "x" }))
  expect not is_allowed("steward", db => db.names.remove("ada"))
  expect is_allowed("steward", db => db.names.remove("bayo"))
}

// ## Recorded runs

test "only a steward changes a run" {
  id = each("open", "new")
  expect is_allowed("steward", db => db.runs.put(id, run_from(200, 300)))
  expect not is_allowed("ada", db => db.runs.put(id, run_from(200, 300)))
  expect not is_allowed("ada", db => db.runs.remove("open"))
}

test "nobody records a run that hasn't ended" {
  expect is_allowed("steward", db => db.runs.put("new", run_from(900, 1_000)))
  expect not is_allowed("steward", db => db.runs.put("new", run_from(900, 1_001)))
}

test "no two runs share a minute" {
  (start, end) = each((0, 101), (199, 300), (120, 130), (0, 300))
  expect not is_allowed("steward", db => db.runs.put("new", run_from(start, end)))
  expect is_allowed("steward", db => db.runs.put("open", run_from(start, end)))
}

// ## Settled runs, and the records of reopening them

test "a run is settled with the charges that its entries give" {
  run = run_from(100, 200)
  expect is_allowed("steward", db => db.runs.put("open", settled(sample_state(), run)))
  expect not is_allowed("steward", db => db.runs.put("open", settled(State {}, run)))
}

test "a run is settled with the wattages that it used" {
  run = settled(sample_state(), run_from(100, 200), lathe_watts: each(none, some(500)))
  expect not is_allowed("steward", db => db.runs.put("open", run))
}

test "a settled run can only be reopened" {
  expect is_allowed("steward", db => reopen_as(edit db, run_from(500, 600)))
  expect not is_allowed("steward", db => reopen_as(edit db, run_from(500, 601)))
  expect not is_allowed(
    "steward",
    db => reopen_as(edit db, settled(sample_state(), run_from(500, 601))),
  )
  expect not is_allowed("steward", db => {
    db.reopenings.put(1, reopening_of(db))
    db.runs.remove("settled")
  })
}

test "no entry changes in a settled run" {
  expect not is_allowed(each("ada", "steward"), db => db.entries.remove("locked"))
  expect not is_allowed("ada", db => db.entries.put("locked", on_lathe("ada", 600, 610)))
  expect not is_allowed("ada", db => db.entries.put("new", on_lathe("ada", 490, 501)))
  expect is_allowed("ada", db => db.entries.put("new", on_lathe("ada", 490, 500)))
}

test "reopening a run records how it was settled, and who reopened it" {
  expect not is_allowed("steward", db => db.runs.put("settled", run_from(500, 600)))

  right = reopening_of(sample_state())
  other_bill = billing.bill_from_entries(State {}, run_from(500, 600))
  wrong = each(
    Reopening { ..right, run_id: "open" },
    Reopening { ..right, span: Span { start: 500, end: 601 } },
    Reopening { ..right, fuel_cost: 5_001 },
    Reopening { ..right, settlement: Settlement { ..right.settlement, bill: other_bill } },
    Reopening { ..right, settlement: Settlement { ..right.settlement, settled_by: "bayo" } },
    Reopening { ..right, reopened_by: "bayo" },
    Reopening { ..right, reopened_at: Moment.epoch() },
  )
  expect not is_allowed("steward", db => {
    db.runs.put("settled", run_from(500, 600))
    db.reopenings.put(1, wrong)
  })
}

test "only reopening a run adds such a record" {
  record = Reopening { ..reopening_of(sample_state()), run_id: each("settled", "open", "deleted") }
  expect not is_allowed(each("ada", "steward"), db => db.reopenings.put(1, record))
  expect not is_allowed("steward", db => {
    reopen_as(edit db, run_from(500, 600))
    db.reopenings.put(2, record)
  })
}

test "the record of a reopening never changes" {
  expect not is_allowed("steward", db => db.reopenings.put(0, reopening_of(sample_state())))
  expect not is_allowed("steward", db => db.reopenings.remove(0))
}

// ## Payments

test "only a steward records or voids a payment" {
  expect is_allowed("steward", db => db.payments.put("new", paid_by("ada", 900)))
  expect not is_allowed(
    "ada",
    db => db.payments.put("new", paid_by("ada", 900, recorded_by: "ada")),
  )
  expect not is_allowed("ada", db => db.payments.put("cash", paid_by("ada", 500, voided_by: "ada")))
}

test "a new payment stands, and says who recorded it" {
  payment =
    each(paid_by("ada", 900, recorded_by: "bayo"), paid_by("ada", 900, voided_by: "steward"))
  expect not is_allowed("steward", db => db.payments.put("new", payment))
}

test "a payment can only be voided" {
  expect is_allowed(
    "steward",
    db => db.payments.put("cash", paid_by("ada", 500, voided_by: "steward")),
  )
  changed =
    each(paid_by("ada", 900), paid_by("bayo", 500), paid_by("ada", 900, voided_by: "steward"))
  expect not is_allowed("steward", db => db.payments.put("cash", changed))
  expect not is_allowed("steward", db => db.payments.remove("cash"))
}

test "a voided payment stays as it is" {
  changed = each(paid_by("ada", 500), paid_by("ada", 500, voided_by: "steward"))
  expect not is_allowed("steward", db => db.payments.put("voided", changed))
  expect not is_allowed("steward", db => db.payments.remove("voided"))
}

test "a payment's member exists" {
  expect not is_allowed("steward", db => db.payments.put("new", paid_by("nobody", 900)))
}

// ## A machine's timer

// Bayo has had the lathe since minute 700.
fn timed_state() -> State {
  var timed = sample_state()
  timed.timers.insert("lathe", timer_of("bayo", start: 700))
  timed
}

test "only a steward touches someone else's timer" {
  user = each("ada", "bayo", "steward")
  expect is_allowed(user, db => db.timers.put("lathe", timer_of("bayo"))) == (user != "ada")
  expect is_allowed_in(timed_state(), user, db => db.timers.remove("lathe")) == (user != "ada")
}

test "a timer begins in the current minute, and only its start changes" {
  expect not is_allowed(
    "ada",
    db => db.timers.put("lathe", timer_of("ada", start: each(999, 1_001))),
  )
  changed = each(Timer { ..timer_of("bayo"), id: "another" }, timer_of("ada", start: 700))
  expect not is_allowed_in(timed_state(), "steward", db => db.timers.put("lathe", changed))
}

test "a timer's member or a steward changes its start, to one in the last 12 hours" {
  (user, start) = (each("ada", "bayo", "steward"), each(279, 280, 1_000, 1_001))
  var timed = timed_state()
  timed.entries.remove("locked")
  timed.runs.remove("settled")
  expect is_allowed_in(timed, user, db => db.timers.put("lathe", timer_of("bayo", start: start)))
    == (user != "ada" and start is 280 | 1_000)
}

test "a timer's start isn't moved to before the end of its machine's entry, or of a settled run" {
  (has_entry, start) = (each(false, true), each(400, 599, 600, 609, 610))
  var timed = timed_state()
  if not has_entry { timed.entries.remove("locked") }
  expect is_allowed_in(timed, "bayo", db => db.timers.put("lathe", timer_of("bayo", start: start)))
    == (start >= if has_entry { 610 } else { 600 })
}

test "a timer's member and machine exist, and the machine isn't retired" {
  expect not is_allowed("steward", db => db.timers.put("lathe", timer_of("nobody")))
  expect not is_allowed("ada", db => db.timers.put(each("nothing", "kiln"), timer_of("ada")))
  expect not is_allowed_in(timed_state(), "steward", db => db.names.remove("bayo"))

  is_retired = each(false, true)
  lathe = Machine { name: "Lathe", watts: 900, is_retired }
  expect is_allowed_in(timed_state(), "steward", db => db.machines.put("lathe", lathe))
    == not is_retired
}

test "no entry ends after its machine's timer began" {
  (who, end) = (each("ada", "bayo"), each(700, 701))
  expect is_allowed_in(timed_state(), who, db => db.entries.put("new", on_lathe(who, 650, end)))
    == (end == 700)
}

test "no run is settled while an earlier timer is going" {
  end = each(700, 701)
  run = settled(timed_state(), run_from(650, end))
  expect is_allowed_in(timed_state(), "steward", db => db.runs.put("new", run)) == (end == 700)
}

test "no timer begins before the end of its machine's entry, or of a settled run" {
  (is_entry, end) = (each(false, true), each(1_000, 1_001))
  var ahead = sample_state()
  if is_entry {
    ahead.entries.insert("late", on_lathe("ada", 900, end))
  } else {
    ahead.runs.insert("late", settled(ahead, run_from(900, end)))
  }

  expect is_allowed_in(ahead, "ada", db => db.timers.put("lathe", timer_of("ada")))
    == (end == 1_000)
}

// ## The generator's timer, and waiting runs

// A run is waiting from 700 to 800, and Bayo marked the generator on again at 900.
fn powered_state() -> State {
  var powered = sample_state()
  powered.waiting_runs.insert("waiting", waiting_from(700, 800))
  powered.generator = marked_on("bayo", 900)
  powered
}

test "the generator's timer begins now, says who marked it on, and only its start changes" {
  expect is_allowed("ada", db => { db.generator = marked_on("ada", 1_000) })
  wrong = each(marked_on("ada", 999), marked_on("ada", 1_001), marked_on("bayo", 1_000))
  expect not is_allowed("ada", db => { db.generator = wrong })
  changed =
    each(GeneratorTimer { ..marked_on("bayo", 1_000), id: "another" }, marked_on("ada", 900))
  expect not is_allowed_in(powered_state(), "steward", db => { db.generator = changed })
}

test "whoever marked it on, or a steward, changes its start, to one in the last 12 hours" {
  (user, start) = (each("ada", "bayo", "steward"), each(279, 280, 1_000, 1_001))
  var powered = powered_state()
  powered.waiting_runs.remove("waiting")
  powered.runs.remove("settled")
  expect is_allowed_in(powered, user, db => { db.generator = marked_on("bayo", start) })
    == (user != "ada" and start is 280 | 1_000)
}

test "the generator's start isn't moved to before the end of a run, recorded or waiting" {
  (is_waiting, start) = (each(false, true), each(400, 599, 600, 799, 800))
  var powered = powered_state()
  if not is_waiting { powered.waiting_runs.remove("waiting") }
  expect is_allowed_in(powered, "bayo", db => { db.generator = marked_on("bayo", start) })
    == (start >= if is_waiting { 800 } else { 600 })
}

test "only a steward discards the generator's timer for someone else" {
  user = each("ada", "bayo", "steward")
  expect is_allowed_in(powered_state(), user, db => { db.generator = none }) == (user != "ada")
}

fn may_leave(id: Str, run: WaitingRun, stays_on: Bool = false) -> Bool {
  is_allowed_in(powered_state(), "ada", db => {
    if not stays_on { db.generator = none }
    db.waiting_runs.put("timer", waiting_from(900, 1_000))
    db.waiting_runs.put(id, run)
  })
}

test "a waiting run comes from marking the generator off, and stays until a steward removes it" {
  right = waiting_from(900, 1_000)
  expect may_leave("timer", right) and not may_leave("timer", right, stays_on: true)
  expect not may_leave(each("second", "waiting"), right)
  expect not may_leave(
    "timer",
    each(
      waiting_from(899, 1_000),
      waiting_from(900, 1_001),
      WaitingRun { ..right, marked_on_by: "ada" },
      WaitingRun { ..right, marked_off_by: "bayo" },
    ),
  )
  expect is_allowed_in(powered_state(), "steward", db => db.waiting_runs.remove("waiting"))
  expect not is_allowed_in(powered_state(), "bayo", db => db.waiting_runs.remove("waiting"))
}

test "no run takes a minute from the generator's timer or from a waiting run" {
  id = each("open", "new")
  (start, end) = each((650, 701), (799, 850), (850, 901), (950, 960))
  expect not is_allowed_in(powered_state(), "steward", db => db.runs.put(id, run_from(start, end)))
  expect is_allowed_in(powered_state(), "steward", db => db.runs.put(id, run_from(800, 900)))
}

test "the generator's timer doesn't begin before the end of a run, recorded or waiting" {
  (is_waiting, end) = (each(false, true), each(1_000, 1_001))
  var ahead = sample_state()
  if is_waiting {
    ahead.waiting_runs.insert("late", waiting_from(900, end))
  } else {
    ahead.runs.insert("late", run_from(900, end))
  }

  expect is_allowed_in(ahead, "ada", db => { db.generator = marked_on("ada", 1_000) })
    == (end == 1_000)
}
