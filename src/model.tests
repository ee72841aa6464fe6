// Sends generated calls to the server and to a plain model of NOTES.md, which shares no code with
// it. They have to accept the same calls, and agree on every bill, statement and earlier
// settlement after each one, and on what's being timed.
import calls { CallError, Edit, Seen }
import time
import server/scenarios { TestClient, kill, move_clock, start, wait }
import ../share/clock { Times, times }
import ../share/units { Amount, Percent, Watts }
import ./balances { Line }
import ./entries { EntryDetails }
import ./generator
import ./logbook
import ./machines { MachineDetails }
import ./main { play }
import ./payments
import ./reports { RunReport }
import ./runs { RunDetails }
import ./settling
import ./state { MachineName }
import ./timers
import ./helpers/accounts { id_of, invited, signed_in }
import ./helpers/actions {
  add_machine, record_run, settle_run, start_edit, start_timer, stop_timer,
}

type Person = ada | bayo | admin
type Tool = lathe | drill

// Minute 0 is 22:00 on 31 March.
data When { start: Int, end: Int }

// There are only a few times to pick from, so that they often meet.
type Slot = Int where 0 <= it < 8
data Pick { slot: Slot, is_long: Bool = true, is_late: Bool = false }

fn Pick.when(self) -> When {
  When { start: @slot * 30 + Int(@is_late), end: @slot * 30 + if @is_long { 90 } else { 30 } }
}

fn When.has(self, minute: Int) -> Bool { @start <= minute < @end }
fn When.meets(self, other: When) -> Bool { @start < other.end and other.start < @end }

fn When.date(self) -> Text {
  if @start < 120 { "2027-03-31" } else { "2027-04-{((@start - 120) / 1_440 + 1).zero_pad(2)}" }
}

fn When.times(self) -> Times { times(@date(), on_clock(@start), on_clock(@end)) }

fn on_clock(minute: Int) -> Text {
  of_day = (22 * 60 + minute) % 1_440
  "{(of_day / 60).zero_pad(2)}:{(of_day % 60).zero_pad(2)}"
}

data Use { member: Person, tool: Tool, when: When }
data Burn { when: When, cost: Amount, percent: Percent }
data PickedUse { member: Person, tool: Tool, when: Pick }
data PickedBurn { when: Pick, cost: Amount, percent: Percent }

fn PickedUse.use(self) -> Use { Use { member: @member, tool: @tool, when: @when.when() } }
fn PickedBurn.burn(self) -> Burn { Burn { when: @when.when(), cost: @cost, percent: @percent } }

// A number chooses one of the entries, runs or payments that there are.
type Action =
  | log(Person, PickedUse)
  | correct(Person, u8, PickedUse)
  | remove(Person, u8)
  | record_run(PickedBurn)
  | correct_run(u8, PickedBurn)
  | delete_run(u8)
  | settle(u8)
  | reopen(u8)
  | relist(Tool, Watts, Bool)
  | pay(Person, Amount)
  | void(u8)
  | crash

type Actions = List<Action> where it.size <= 24

// A number chooses one of the timers that there have been, or one of the waiting runs. With no
// `End`, a timer is stopped now. With no `Start`, its form is saved unedited, and with no `Pick`, a
// waiting run keeps its times.
type Step =
  | by_hand(Action)
  | start_timer(Person, Person, Tool)
  | change_start(Person, u8, Start?)
  | stop_timer(Person, u8, End?)
  | discard_timer(Person, u8)
  | mark_on(Person)
  | record_waiting(u8, Pick?)
  | discard_waiting(u8)
  | pass(Pause)

type Steps = List<Step> where it.size <= 24

table End       | after_start: Int {
  same_minute   | 0
  soon          | 1
  later         | 30
  minute_before | 1_439
}

table Start         | minutes_ago: Int {
  now               | 0
  just_now          | 1
  half_an_hour      | 30
  an_hour           | 60
  just_over_an_hour | 61
  twelve_hours      | 720
  too_early         | 721
  next_minute       | 1_439
}

table Pause    | minutes: Int {
  minute       | 1
  half_hour    | 30
  almost_a_day | 1_439
}

// ## The model

data Share { minutes: Int = 0, alone: Int = 0, idling: Int = 0, load: Int = 0 }
data Listed { id: Text, name: MachineName, watts: Watts, is_retired: Bool = false }
data Logged { id: Text, use: Use }
data Recorded { id: Text, burn: Burn, settled: List<Share>? = none }
data Paid { id: Text, member: Person, amount: Int, is_void: Bool = false }
data Undone { run_id: Text, burn: Burn, shares: List<Share> }
data Waiting { id: Text, when: When, on_by: Person, off_by: Person }

// It has no tool if it's the generator's.
data Timed { id: Text, member: Person, tool: Tool?, start: Int, is_going: Bool = true }

// `members` has each Person's id, and `tools` has each Tool. `undone` and `timers` have the latest
// first.
data Books {
  members: List<Text>,
  tools: List<Listed>,
  entries: List<Logged> = [],
  runs: List<Recorded> = [],
  payments: List<Paid> = [],
  undone: List<Undone> = [],
  timers: List<Timed> = [],
  waiting: List<Waiting> = [],
  now: Int,
}

// A statement's line for a run. One that's struck through loses its link when the run is deleted.
data Charged { when: Times, amount: Int, is_struck: Bool, link: Text? }

// Gives a Share for each Person. Sixths of a minute are exact for up to three people.
fn Books.shares(self, run: Recorded) -> List<Share> {
  if run.settled is some(shares) { return shares }
  Burn { when, cost, percent } = run.burn
  var shares = List.filled(3, Share {}), sixths = [0; 3], energy = [0; 3], claimed = 0
  for minute in when.start..when.end {
    uses = @entries.map(it => it.use).filter(use => use.when.has(minute))
    present = Person.all.filter(person => uses.any(use => use.member == person))
    for use in uses { energy[Int(use.member)] += @tools[Int(use.tool)].watts }
    for person in present {
      shares[Int(person)].minutes += 1
      shares[Int(person)].alone += Int(present.size == 1)
      sixths[Int(person)] += 6 / present.size
    }

    claimed += Int(present.size > 0)
  }

  (length, idling) = (when.end - when.start, cost * percent / 100)
  for i, edit share in shares {
    if share.minutes == 0 { continue }
    share.idling = idling * sixths[i] / (6 * length)
    share.load = (cost - idling) * claimed / length * energy[i] / energy.sum()
  }

  shares
}

fn Books.owed_by(self, person: Person) -> Int {
  shares = @runs.filter_map(run => run.settled.map(it => it[Int(person)]))
  standing = @payments.filter(it => it.member == person and not it.is_void)
  shares.sum(it => it.idling + it.load) - standing.sum(it => it.amount)
}

// The latest run is on top. With the same start, the standing charge is, and then the latest
// undone.
fn Books.charged(self, person: Person) -> List<Charged> {
  var lines = List<(Int, Charged)>()
  for run in @runs {
    shares = run.settled else continue
    Share { minutes, idling, load, .. } = shares[Int(person)]
    line = Charged {
      when: run.burn.when.times(),
      amount: idling + load,
      is_struck: false,
      link: run.id,
    }

    if minutes > 0 { lines.push((run.burn.when.start, line)) }
  }

  for Undone { run_id, burn, shares } in @undone {
    Share { minutes, idling, load, .. } = shares[Int(person)]
    link = @runs.first_where(run => run.id == run_id)?.id
    line = Charged { when: burn.when.times(), amount: idling + load, is_struck: true, link }
    if minutes > 0 { lines.push((burn.when.start, line)) }
  }

  lines.sorted_by(it => -it.0).map(it => it.1)
}

fn Books.may_touch(self, caller: Person, use: Use) -> Bool {
  (caller == use.member or caller is :admin)
    and not @runs.any(run => run.settled is not none and run.burn.when.meets(use.when))
}

fn Books.is_free(self, id: Str, use: Use) -> Bool {
  not @entries.any(it => it.id != id and it.use.tool == use.tool and it.use.when.meets(use.when))
    and use.when.end <= @now
    and not @going().any(timer => timer.tool == use.tool and timer.start < use.when.end)
}

fn Books.has_room(self, id: Str, burn: Burn) -> Bool {
  not @runs.any(run => run.id != id and run.burn.when.meets(burn.when))
    and burn.when.end <= @now
    and not @waiting.any(run => run.id != id and run.when.meets(burn.when))
    and not @going().any(timer => timer.tool is none and timer.start < burn.when.end)
}

// Whether nothing that's saved would be in the way of a timer with this start.
fn Books.is_clear_from(self, tool: Tool?, start: Int) -> Bool {
  if tool is none {
    return @runs.all(run => run.burn.when.end <= start)
      and @waiting.all(run => run.when.end <= start)
  }

  @entries.all(it => it.use.tool != tool or it.use.when.end <= start)
    and @runs.all(run => run.settled is none or run.burn.when.end <= start)
}

fn Books.going(self) -> List<Timed> { @timers.filter(timer => timer.is_going) }

// ## Taking a step in both

fn Books.typed(self, use: Use) -> EntryDetails {
  (member_id, machine_id) = (@members[Int(use.member)], @tools[Int(use.tool)].id)
  EntryDetails { member_id, machine_id, times: use.when.times() }
}

fn Burn.typed(self) -> RunDetails {
  RunDetails { times: @when.times(), fuel_cost: @cost, idling_percent: @percent }
}

fn Listed.typed(self) -> MachineDetails {
  MachineDetails { name: @name, watts: @watts, is_retired: @is_retired }
}

// Expects the server to accept the call just when it's valid, and returns none if it isn't.
fn answer<T>(is_valid: Bool, call: fn() -> T fails CallError, is_gone: Bool = false) -> T? {
  value = call() catch refusal {
    expect not is_valid
    expect if is_gone { refusal.kind is :not_found } else { refusal.kind is :invalid | :forbidden }
    return none
  }

  expect is_valid
  some(value)
}

fn pick(number: u8, count: Int) -> Int? {
  if count > 0 { Int(number) % count } else { none }
}

fn Books.act(edit self, clients: [TestClient], action: Action) {
  steward = clients[Int(Person.admin)]
  match action {
    :log(caller, picked) => {
      use = picked.use()
      is_valid =
        @may_touch(caller, use) and @is_free("", use) and not @tools[Int(use.tool)].is_retired
      logging = Server.entries.log(@typed(use))
      id = answer(is_valid, () => clients[Int(caller)].send(logging)) else return
      @entries.push(Logged { id, use })
    }
    :correct(caller, number, picked) => {
      use = picked.use()
      i = pick(number, @entries.size) else return
      Logged { id, use: saved } = @entries[i]
      is_valid = @may_touch(caller, saved)
        and @may_touch(caller, use)
        and @is_free(id, use)
        and (use.tool == saved.tool or not @tools[Int(use.tool)].is_retired)
      correcting = Server.entries.update(id, Edit.of(@typed(saved), @typed(use)))
      _ = answer(is_valid, () => clients[Int(caller)].send(correcting)) else return
      @entries[i].use = use
    }
    :remove(caller, number) => {
      i = pick(number, @entries.size) else return
      Logged { id, use } = @entries[i]
      removing = Server.entries.remove(id, Seen.of(@typed(use)))
      _ = answer(@may_touch(caller, use), () => clients[Int(caller)].send(removing)) else return
      _ = @entries.remove(i)
    }
    :record_run(picked) => {
      burn = picked.burn()
      recording = Server.runs.record(burn.typed())
      id = answer(@has_room("", burn), () => steward.send(recording)) else return
      @runs.push(Recorded { id, burn })
    }
    :correct_run(number, picked) => {
      burn = picked.burn()
      i = pick(number, @runs.size) else return
      run = @runs[i]
      correcting = Server.runs.update(run.id, Edit.of(run.burn.typed(), burn.typed()))
      is_valid = run.settled is none and @has_room(run.id, burn)
      _ = answer(is_valid, () => steward.send(correcting)) else return
      @runs[i].burn = burn
    }
    :delete_run(number) => {
      i = pick(number, @runs.size) else return
      deleting = Server.runs.delete(@runs[i].id, Seen.of(@runs[i].burn.typed()))
      _ = answer(@runs[i].settled is none, () => steward.send(deleting)) else return
      _ = @runs.remove(i)
    }
    :settle(number) => {
      i = pick(number, @runs.size) else return
      is_valid = @runs[i].settled is none
        and not @going().any(it => it.tool is not none and it.start < @runs[i].burn.when.end)
      _ = answer(is_valid, () => settle_run(steward, @runs[i].id)) else return
      @runs[i].settled = @shares(@runs[i])
    }
    :reopen(number) => {
      i = pick(number, @runs.size) else return
      settled_at = steward.send(Server.reports.of_run(@runs[i].id)).settled?.at else Moment.epoch()
      reopening = Server.settling.reopen(@runs[i].id, Seen.of(settled_at))
      _ = answer(@runs[i].settled is not none, () => steward.send(reopening)) else return
      shares = @runs[i].settled.take() else panic("it was settled")
      @undone.insert(0, Undone { run_id: @runs[i].id, burn: @runs[i].burn, shares })
    }
    :relist(tool, watts, is_retired) => {
      saved = @tools[Int(tool)]
      changed = Listed { ..saved, watts, is_retired }
      relisting = Server.machines.update(saved.id, Edit.of(saved.typed(), changed.typed()))
      is_valid = not is_retired or not @going().any(timer => timer.tool == tool)
      _ = answer(is_valid, () => steward.send(relisting)) else return
      @tools[Int(tool)] = changed
    }
    :pay(member, amount) => {
      id = steward.send(Server.payments.record(@members[Int(member)], amount, ""))
      @payments.push(Paid { id, member, amount })
    }
    :void(number) => {
      i = pick(number, @payments.size) else return
      steward.send(Server.payments.void(@payments[i].id))
      @payments[i].is_void = true
    }
    :crash => {
      kill()
      start([])
    }
  }
}

fn Books.take_step(edit self, clients: [TestClient], step: Step) {
  steward = clients[Int(Person.admin)]
  match step {
    :by_hand(action) => @act(clients, action)
    :start_timer(caller, member, tool) => {
      is_valid = (caller == member or caller is :admin)
        and not @tools[Int(tool)].is_retired
        and not @going().any(timer => timer.tool == tool)
      starting = Server.timers.start(@members[Int(member)], @tools[Int(tool)].id)
      id = answer(is_valid, () => clients[Int(caller)].send(starting)) else return
      @timers.insert(0, Timed { id, member, tool, start: @now })
    }
    :mark_on(member) => {
      is_valid = not @going().any(timer => timer.tool is none)
      id = answer(is_valid, () => clients[Int(member)].send(Server.generator.mark_on())) else return
      @timers.insert(0, Timed { id, member, tool: none, start: @now })
    }
    :change_start(caller, number, typed) => {
      if pick(number, @timers.size) is some(i) { @change_start(clients, caller, i, typed) }
    }
    :stop_timer(caller, number, end) => {
      if pick(number, @timers.size) is some(i) { @stop_timer(clients, caller, i, end) }
    }
    :discard_timer(caller, number) => {
      i = pick(number, @timers.size) else return
      Timed { id, member, tool, is_going, .. } = @timers[i]
      is_valid = is_going and (caller == member or caller is :admin)
      _ = answer(is_valid, is_gone: not is_going, () => match tool {
        some(it) => clients[Int(caller)].send(Server.timers.discard(@tools[Int(it)].id, id))
        none => clients[Int(caller)].send(Server.generator.discard(id))
      }) else return

      @timers[i].is_going = false
    }
    :record_waiting(number, picked) => {
      i = pick(number, @waiting.size) else return
      burn = Burn { when: picked?.when() else @waiting[i].when, cost: 9_001, percent: 40 }
      recording = Server.runs.record_waiting(@waiting[i].id, burn.typed())
      id = answer(@has_room(@waiting[i].id, burn), () => steward.send(recording)) else return
      _ = @waiting.remove(i)
      @runs.push(Recorded { id, burn })
    }
    :discard_waiting(number) => {
      i = pick(number, @waiting.size) else return
      steward.send(Server.runs.discard_waiting(@waiting.remove(i).id))
    }
    :pass(pause) => {
      wait(1m * pause.minutes, jumps: 2)
      @now += pause.minutes
    }
  }
}

fn Books.change_start(edit self, clients: [TestClient], caller: Person, i: Int, typed: Start?) {
  Timed { id, member, tool, start: began, is_going } = copy @timers[i]
  wanted = typed.map(it => @now - it.minutes_ago) else began
  is_edited = on_clock(wanted) != on_clock(began)
  is_valid = is_going
    and (caller == member or caller is :admin)
    and (not is_edited or (@now - wanted <= 12 * 60 and @is_clear_from(tool, wanted)))
  change = start_edit(on_clock(began), on_clock(wanted))
  _ = answer(is_valid, is_gone: not is_going, () => match tool {
    some(it) =>
      clients[Int(caller)].send(Server.timers.change_start(@tools[Int(it)].id, id, change))
    none => clients[Int(caller)].send(Server.generator.change_start(id, change))
  }) else return

  if is_edited { @timers[i].start = wanted }
}

// Nothing that anyone else has done can be a reason to refuse this.
fn Books.stop_timer(edit self, clients: [TestClient], caller: Person, i: Int, end: End?) {
  Timed { id, member, tool, start: began, is_going } = copy @timers[i]
  when = When { start: began, end: end.map(it => began + it.after_start) else @now }
  is_valid = is_going
    and (tool is none or caller == member or caller is :admin)
    and when.end <= min(@now, began + 1_439)
    and end != some(:same_minute)
  typed = if end is none { none } else { time.TimeOfDay.parse(on_clock(when.end)) }
  _ = answer(is_valid, is_gone: not is_going, () => {
    saved = match tool {
      some(it) => clients[Int(caller)].send(Server.timers.stop(@tools[Int(it)].id, id, typed))
      none => clients[Int(caller)].send(Server.generator.mark_off(id, typed))
    }

    expect saved == when.times().span()
  }) else return

  @timers[i].is_going = false
  if when.end == began { return }
  if tool is some(it) {
    use = Use { member, tool: it, when }
    log = clients[Int(member)].send(Server.logbook.mine(when.times().date.year_month())).entries
    entry = log.first_where(shown => shown.details == @typed(use)) else panic("it isn't in the log")
    @entries.push(Logged { id: entry.id, use })
  } else {
    @waiting.push(Waiting { id, when, on_by: member, off_by: caller })
  }
}

fn Books.compare_timers(self, member: TestClient) {
  machines = member.send(Server.timers.going())
    .map(it => (copy it.id, it.member.lower_ascii(), clock.time_text(it.start)))
  running = member.send(Server.generator.running())
    .map(it => (copy it.id, it.marked_on_by.lower_ascii(), clock.time_text(it.start)))
  expect (machines + [running].filter_map(it => it)).sorted()
    == @going().map(it => (copy it.id, Text(it.member.name), on_clock(it.start))).sorted()
  expect member.send(Server.generator.waiting())
      .map(it => (it.span.times(), "{it.marked_on_by} {it.marked_off_by}".lower_ascii()))
    == @waiting.map(it => (it.when.times(), "{it.on_by.name} {it.off_by.name}"))
}

fn Books.compare(self, clients: [TestClient]) {
  ada = clients[Int(Person.ada)]
  for run in @runs {
    RunReport { bill, earlier, .. } = ada.send(Server.reports.of_run(run.id))
    shown = @members.map(id => match bill.charge_of(id) {
      some(it) => Share {
        minutes: it.minutes,
        alone: it.minutes_alone,
        idling: it.idling,
        load: it.load,
      }
      none => Share {}
    })

    expect shown == @shares(run)
    expect bill.makerspace_total() == run.burn.cost - shown.sum(it => it.idling + it.load)

    undone = @undone.filter(it => it.run_id == run.id)
    expect earlier.size == undone.size
    for i, Undone { burn, shares, .. } in undone {
      totals = shares.map(it => if it.minutes > 0 { it.idling + it.load } else { none })
      expect @members.map(id => earlier[i].shares.first_where(it => it.member_id == id)?.total)
        == totals
      expect (earlier[i].span.times(), earlier[i].fuel_cost) == (burn.when.times(), Int(burn.cost))
      expect earlier[i].makerspace == burn.cost - totals.sum(total => total else 0)
    }
  }

  for day in ["2027-03-31", "2027-04-01"] {
    month = times(day, "00:00", "00:00").date.year_month()
    began = @runs
      .filter(run => run.burn.when.date()[..7] == day[..7])
      .sorted_by(run => -run.burn.when.start)
    expect ada.send(Server.reports.of_month(month)).runs.map(it => (copy it.id, it.is_settled))
      == began.map(run => (copy run.id, run.settled is not none))
  }

  for person in Person.all {
    statement = clients[Int(person)].send(Server.balances.statement(none))
    expect statement.account.owed == @owed_by(person)
    expect statement.lines.filter_map(as_charged) == @charged(person)
  }
}

fn as_charged(line: Line) -> Charged? {
  match line.reason {
    :run(span) => Charged {
      when: span.times(),
      amount: line.change,
      is_struck: false,
      link: line.id,
    }
    :taken_back(it) => Charged {
      when: it.span.times(),
      amount: it.amount,
      is_struck: true,
      link: it.run_id,
    }
    else => none
  }
}

// Few generated lists get this far by themselves, so each begins with a settled run and one
// that has been reopened.
const opening: List<Action> = [
  :log(:ada, PickedUse { member: :ada, tool: :lathe, when: Pick { slot: 0 } }),
  :log(:bayo, PickedUse { member: :bayo, tool: :drill, when: Pick { slot: 1, is_late: true } }),
  :log(:admin, PickedUse { member: :bayo, tool: :lathe, when: Pick { slot: 5 } }),
  :record_run(PickedBurn { when: Pick { slot: 0 }, cost: 9_001, percent: 40 }),
  :record_run(PickedBurn { when: Pick { slot: 4 }, cost: 7_000, percent: 35 }),
  :settle(0),
  :settle(1),
  :reopen(1),
  :pay(:ada, 2_000),
]

// Sets the clock to the model's minute `now`. A scene starts at 10:00 on 1 March.
fn open_books(now: Int) -> (Books, List<TestClient>) {
  move_clock(24h * 30 + 12h + 1m * now)
  (ada, bayo, admin) = (invited("Ada"), invited("Bayo"), signed_in("admin"))
  books = Books {
    members: [id_of(ada), id_of(bayo), id_of(admin)],
    tools: [
      Listed { id: add_machine(admin, "Lathe", 1_500), name: "Lathe", watts: 1_500 },
      Listed { id: add_machine(admin, "Drill", 500), name: "Drill", watts: 500 },
    ],
    now,
  }

  (books, [ada, bayo, admin])
}

test "the server agrees with books that are kept by hand" (actions: Actions) with scenarios {
  set_time_limit(2m)
  play(() => {
    var (books, clients) = open_books(now: 300)  // Every Pick has ended by then.
    for action in opening { books.act(clients, action) }
    books.compare(clients)
    for action in actions {
      books.act(clients, action)
      books.compare(clients)
    }
  })
}

// This leaves an open run and a waiting one, with the generator and the lathe on.
const timed_opening: List<Step> = [
  :by_hand(:record_run(PickedBurn { when: Pick { slot: 0 }, cost: 9_001, percent: 40 })),
  :mark_on(:bayo),
  :pass(:half_hour),
  :stop_timer(:ada, 0, none),
  :start_timer(:ada, :ada, :lathe),
  :pass(:half_hour),
  :mark_on(:ada),
  :pass(:half_hour),
]

test "the server agrees with books that are kept as it happens" (steps: Steps) with scenarios {
  set_time_limit(2m)
  play(() => {
    var (books, clients) = open_books(now: 90)
    for step in timed_opening { books.take_step(clients, step) }
    for step in steps {
      books.take_step(clients, step)
      books.compare_timers(clients[Int(Person.ada)])
      books.compare(clients)
    }

    // Whatever has happened, each machine's timer can still become its member's entry.
    books.take_step(clients, :pass(:minute))
    for i, timer in copy books.timers { books.stop_timer(clients, timer.member, i, :soon) }
    expect books.going().is_empty()
  })
}
