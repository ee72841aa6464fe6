// Sends generated calls to the server and to a plain model of NOTES.md, which shares no code with
// it. They have to accept the same calls, and agree on every bill, statement and earlier
// settlement after each one.
import calls { CallError, Edit, Seen }
import server/scenarios { TestClient, kill, start }
import ../share/clock { Times, times }
import ../share/units { Amount, Percent, Watts }
import ./balances { Line }
import ./entries { EntryDetails }
import ./machines { MachineDetails, add_machine }
import ./main { play }
import ./payments
import ./people { invited }
import ./account { signed_in }
import ./reports { RunReport }
import ./runs { RunDetails }
import ./settling
import ./state { MachineName }

type Person = ada | bayo | admin
type Tool = lathe | drill

// There are only a few times, so that they often meet. Minute 0 is 22:00 on 31 January.
type Slot = Int where 0 <= it < 8
data When { slot: Slot, is_long: Bool = true, is_late: Bool = false }

fn When.start(self) -> Int { @slot * 30 + Int(@is_late) }

fn When.end(self) -> Int {
  @slot * 30 + if @is_long { 90 } else { 30 }
}

fn When.has(self, minute: Int) -> Bool { @start() <= minute < @end() }
fn When.meets(self, other: When) -> Bool { @start() < other.end() and other.start() < @end() }

fn When.date(self) -> Str {
  if @start() < 120 { "2027-01-31" } else { "2027-02-01" }
}

fn When.times(self) -> Times { times(@date(), on_clock(@start()), on_clock(@end())) }

fn on_clock(minute: Int) -> Text {
  "{((22 + minute / 60) % 24).zero_pad(2)}:{(minute % 60).zero_pad(2)}"
}

data Use { member: Person, tool: Tool, when: When }
data Burn { when: When, cost: Amount, percent: Percent }

// A number chooses one of the entries, runs or payments that there are.
type Action =
  | log(Person, Use)
  | correct(Person, u8, Use)
  | remove(Person, u8)
  | record_run(Burn)
  | correct_run(u8, Burn)
  | delete_run(u8)
  | settle(u8)
  | reopen(u8)
  | relist(Tool, Watts, Bool)
  | pay(Person, Amount)
  | void(u8)
  | crash

type Actions = List<Action> where it.size <= 24

// ## The model

data Share { minutes: Int = 0, alone: Int = 0, idling: Int = 0, load: Int = 0 }
data Listed { id: Text, name: MachineName, watts: Watts, is_retired: Bool = false }
data Logged { id: Text, use: Use }
data Recorded { id: Text, burn: Burn, settled: List<Share>? = none }
data Paid { id: Text, member: Person, amount: Int, is_void: Bool = false }
data Undone { run_id: Text, burn: Burn, shares: List<Share> }

// `members` has each Person's id, and `tools` has each Tool. `undone` has the latest first.
data Books {
  members: List<Text>,
  tools: List<Listed>,
  entries: List<Logged> = [],
  runs: List<Recorded> = [],
  payments: List<Paid> = [],
  undone: List<Undone> = [],
}

// A statement's line for a run. One that's struck through loses its link when the run is deleted.
data Charged { when: Times, amount: Int, is_struck: Bool, link: Text? }

// Gives a Share for each Person. Sixths of a minute are exact for up to three people.
fn Books.shares(self, run: Recorded) -> List<Share> {
  if run.settled is some(shares) { return shares }
  Burn { when, cost, percent } = run.burn
  var shares = List.filled(3, Share {}), sixths = [0; 3], energy = [0; 3], claimed = 0
  for minute in when.start()..when.end() {
    uses = @entries.map(it => it.use).filter(use => use.when.has(minute))
    present = Person.all.filter(person => uses.any(use => use.member == person))
    for use in uses { energy[Int(use.member)] += @tools[Int(use.tool)].watts }
    for person in present {
      shares[Int(person)].minutes += 1
      shares[Int(person)].alone += Int(present.size == 1)
      sixths[Int(person)] += 6 / present.size
    }

    claimed += Int(present.size > 0)
  }

  (length, idling) = (when.end() - when.start(), cost * percent / 100)
  for i, edit share in shares {
    if share.minutes == 0 { continue }
    share.idling = idling * sixths[i] / (6 * length)
    share.load = (cost - idling) * claimed / length * energy[i] / energy.sum()
  }

  shares
}

fn Books.owed_by(self, person: Person) -> Int {
  shares = @runs.filter_map(run => run.settled.map(it => it[Int(person)]))
  standing = @payments.filter(it => it.member == person and not it.is_void)
  shares.sum(it => it.idling + it.load) - standing.sum(it => it.amount)
}

// The latest run is on top. With the same start, the standing charge is, and then the latest
// undone.
fn Books.charged(self, person: Person) -> List<Charged> {
  var lines = List<(Int, Charged)>()
  for run in @runs {
    shares = run.settled else continue
    Share { minutes, idling, load, .. } = shares[Int(person)]
    line = Charged {
      when: run.burn.when.times(),
      amount: idling + load,
      is_struck: false,
      link: run.id,
    }

    if minutes > 0 { lines.push((run.burn.when.start(), line)) }
  }

  for Undone { run_id, burn, shares } in @undone {
    Share { minutes, idling, load, .. } = shares[Int(person)]
    link = @runs.first_where(run => run.id == run_id)?.id
    line = Charged { when: burn.when.times(), amount: idling + load, is_struck: true, link }
    if minutes > 0 { lines.push((burn.when.start(), line)) }
  }

  lines.sorted_by(it => -it.0).map(it => it.1)
}

fn Books.may_touch(self, caller: Person, use: Use) -> Bool {
  (caller == use.member or caller is :admin)
    and not @runs.any(run => run.settled is not none and run.burn.when.meets(use.when))
}

fn Books.is_free(self, id: Str, use: Use) -> Bool {
  not @entries.any(it => it.id != id and it.use.tool == use.tool and it.use.when.meets(use.when))
}

fn Books.has_room(self, id: Str, burn: Burn) -> Bool {
  not @runs.any(run => run.id != id and run.burn.when.meets(burn.when))
}

// ## Taking a step in both

fn Books.typed(self, use: Use) -> EntryDetails {
  (member_id, machine_id) = (@members[Int(use.member)], @tools[Int(use.tool)].id)
  EntryDetails { member_id, machine_id, times: use.when.times() }
}

fn Burn.typed(self) -> RunDetails {
  RunDetails { times: @when.times(), fuel_cost: @cost, idling_percent: @percent }
}

fn Listed.typed(self) -> MachineDetails {
  MachineDetails { name: @name, watts: @watts, is_retired: @is_retired }
}

// Expects the server to accept the call just when it's valid, and returns none if it isn't.
fn answer<T>(is_valid: Bool, call: fn() -> T fails CallError) -> T? {
  value = call() catch refusal {
    expect not is_valid and refusal.kind is :invalid | :forbidden
    return none
  }

  expect is_valid
  some(value)
}

fn pick(number: u8, count: Int) -> Int? {
  if count > 0 { Int(number) % count } else { none }
}

fn Books.act(edit self, clients: [TestClient], action: Action) {
  steward = clients[Int(Person.admin)]
  match action {
    :log(caller, use) => {
      is_valid =
        @may_touch(caller, use) and @is_free("", use) and not @tools[Int(use.tool)].is_retired
      logging = Server.entries.log(@typed(use))
      id = answer(is_valid, () => clients[Int(caller)].send(logging)) else return
      @entries.push(Logged { id, use })
    }
    :correct(caller, number, use) => {
      i = pick(number, @entries.size) else return
      Logged { id, use: saved } = @entries[i]
      is_valid = @may_touch(caller, saved)
        and @may_touch(caller, use)
        and @is_free(id, use)
        and (use.tool == saved.tool or not @tools[Int(use.tool)].is_retired)
      correcting = Server.entries.update(id, Edit.of(@typed(saved), @typed(use)))
      _ = answer(is_valid, () => clients[Int(caller)].send(correcting)) else return
      @entries[i].use = use
    }
    :remove(caller, number) => {
      i = pick(number, @entries.size) else return
      Logged { id, use } = @entries[i]
      removing = Server.entries.remove(id, Seen.of(@typed(use)))
      _ = answer(@may_touch(caller, use), () => clients[Int(caller)].send(removing)) else return
      _ = @entries.remove(i)
    }
    :record_run(burn) => {
      recording = Server.runs.record(burn.typed())
      id = answer(@has_room("", burn), () => steward.send(recording)) else return
      @runs.push(Recorded { id, burn })
    }
    :correct_run(number, burn) => {
      i = pick(number, @runs.size) else return
      run = @runs[i]
      correcting = Server.runs.update(run.id, Edit.of(run.burn.typed(), burn.typed()))
      is_valid = run.settled is none and @has_room(run.id, burn)
      _ = answer(is_valid, () => steward.send(correcting)) else return
      @runs[i].burn = burn
    }
    :delete_run(number) => {
      i = pick(number, @runs.size) else return
      deleting = Server.runs.delete(@runs[i].id, Seen.of(@runs[i].burn.typed()))
      _ = answer(@runs[i].settled is none, () => steward.send(deleting)) else return
      _ = @runs.remove(i)
    }
    :settle(number) => {
      i = pick(number, @runs.size) else return
      _ = answer(@runs[i].settled is none, () => settling.settle_run(steward, @runs[i].id))
        else return
      @runs[i].settled = @shares(@runs[i])
    }
    :reopen(number) => {
      i = pick(number, @runs.size) else return
      settled_at = steward.send(Server.reports.of_run(@runs[i].id)).settled?.at else Moment.epoch()
      reopening = Server.settling.reopen(@runs[i].id, Seen.of(settled_at))
      _ = answer(@runs[i].settled is not none, () => steward.send(reopening)) else return
      shares = @runs[i].settled.take() else panic("it was settled")
      @undone.insert(0, Undone { run_id: @runs[i].id, burn: @runs[i].burn, shares })
    }
    :relist(tool, watts, is_retired) => {
      saved = @tools[Int(tool)]
      changed = Listed { ..saved, watts, is_retired }
      _ = steward.send(Server.machines.update(saved.id, Edit.of(saved.typed(), changed.typed())))
      @tools[Int(tool)] = changed
    }
    :pay(member, amount) => {
      id = steward.send(Server.payments.record(@members[Int(member)], amount, ""))
      @payments.push(Paid { id, member, amount })
    }
    :void(number) => {
      i = pick(number, @payments.size) else return
      steward.send(Server.payments.void(@payments[i].id))
      @payments[i].is_void = true
    }
    :crash => {
      kill()
      start([])
    }
  }
}

fn Books.compare(self, clients: [TestClient]) {
  ada = clients[Int(Person.ada)]
  for run in @runs {
    RunReport { bill, earlier, .. } = ada.send(Server.reports.of_run(run.id))
    shown = @members.map(id => match bill.charge_of(id) {
      some(it) => Share {
        minutes: it.minutes,
        alone: it.minutes_alone,
        idling: it.idling,
        load: it.load,
      }
      none => Share {}
    })

    expect shown == @shares(run)
    expect bill.makerspace_total() == run.burn.cost - shown.sum(it => it.idling + it.load)

    undone = @undone.filter(it => it.run_id == run.id)
    expect earlier.size == undone.size
    for i, Undone { burn, shares, .. } in undone {
      totals = shares.map(it => if it.minutes > 0 { it.idling + it.load } else { none })
      expect @members.map(id => earlier[i].shares.first_where(it => it.member_id == id)?.total)
        == totals
      expect (earlier[i].span.times(), earlier[i].fuel_cost) == (burn.when.times(), Int(burn.cost))
      expect earlier[i].makerspace == burn.cost - totals.sum(total => total else 0)
    }
  }

  for day in ["2027-01-31", "2027-02-01"] {
    month = times(day, "00:00", "00:00").date.year_month()
    began =
      @runs.filter(run => run.burn.when.date() == day).sorted_by(run => -run.burn.when.start())
    expect ada.send(Server.reports.of_month(month)).runs.map(it => (copy it.id, it.is_settled))
      == began.map(run => (copy run.id, run.settled is not none))
  }

  for person in Person.all {
    statement = clients[Int(person)].send(Server.balances.statement(none))
    expect statement.account.owed == @owed_by(person)
    expect statement.lines.filter_map(as_charged) == @charged(person)
  }
}

fn as_charged(line: Line) -> Charged? {
  match line.reason {
    :run(span) => Charged {
      when: span.times(),
      amount: line.change,
      is_struck: false,
      link: line.id,
    }
    :taken_back(it) => Charged {
      when: it.span.times(),
      amount: it.amount,
      is_struck: true,
      link: it.run_id,
    }
    else => none
  }
}

// Few generated lists get this far by themselves, so each begins with a settled run and one
// that has been reopened.
const opening: List<Action> = [
  :log(:ada, Use { member: :ada, tool: :lathe, when: When { slot: 0 } }),
  :log(:bayo, Use { member: :bayo, tool: :drill, when: When { slot: 1, is_late: true } }),
  :log(:admin, Use { member: :bayo, tool: :lathe, when: When { slot: 5 } }),
  :record_run(Burn { when: When { slot: 0 }, cost: 9_001, percent: 40 }),
  :record_run(Burn { when: When { slot: 4 }, cost: 7_000, percent: 35 }),
  :settle(0),
  :settle(1),
  :reopen(1),
  :pay(:ada, 2_000),
]

test "the server agrees with books that are kept by hand" (actions: Actions) with scenarios {
  set_time_limit(2m)
  play(() => {
    ((ada, ada_id), (bayo, bayo_id), admin) = (invited("Ada"), invited("Bayo"), signed_in("admin"))
    var books = Books {
      members: [ada_id, bayo_id, admin.send(Server.entries.choices()).my_id],
      tools: [
        Listed { id: add_machine(admin, "Lathe", 1_500), name: "Lathe", watts: 1_500 },
        Listed { id: add_machine(admin, "Drill", 500), name: "Drill", watts: 500 },
      ],
    }

    clients = [ada, bayo, admin]
    for action in opening { books.act(clients, action) }
    books.compare(clients)
    for action in actions {
      books.act(clients, action)
      books.compare(clients)
    }
  })
}
