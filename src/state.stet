// What the server saves. Every change to it has to pass rules.stet.
part rules
part state_proofs

import time
import unicode
import server/members
import server/private_rows { Private }
import server/saved_state
import server/store
import ../share/bill { Bill, makerspace_name, whole_run_name }
import ../share/clock { Minute, Span }
import ../share/units { Amount, Percent, Watts }
import ./billing
import ./names { key_of }
import ./roles { Role }

// A form shows the message that follows each `where`.
pub type UserName = Text
  where not it.is_blank() and it.char_count() <= 100, "Enter a name of up to 100 characters."

pub type MachineName = Text
  where not it.is_blank() and it.char_count() <= 60, "Enter a name of up to 60 characters."

pub data Machine { name: MachineName, watts: Watts, is_retired: Bool = false }

pub data MachineIndexes { name: store.Index<Text> }

pub MachineIndexes is store.Indexes<Text, Machine> {
  fn add_keys(edit self, _id: Text, machine: Machine) {
    @name.add_unique(unicode.name_key(machine.name))
  }
}

pub type Note = Text where it.char_count() <= 200, "Keep the note to 200 characters."

// A run's final charges, and the wattages that they came from, by machine id.
pub data Settlement { bill: Bill, wattages: Map<Text, Watts>, settled_by: Text, settled_at: Moment }

// One stretch of time for which the generator was on. It's open until it has a settlement.
pub data Run {
  span: Span,
  fuel_cost: Amount,
  idling_percent: Percent,
  note: Note,
  settlement: Settlement? = none,
} where settlement is none or settlement?.bill.total() == some(Int(fuel_cost))

pub fn Run.is_settled(self) -> Bool { @settlement is not none }

pub data RunIndexes { start: store.Index<Int> }

pub RunIndexes is store.Indexes<Text, Run> {
  fn add_keys(edit self, _id: Text, run: Run) { @start.add(run.span.start) }
}

// A settlement that a steward took back, with the run's times and fuel cost as they were settled.
// It outlives its run.
pub data Reopening {
  run_id: Text,
  span: Span,
  fuel_cost: Amount,
  settlement: Settlement,
  reopened_by: Text,
  reopened_at: Moment,
}

pub fn Reopening.mentions(self, member_id: Str) -> Bool {
  @reopened_by == member_id
    or @settlement.settled_by == member_id
    or @settlement.bill.charge_of(member_id) is not none
}

pub data ReopeningIndexes { run: store.Index<Text> }

pub ReopeningIndexes is store.Indexes<Int, Reopening> {
  fn add_keys(edit self, _number: Int, reopening: Reopening) { @run.add(reopening.run_id) }
}

// One member's time on one machine. `logged_by` is whoever saved it last, who may be a steward.
pub data Entry { member_id: Text, machine_id: Text, span: Span, logged_by: Text }

pub data EntryIndexes {
  start: store.Index<Int>,
  member: store.Index<Text>,
  machine_and_start: store.Index<(Text, Int)>,
}

pub EntryIndexes is store.Indexes<Text, Entry> {
  fn add_keys(edit self, _id: Text, entry: Entry) {
    @start.add(entry.span.start)
    @member.add(entry.member_id)
    @machine_and_start.add((entry.machine_id, entry.span.start))
  }
}

// A machine that's in use now. `id` tells this timer from a later one on the same machine.
pub data Timer { id: Text, member_id: Text, start: Minute }

// The generator, while it's marked on.
pub data GeneratorTimer { id: Text, marked_on_by: Text, start: Minute }

// A run that has times but no fuel cost. It has the id of the timer that it came from.
pub data WaitingRun { span: Span, marked_on_by: Text, marked_off_by: Text }

pub data WaitingRunIndexes { start: store.Index<Int> }

pub WaitingRunIndexes is store.Indexes<Text, WaitingRun> {
  fn add_keys(edit self, _id: Text, run: WaitingRun) { @start.add(run.span.start) }
}

// Money that a member has handed over. It no longer counts once it's voided.
pub data Payment {
  amount: Amount,
  note: Note,
  recorded_by: Text,
  recorded_at: Moment,
  voided_by: Text? = none,
}

pub data PaymentIndexes { member: store.Index<Text> }

pub PaymentIndexes is store.Indexes<Text, Private<Payment>> {
  fn add_keys(edit self, _id: Text, payment: Private<Payment>) { @member.add(payment.owner) }
}

// Each table is by id. Every member may see every row, apart from the payments.
pub type State {
  // Show these to others, and not email addresses.
  pub names: store.Table<Text, UserName> = store.Table(),
  pub machines: store.Table<Text, Machine, store.InMemory, MachineIndexes> = store.Table(),
  pub runs: store.Table<Text, Run, store.InMemory, RunIndexes> = store.Table(),
  pub entries: store.Table<Text, Entry, store.InMemory, EntryIndexes> = store.Table(),
  pub payments: store.Table<Text, Private<Payment>, store.InMemory, PaymentIndexes> = store.Table(),

  // These are numbered from 0, in the order that they happened.
  pub reopenings: store.Table<Int, Reopening, store.InMemory, ReopeningIndexes> = store.Table(),

  // These are by their machine's id, so no machine has two.
  pub timers: store.Table<Text, Timer> = store.Table(),

  pub generator: GeneratorTimer? = none,
  pub waiting_runs: store.Table<Text, WaitingRun, store.InMemory, WaitingRunIndexes> =
    store.Table(),
}

pub State is store.Tables

pub const database = saved_state.Database<State>.new()

// Users sign in with an email address that they've shown is theirs. Their session is in a cookie.
pub const store_options: saved_state.Options = saved_state.Options {
  members: members.Options {
    token_transport: :cookie,
    names: :confirmed_emails,
    // This lets an admin who leaves be removed by another.
    top_role: Role.admin.rank(),
  },
}

// The indexes go by when a record starts, and the lookups below ask when it ends. A Span is under a
// day long, so a record that ends after `minute` started after this, and earlier ones needn't be
// read.
fn start_cutoff(minute: Int) -> Int { minute - clock.minutes_in_day }

pub fn State.latest_run(self) -> Run? {
  @runs.all_by(it => it.start).reversed().limit(1).values().first()
}

// Returns the runs that began in a month, with their ids, earliest first.
pub fn State.runs_in(self, month: time.YearMonth) -> List<(Text, Run)> {
  (first, end) = clock.month_bounds(month)
  @runs.all_by(it => it.start).from(first).before(end).to_list()
}

// Returns the runs that share a minute with `span`, with their ids, earliest first.
pub fn State.runs_during(self, span: Span) -> List<(Text, Run)> {
  claim every (id, run) in result { @runs.row(id) == run and run.span.overlaps(span) }
  claim every id: Text {
    if @runs.row(id) is some(run) and run.span.overlaps(span) { result.has((id, run)) }
  }

  nearby = @runs.all_by(it => it.start).after(start_cutoff(span.start)).before(span.end)
  nearby.to_list().filter(((_, run)) => run.span.overlaps(span))
}

// Returns a run that's in the way of giving the run `id` this span.
pub fn State.clashing_run(self, id: Str, span: Span) -> Run? {
  claim (result is none) == every other_id: Text {
    if other_id != id and @runs.row(other_id) is some(other) { not other.span.overlaps(span) }
  }

  @runs_during(span).first_where(((other_id, _)) => other_id != id)?.1
}

pub fn State.settled_run_during(self, span: Span) -> Run? {
  claim (result is none) == every id: Text {
    if @runs.row(id) is some(run) and run.is_settled() { not run.span.overlaps(span) }
  }

  @runs_during(span).first_where(((_, run)) => run.is_settled())?.1
}

// Returns the entries that share a minute with `span`, with their ids, earliest first.
pub fn State.entries_during(self, span: Span) -> List<(Text, Entry)> {
  claim is_permutation(result, @entries_touching(span))
  claim every (id, entry) in result { @entries.row(id) == entry and entry.span.overlaps(span) }
  claim every id: Text {
    if @entries.row(id) is some(entry) and entry.span.overlaps(span) { result.has((id, entry)) }
  }

  // A proof doesn't know that an index gives no row twice, and it does know that of a Map.
  nearby = @entries.all_by(it => it.start).after(start_cutoff(span.start)).before(span.end)
  rows = nearby.to_map().into_list()
  touching = rows.filter(((_, entry)) => entry.span.overlaps(span))
  prove rows.all_distinct(row => row.0)
  prove every (id, entry) in @entries.entries() {
    if entry.span.overlaps(span) { rows.has((id, entry)) }
  }

  proof lists_each_once(@entries.entries(), touching, row => row.1.span.overlaps(span))
  touching
}

// Returns an entry that's in the way of saving this one under `id`.
pub fn State.clashing_entry(self, id: Str, entry: Entry) -> Entry? {
  claim (result is none) == every other_id: Text {
    if other_id != id
        and @entries.row(other_id) is some(other)
        and other.machine_id == entry.machine_id {
      not other.span.overlaps(entry.span)
    }
  }

  // A start runs this for every entry, so it reads only this machine's, however busy the day was.
  Entry { machine_id, span, .. } = entry
  nearby = @entries
    .all_by(it => it.machine_and_start)
    .after((machine_id, start_cutoff(span.start)))
    .before((machine_id, span.end))
    .to_list()
  prove every (other_id, other) in nearby {
    @entries.row(other_id) == other and other.machine_id == machine_id
  }

  nearby.first_where(((other_id, other)) => other_id != id and other.span.overlaps(span))?.1
}

// Returns the timer that holds some of this entry's minutes.
pub fn State.timer_holding(self, entry: Entry) -> Timer? {
  timer = try @timers.get(entry.machine_id)
  if timer.start < entry.span.end { timer } else { none }
}

// Returns the timers that began before `minute`, with their machines' ids.
pub fn State.timers_before(self, minute: Int) -> List<(Text, Timer)> {
  claim every (id, timer) in result { @timers.row(id) == timer and timer.start < minute }
  claim every id: Text {
    if @timers.row(id) is some(timer) and timer.start < minute { result.has((id, timer)) }
  }

  @timers.all().to_list().filter(((_, timer)) => timer.start < minute)
}

// Returns this machine's last entry, if it ends after `minute`.
pub fn State.entry_ending_after(self, machine_id: Str, minute: Minute) -> Entry? {
  claim (result is none) == @spec_no_entry_ends_after(machine_id, minute)

  entries = @entries
    .all_by(it => it.machine_and_start)
    .after((machine_id, start_cutoff(minute)))
    .through((machine_id, Int.max_value()))
    .to_list()
  prove every (id, entry) in entries {
    @entries.row(id) == entry and entry.machine_id == machine_id
  }

  prove every id: Text {
    if @entries.row(id) is some(entry)
        and entry.machine_id == machine_id
        and entry.span.end > minute {
      entries.has((id, entry))
    }
  }

  entries.last_where(((_, entry)) => entry.span.end > minute)?.1
}

// Returns the last settled run, if it ends after `minute`.
pub fn State.settled_run_ending_after(self, minute: Minute) -> Run? {
  claim (result is none) == @spec_no_settled_run_ends_after(minute)

  runs = @runs.all_by(it => it.start).after(start_cutoff(minute)).to_list()
  runs.last_where(((_, run)) => run.span.end > minute and run.is_settled())?.1
}

// A timer on this machine can only start at a minute for which this is true.
pub fn State.no_entry_or_settled_run_ends_after(self, machine_id: Str, minute: Minute) -> Bool {
  claim result
    == (@spec_no_entry_ends_after(machine_id, minute) and @spec_no_settled_run_ends_after(minute))

  @entry_ending_after(machine_id, minute) is none and @settled_run_ending_after(minute) is none
}

// Returns the last recorded run, if it ends after `minute`.
pub fn State.run_ending_after(self, minute: Minute) -> Run? {
  runs = @runs.all_by(it => it.start).after(start_cutoff(minute)).to_list()
  runs.last_where(((_, run)) => run.span.end > minute)?.1
}

pub fn State.waiting_run_ending_after(self, minute: Minute) -> WaitingRun? {
  waiting = @waiting_runs.all_by(it => it.start).after(start_cutoff(minute)).to_list()
  waiting.last_where(((_, run)) => run.span.end > minute)?.1
}

// The generator's timer can only start at a minute for which this is true. Waiting runs count too.
pub fn State.no_run_ends_after(self, minute: Minute) -> Bool {
  claim result == @spec_no_run_ends_after(minute)

  @run_ending_after(minute) is none and @waiting_run_ending_after(minute) is none
}

// Returns the generator's timer, if it began before this span's end.
pub fn State.generator_holding(self, span: Span) -> GeneratorTimer? {
  timer = try @generator
  if timer.start < span.end { timer } else { none }
}

pub fn State.waiting_run_during(self, span: Span) -> WaitingRun? {
  claim (result is none) == every id: Text {
    if @waiting_runs.row(id) is some(run) { not run.span.overlaps(span) }
  }

  nearby = @waiting_runs.all_by(it => it.start).after(start_cutoff(span.start)).before(span.end)
  nearby.to_list().first_where(((_, run)) => run.span.overlaps(span))?.1
}

// Returns a member's payments, with their ids, oldest first. access.stet says who may look inside.
pub fn State.payments_owned_by(self, member_id: Str) -> List<(Text, Private<Payment>)> {
  claim is_permutation(result, @payments.entries().filter(row => row.1.owner == member_id))
  claim result.strictly_sorted((a, b) => a.0 < b.0)
  claim every (id, stored) in result { @payments.row(id) == stored and stored.owner == member_id }
  claim every id: Text {
    if @payments.row(id) is some(stored) and stored.owner == member_id { result.has((id, stored)) }
  }

  rows = @payments.all_with_key(it => it.member, member_id).to_list()
  prove rows.all_distinct(row => row.0)
  proof lists_each_once(@payments.entries(), rows, row => row.1.owner == member_id)
  rows
}

// Returns the settlements that were taken back from a run, with their numbers, oldest first.
pub fn State.reopenings_of(self, run_id: Str) -> List<(Int, Reopening)> {
  claim result.strictly_sorted((a, b) => a.0 < b.0)
  claim every (number, it) in result { @reopenings.row(number) == it and it.run_id == run_id }
  claim every number: Int {
    if @reopenings.row(number) is some(it) and it.run_id == run_id { result.has((number, it)) }
  }

  @reopenings.all_with_key(it => it.run, run_id).to_list()
}

// Returns whether this member's name could be taken for anyone else's, or for a bill's own row.
pub fn State.has_namesake(self, member_id: Str) -> Bool {
  key = key_of(@names.get(member_id) else return false)
  [makerspace_name, whole_run_name].any(name => key_of(name) == key)
    or @names.all().to_list().any(((id, name)) => id != member_id and key_of(name) == key)
}

// This is only asked when an invitation is deleted, so it can afford to read every run.
pub fn State.has_records_of(self, member_id: Str) -> Bool {
  @entries.count_by(it => it.member, member_id) > 0
    or @payments.count_by(it => it.member, member_id) > 0
    or @timers.all().to_list().any(((_, timer)) => timer.member_id == member_id)
    or @generator?.marked_on_by == member_id
    or @waiting_runs.all().values().any(run => {
      run.marked_on_by == member_id or run.marked_off_by == member_id
    })
    or @runs.all().values().any(run => run.settlement?.settled_by == member_id)
    or @reopenings.all().values().any(reopening => reopening.mentions(member_id))
}

pub fn State.machine(self, id: Str) -> Machine {
  @machines.get(id) else panic("an entry's machine is never deleted")
}
