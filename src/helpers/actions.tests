// What people do in a scene, by the calls that the page would make.
import calls { Edit, Seen }
import time
import server/scenarios { TestClient }
import ../../share/clock { Span, Times }
import ../../share/units { Amount, Percent, Watts }
import ../account { Profile }
import ../entries { EntryDetails }
import ../generator
import ../machines { MachineDetails }
import ../reports { RunReport }
import ../runs { RunDetails }
import ../settling { Terms }
import ../state { MachineName, UserName }
import ../timers
import ./accounts { id_of }
import ./answers { report_of }
import ./dates { monday }

pub fn change_name(member: TestClient, name: UserName) -> Profile {
  saved = member.send(Server.account.my_profile())
  member.send(Server.account.rename(Edit.of(saved, Profile { name })))
}

// ## Machines and entries

pub fn add_machine(steward: TestClient, name: MachineName, watts: Watts) -> Text {
  steward.send(Server.machines.add(MachineDetails { name, watts }))
}

pub fn change_machine(steward: TestClient, id: Str, change: fn(edit MachineDetails)) {
  listed = steward.send(Server.machines.list()).first_where(it => it.id == id)
  saved = listed?.details else panic("it's listed")
  var changed = copy saved
  change(edit changed)
  _ = steward.send(Server.machines.update(id, Edit.of(saved, changed)))
}

pub fn retire(steward: TestClient, id: Str) {
  change_machine(steward, id, machine => { machine.is_retired = true })
}

pub fn own_entry(member: TestClient, machine_id: Str, when: Times) -> EntryDetails {
  EntryDetails { member_id: id_of(member), machine_id, times: when }
}

pub fn log_time(member: TestClient, machine_id: Str, when: Times) -> Text {
  member.send(Server.entries.log(own_entry(member, machine_id, when)))
}

// Removes their first entry in that run.
pub fn remove_entry(steward: TestClient, run: Str, member_id: Str) {
  entries = report_of(steward, run).entries
  entry = entries.first_where(it => it.details.member_id == member_id) else panic("they have none")
  steward.send(Server.entries.remove(entry.id, Seen.of(entry.details)))
}

// ## Runs

pub fn record_run(
  steward: TestClient,
  when: Times,
  fuel_cost: Amount,
  idling_percent: Percent = 40,
) -> Text {
  steward.send(Server.runs.record(RunDetails { times: when, fuel_cost, idling_percent }))
}

pub fn fueled(from: Str, to: Str) -> RunDetails {
  RunDetails { times: monday(from, to), fuel_cost: 12_000, idling_percent: 40 }
}

pub fn change_run(steward: TestClient, id: Str, change: fn(edit RunDetails)) {
  saved = report_of(steward, id).details
  var changed = copy saved
  change(edit changed)
  _ = steward.send(Server.runs.update(id, Edit.of(saved, changed)))
}

pub fn terms_in(report: RunReport) -> Seen<Terms> {
  Seen.of(Terms { span: report.span, bill: report.bill })
}

pub fn settle_run(steward: TestClient, id: Str) {
  steward.send(Server.settling.settle(id, terms_in(report_of(steward, id))))
}

pub fn settled_at(steward: TestClient, id: Str) -> Seen<Moment> {
  Seen.of(report_of(steward, id).settled?.at else panic("it isn't settled"))
}

pub fn reopen_run(steward: TestClient, id: Str) {
  steward.send(Server.settling.reopen(id, settled_at(steward, id)))
}

// ## Timers

pub fn start_timer(member: TestClient, machine_id: Str) -> Text {
  member.send(Server.timers.start(id_of(member), machine_id))
}

pub fn stop_timer(member: TestClient, machine_id: Str, id: Str, end: Str = "") -> Span? {
  member.send(Server.timers.stop(machine_id, id, time.TimeOfDay.parse(end)))
}

pub fn turn_on(member: TestClient) -> Text { member.send(Server.generator.mark_on()) }

pub fn turn_off(member: TestClient, id: Str, end: Str = "") -> Span? {
  member.send(Server.generator.mark_off(id, time.TimeOfDay.parse(end)))
}

pub fn start_edit(from: Str, to: Str) -> Edit<time.TimeOfDay> {
  typed = monday(from, to)
  Edit.of(typed.from, typed.to)
}

// `from` is the start that the member's form began with.
pub fn move_start(member: TestClient, machine_id: Str, id: Str, from: Str, to: Str) {
  _ = member.send(Server.timers.change_start(machine_id, id, start_edit(from, to)))
}

// `from` is the start that the member's form began with.
pub fn move_generator_start(member: TestClient, id: Str, from: Str, to: Str) {
  _ = member.send(Server.generator.change_start(id, start_edit(from, to)))
}
