import calls { Edit, Seen }
import time
import server/access_test { Customer }
import server/request_search
import server/scenarios { TestClient, anonymous, wait }
import server/two_worlds
import ../share/clock { Times, times }
import ./entries
import ./generator
import ./main { play }
import ./payments
import ./people
import ./runs { RunDetails }
import ./timers
import ./helpers/accounts { id_of, invited, not_yet_joined, signed_in }
import ./helpers/actions {
  add_machine, log_time, own_entry, record_run, reopen_run, settle_run, start_timer,
}
import ./helpers/answers { account_of }

// This fails if a member can see or change what's another's, or use what's only for stewards. It
// finds each export by itself, and the list has what members are meant to share.
test "each route keeps users apart" with scenarios {
  set_time_limit(5m)
  access_test.run(play, set_up_users, [
    :shared("/_calls/account/join"),
    :shared("/_calls/reset/*"),
    :shared("/_calls/machines/list"),
    :shared("/_calls/reports/*"),
    :shared("/charges/*"),
    :shared("/_calls/timers/going"),
    :shared("/_calls/generator/running"),
    :shared("/_calls/generator/waiting"),
    :shared("/_calls/generator/mark_on"),
    :shared("/_calls/generator/mark_off"),
    :shared_reply("/_calls/entries/choices"),
    :shared_input("/_calls/entries/*", "machine_id"),
    :shared_input("/_calls/entries/*", "date"),
    :shared_input("/_calls/timers/start", "machine_id"),
  ])
}

// The test above lets a `:shared` route send anything. This one plays a scene twice, changing only
// a secret, and fails if any route then sends an outsider something different.
test "only staff can tell what a member's email address is" with scenarios {
  set_time_limit(5m)
  two_worlds.run(play, worlds => {
    (admin, bo) = (signed_in("admin"), invited("bo"))
    _ = worlds.secretly_either(
      owner: admin,
      outsiders: [bo, anonymous()],
      () => admin.post_call(Server.people.invite("Ann", "ann@example.com", :member)),
      () => admin.post_call(Server.people.invite("Ann", "amy@example.com", :member)),
    )
    try_timed_writes(admin, bo)
  })
}

test "a member can't tell what another has paid, or whether they have" with scenarios {
  set_time_limit(5m)
  two_worlds.run(play, worlds => {
    (admin, ada, bayo) = (signed_in("admin"), invited("ada"), invited("bayo"))
    ada_id = id_of(ada)
    when = times("2027-02-09", "10:00", "11:00")
    _ = log_time(ada, add_machine(admin, "Drill", 500), when)
    _ = log_time(bayo, add_machine(admin, "Iron", 60), when)
    add_reopened_run(admin, when)
    _ = worlds.secretly(
      owner: admin,
      outsiders: [bayo, anonymous()],
      () => admin.post_call(Server.payments.record(ada_id, 4_000, "Cash")),
    )
    try_timed_writes(admin, bayo)
  })
}

// This sends generated requests, and fails if one panics or reaches a rule with no refusal of its
// own.
test "no request breaks a rule" (seed: request_search.Seed) with scenarios {
  set_time_limit(5m)
  request_search.run(play, seed, set_up_and_correct)
}

// List what a lower role may use after `except`, so that a route that's added later is refused too.
const only_for_stewards = """
  /_calls/people/* /_calls/machines/* /_calls/runs/* /_calls/settling/* /_calls/payments/*
  /_calls/balances/everyone except /_calls/machines/list
  """

const only_for_admins = """
  /_calls/people/* except /_calls/people/list /_calls/people/invite /_calls/people/withdraw
  /_calls/people/set_disabled
  """

// This is called for each of two users, on one server. If the test can't make an export work, it
// prints a line to add here, and a release waits for that.
fn set_up_users(name: Str) -> Customer {
  (user, signed_out, admin) = (invited(name), invited("old-{name}"), signed_in("admin"))
  expect signed_out.post("/_calls/sign_out", "").status() == 204
  (clerk, leaver) = (invited("clerk-{name}", :steward), invited("left-{name}", :steward))
  leaver_id = id_of(leaver)  // If this call came last, the test would leave two routes untried.
  day = if name == access_test.names[0] { "2027-02-10" } else { "2027-02-11" }
  use_the_log(user, add_machine(admin, "lathe-{name}", 1_500), day)
  use_a_timer(user, add_machine(admin, "saw-{name}", 900))
  _ = use_the_generator(user)
  _ = admin.send(Server.payments.record(id_of(user), 700, "Cash from {name}"))
  _ = account_of(user)  // The request search takes its examples from these calls.
  _ = record_run(admin, times(day, "10:00", "12:00"), 5_000)
  settle_run(admin, record_run(admin, times(day, "13:00", "14:00"), 5_000))
  Customer {
    people: [user],
    staff: [copy admin, copy clerk],  // They may see every user's data.
    staff_only: [only_for_stewards],
    refused: [(signed_out, "/_calls/account/my_name"), (clerk, only_for_admins)],
    leavers: [(leaver, admin.new_call(Server.people.set_disabled(leaver_id, true)))],
  }
}

// The search replays these calls with other values, and seldom gets one of them to work by chance.
fn set_up_and_correct(name: Str) -> Customer {
  admin = signed_in("admin")

  // The other customer's set-up leaves the generator on.
  if admin.send(Server.generator.running()) is some(timer) {
    admin.send(Server.generator.discard(timer.id))
  }

  customer = set_up_users(name)
  day = if name == access_test.names[0] { "2027-02-10" } else { "2027-02-11" }
  typed = RunDetails { times: times(day, "15:00", "16:00"), fuel_cost: 5_000, idling_percent: 40 }
  moved = RunDetails { ..typed, times: times(day, "09:00", "10:00") }
  run_id = admin.send(Server.runs.record(typed))
  _ = admin.send(Server.runs.update(run_id, Edit.of(typed, moved)))
  admin.send(Server.runs.delete(run_id, Seen.of(moved)))
  evening = RunDetails { ..typed, times: times(day, "17:00", "18:00") }
  _ = admin.send(Server.runs.record_waiting(use_the_generator(customer.people[0]), evening))

  early = times(day, "07:00", "08:00")
  _ = log_time(customer.people[0], add_machine(admin, "iron-{name}", 60), early)
  add_reopened_run(admin, early)

  admin.send(Server.people.withdraw(not_yet_joined(admin, "guest-{name}")))
  admin.send(Server.people.set_role(not_yet_joined(admin, "late-{name}"), :steward))
  _ = leave_the_generator_on(customer.people[0])
  customer
}

fn add_reopened_run(steward: TestClient, when: Times) {
  id = record_run(steward, when, 5_000)
  settle_run(steward, id)
  reopen_run(steward, id)
}

fn use_the_log(member: TestClient, machine_id: Str, day: Str) {
  entry = own_entry(member, machine_id, times(day, "10:00", "11:00"))
  member.send(Server.entries.remove(member.send(Server.entries.log(entry)), Seen.of(entry)))
  id = member.send(Server.entries.log(entry))
  _ = member.send(Server.entries.update(id, Edit.of(entry, entry)))
}

fn use_a_timer(member: TestClient, machine_id: Str) {
  member.send(Server.timers.discard(machine_id, start_timer(member, machine_id)))
  _ = member.send(Server.timers.stop(machine_id, start_timer(member, machine_id), none))
  id = start_timer(member, machine_id)
  wait(1m)
  end = minute_after(member.send(Server.timers.going())[0].start)
  _ = member.send(Server.timers.stop(machine_id, id, end))

  // The start is put back, so that the first change still works when the search replays it.
  last = start_timer(member, machine_id)
  wait(1m)
  for change in [Edit.of(end, end.plus(1m)), Edit.of(end.plus(1m), end)] {
    _ = member.send(Server.timers.change_start(machine_id, last, change))
  }
}

// Returns the id of the waiting run that it leaves.
fn use_the_generator(member: TestClient) -> Text {
  member.send(Server.generator.discard(member.send(Server.generator.mark_on())))
  (id, end) = leave_the_generator_on(member)
  _ = member.send(Server.generator.mark_off(id, end))
  id
}

// Changes its start and puts that back. Returns its timer's id, and an end that has come.
fn leave_the_generator_on(member: TestClient) -> (Text, time.TimeOfDay) {
  id = member.send(Server.generator.mark_on())
  wait(1m)
  end = minute_after(member.send(Server.generator.running())?.start else panic("it's on"))
  for change in [Edit.of(end.plus(-1m), end), Edit.of(end, end.plus(-1m))] {
    _ = member.send(Server.generator.change_start(id, change))
  }

  (id, end)
}

fn minute_after(start: Int) -> time.TimeOfDay {
  time.TimeOfDay.parse(clock.time_text(start + 1)) else panic("that's a time")
}

// The tests of secrets can't make up valid times, so the outsiders send these calls in the scene.
fn try_timed_writes(steward: TestClient, member: TestClient) {
  when = times("2027-02-10", "10:00", "11:00")
  (entry, run) = (
    own_entry(member, add_machine(steward, "Lathe", 1_500), when),
    RunDetails { times: when, fuel_cost: 900, idling_percent: 40 },
  )
  (entry_id, run_id) =
    (member.send(Server.entries.log(entry)), steward.send(Server.runs.record(run)))
  for outsider in [anonymous(), copy member] {
    _ = outsider.post_call(Server.entries.log(entry))
    _ = outsider.post_call(Server.entries.update(entry_id, Edit.of(entry, entry)))
    _ = outsider.post_call(Server.entries.remove(entry_id, Seen.of(entry)))
    _ = outsider.post_call(Server.runs.record(run))
    _ = outsider.post_call(Server.runs.record_waiting(run_id, run))
    _ = outsider.post_call(Server.runs.update(run_id, Edit.of(run, run)))
    _ = outsider.post_call(Server.runs.delete(run_id, Seen.of(run)))
  }
}
