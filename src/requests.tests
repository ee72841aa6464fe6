// When the replies to saves are lost, the page can't tell what was saved. Pressing again is then
// the same request, and doing the same thing another time is a new one.
import calls { Edit, Seen }
import test_server { every_time }
import test_tabs { BrowserTab, css }
import server/scenarios { move_clock, wait }
import ../share/clock { time_text }
import ./account { Profile }
import ./balances
import ./entries { EntryDetails }
import ./generator
import ./logbook
import ./machines { MachineDetails }
import ./main { play }
import ./payments
import ./people
import ./reports
import ./runs { RunDetails }
import ./state { MachineName }
import ./timers
import ./helpers/accounts { id_of, signed_in }
import ./helpers/actions {
  log_time, move_generator_start, move_start, own_entry, record_run, reopen_run, start_timer,
  stop_timer, turn_on,
}
import ./helpers/answers { account_of, log_of, timers_seen_by, waiting_seen_by }
import ./helpers/dates { saturday }
import ./helpers/makerspace { Floor, shop_floor }
import ./helpers/screens { has_form, type_times }

const wasnt_sent = "Your earlier try was saved, so this one wasn't sent. Please check."

fn press_and_lose_replies(tab: BrowserTab, button: Str) {
  tab.set_network(:lost_reply(every_time))
  tab.click(button)
  wait(1m)
  expect tab.is_visible("This may or may not have been saved. Please check.")
  tab.set_network(:ok)
}

fn fill_in_payment(tab: BrowserTab) {
  tab.click("Record a payment")
  tab.type("Amount (₦)", "500")
}

test "after lost replies, a payment is a second one only if its form was opened again"
    with scenarios, test_tabs {
  is_reopened = each(true, false)
  play(() => {
    Floor { sade, ada, .. } = shop_floor()
    tab = sade.open_tab("/balances/{id_of(ada)}")
    fill_in_payment(tab)
    press_and_lose_replies(tab, "Record")
    if is_reopened { tab.click("Cancel") }
    wait(5m)
    if is_reopened { fill_in_payment(tab) }
    tab.click("Record")
    expect tab.has_text(css(".toasts"), "Payment recorded")
    expect account_of(ada).paid == if is_reopened { 1_000 } else { 500 }
    expect tab.count("Void the payment of ₦500") == if is_reopened { 2 } else { 1 }
  })
}

test "a payment that's edited after lost replies is stopped once, and saved at the next press"
    with scenarios, test_tabs {
  (button, paid) = each(("Cancel", 500), ("Record", 1_100))
  play(() => {
    Floor { sade, ada, .. } = shop_floor()
    tab = sade.open_tab("/balances/{id_of(ada)}")
    fill_in_payment(tab)
    press_and_lose_replies(tab, "Record")
    wait(5m)
    tab.type("Amount (₦)", "600")
    tab.click("Record")
    expect has_form(tab) and tab.is_visible(wasnt_sent) and account_of(ada).paid == 500
    wait(1s)
    tab.click(button)
    expect not has_form(tab) and account_of(ada).paid == paid
  })
}

test "after lost replies, the generator is marked on at the next power cut"
    with scenarios, test_tabs {
  play(() => {
    ada = shop_floor().ada
    tab = ada.open_tab("/")
    press_and_lose_replies(tab, "Mark on Generator")
    move_clock(59m)
    tab.click("Mark off Generator")
    move_clock(3h)
    wait(1s)
    tab.click("Mark on Generator")
    expect tab.texts(css(".timer")) == ["The generator is on Ada, since Mon 1 Mar 2027, 14:00"]
    expect waiting_seen_by(ada) == ["Mon 1 Mar 2027, 10:00–11:00, Ada to Ada"]
  })
}

test "after lost replies, the same machine is started the next time" with scenarios, test_tabs {
  play(() => {
    ada = shop_floor().ada
    tab = ada.open_tab("/")
    tab.click("Start a machine")
    press_and_lose_replies(tab, "Start Lathe")
    tab.click("Cancel")
    move_clock(59m)
    tab.click("Stop Lathe")
    move_clock(3h)
    wait(1s)
    tab.click("Start a machine")
    tab.click("Start Lathe")
    expect tab.texts(css(".is-mine .timer")) == ["Lathe Ada, since Mon 1 Mar 2027, 14:00"]
    expect log_of(ada) == ["Lathe, Mon 1 Mar 2027, 10:00–11:00, by Ada"]
  })
}

test "a form that's opened again is saved once, even if its own replies are lost too"
    with scenarios, test_tabs {
  play(() => {
    Floor { sade, ada, .. } = shop_floor()
    tab = sade.open_tab("/balances/{id_of(ada)}")
    fill_in_payment(tab)
    press_and_lose_replies(tab, "Record")
    tab.click("Cancel")
    fill_in_payment(tab)
    press_and_lose_replies(tab, "Record")
    tab.click("Record")
    expect account_of(ada).paid == 1_000 and not tab.is_visible("Cancel")
  })
}

test "a Start that the page can't tell from a repeat is stopped once, and the list stays open"
    with scenarios, test_tabs {
  play(() => {
    Floor { sade, ada, lathe, .. } = shop_floor()
    tab = ada.open_tab("/")
    tab.click("Start a machine")
    press_and_lose_replies(tab, "Start Lathe")
    _ = stop_timer(sade, lathe, sade.send(Server.timers.going())[0].id)
    wait(5m)
    tab.click("Start Lathe")
    expect tab.is_visible(wasnt_sent) and timers_seen_by(ada).is_empty()
    wait(1s)
    tab.click("Start Lathe")
    expect timers_seen_by(ada) == ["Ada, Lathe, 10:06"]
  })
}

type Control = adding_form | correcting_form | lone_button

// Each of these can be done, taken back, and done again with just the same call.
table Deed         | button: Str                    | control: Control {
  payment          | "Record"                       | :adding_form
  entry            | "Log it"                       | :adding_form
  run              | "Record"                       | :adding_form
  machine          | "Add"                          | :adding_form
  invitation       | "Invite"                       | :adding_form
  entry_change     | "Save"                         | :correcting_form
  run_change       | "Save"                         | :correcting_form
  machine_change   | "Save"                         | :correcting_form
  timer_change     | "Save"                         | :correcting_form
  generator_change | "Save"                         | :correcting_form
  name_change      | "Change name"                  | :correcting_form
  timer            | "Start Lathe"                  | :lone_button
  generator        | "Mark on Generator"            | :lone_button
  settlement       | "Settle"                       | :lone_button
  role             | "Make ada@example.com steward" | :lone_button
  disabling        | "Disable ada@example.com"      | :lone_button
}

// Returns the address of the screen that it's done on.
fn Deed.set_up(self, floor: Floor) -> Text {
  match self {
    :payment => "/balances/{id_of(floor.ada)}"
    :entry | :run | :timer | :generator => "/"
    :machine | :machine_change => "/machines"
    :invitation | :role | :disabling => "/people"
    :name_change => "/account"
    :entry_change | :run_change | :settlement => {
      _ = log_time(floor.ada, floor.lathe, saturday("10:00", "11:00"))
      "/runs/{record_run(floor.sade, saturday("10:00", "11:00"), 3_000)}"
    }
    :timer_change | :generator_change => {
      _ = (start_timer(floor.ada, floor.lathe), turn_on(floor.ada))
      "/"
    }
  }
}

// Does all but press its button.
fn Deed.prepare(self, tab: BrowserTab) {
  match self {
    :payment => fill_in_payment(tab)
    :entry => {
      tab.click("Log machine time")
      tab.type("Member", "Ada")
      tab.type("Machine", "Lathe (1,500 W)")
      type_times(tab, "2027-02-27", "10:00", "10:30")
    }
    :entry_change => {
      tab.click("Correct Lathe, Sat 27 Feb 2027, 10:00–11:00")
      tab.type("Until", "10:30")
    }
    :run => {
      tab.click("Record a run")
      type_times(tab, "2027-02-27", "10:00", "11:00")
      tab.type("Fuel cost (₦)", "4000")
    }
    :run_change => {
      tab.click("More")
      tab.click("Correct the run")
      tab.type("Fuel cost (₦)", "4000")
    }
    :machine | :machine_change => {
      tab.click(if self is :machine { "Add a machine" } else { "Edit Lathe" })
      tab.type("Name", "Saw")
      tab.type("Power in watts", "1500")
    }
    :timer_change | :generator_change => {
      tab.click(if self is :timer_change { "More for Lathe" } else { "More for Generator" })
      tab.click("Change the start")
      tab.type("From", "09:30")
    }
    :invitation => {
      tab.type("Their name", "Kemi")
      tab.type("Their email", "kemi@example.com")
    }
    :name_change => tab.type("Your name, as it appears on the bills", "Kemi")
    :timer => tab.click("Start a machine")
    :settlement => tab.click("Settle the run")
    :generator | :role | :disabling => {}
  }
}

// A form that's part of its screen closes when that's left.
fn Deed.close_form(self, tab: BrowserTab) {
  if self is :invitation | :name_change {
    tab.click("Home")
    tab.back()
  } else if tab.is_visible("Cancel") {
    tab.click("Cancel")
  }
}

// Returns the id of each record in which it stands, as the server has them.
fn Deed.records(self, floor: Floor) -> List<Text> {
  admin = signed_in("admin")
  runs = admin.send(Server.reports.of_month(none)).runs
  timers = admin.send(Server.timers.going())
  running = [admin.send(Server.generator.running())].filter_map(it => it)
  everyone = admin.send(Server.people.list())
  match self {
    :payment => floor.ada.send(Server.balances.statement(none)).lines
      .filter(it => it.change == -500)
      .map(it => it.id)
    :entry | :entry_change => floor.ada.send(Server.logbook.mine(none)).entries
      .filter(it => it.span.minutes() == 30)
      .map(it => it.id)
    :run | :run_change => runs.filter(it => it.fuel_cost == 4_000).map(it => it.id)
    :settlement => runs.filter(it => it.is_settled).map(it => it.id)
    :machine | :machine_change =>
      admin.send(Server.machines.list()).filter(it => it.details.name == "Saw").map(it => it.id)
    :timer => timers.map(it => it.id)
    :timer_change => timers.filter(it => time_text(it.start) == "09:30").map(it => it.id)
    :generator => running.map(it => it.id)
    :generator_change => running.filter(it => time_text(it.start) == "09:30").map(it => it.id)
    :role => everyone.filter(it => it.name == "Ada" and it.role is :steward).map(it => it.id)
    :invitation | :name_change => everyone.filter(it => it.name == "Kemi").map(it => it.id)
    :disabling => everyone.filter(it => it.is_disabled).map(it => it.id)
  }
}

fn adas_entry(floor: Floor, until: Str) -> EntryDetails {
  own_entry(floor.ada, floor.lathe, saturday("10:00", until))
}

// Another device does this, so the page sends nothing in between.
fn Deed.take_back(self, floor: Floor, id: Str) {
  admin = signed_in("admin")
  run = RunDetails { times: saturday("10:00", "11:00"), fuel_cost: 4_000, idling_percent: 40 }
  saw = MachineDetails { name: "Saw", watts: 1_500 }
  match self {
    :payment => admin.send(Server.payments.void(id))
    :entry => admin.send(Server.entries.remove(id, Seen.of(adas_entry(floor, "10:30"))))
    :entry_change => {
      undoing = Edit.of(adas_entry(floor, "10:30"), adas_entry(floor, "11:00"))
      _ = admin.send(Server.entries.update(id, undoing))
    }
    :run => admin.send(Server.runs.delete(id, Seen.of(run)))
    :run_change => {
      _ = admin.send(Server.runs.update(id, Edit.of(run, RunDetails { ..run, fuel_cost: 3_000 })))
    }
    :machine | :machine_change => {
      name: MachineName = if self is :machine { "Old saw" } else { "Lathe" }
      _ = admin.send(Server.machines.update(id, Edit.of(saw, MachineDetails { ..saw, name })))
    }
    :timer_change => move_start(admin, floor.lathe, id, "09:30", "10:00")
    :generator_change => move_generator_start(admin, id, "09:30", "10:00")
    :timer => admin.send(Server.timers.discard(floor.lathe, id))
    :generator => admin.send(Server.generator.discard(id))
    :invitation => admin.send(Server.people.withdraw(id))
    :name_change => {
      undoing = Edit.of(Profile { name: "Kemi" }, Profile { name: "Admin" })
      _ = admin.send(Server.account.rename(undoing))
    }
    :settlement => reopen_run(admin, id)
    :role => admin.send(Server.people.set_role(id, :member))
    :disabling => admin.send(Server.people.set_disabled(id, false))
  }
}

test "after lost replies, whatever has been taken back is saved when it's done again"
    with scenarios, test_tabs {
  deed = each(Deed.all)
  play(() => {
    floor = shop_floor()
    tab = signed_in("admin").open_tab(deed.set_up(floor))
    deed.prepare(tab)
    press_and_lose_replies(tab, deed.button)
    deed.close_form(tab)
    [id] = deed.records(floor) else panic("it's saved once")
    deed.take_back(floor, id)
    wait(5m)
    expect deed.records(floor).is_empty()

    deed.prepare(tab)
    tab.click(deed.button)

    // This button stays on the screen throughout, so the page can't tell, and stops it once.
    if deed is :disabling {
      expect tab.is_visible(wasnt_sent)
      wait(1s)
      tab.click(deed.button)
    }

    expect deed.records(floor).size == 1
  })
}

test "pressing again in a form that never closed saves it once, whatever was lost"
    with scenarios, test_tabs {
  deed = each(Deed.all.filter(it => it.control is not :lone_button))
  fault = each(test_server.NetworkMode.lost_reply(every_time), :lost_request(every_time))
  play(() => {
    floor = shop_floor()
    tab = signed_in("admin").open_tab(deed.set_up(floor))
    deed.prepare(tab)
    tab.set_network(fault)
    tab.click(deed.button)
    wait(1m)
    tab.set_network(:ok)
    wait(5m)
    tab.click(deed.button)

    // A correction's form has seen its own change arrive, and first asks as for anyone else's.
    if deed.control is :correcting_form and fault is :lost_reply(_) {
      wait(1s)
      tab.click(deed.button)
      expect tab.is_visible(wasnt_sent)
    } else {
      expect not tab.is_visible("Cancel")
    }

    expect deed.records(floor).size == 1
  })
}
