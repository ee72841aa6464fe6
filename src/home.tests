// What's on now, through the page. A scene starts on Monday 1 March 2027, just after 10:00.
import test_tabs { BrowserTab, css }
import server/scenarios { becomes_true, host, move_clock, wait }
import ./main { play }
import ./runs
import ./state { MachineName }
import ./helpers/accounts { not_yet_joined }
import ./helpers/actions {
  add_machine, fueled, move_generator_start, move_start, retire, settle_run, start_timer,
  stop_timer, turn_off, turn_on,
}
import ./helpers/answers { log_of, timers_seen_by, waiting_seen_by }
import ./helpers/makerspace { Floor, shop_floor }
import ./helpers/screens { column, has_form, is_off, on_now }

fn shows(tab: BrowserTab, rows: List<Text>) -> Bool { becomes_true(5s, () => on_now(tab) == rows) }

fn start_on_page(tab: BrowserTab, machine: Str) {
  tab.click("Start a machine")
  tab.click("Start {machine}")
}

fn type_end(tab: BrowserTab, name: Str, end: Str) {
  tab.click("More for {name}")
  tab.click("Type the end")
  tab.type("Until", end)
  tab.click("Save")
}

fn ask_to_discard(tab: BrowserTab, name: Str) {
  tab.click("More for {name}")
  tab.click("Discard the timer")
}

const bayos_generator = "The generator is on Bayo, since Mon 1 Mar 2027, 10:00"
const adas_lathe = "Lathe Ada, since Mon 1 Mar 2027, 10:00"
const bayos_drill = "Drill Bayo, since Mon 1 Mar 2027, 11:00"

test "Home follows what's on, with my own first, and buttons only where I may act"
    with scenarios, test_tabs {
  play(() => {
    Floor { sade, ada, bayo, .. } = shop_floor()
    (sades, adas, bayos) = (sade.open_tab("/"), ada.open_tab("/"), bayo.open_tab("/"))
    expect on_now(sades) == [is_off] and sades.is_visible("No machine is in use.")
    bayos.click("Mark on Generator")
    start_on_page(adas, "Lathe")
    expect shows(sades, [bayos_generator, adas_lathe])

    move_clock(1h)
    bayos.click("Start a machine")
    expect bayos.is_disabled("Start Lathe") and not bayos.is_visible("Member")
    bayos.click("Start Drill")
    expect shows(bayos, [bayos_generator, bayos_drill, adas_lathe])
    expect shows(sades, [bayos_generator, adas_lathe, bayos_drill])
    expect sades.texts(css(".timer-buttons > :first-child")) == ["Mark off", "Stop", "Stop"]
    expect bayos.is_visible("Stop Drill") and not bayos.is_visible("Stop Lathe")

    move_clock(1h)
    adas.click("Stop Lathe")
    expect adas.has_text(css(".toasts"), "Saved: Lathe, 10:00–12:00")
    adas.click("More for Generator")
    expect adas.is_visible("Type the end") and not adas.is_visible("Discard the timer")
    adas.press("escape")
    adas.click("Mark off Generator")
    expect shows(sades, [is_off, bayos_drill])
    expect log_of(ada) == ["Lathe, Mon 1 Mar 2027, 10:00–12:00, by Ada"]
  })
}

test "after 24 hours, Stop saves nothing and asks for the end" with scenarios, test_tabs {
  play(() => {
    Floor { ada, bayo, lathe, .. } = shop_floor()
    wait(12h)
    _ = (start_timer(ada, lathe), turn_on(bayo))
    wait(24h)
    tab = ada.open_tab("/")
    tab.click("Stop Lathe")
    expect tab.is_visible("It has been on for 24 hours or more, so type when it ended.")
    expect log_of(ada).is_empty()
    tab.type("Until", "22:00")
    tab.click("Save")
    expect tab.is_visible("It can't end in the minute that it starts.")
    tab.type("Until", "01:30")
    expect tab.is_visible("That's 3 h 30 min, ending the next day.")
    tab.click("Save")
    expect log_of(ada) == ["Lathe, Mon 1 Mar 2027, 22:00–01:30, by Ada"]

    tab.click("Mark off Generator")
    tab.click("Save")
    expect tab.value("Until") == "" and waiting_seen_by(ada).is_empty()
    tab.type("Until", "23:00")
    tab.click("Save")
    expect waiting_seen_by(ada) == ["Mon 1 Mar 2027, 22:00–23:00, Bayo to Ada"]
    expect on_now(tab) == [is_off] and tab.count(css("dialog[open]")) == 0
  })
}

test "Stop makes one entry, whatever the network does" with scenarios, test_tabs {
  play(() => {
    Floor { ada, lathe, .. } = shop_floor()
    _ = start_timer(ada, lathe)
    wait(30m)
    tab = ada.open_tab("/")
    tab.set_network(each(:lost_request(1), :lost_reply(1)))
    tab.click("Stop Lathe")
    expect becomes_true(45s, () => tab.has_text(css(".toasts"), "Saved: Lathe, 10:00–10:30"))

    start_on_page(tab, "Lathe")
    tab.click("Stop Lathe")
    expect tab.has_text(css(".toasts"), "That was under a minute, so nothing was saved.")
    expect log_of(ada) == ["Lathe, Mon 1 Mar 2027, 10:00–10:30, by Ada"]
  })
}

test "a double click on Stop doesn't stop the timer below" with scenarios, test_tabs {
  play(() => {
    Floor { ada, lathe, drill, .. } = shop_floor()
    _ = start_timer(ada, lathe)
    wait(1m)
    _ = start_timer(ada, drill)
    tab = ada.open_tab("/")
    tab.double_click("Stop Lathe")
    expect timers_seen_by(ada) == ["Ada, Drill, 10:01"]
  })
}

test "a question or a form about one timer never touches a later one" with scenarios, test_tabs {
  (name, is_discarding, delay) = (each("Lathe", "Generator"), each(false, true), each(0s, 15s))
  play(() => {
    Floor { sade, ada, lathe, .. } = shop_floor()
    (turning, running) = (start_timer(ada, lathe), turn_on(ada))
    wait(5m)
    tab = sade.open_tab("/")
    tab.click("More for {name}")
    tab.click(if is_discarding { "Discard the timer" } else { "Type the end" })
    if not is_discarding { tab.type("Until", "10:06") }

    _ = (stop_timer(ada, lathe, turning), turn_off(ada, running))
    _ = (start_timer(ada, lathe), turn_on(ada))
    wait(delay)
    if is_discarding { tab.click("Discard") } else if tab.is_visible("Save") { tab.click("Save") }
    wait(2m)
    expect tab.count(css("dialog[open]")) == 0
    expect on_now(tab) == [
      "The generator is on Ada, since Mon 1 Mar 2027, 10:05",
      "Lathe Ada, since Mon 1 Mar 2027, 10:05",
    ]
  })
}

test "a steward starts a timer for someone, isn't offered a retired machine, and discards it"
    with scenarios, test_tabs {
  play(() => {
    Floor { sade, lathe, .. } = shop_floor()
    _ = not_yet_joined(sade, "Chi")
    retire(sade, lathe)
    tab = sade.open_tab("/")
    tab.click("Start a machine")
    expect tab.texts(css(".machine-buttons button")) == ["Drill"]
    tab.type("Member", "Chi")
    tab.click("Start Drill")
    expect on_now(tab) == [is_off, "Drill Chi, since Mon 1 Mar 2027, 10:00"]

    ask_to_discard(tab, "Drill")
    expect tab.has_text(css("dialog"), "Drill: Chi, since Mon 1 Mar 2027, 10:00. None of that time")
    tab.click("Cancel")
    expect timers_seen_by(sade) == ["Chi, Drill, 10:00"]
    ask_to_discard(tab, "Drill")
    tab.click("Discard")
    expect on_now(tab) == [is_off]

    start_on_page(tab, "Drill")
    wait(5m)
    type_end(tab, "Drill", "10:03")
    expect log_of(sade) == ["Drill, Mon 1 Mar 2027, 10:00–10:03, by Sade"]
  })
}

test "someone who is just too late for a machine is told who has it" with scenarios, test_tabs {
  play(() => {
    Floor { ada, bayo, lathe, .. } = shop_floor()
    tab = bayo.open_tab("/")
    tab.click("Start a machine")
    tab.set_network(:late_request(2s))
    tab.click("Start Lathe")
    _ = start_timer(ada, lathe)
    told = "Ada has had Lathe since Mon 1 Mar 2027, 10:00."
    expect becomes_true(15s, () => tab.has_text(css("body"), told))
  })
}

test "on a small phone, Stop is large and in view, and no words are cut off"
    with scenarios, test_tabs {
  play(() => {
    Floor { sade, ada, bayo, .. } = shop_floor()
    name: MachineName = "Superconductingmagnetwindingmachine, by the back door"
    _ = (turn_on(bayo), start_timer(ada, add_machine(sade, name, 900)))
    tab = ada.open_tab("/")
    tab.resize(320, 640)
    stop = tab.bounding_box("Stop {name}")
    expect stop.width >= 44.0 and stop.height >= 44.0 and stop.y + stop.height < 500.0
    expect not tab.overflows_horizontally(css("html"))
    expect not tab.overflows_horizontally(css(".generator small"))
  })
}

// ## Waiting runs

test "a power cut is timed as it happens, and a steward adds only its fuel"
    with scenarios, test_tabs {
  play(() => {
    Floor { sade, ada, bayo, lathe, drill } = shop_floor()
    (running, turning) = (turn_on(bayo), start_timer(ada, lathe))
    wait(1h)
    drilling = start_timer(bayo, drill)
    wait(1h)
    _ = stop_timer(ada, lathe, turning)
    wait(2h)
    tab = sade.open_tab("/")
    _ = turn_off(ada, running)
    expect shows(tab, [is_off, bayos_drill])
    _ = stop_timer(bayo, drill, drilling)
    expect shows(tab, [is_off])
    expect tab.texts(css(".waiting td"))
      == ["Mon 1 Mar 2027 10:00–14:00, 4 h", "Bayo", "Ada", "Record"]
    expect ada.open_tab("/runs").is_visible("No runs are recorded in this month.")
    expect ada.get("/charges/2027-03").body.lines().size == 1

    wait(1s)
    tab.click("Record Mon 1 Mar 2027, 10:00–14:00")
    expect ["Date", "From", "Until", "Idling portion (%)"].map(label => tab.value(label))
      == ["2027-03-01", "10:00", "14:00", "40"]
    tab.type("Fuel cost (₦)", "12000")
    tab.click(css("dialog button", text: "Record"))
    expect tab.texts(css(".payer-name")) == ["Ada", "Bayo", "The makerspace", "The whole run"]
    expect column(tab, ".charges", 5) == ["₦6,600", "₦5,400", "₦0", "₦12,000"]
    tab.click("Home")
    expect not tab.is_visible("Waiting runs") and column(tab, ".runs", 5) == ["Open"]
  })
}

test "a run names a forgotten timer, and can be settled once a steward has stopped it"
    with scenarios, test_tabs {
  play(() => {
    Floor { sade, ada, bayo, lathe, drill } = shop_floor()
    running = turn_on(bayo)
    _ = start_timer(ada, lathe)
    wait(1h)
    drilling = start_timer(bayo, drill)
    wait(3h)
    _ = (turn_off(ada, running), stop_timer(bayo, drill, drilling))
    drilling_again = start_timer(bayo, drill)
    run = sade.send(Server.runs.record_waiting(running, fueled("10:00", "14:00")))
    wait(2h)

    tab = sade.open_tab("/runs/{run}")
    expect column(tab, ".charges", 5) == ["₦9,000", "₦3,000", "₦12,000"]
    expect tab.has_text(css(".still-going"), "The shares leave out these timers")
    expect tab.texts(css(".still-going li")) == ["Lathe: Ada, since Mon 1 Mar 2027, 10:00"]
    expect tab.is_disabled("Settle the run")
    expect settle_run(sade, run) fails e and e.message.starts_with("Ada has had Lathe since")

    tab.click("on Home")
    type_end(tab, "Lathe", "11:30")
    tab.visit("/runs/{run}")
    expect column(tab, ".entries", 1) == ["Ada Logged by Sade", "Bayo"]
    expect tab.texts(css(".payer-name"))[..2] == ["Bayo", "Ada"]
    expect column(tab, ".charges", 5) == ["₦6,180", "₦5,820", "₦0", "₦12,000"]
    expect tab.count(css(".alert")) == 0
    tab.click("Settle the run")
    tab.click("Settle")
    expect tab.is_visible("Reopen the run")
    expect stop_timer(bayo, drill, drilling_again)?.hours_text() == "14:00–16:00"
  })
}

// Returns the ids of the runs that it leaves waiting, 10:00–11:00 and 11:00–12:00.
fn two_waiting(floor: Floor) -> List<Text> {
  [floor.bayo, floor.ada].map(member => {
    id = turn_on(member)
    wait(1h)
    _ = turn_off(floor.ada, id)
    id
  })
}

test "everyone sees the waiting runs, oldest first, and a steward discards one after a question"
    with scenarios, test_tabs {
  play(() => {
    floor = shop_floor()
    _ = two_waiting(floor)
    (sades, adas) = (floor.sade.open_tab("/"), floor.ada.open_tab("/"))
    expect adas.texts(css(".waiting td")) == [
      "Mon 1 Mar 2027 10:00–11:00, 1 h",
      "Bayo",
      "Ada",
      "Mon 1 Mar 2027 11:00–12:00, 1 h",
      "Ada",
      "Ada",
    ]
    sades.click("Discard Mon 1 Mar 2027, 10:00–11:00")
    expect waiting_seen_by(floor.ada).size == 2
    sades.click("Discard")
    expect becomes_true(
      5s,
      () => column(adas, ".waiting", 1) == ["Mon 1 Mar 2027 11:00–12:00, 1 h"],
    )
  })
}

test "a waiting run's form keeps its own run and times, and says if that has gone"
    with scenarios, test_tabs {
  play(() => {
    floor = shop_floor()
    ids = two_waiting(floor)
    tab = floor.sade.open_tab("/")
    tab.click("Record Mon 1 Mar 2027, 10:00–11:00")
    tab.type("From", "10:05")
    tab.type("Fuel cost (₦)", "3000")
    floor.sade.send(Server.runs.discard_waiting(ids[0]))
    wait(15s)
    expect (tab.value("From"), tab.value("Until")) == ("10:05", "11:00")
    tab.click(css("dialog button", text: "Record"))
    expect tab.is_visible("That waiting run has already been recorded or discarded.")
    tab.click("Cancel")

    tab.click("Record Mon 1 Mar 2027, 11:00–12:00")
    expect (tab.value("From"), tab.value("Fuel cost (₦)")) == ("11:00", "")
    tab.type("From", "11:10")
    tab.type("Fuel cost (₦)", "3000")
    tab.click(css("dialog button", text: "Record"))
    expect tab.is_visible("The generator ran 11:10–12:00, for 50 min.")
    expect waiting_seen_by(floor.ada).is_empty()
  })
}

// ## Changing a start

fn open_start(tab: BrowserTab, name: Str) {
  tab.click("More for {name}")
  tab.click("Change the start")
}

fn change_start(tab: BrowserTab, name: Str, start: Str) {
  open_start(tab, name)
  tab.type("From", start)
  tab.click("Save")
}

fn meaning(tab: BrowserTab) -> Text { tab.texts(css("dialog output")).join("|") }

test "starts that were pressed late are put right, and the makerspace pays nothing"
    with scenarios, test_tabs {
  play(() => {
    Floor { sade, ada, bayo, .. } = shop_floor()
    wait(20m)
    (sades, adas, bayos) = (sade.open_tab("/"), ada.open_tab("/"), bayo.open_tab("/"))
    bayos.click("Mark on Generator")
    change_start(bayos, "Generator", "10:00")
    move_clock(40m)
    start_on_page(bayos, "Drill")
    start_on_page(adas, "Lathe")
    expect shows(sades, [bayos_generator, "Lathe Ada, since Mon 1 Mar 2027, 11:00", bayos_drill])
    change_start(adas, "Lathe", "10:00")
    expect not has_form(adas) and shows(sades, [bayos_generator, adas_lathe, bayos_drill])

    move_clock(1h)
    adas.click("Stop Lathe")
    expect log_of(ada) == ["Lathe, Mon 1 Mar 2027, 10:00–12:00, by Ada"]
    move_clock(2h)
    wait(1s)
    bayos.click("Stop Drill")
    wait(1s)
    bayos.click("Mark off Generator")
    wait(1s)
    sades.click("Record Mon 1 Mar 2027, 10:00–14:00")
    sades.type("Fuel cost (₦)", "12000")
    sades.click(css("dialog button", text: "Record"))
    expect sades.texts(css(".payer-name")) == ["Ada", "Bayo", "The makerspace", "The whole run"]
    expect column(sades, ".charges", 5) == ["₦6,600", "₦5,400", "₦0", "₦12,000"]
  })
}

test "Home puts a timer in its new start's place" with scenarios, test_tabs {
  play(() => {
    Floor { sade, ada, bayo, lathe, drill } = shop_floor()
    wait(1h)
    _ = start_timer(bayo, drill)
    wait(1m)
    (timer, tab) = (start_timer(ada, lathe), sade.open_tab("/"))
    expect on_now(tab) == [is_off, bayos_drill, "Lathe Ada, since Mon 1 Mar 2027, 11:01"]
    move_start(ada, lathe, timer, "11:01", "10:00")
    expect shows(tab, [is_off, adas_lathe, bayos_drill])
  })
}

test "the form says what a time means by the server's clock, and keeps up with it"
    with scenarios, test_tabs {
  play(() => {
    Floor { ada, .. } = shop_floor()
    wait(14h + 10m)
    phone = host("phone")
    phone.move_clock(24h)
    phone.run_function(() => {
      // This form suggests the phone's own date, which is a day ahead.
      tab = ada.open_tab("/")
      tab.click("Log machine time")
      expect tab.value("Date") == "2027-03-03"
      tab.click("Cancel")

      start_on_page(tab, "Lathe")
      open_start(tab, "Lathe")
      expect tab.value("From") == "00:10" and meaning(tab) == "That's Tue 2 Mar 2027, 0 min ago."
      tab.type("From", "")
      expect meaning(tab) == "Use Nigerian time."
      tab.type("From", "23:40")
      expect meaning(tab) == "That's Mon 1 Mar 2027, 30 min ago."
      wait(1m + 5s)
      expect meaning(tab) == "That's Mon 1 Mar 2027, 31 min ago."
      tab.click("Save")

      move_clock(49m)
      open_start(tab, "Lathe")
      expect meaning(tab) == "That's Mon 1 Mar 2027, 1 h 20 min ago."
      tab.type("From", "00:30")
      tab.click("Cancel")
      open_start(tab, "Lathe")
      expect tab.value("From") == "23:40"
      tab.click("Cancel")
      tab.click("Stop Lathe")
    })

    expect log_of(ada) == ["Lathe, Mon 1 Mar 2027, 23:40–01:00, by Ada"]
  })
}

test "a refused start keeps the form open, and an unedited one changes nothing"
    with scenarios, test_tabs {
  (name, verb) = each(("Lathe", "Stop"), ("Generator", "Mark off"))
  play(() => {
    Floor { ada, lathe, .. } = shop_floor()
    wait(12h)
    _ = if name == "Lathe" { start_timer(ada, lathe) } else { turn_on(ada) }
    tab = ada.open_tab("/")
    open_start(tab, name)
    for (typed, meant) in [
      ("22:01", "Sun 28 Feb 2027, 22:01"),
      ("09:59", "Mon 1 Mar 2027, 09:59"),
    ] {
      tab.type("From", typed)
      tab.click("Save")
      expect tab.has_text(css("dialog"), "That's {meant}, which is over 12 hours ago.")
      expect tab.value("From") == typed and tab.has_text(css(".on-now"), "1 Mar 2027, 22:00")
    }

    tab.type("From", "10:00")
    tab.click("Save")
    move_clock(12h)
    open_start(tab, name)
    expect tab.value("From") == "10:00" and meaning(tab) == "That's Mon 1 Mar 2027, 24 h ago."
    tab.click("Save")
    expect not has_form(tab) and tab.has_text(css(".on-now"), "Ada, since Mon 1 Mar 2027, 10:00")
    tab.click("{verb} {name}")
    expect tab.is_visible("It has been on for 24 hours or more, so type when it ended.")
    expect log_of(ada).is_empty() and waiting_seen_by(ada).is_empty()
  })
}

test "only its owner or a steward is offered it, and Stop works from a screen with the old start"
    with scenarios, test_tabs {
  play(() => {
    Floor { sade, ada, bayo, lathe, .. } = shop_floor()
    wait(1h)
    _ = (start_timer(ada, lathe), turn_on(bayo))
    (sades, adas, bayos) = (sade.open_tab("/"), ada.open_tab("/"), bayo.open_tab("/"))
    expect adas.is_visible("More for Lathe") and not bayos.is_visible("More for Lathe")
    adas.click("More for Generator")
    expect adas.is_visible("Type the end") and not adas.is_visible("Change the start")
    adas.press("escape")

    adas.set_network(:offline)
    change_start(sades, "Lathe", "10:30")
    change_start(sades, "Generator", "10:30")
    expect shows(bayos, [
      "The generator is on Bayo, since Mon 1 Mar 2027, 10:30",
      "Lathe Ada, since Mon 1 Mar 2027, 10:30",
    ])
    move_clock(30m)
    expect on_now(adas)[1] == "Lathe Ada, since Mon 1 Mar 2027, 11:00"
    adas.click("Stop Lathe")
    adas.set_network(:ok)
    expect becomes_true(30s, () => adas.has_text(css(".toasts"), "Saved: Lathe, 10:30–11:30"))
    expect log_of(ada) == ["Lathe, Mon 1 Mar 2027, 10:30–11:30, by Ada"]
  })
}

test "a change that's held up until its timer has been stopped says so in the form"
    with scenarios, test_tabs {
  play(() => {
    Floor { sade, ada, lathe, drill, .. } = shop_floor()
    wait(1h)
    timer = start_timer(ada, lathe)
    wait(10m)
    tab = ada.open_tab("/")
    open_start(tab, "Lathe")
    tab.type("From", "10:00")
    tab.set_network(:late_request(2s))
    tab.click("Save")
    _ = (stop_timer(sade, lathe, timer), start_timer(ada, drill))
    wait(15s)
    expect tab.has_text(css("dialog"), "That timer has already been stopped or discarded.")
    expect log_of(ada) == ["Lathe, Mon 1 Mar 2027, 11:00–11:10, by Sade"]
    expect on_now(tab) == [is_off, "Drill Ada, since Mon 1 Mar 2027, 11:10"]
  })
}

test "a start is changed once, whatever the network does" with scenarios, test_tabs {
  play(() => {
    Floor { ada, lathe, .. } = shop_floor()
    _ = start_timer(ada, lathe)
    tab = ada.open_tab("/")
    open_start(tab, "Lathe")
    tab.type("From", "09:00")
    tab.set_network(:offline)
    wait(2m)
    tab.set_network(:ok)
    expect becomes_true(45s, () => meaning(tab) == "That's Mon 1 Mar 2027, 1 h 2 min ago.")
    tab.set_network(each(:lost_request(1), :lost_reply(1)), only: "change_start")
    tab.click("Save")
    expect becomes_true(45s, () => not has_form(tab))
    expect timers_seen_by(ada) == ["Ada, Lathe, 09:00"]
  })
}

test "an open form follows someone else's change, and doesn't save over it unasked"
    with scenarios, test_tabs {
  (name, is_edited) = (each("Lathe", "Generator"), each(false, true))
  play(() => {
    Floor { sade, ada, lathe, .. } = shop_floor()
    (turning, running) = (start_timer(ada, lathe), turn_on(ada))
    tab = ada.open_tab("/")
    open_start(tab, name)
    if is_edited { tab.type("From", "09:00") }
    move_start(sade, lathe, turning, "10:00", "09:30")
    move_generator_start(sade, running, "10:00", "09:30")
    wait(5s)
    expect tab.is_visible("{name}: Ada, since Mon 1 Mar 2027, 09:30.")
    expect tab.value("From") == if is_edited { "09:00" } else { "09:30" }
    tab.click("Save")
    expect has_form(tab) == is_edited and on_now(tab).all(row => row.ends_with("09:30"))
    if not is_edited { return }
    tab.click("Keep mine")
    tab.click("Save")
    expect not has_form(tab) and on_now(tab).count(row => row.ends_with("09:00")) == 1
  })
}

test "a form for the end counts from a start that's changed while it's open"
    with scenarios, test_tabs {
  name = each("Lathe", "Generator")
  play(() => {
    Floor { sade, ada, lathe, drill, .. } = shop_floor()
    (_, turning, running) = (start_timer(ada, drill), start_timer(ada, lathe), turn_on(ada))
    wait(1h)
    tab = ada.open_tab("/")
    tab.click("More for {name}")
    tab.click("Type the end")
    tab.type("Until", "10:30")
    expect meaning(tab) == "That's 30 min."
    move_start(sade, lathe, turning, "10:00", "09:00")
    move_generator_start(sade, running, "10:00", "09:00")
    wait(5s)
    expect tab.is_visible("{name}: Ada, since Mon 1 Mar 2027, 09:00.")
    expect meaning(tab) == "That's 1 h 30 min."
    tab.click("Save")
    expect tab.has_text(css(".toasts"), "Saved: {name}, 09:00–10:30")
  })
}
