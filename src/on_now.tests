// Starting, stopping and discarding timers on Home. The server's side is in timers.tests and
// generator.tests.
import test_tabs { BrowserTab, css }
import server/scenarios { becomes_true, move_clock, wait }
import ./main { play }
import ./state { MachineName }
import ./helpers/accounts { not_yet_joined }
import ./helpers/actions { add_machine, retire, start_timer, stop_timer, turn_off, turn_on }
import ./helpers/answers { log_of, timers_seen_by, waiting_seen_by }
import ./helpers/makerspace { Floor, shop_floor }
import ./helpers/screens {
  adas_lathe, bayos_drill, bayos_generator, is_off, on_now, shows, start_on_page, type_end,
}

fn ask_to_discard(tab: BrowserTab, name: Str) {
  tab.click("More for {name}")
  tab.click("Discard the timer")
}

test "Home follows what's on, with my own first, and buttons only where I may act"
    with scenarios, test_tabs {
  play(() => {
    Floor { sade, ada, bayo, .. } = shop_floor()
    (sades, adas, bayos) = (sade.open_tab("/"), ada.open_tab("/"), bayo.open_tab("/"))
    expect on_now(sades) == [is_off] and sades.is_visible("No machine is in use.")
    bayos.click("Mark on Generator")
    start_on_page(adas, "Lathe")
    expect shows(sades, [bayos_generator, adas_lathe])

    move_clock(1h)
    bayos.click("Start a machine")
    expect bayos.is_disabled("Start Lathe") and not bayos.is_visible("Member")
    bayos.click("Start Drill")
    expect shows(bayos, [bayos_generator, bayos_drill, adas_lathe])
    expect shows(sades, [bayos_generator, adas_lathe, bayos_drill])
    expect sades.texts(css(".timer-buttons > :first-child")) == ["Mark off", "Stop", "Stop"]
    expect bayos.is_visible("Stop Drill") and not bayos.is_visible("Stop Lathe")

    move_clock(1h)
    adas.click("Stop Lathe")
    expect adas.has_text(css(".toasts"), "Saved: Lathe, 10:00–12:00")
    adas.click("More for Generator")
    expect adas.is_visible("Type the end") and not adas.is_visible("Discard the timer")
    adas.press("escape")
    adas.click("Mark off Generator")
    expect shows(sades, [is_off, bayos_drill])
    expect log_of(ada) == ["Lathe, Mon 1 Mar 2027, 10:00–12:00, by Ada"]
  })
}

test "after 24 hours, Stop saves nothing and asks for the end" with scenarios, test_tabs {
  play(() => {
    Floor { ada, bayo, lathe, .. } = shop_floor()
    wait(12h)
    _ = (start_timer(ada, lathe), turn_on(bayo))
    wait(24h)
    tab = ada.open_tab("/")
    tab.click("Stop Lathe")
    expect tab.is_visible("It has been on for 24 hours or more, so type when it ended.")
    expect log_of(ada).is_empty()
    tab.type("Until", "22:00")
    tab.click("Save")
    expect tab.is_visible("It can't end in the minute that it starts.")
    tab.type("Until", "01:30")
    expect tab.is_visible("That's 3 h 30 min, ending the next day.")
    tab.click("Save")
    expect log_of(ada) == ["Lathe, Mon 1 Mar 2027, 22:00–01:30, by Ada"]

    tab.click("Mark off Generator")
    tab.click("Save")
    expect tab.value("Until") == "" and waiting_seen_by(ada).is_empty()
    tab.type("Until", "23:00")
    tab.click("Save")
    expect waiting_seen_by(ada) == ["Mon 1 Mar 2027, 22:00–23:00, Bayo to Ada"]
    expect on_now(tab) == [is_off] and tab.count(css("dialog[open]")) == 0
  })
}

test "Stop makes one entry, whatever the network does" with scenarios, test_tabs {
  play(() => {
    Floor { ada, lathe, .. } = shop_floor()
    _ = start_timer(ada, lathe)
    wait(30m)
    tab = ada.open_tab("/")
    tab.set_network(each(:lost_request(1), :lost_reply(1)))
    tab.click("Stop Lathe")
    expect becomes_true(45s, () => tab.has_text(css(".toasts"), "Saved: Lathe, 10:00–10:30"))

    start_on_page(tab, "Lathe")
    tab.click("Stop Lathe")
    expect tab.has_text(css(".toasts"), "That was under a minute, so nothing was saved.")
    expect log_of(ada) == ["Lathe, Mon 1 Mar 2027, 10:00–10:30, by Ada"]
  })
}

test "a double click on Stop doesn't stop the timer below" with scenarios, test_tabs {
  play(() => {
    Floor { ada, lathe, drill, .. } = shop_floor()
    _ = start_timer(ada, lathe)
    wait(1m)
    _ = start_timer(ada, drill)
    tab = ada.open_tab("/")
    tab.double_click("Stop Lathe")
    expect timers_seen_by(ada) == ["Ada, Drill, 10:01"]
  })
}

test "a question or a form about one timer never touches a later one" with scenarios, test_tabs {
  (name, is_discarding, delay) = (each("Lathe", "Generator"), each(false, true), each(0s, 15s))
  play(() => {
    Floor { sade, ada, lathe, .. } = shop_floor()
    (turning, running) = (start_timer(ada, lathe), turn_on(ada))
    wait(5m)
    tab = sade.open_tab("/")
    tab.click("More for {name}")
    tab.click(if is_discarding { "Discard the timer" } else { "Type the end" })
    if not is_discarding { tab.type("Until", "10:06") }

    _ = (stop_timer(ada, lathe, turning), turn_off(ada, running))
    _ = (start_timer(ada, lathe), turn_on(ada))
    wait(delay)
    if is_discarding { tab.click("Discard") } else if tab.is_visible("Save") { tab.click("Save") }
    wait(2m)
    expect tab.count(css("dialog[open]")) == 0
    expect on_now(tab) == [
      "The generator is on Ada, since Mon 1 Mar 2027, 10:05",
      "Lathe Ada, since Mon 1 Mar 2027, 10:05",
    ]
  })
}

test "a steward starts a timer for someone, isn't offered a retired machine, and discards it"
    with scenarios, test_tabs {
  play(() => {
    Floor { sade, lathe, .. } = shop_floor()
    _ = not_yet_joined(sade, "Chi")
    retire(sade, lathe)
    tab = sade.open_tab("/")
    tab.click("Start a machine")
    expect tab.texts(css(".machine-buttons button")) == ["Drill"]
    tab.type("Member", "Chi")
    tab.click("Start Drill")
    expect on_now(tab) == [is_off, "Drill Chi, since Mon 1 Mar 2027, 10:00"]

    ask_to_discard(tab, "Drill")
    expect tab.has_text(css("dialog"), "Drill: Chi, since Mon 1 Mar 2027, 10:00. None of that time")
    tab.click("Cancel")
    expect timers_seen_by(sade) == ["Chi, Drill, 10:00"]
    ask_to_discard(tab, "Drill")
    tab.click("Discard")
    expect on_now(tab) == [is_off]

    start_on_page(tab, "Drill")
    wait(5m)
    type_end(tab, "Drill", "10:03")
    expect log_of(sade) == ["Drill, Mon 1 Mar 2027, 10:00–10:03, by Sade"]
  })
}

test "someone who is just too late for a machine is told who has it" with scenarios, test_tabs {
  play(() => {
    Floor { ada, bayo, lathe, .. } = shop_floor()
    tab = bayo.open_tab("/")
    tab.click("Start a machine")
    tab.set_network(:late_request(2s))
    tab.click("Start Lathe")
    _ = start_timer(ada, lathe)
    told = "Ada has had Lathe since Mon 1 Mar 2027, 10:00."
    expect becomes_true(15s, () => tab.has_text(css("body"), told))
  })
}

test "on a small phone, Stop is large and in view, and no words are cut off"
    with scenarios, test_tabs {
  play(() => {
    Floor { sade, ada, bayo, .. } = shop_floor()
    name: MachineName = "Superconductingmagnetwindingmachine, by the back door"
    _ = (turn_on(bayo), start_timer(ada, add_machine(sade, name, 900)))
    tab = ada.open_tab("/")
    tab.resize(320, 640)
    stop = tab.bounding_box("Stop {name}")
    expect stop.width >= 44.0 and stop.height >= 44.0 and stop.y + stop.height < 500.0
    expect not tab.overflows_horizontally(css("html"))
    expect not tab.overflows_horizontally(css(".generator small"))
  })
}
