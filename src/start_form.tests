// The form that changes a timer's start. The server's side is in timers.tests and generator.tests.
import test_tabs { BrowserTab, css }
import server/scenarios { becomes_true, host, move_clock, wait }
import ./main { play }
import ./helpers/actions { move_generator_start, move_start, start_timer, stop_timer, turn_on }
import ./helpers/answers { log_of, timers_seen_by, waiting_seen_by }
import ./helpers/makerspace { Floor, shop_floor }
import ./helpers/screens {
  adas_lathe, bayos_drill, bayos_generator, column, has_form, is_off, on_now, shows, start_on_page,
}

fn open_start(tab: BrowserTab, name: Str) {
  tab.click("More for {name}")
  tab.click("Change the start")
}

fn change_start(tab: BrowserTab, name: Str, start: Str) {
  open_start(tab, name)
  tab.type("From", start)
  tab.click("Save")
}

fn meaning(tab: BrowserTab) -> Text { tab.texts(css("dialog output")).join("|") }

test "starts that were pressed late are put right, and the makerspace pays nothing"
    with scenarios, test_tabs {
  play(() => {
    Floor { sade, ada, bayo, .. } = shop_floor()
    wait(20m)
    (sades, adas, bayos) = (sade.open_tab("/"), ada.open_tab("/"), bayo.open_tab("/"))
    bayos.click("Mark on Generator")
    change_start(bayos, "Generator", "10:00")
    move_clock(40m)
    start_on_page(bayos, "Drill")
    start_on_page(adas, "Lathe")
    expect shows(sades, [bayos_generator, "Lathe Ada, since Mon 1 Mar 2027, 11:00", bayos_drill])
    change_start(adas, "Lathe", "10:00")
    expect not has_form(adas) and shows(sades, [bayos_generator, adas_lathe, bayos_drill])

    move_clock(1h)
    adas.click("Stop Lathe")
    expect log_of(ada) == ["Lathe, Mon 1 Mar 2027, 10:00–12:00, by Ada"]
    move_clock(2h)
    wait(1s)
    bayos.click("Stop Drill")
    wait(1s)
    bayos.click("Mark off Generator")
    wait(1s)
    sades.click("Record Mon 1 Mar 2027, 10:00–14:00")
    sades.type("Fuel cost (₦)", "12000")
    sades.click(css("dialog button", text: "Record"))
    expect sades.texts(css(".payer-name")) == ["Ada", "Bayo", "The makerspace", "The whole run"]
    expect column(sades, ".charges", 5) == ["₦6,600", "₦5,400", "₦0", "₦12,000"]
  })
}

test "Home puts a timer in its new start's place" with scenarios, test_tabs {
  play(() => {
    Floor { sade, ada, bayo, lathe, drill } = shop_floor()
    wait(1h)
    _ = start_timer(bayo, drill)
    wait(1m)
    (timer, tab) = (start_timer(ada, lathe), sade.open_tab("/"))
    expect on_now(tab) == [is_off, bayos_drill, "Lathe Ada, since Mon 1 Mar 2027, 11:01"]
    move_start(ada, lathe, timer, "11:01", "10:00")
    expect shows(tab, [is_off, adas_lathe, bayos_drill])
  })
}

test "the form says what a time means by the server's clock, and keeps up with it"
    with scenarios, test_tabs {
  play(() => {
    Floor { ada, .. } = shop_floor()
    wait(14h + 10m)
    phone = host("phone")
    phone.move_clock(24h)
    phone.run_function(() => {
      // This form suggests the phone's own date, which is a day ahead.
      tab = ada.open_tab("/")
      tab.click("Log machine time")
      expect tab.value("Date") == "2027-03-03"
      tab.click("Cancel")

      start_on_page(tab, "Lathe")
      open_start(tab, "Lathe")
      expect tab.value("From") == "00:10" and meaning(tab) == "That's Tue 2 Mar 2027, 0 min ago."
      tab.type("From", "")
      expect meaning(tab) == "Use Nigerian time."
      tab.type("From", "23:40")
      expect meaning(tab) == "That's Mon 1 Mar 2027, 30 min ago."
      wait(1m + 5s)
      expect meaning(tab) == "That's Mon 1 Mar 2027, 31 min ago."
      tab.click("Save")

      move_clock(49m)
      open_start(tab, "Lathe")
      expect meaning(tab) == "That's Mon 1 Mar 2027, 1 h 20 min ago."
      tab.type("From", "00:30")
      tab.click("Cancel")
      open_start(tab, "Lathe")
      expect tab.value("From") == "23:40"
      tab.click("Cancel")
      tab.click("Stop Lathe")
    })

    expect log_of(ada) == ["Lathe, Mon 1 Mar 2027, 23:40–01:00, by Ada"]
  })
}

test "a refused start keeps the form open, and an unedited one changes nothing"
    with scenarios, test_tabs {
  (name, verb) = each(("Lathe", "Stop"), ("Generator", "Mark off"))
  play(() => {
    Floor { ada, lathe, .. } = shop_floor()
    wait(12h)
    _ = if name == "Lathe" { start_timer(ada, lathe) } else { turn_on(ada) }
    tab = ada.open_tab("/")
    open_start(tab, name)
    for (typed, meant) in [
      ("22:01", "Sun 28 Feb 2027, 22:01"),
      ("09:59", "Mon 1 Mar 2027, 09:59"),
    ] {
      tab.type("From", typed)
      tab.click("Save")
      expect tab.has_text(css("dialog"), "That's {meant}, which is over 12 hours ago.")
      expect tab.value("From") == typed and tab.has_text(css(".on-now"), "1 Mar 2027, 22:00")
    }

    tab.type("From", "10:00")
    tab.click("Save")
    move_clock(12h)
    open_start(tab, name)
    expect tab.value("From") == "10:00" and meaning(tab) == "That's Mon 1 Mar 2027, 24 h ago."
    tab.click("Save")
    expect not has_form(tab) and tab.has_text(css(".on-now"), "Ada, since Mon 1 Mar 2027, 10:00")
    tab.click("{verb} {name}")
    expect tab.is_visible("It has been on for 24 hours or more, so type when it ended.")
    expect log_of(ada).is_empty() and waiting_seen_by(ada).is_empty()
  })
}

test "only its owner or a steward is offered it, and Stop works from a screen with the old start"
    with scenarios, test_tabs {
  play(() => {
    Floor { sade, ada, bayo, lathe, .. } = shop_floor()
    wait(1h)
    _ = (start_timer(ada, lathe), turn_on(bayo))
    (sades, adas, bayos) = (sade.open_tab("/"), ada.open_tab("/"), bayo.open_tab("/"))
    expect adas.is_visible("More for Lathe") and not bayos.is_visible("More for Lathe")
    adas.click("More for Generator")
    expect adas.is_visible("Type the end") and not adas.is_visible("Change the start")
    adas.press("escape")

    adas.set_network(:offline)
    change_start(sades, "Lathe", "10:30")
    change_start(sades, "Generator", "10:30")
    expect shows(bayos, [
      "The generator is on Bayo, since Mon 1 Mar 2027, 10:30",
      "Lathe Ada, since Mon 1 Mar 2027, 10:30",
    ])
    move_clock(30m)
    expect on_now(adas)[1] == "Lathe Ada, since Mon 1 Mar 2027, 11:00"
    adas.click("Stop Lathe")
    adas.set_network(:ok)
    expect becomes_true(30s, () => adas.has_text(css(".toasts"), "Saved: Lathe, 10:30–11:30"))
    expect log_of(ada) == ["Lathe, Mon 1 Mar 2027, 10:30–11:30, by Ada"]
  })
}

test "a change that's held up until its timer has been stopped says so in the form"
    with scenarios, test_tabs {
  play(() => {
    Floor { sade, ada, lathe, drill, .. } = shop_floor()
    wait(1h)
    timer = start_timer(ada, lathe)
    wait(10m)
    tab = ada.open_tab("/")
    open_start(tab, "Lathe")
    tab.type("From", "10:00")
    tab.set_network(:late_request(2s))
    tab.click("Save")
    _ = (stop_timer(sade, lathe, timer), start_timer(ada, drill))
    wait(15s)
    expect tab.has_text(css("dialog"), "That timer has already been stopped or discarded.")
    expect log_of(ada) == ["Lathe, Mon 1 Mar 2027, 11:00–11:10, by Sade"]
    expect on_now(tab) == [is_off, "Drill Ada, since Mon 1 Mar 2027, 11:10"]
  })
}

test "a start is changed once, whatever the network does" with scenarios, test_tabs {
  play(() => {
    Floor { ada, lathe, .. } = shop_floor()
    _ = start_timer(ada, lathe)
    tab = ada.open_tab("/")
    open_start(tab, "Lathe")
    tab.type("From", "09:00")
    tab.set_network(:offline)
    wait(2m)
    tab.set_network(:ok)
    expect becomes_true(45s, () => meaning(tab) == "That's Mon 1 Mar 2027, 1 h 2 min ago.")
    tab.set_network(each(:lost_request(1), :lost_reply(1)), only: "change_start")
    tab.click("Save")
    expect becomes_true(45s, () => not has_form(tab))
    expect timers_seen_by(ada) == ["Ada, Lathe, 09:00"]
  })
}

test "an open form follows someone else's change, and doesn't save over it unasked"
    with scenarios, test_tabs {
  (name, is_edited) = (each("Lathe", "Generator"), each(false, true))
  play(() => {
    Floor { sade, ada, lathe, .. } = shop_floor()
    (turning, running) = (start_timer(ada, lathe), turn_on(ada))
    tab = ada.open_tab("/")
    open_start(tab, name)
    if is_edited { tab.type("From", "09:00") }
    move_start(sade, lathe, turning, "10:00", "09:30")
    move_generator_start(sade, running, "10:00", "09:30")
    wait(5s)
    expect tab.is_visible("{name}: Ada, since Mon 1 Mar 2027, 09:30.")
    expect tab.value("From") == if is_edited { "09:00" } else { "09:30" }
    tab.click("Save")
    expect has_form(tab) == is_edited and on_now(tab).all(row => row.ends_with("09:30"))
    if not is_edited { return }
    tab.click("Keep mine")
    tab.click("Save")
    expect not has_form(tab) and on_now(tab).count(row => row.ends_with("09:00")) == 1
  })
}

test "a form for the end counts from a start that's changed while it's open"
    with scenarios, test_tabs {
  name = each("Lathe", "Generator")
  play(() => {
    Floor { sade, ada, lathe, drill, .. } = shop_floor()
    (_, turning, running) = (start_timer(ada, drill), start_timer(ada, lathe), turn_on(ada))
    wait(1h)
    tab = ada.open_tab("/")
    tab.click("More for {name}")
    tab.click("Type the end")
    tab.type("Until", "10:30")
    expect meaning(tab) == "That's 30 min."
    move_start(sade, lathe, turning, "10:00", "09:00")
    move_generator_start(sade, running, "10:00", "09:00")
    wait(5s)
    expect tab.is_visible("{name}: Ada, since Mon 1 Mar 2027, 09:00.")
    expect meaning(tab) == "That's 1 h 30 min."
    tab.click("Save")
    expect tab.has_text(css(".toasts"), "Saved: {name}, 09:00–10:30")
  })
}
