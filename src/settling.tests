import calls { Edit }
import tasks
import test_tabs { css }
import server/scenarios { becomes_true, wait }
import ../share/clock { times }
import ./entries { EntryDetails }
import ./main { play }
import ./runs { RunDetails }
import ./timers
import ./helpers/accounts { signed_in }
import ./helpers/actions {
  add_machine, change_machine, fueled, log_time, own_entry, record_run, reopen_run, settle_run,
  settled_at, start_timer, stop_timer, terms_in, turn_off, turn_on,
}
import ./helpers/answers { report_of }
import ./helpers/dates { monday, saturday }
import ./helpers/makerspace { Floor, shop_floor, workshop }
import ./helpers/screens { column, type_end }

test "a settled run and its entries can't be changed until it's reopened" with scenarios {
  play(() => {
    shop = workshop()
    settle_run(shop.sade, shop.run)
    report = report_of(shop.sade, shop.run)
    (id, entry) = (report.entries[0].id, report.entries[0].details)
    moved_out = Edit.of(entry, EntryDetails { ..entry, times: saturday("07:00", "08:00") })
    locked = "The run of Sat 27 Feb 2027, 10:00–14:00 is settled. A steward has to reopen it first."
    for caller in [copy shop.ada, copy shop.sade] {
      expect caller.send(Server.entries.remove(id, Seen.of(entry))) fails e and e.message == locked
      expect caller.send(Server.entries.update(id, moved_out)) fails e and e.message == locked
      expect log_time(caller, shop.drill, saturday("13:59", "15:00")) fails e
        and e.message == locked
    }

    correcting = Server.runs.update(shop.run, Edit.of(report.details, report.details))
    deleting = Server.runs.delete(shop.run, Seen.of(report.details))
    expect shop.sade.send(correcting) fails e and e.message.contains("has been settled")
    expect shop.sade.send(deleting) fails e and e.message.contains("has been settled")
    _ = log_time(shop.ada, shop.drill, saturday("14:00", "15:00"))

    reopening = Server.settling.reopen(shop.run, settled_at(shop.sade, shop.run))
    expect shop.ada.send(reopening) fails e and e.kind is :forbidden
    shop.sade.send(reopening)
    _ = shop.ada.send(Server.entries.update(id, moved_out))
    expect settle_run(shop.ada, shop.run) fails e and e.kind is :forbidden
    settle_run(shop.sade, shop.run)
    expect shop.sade.send(reopening) fails e and e.code == "changed_elsewhere"
  })
}

test "a corrected wattage changes an open run, and not a settled one" with scenarios {
  play(() => {
    shop = workshop()
    settle_run(shop.sade, shop.run)
    as_settled = report_of(shop.sade, shop.run)
    change_machine(shop.sade, shop.lathe, lathe => { lathe.watts = 500 })
    expect report_of(shop.sade, shop.run) == as_settled

    reopen_run(shop.sade, shop.run)
    expect report_of(shop.sade, shop.run).bill.charges.map(charge => Int(charge.load))
      == [2_700, 2_700]
  })
}

test "when an entry races a settlement, just one of them is saved" with scenarios {
  play(() => {
    shop = workshop()
    settling = Server.settling.settle(shop.run, terms_in(report_of(shop.sade, shop.run)))
    logging = Server.entries.log(own_entry(shop.ada, shop.lathe, saturday("13:00", "14:00")))
    simulate(only: [], () => {
      replies = tasks.map_index(2, i => {
        if i == 0 { shop.sade.post_call(settling) } else { shop.ada.post_call(logging) }
      })

      expect replies.count(reply => reply.status() == 200) == 1
    })

    report = report_of(shop.sade, shop.run)
    expect report.entries.size == if report.settled is none { 4 } else { 3 }
  })
}

test "a run isn't settled while a timer that began before its end is going" with scenarios {
  play(() => {
    Floor { sade, ada, bayo, lathe, drill } = shop_floor()
    timer = start_timer(ada, lathe)
    wait(2h)
    _ = start_timer(bayo, drill)
    settle_run(sade, record_run(sade, monday("09:00", "10:00"), 3_000))
    run = record_run(sade, monday("11:00", "12:00"), 3_000)
    expect settle_run(sade, run) fails e
      and e.message
        == "Ada has had Lathe since Mon 1 Mar 2027, 10:00. Stop or discard that timer before you settle this run."
    ada.send(Server.timers.discard(lathe, timer))
    settle_run(sade, run)
  })
}

// ## Through the page

test "a steward settles a run, and a member's buttons go until it's reopened"
    with scenarios, test_tabs {
  play(() => {
    shop = workshop()
    (office, adas) = (shop.sade.open_tab("/runs/{shop.run}"), shop.ada.open_tab("/runs/{shop.run}"))
    expect adas.is_visible("Log machine time") and not adas.is_visible("Settle the run")
    office.click("Settle the run")
    expect office.has_text(css("dialog"), "Members will owe ₦8,999 between them")
    office.click("Settle")
    expect becomes_true(
      15s,
      () => adas.is_visible("Settled. Sade made these charges final on Mon 1 Mar 2027."),
    )
    expect adas.count(css(".row-buttons")) == 0
    expect not adas.is_visible("Log machine time") and not adas.is_visible("Reopen the run")

    adas.click("Runs")
    expect column(adas, ".runs", 5) == ["Settled"]
    office.click("Reopen the run")
    expect office.has_text(css("dialog"), "The old charges will stay on record")
    office.click("Reopen")
    expect becomes_true(15s, () => column(adas, ".runs", 5) == ["Open"])
  })
}

test "a run names a forgotten timer, and can be settled once a steward has stopped it"
    with scenarios, test_tabs {
  play(() => {
    Floor { sade, ada, bayo, lathe, drill } = shop_floor()
    running = turn_on(bayo)
    _ = start_timer(ada, lathe)
    wait(1h)
    drilling = start_timer(bayo, drill)
    wait(3h)
    _ = (turn_off(ada, running), stop_timer(bayo, drill, drilling))
    drilling_again = start_timer(bayo, drill)
    run = sade.send(Server.runs.record_waiting(running, fueled("10:00", "14:00")))
    wait(2h)

    tab = sade.open_tab("/runs/{run}")
    expect column(tab, ".charges", 5) == ["₦9,000", "₦3,000", "₦12,000"]
    expect tab.has_text(css(".still-going"), "The shares leave out these timers")
    expect tab.texts(css(".still-going li")) == ["Lathe: Ada, since Mon 1 Mar 2027, 10:00"]
    expect tab.is_disabled("Settle the run")
    expect settle_run(sade, run) fails e and e.message.starts_with("Ada has had Lathe since")

    tab.click("on Home")
    type_end(tab, "Lathe", "11:30")
    tab.visit("/runs/{run}")
    expect column(tab, ".entries", 1) == ["Ada Logged by Sade", "Bayo"]
    expect tab.texts(css(".payer-name"))[..2] == ["Bayo", "Ada"]
    expect column(tab, ".charges", 5) == ["₦6,180", "₦5,820", "₦0", "₦12,000"]
    expect tab.count(css(".alert")) == 0
    tab.click("Settle the run")
    tab.click("Settle")
    expect tab.is_visible("Reopen the run")
    expect stop_timer(bayo, drill, drilling_again)?.hours_text() == "14:00–16:00"
  })
}

test "Settle is stopped if an entry arrives while the steward is confirming"
    with scenarios, test_tabs {
  play(() => {
    shop = workshop()
    office = shop.sade.open_tab("/runs/{shop.run}")
    office.click("Settle the run")
    _ = log_time(shop.ada, shop.lathe, saturday("13:00", "14:00"))
    office.click("Settle")
    expect office.has_text(css("body"), "changed")
      and report_of(shop.sade, shop.run).settled is none
  })
}

test "Settle is stopped if the run is moved to another day while the steward is confirming"
    with scenarios, test_tabs {
  play(() => {
    steward = signed_in("admin")
    shown = RunDetails { times: saturday("10:00", "14:00"), fuel_cost: 12_000, idling_percent: 40 }
    id = steward.send(Server.runs.record(shown))
    office = steward.open_tab("/runs/{id}")
    office.click("Settle the run")
    moved = RunDetails { ..shown, times: times("2027-02-28", "10:00", "14:00") }
    _ = steward.send(Server.runs.update(id, Edit.of(shown, moved)))
    office.click("Settle")
    expect report_of(steward, id).settled is none
    expect office.has_text(css("body"), "changed")
  })
}

type Correction = date | hours | length | fuel_cost | idling_percent | note

fn corrected(run: RunDetails, correction: Correction) -> RunDetails {
  match correction {
    :date => RunDetails { ..run, times: times("2027-02-28", "10:00", "14:00") }
    :hours => RunDetails { ..run, times: saturday("10:30", "14:30") }
    :length => RunDetails { ..run, times: saturday("10:00", "14:01") }
    :fuel_cost => RunDetails { ..run, fuel_cost: 12_001 }
    :idling_percent => RunDetails { ..run, idling_percent: 41 }
    :note => RunDetails { ..run, note: "Diesel" }
  }
}

// A run that's all claimed by one person, or by nobody, keeps its bill when it's moved.
test "a run is only settled with the times and charges that the steward was shown"
    with scenarios, test_tabs {
  (correction, is_claimed, delay) = (each(Correction.all), each(false, true), each(0s, 15s))
  play(() => {
    steward = signed_in("admin")
    lathe = add_machine(steward, "Lathe", 1_500)
    if is_claimed { _ = log_time(steward, lathe, saturday("09:00", "15:00")) }
    id = record_run(steward, saturday("10:00", "14:00"), 12_000)
    shown = report_of(steward, id).details
    office = steward.open_tab("/runs/{id}")
    office.click("Settle the run")
    _ = steward.send(Server.runs.update(id, Edit.of(shown, corrected(shown, correction))))
    wait(delay)
    office.click("Settle")
    expect (report_of(steward, id).settled is not none) == (correction is :note)
  })
}
