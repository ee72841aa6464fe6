import tasks
import test_tabs { css }
import server/scenarios { kill, start, wait }
import ../share/clock { times }
import ./machines { MachineDetails }
import ./main { play }
import ./helpers/accounts { id_of, invited, signed_in }
import ./helpers/actions { add_machine, log_time, own_entry, record_run, retire }
import ./helpers/dates { saturday }
import ./helpers/makerspace { Floor, shop_floor, workshop }
import ./helpers/screens { column, type_times }

test "a machine is one person's at a time, and the next can start as they stop" with scenarios {
  play(() => {
    Floor { ada, bayo, lathe, drill, .. } = shop_floor()
    _ = log_time(ada, lathe, times("2027-02-26", "23:00", "10:30"))
    for member in [copy ada, copy bayo] {
      expect log_time(member, lathe, saturday("10:29", "11:00")) fails e
        and e.message == "Ada has already claimed Lathe for Fri 26 Feb 2027, 23:00–10:30."
    }

    _ = log_time(ada, drill, saturday("10:00", "11:00"))
    seen = own_entry(bayo, lathe, saturday("10:30", "11:00"))
    id = bayo.send(Server.entries.log(seen))
    earlier = Edit.of(seen, EntryDetails { ..seen, times: saturday("10:00", "11:00") })
    later = Edit.of(seen, EntryDetails { ..seen, times: saturday("10:45", "12:00") })
    expect bayo.send(Server.entries.update(id, earlier)) fails e and e.message.contains("Ada has")
    _ = bayo.send(Server.entries.update(id, later))
    expect bayo.send(Server.entries.remove(id, Seen.of(seen))) fails e
      and e.code == "changed_elsewhere"
  })
}

test "four people claim the lathe at once, and just one gets it" with scenarios {
  play(() => {
    lathe = add_machine(signed_in("admin"), "Lathe", 1_500)
    members = ["Ada", "Bayo", "Chi", "Dayo"].map(name => invited(name))
    claims = members.map(member => own_entry(member, lathe, saturday("10:00", "11:00")))
    simulate(only: [], () => {
      replies = tasks.map_index(4, i => members[i].post_call(Server.entries.log(claims[i])))
      expect replies.count(reply => reply.status() == 200) == 1
      expect replies.count(reply => reply.contains("has already claimed Lathe")) == 3
    })
  })
}

test "an entry that's sent again after a crash is saved once, and still holds its machine"
    with scenarios {
  play(() => {
    (lathe, ada) = (add_machine(signed_in("admin"), "Lathe", 1_500), invited("Ada"))
    logging = Server.entries.log(own_entry(ada, lathe, saturday("10:00", "11:00")))
    same_call = ada.with_header("idempotency-key", "first-try")
    id = same_call.send(logging)
    kill()
    start([])
    expect same_call.send(logging) == id
    expect ada.send(logging) fails e and e.message.contains("Ada has already claimed")
  })
}

test "only a steward logs, changes or removes someone else's time" with scenarios {
  play(() => {
    Floor { sade, ada, bayo, lathe, .. } = shop_floor()
    adas = own_entry(ada, lathe, saturday("10:00", "11:00"))
    expect bayo.send(Server.entries.log(adas)) fails e and e.kind is :forbidden

    id = sade.send(Server.entries.log(adas))
    handing_over =
      Server.entries.update(id, Edit.of(adas, EntryDetails { ..adas, member_id: id_of(bayo) }))
    expect ada.send(handing_over) fails e and e.kind is :forbidden
    expect bayo.send(handing_over) fails e and e.kind is :forbidden
    expect bayo.send(Server.entries.remove(id, Seen.of(adas))) fails e and e.kind is :forbidden
    expect sade.send(handing_over).member_id == id_of(bayo)
  })
}

test "an entry needs a machine that isn't retired, and a time that's over" with scenarios {
  play(() => {
    Floor { sade, ada, lathe, .. } = shop_floor()
    expect log_time(ada, "nothing", saturday("10:00", "11:00")) fails e
      and e.message == "Choose a machine."
    expect log_time(ada, lathe, times("2027-03-01", "09:00", "17:00")) fails e
      and e.message.contains("hasn't come yet")

    seen = own_entry(ada, lathe, saturday("10:00", "11:00"))
    id = ada.send(Server.entries.log(seen))
    retire(sade, lathe)
    expect log_time(ada, lathe, saturday("12:00", "13:00")) fails e
      and e.message == "That machine has been retired."
    shorter = EntryDetails { ..seen, times: saturday("10:00", "10:30") }
    expect ada.send(Server.entries.update(id, Edit.of(seen, shorter))) == shorter
  })
}

// ## Through the page

test "a member logs time, is told of a clash, corrects it and removes it"
    with scenarios, test_tabs {
  play(() => {
    lathe = add_machine(signed_in("admin"), "Lathe", 1_500)
    _ = log_time(invited("Bayo"), lathe, saturday("10:00", "11:00"))
    tab = invited("Ada").open_tab("/log")
    expect tab.is_visible("You have no entries in this month.")
    tab.click("Log machine time")
    expect tab.value("Date") == "2027-03-01" and not tab.is_visible("Member")
    tab.type("Machine", "Lathe (1,500 W)")
    type_times(tab, "2027-02-27", "12:00", "10:30")
    expect tab.is_visible("That's 22 h 30 min, ending the next day.")
    type_times(tab, "2027-02-27", "10:30", "12:00")
    tab.click("Log it")
    expect tab.is_visible("Bayo has already claimed Lathe for Sat 27 Feb 2027, 10:00–11:00.")
    tab.type("From", "11:00")
    tab.click("Log it")

    tab.click("Correct Lathe, Sat 27 Feb 2027, 11:00–12:00")
    tab.type("Until", "12:15")
    tab.click("Save")
    tab.click("Remove Lathe, Sat 27 Feb 2027, 11:00–12:15")
    tab.click("Remove")
    expect tab.is_visible("You have no entries in this month.")
  })
}

test "an entry is logged once, whatever the network does" with scenarios, test_tabs {
  play(() => {
    _ = add_machine(signed_in("admin"), "Lathe", 1_500)
    tab = invited("Ada").open_tab("/log")
    tab.click("Log machine time")
    tab.type("Machine", "Lathe (1,500 W)")
    type_times(tab, "2027-03-01", "08:00", "09:00")
    tab.set_network(each(:lost_request(1), :lost_reply(1)))
    tab.click("Log it")
    wait(45s)
    expect column(tab, ".entries", 2) == ["08:00–09:00"] and not tab.is_visible("Log it")
  })
}

test "a steward logs for a member, and isn't offered a retired machine" with scenarios, test_tabs {
  play(() => {
    shop = workshop()
    _ = shop.sade.send(Server.machines.add(MachineDetails {
      name: "Kiln",
      watts: 900,
      is_retired: true,
    }))

    tab = shop.sade.open_tab("/runs/{shop.run}")
    tab.click("Log machine time")
    expect tab.value("Member") == id_of(shop.sade)
    expect tab.texts(css("dialog option"))
      == ["Ada", "Admin", "Bayo", "Sade", "Choose a machine", "Drill (500 W)", "Lathe (1,500 W)"]
    tab.type("Member", "Bayo")
    tab.type("Machine", "Drill (500 W)")
    tab.type("From", "13:00")
    tab.click("Log it")
    expect column(tab, ".entries", 1) == ["Ada", "Ada", "Bayo", "Bayo Logged by Sade"]
  })
}

test "the form warns of an entry that misses an overnight run by a day" with scenarios, test_tabs {
  play(() => {
    run = record_run(signed_in("admin"), saturday("23:00", "02:00"), 6_000)
    tab = invited("Ada").open_tab("/runs/{run}")
    tab.click("Log machine time")
    tab.type("From", "01:00")
    expect tab.is_visible("That's outside this run. Check the date.")
    tab.type("Date", "2027-02-28")
    expect not tab.is_visible("That's outside this run. Check the date.")
  })
}
