import calls { Edit, Seen }
import test_tabs { wait }
import server/scenarios
import ../share/clock { times }
import ./main { play }
import ./people
import ./helpers/accounts { id_of, signed_in }
import ./helpers/actions {
  log_time, own_entry, record_run, retire, settle_run, start_timer, stop_timer,
}
import ./helpers/dates { monday, saturday }
import ./helpers/makerspace { Floor, shop_floor }
import ./helpers/screens { column, has_form, month_in, type_times }

test "a member's log shows how much of each entry was on the generator" with scenarios, test_tabs {
  play(() => {
    Floor { sade, ada, bayo, lathe, drill } = shop_floor()
    _ = record_run(sade, saturday("09:00", "10:20"), 3_000)
    _ = record_run(sade, saturday("11:00", "14:00"), 6_000)
    _ = log_time(ada, lathe, times("2027-01-31", "23:59", "01:00"))
    _ = log_time(ada, lathe, saturday("10:00", "12:00"))
    _ = log_time(bayo, drill, saturday("10:00", "12:00"))
    _ = sade.send(Server.entries.log(own_entry(ada, drill, times("2027-02-01", "00:00", "00:45"))))

    tab = ada.open_tab("/log")
    expect column(tab, ".entries", 1) == ["Sat 27 Feb 2027", "Mon 1 Feb 2027 Logged by Sade"]
    expect column(tab, ".entries", 2) == ["10:00–12:00", "00:00–00:45"]
    expect column(tab, ".entries", 3) == ["Lathe 1,500 W", "Drill 500 W"]
    expect column(tab, ".entries", 4) == ["1 h 20 min", "No run"]
    tab.click("Earlier")
    expect tab.is_visible("January 2027") and column(tab, ".entries", 2) == ["23:59–01:00"]
  })
}

const saturdays_lathe = "Correct Lathe, Sat 27 Feb 2027, 10:00–11:00"

test "My log keeps February and my correction when a steward stops my March timer"
    with scenarios, test_tabs {
  play(() => {
    Floor { sade, ada, lathe, drill, .. } = shop_floor()
    _ = log_time(ada, lathe, saturday("10:00", "11:00"))
    drilling = start_timer(ada, drill)
    wait(1h)
    tab = ada.open_tab("/log")
    tab.click(saturdays_lathe)
    tab.type("Until", "12:00")
    _ = stop_timer(sade, drill, drilling)
    wait(5s)
    expect month_in(tab) == "February 2027" and tab.value("Until") == "12:00"
    tab.click("Save")
    expect column(tab, ".entries", 2) == ["10:00–12:00"]

    tab.click("Later")
    expect month_in(tab) == "March 2027" and column(tab, ".entries", 2) == ["10:00–11:00"]
    expect column(tab, ".entries", 3) == ["Drill 500 W"]
    tab.click("Earlier")
    expect month_in(tab) == "February 2027" and not has_form(tab)
  })
}

type Arrival = by_address | by_link | by_link_from_another_month | by_logging_time

type OthersSave =
  | logs_in_january
  | logs_in_march
  | moves_latest
  | removes_latest
  | gives_away_latest
  | settles_a_run
  | retires_the_machine
  | makes_me_a_steward

test "nothing that someone else saves changes my log's month, or closes my correction"
    with scenarios, test_tabs {
  (arrival, save) = (each(Arrival.all), each(OthersSave.all))
  play(() => {
    Floor { sade, ada, bayo, lathe, drill } = shop_floor()
    _ = log_time(ada, lathe, saturday("10:00", "11:00"))
    _ = log_time(ada, lathe, times("2027-01-09", "10:00", "11:00"))
    latest = own_entry(ada, drill, saturday("14:00", "15:00"))
    if arrival is not :by_logging_time { _ = ada.send(Server.entries.log(latest)) }
    tab = ada.open_tab(if arrival is :by_link { "/" } else { "/log" })
    match arrival {
      :by_address => {}
      :by_link => tab.click("My log")
      :by_link_from_another_month => {
        tab.click("Earlier")
        tab.click("My log")
      }
      :by_logging_time => {
        expect month_in(tab) == "January 2027"
        tab.click("Log machine time")
        tab.type("Machine", "Drill (500 W)")
        type_times(tab, "2027-02-27", "14:00", "15:00")
        tab.click("Log it")
        wait(1s)
      }
    }

    tab.click(saturdays_lathe)
    tab.type("Until", "12:00")
    id = copy ada.send(Server.logbook.mine(none)).entries[0].id
    in_january = EntryDetails { ..latest, times: times("2027-01-09", "14:00", "15:00") }
    in_march = EntryDetails { ..latest, times: monday("08:00", "09:00") }
    bayos = EntryDetails { ..latest, member_id: id_of(bayo) }
    match save {
      :logs_in_january => _ = sade.send(Server.entries.log(in_january))
      :logs_in_march => _ = sade.send(Server.entries.log(in_march))
      :moves_latest => _ = sade.send(Server.entries.update(id, Edit.of(latest, in_march)))
      :removes_latest => sade.send(Server.entries.remove(id, Seen.of(latest)))
      :gives_away_latest => _ = sade.send(Server.entries.update(id, Edit.of(latest, bayos)))
      :settles_a_run => settle_run(sade, record_run(sade, saturday("09:00", "16:00"), 3_000))
      :retires_the_machine => retire(sade, lathe)
      :makes_me_a_steward => signed_in("admin").send(Server.people.set_role(id_of(ada), :steward))
    }

    wait(15s)
    expect month_in(tab) == "February 2027" and tab.value("Until") == "12:00"
  })
}

test "a log with no entries keeps its month too" with scenarios, test_tabs {
  play(() => {
    Floor { sade, ada, lathe, .. } = shop_floor()
    tab = ada.open_tab("/log")
    _ = sade.send(Server.entries.log(own_entry(ada, lathe, saturday("10:00", "11:00"))))
    wait(15s)
    expect month_in(tab) == "March 2027"
  })
}

test "a correction that closed as its entry left the screen stays closed when that's back"
    with scenarios, test_tabs {
  (is_in_my_log, is_moved_by_me) = (each(true, false), each(true, false))
  play(() => {
    Floor { sade, ada, lathe, .. } = shop_floor()
    run = record_run(sade, saturday("10:00", "11:00"), 3_000)
    here = own_entry(ada, lathe, saturday("10:00", "11:00"))
    away = own_entry(ada, lathe, times("2027-01-09", "10:00", "11:00"))
    id = ada.send(Server.entries.log(here))
    tab = ada.open_tab(if is_in_my_log { "/log?month=2027-02" } else { "/runs/{run}" })
    tab.click(saturdays_lathe)
    expect has_form(tab)
    if is_moved_by_me {
      tab.type("Date", "2027-01-09")
      tab.click("Save")
    } else {
      _ = sade.send(Server.entries.update(id, Edit.of(here, away)))
    }

    wait(15s)
    expect not has_form(tab)
    _ = sade.send(Server.entries.update(id, Edit.of(away, here)))
    wait(15s)
    expect not has_form(tab) and tab.is_visible(saturdays_lathe)
  })
}

test "a correction that was closed by Back stays closed at Forward" with scenarios, test_tabs {
  play(() => {
    Floor { ada, lathe, .. } = shop_floor()
    _ = log_time(ada, lathe, saturday("10:00", "11:00"))
    tab = ada.open_tab("/log?month=2027-03")
    tab.click("Earlier")
    tab.click(saturdays_lathe)
    tab.back()
    expect month_in(tab) == "March 2027" and not has_form(tab)
    tab.forward()
    expect month_in(tab) == "February 2027" and not has_form(tab)
  })
}
