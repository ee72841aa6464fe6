import test_tabs { BrowserTab, css, wait }
import server/scenarios
import ../share/clock { times }
import ./account { joined, signed_in }
import ./entries { log_time, own_entry, saturday }
import ./machines { add_machine }
import ./main { play }
import ./runs { record_run }
import ./timers { Floor, shop_floor, start_timer, stop_timer }

// Reads a column of a table from top to bottom. The first is 1.
pub fn column(tab: BrowserTab, table: Str, number: Int) -> List<Text> {
  tab.texts(css("{table} tbody td:nth-child({number})"))
}

pub fn type_times(tab: BrowserTab, date: Str, from: Str, until: Str) {
  tab.type("Date", date)
  tab.type("From", from)
  tab.type("Until", until)
}

test "a member's log shows how much of each entry was on the generator" with scenarios, test_tabs {
  play(() => {
    (steward, ada) = (signed_in("admin"), joined("Ada"))
    (lathe, drill) = (add_machine(steward, "Lathe", 1_500), add_machine(steward, "Drill", 500))
    _ = record_run(steward, saturday("09:00", "10:20"), 3_000)
    _ = record_run(steward, saturday("11:00", "14:00"), 6_000)
    _ = log_time(ada, lathe, times("2027-01-31", "23:59", "01:00"))
    _ = log_time(ada, lathe, saturday("10:00", "12:00"))
    _ = log_time(joined("Bayo"), drill, saturday("10:00", "12:00"))
    _ = steward.send(
      Server.entries.log(own_entry(ada, drill, times("2027-02-01", "00:00", "00:45")))
    )

    tab = ada.open_tab("/log")
    expect column(tab, ".entries", 1) == ["Sat 27 Feb 2027", "Mon 1 Feb 2027 Logged by Admin"]
    expect column(tab, ".entries", 2) == ["10:00–12:00", "00:00–00:45"]
    expect column(tab, ".entries", 3) == ["Lathe 1,500 W", "Drill 500 W"]
    expect column(tab, ".entries", 4) == ["1 h 20 min", "No run"]
    tab.click("Earlier")
    expect tab.is_visible("January 2027") and column(tab, ".entries", 2) == ["23:59–01:00"]
  })
}

test "a member logs time, is told of a clash, corrects it and removes it"
    with scenarios, test_tabs {
  play(() => {
    lathe = add_machine(signed_in("admin"), "Lathe", 1_500)
    _ = log_time(joined("Bayo"), lathe, saturday("10:00", "11:00"))
    tab = joined("Ada").open_tab("/log")
    expect tab.is_visible("You have no entries in this month.")
    tab.click("Log machine time")
    expect tab.value("Date") == "2027-03-01" and not tab.is_visible("Member")
    tab.type("Machine", "Lathe (1,500 W)")
    type_times(tab, "2027-02-27", "12:00", "10:30")
    expect tab.is_visible("That's 22 h 30 min, ending the next day.")
    type_times(tab, "2027-02-27", "10:30", "12:00")
    tab.click("Log it")
    expect tab.is_visible("Bayo has already claimed Lathe for Sat 27 Feb 2027, 10:00–11:00.")
    tab.type("From", "11:00")
    tab.click("Log it")

    tab.click("Correct Lathe, Sat 27 Feb 2027, 11:00–12:00")
    tab.type("Until", "12:15")
    tab.click("Save")
    tab.click("Remove Lathe, Sat 27 Feb 2027, 11:00–12:15")
    tab.click("Remove")
    expect tab.is_visible("You have no entries in this month.")
  })
}

test "an entry is logged once, whatever the network does" with scenarios, test_tabs {
  play(() => {
    _ = add_machine(signed_in("admin"), "Lathe", 1_500)
    tab = joined("Ada").open_tab("/log")
    tab.click("Log machine time")
    tab.type("Machine", "Lathe (1,500 W)")
    type_times(tab, "2027-03-01", "08:00", "09:00")
    tab.set_network(each(:lost_request(1), :lost_reply(1)))
    tab.click("Log it")
    wait(45s)
    expect column(tab, ".entries", 2) == ["08:00–09:00"] and not tab.is_visible("Log it")
  })
}

fn month_in(tab: BrowserTab) -> Text { tab.texts(css(".month-nav h2")).join("") }

fn has_form(tab: BrowserTab) -> Bool { tab.count(css("dialog[open]")) > 0 }

const saturdays_lathe = "Correct Lathe, Sat 27 Feb 2027, 10:00–11:00"

test "My log keeps February and my correction when a steward stops my March timer"
    with scenarios, test_tabs {
  play(() => {
    Floor { sade, ada, lathe, drill, .. } = shop_floor()
    _ = log_time(ada, lathe, saturday("10:00", "11:00"))
    drilling = start_timer(ada, drill)
    wait(1h)
    tab = ada.open_tab("/log")
    tab.click(saturdays_lathe)
    tab.type("Until", "12:00")
    _ = stop_timer(sade, drill, drilling)
    wait(5s)
    expect month_in(tab) == "February 2027" and tab.value("Until") == "12:00"
    tab.click("Save")
    expect column(tab, ".entries", 2) == ["10:00–12:00"]

    tab.click("Later")
    expect month_in(tab) == "March 2027" and column(tab, ".entries", 2) == ["10:00–11:00"]
    expect column(tab, ".entries", 3) == ["Drill 500 W"]
    tab.click("Earlier")
    expect month_in(tab) == "February 2027" and not has_form(tab)
  })
}
