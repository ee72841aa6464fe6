// A form has one date, so a start that's corrected across midnight moves the record by a day.
import calls { Edit }
import test_tabs { BrowserTab, css }
import server/scenarios { wait }
import ../share/clock { times }
import ./entries
import ./main { play }
import ./helpers/actions { log_time, own_entry, record_run, turn_off, turn_on }
import ./helpers/answers { log_of }
import ./helpers/dates { monday, saturday }
import ./helpers/makerspace { Floor, shop_floor }
import ./helpers/screens { column, type_times }

fn warnings(tab: BrowserTab) -> List<Text> { tab.texts(css("dialog .alert")) }

fn moved_to(day_and_times: Str) -> List<Text> {
  ["That moves it to {day_and_times}. Check the date."]
}

test "a start that's corrected across midnight warns, on the run's screen and in My log"
    with scenarios, test_tabs {
  play(() => {
    Floor { sade, ada, bayo, lathe, drill } = shop_floor()
    run = record_run(sade, times("2027-02-26", "22:00", "02:00"), 12_000)
    _ = log_time(bayo, drill, times("2027-02-26", "22:00", "02:00"))
    _ = log_time(ada, lathe, times("2027-02-26", "23:30", "02:00"))
    tab = ada.open_tab("/runs/{run}")
    tab.click("Correct Lathe, Fri 26 Feb 2027, 23:30–02:00")
    tab.type("From", "00:15")
    expect warnings(tab) == moved_to("Fri 26 Feb 2027, 00:15–02:00")
    tab.type("Date", "2027-02-27")
    expect warnings(tab).is_empty()
    tab.click("Save")
    expect tab.texts(css(".payer-name")) == ["Bayo", "Ada", "The makerspace", "The whole run"]
    expect column(tab, ".charges", 5) == ["₦6,863", "₦5,136", "₦1", "₦12,000"]

    tab.click("My log")
    tab.click("Correct Lathe, Sat 27 Feb 2027, 00:15–02:00")
    tab.type("From", "23:45")
    expect warnings(tab) == moved_to("Sat 27 Feb 2027, 23:45–02:00")
    tab.type("Date", "2027-02-26")
    tab.click("Save")
    tab.visit("/runs/{run}")
    expect tab.texts(css(".payer-name")) == ["Bayo", "Ada", "The makerspace", "The whole run"]
    expect column(tab, ".charges", 5) == ["₦6,129", "₦5,870", "₦1", "₦12,000"]
  })
}

test "one shared minute needs no warning, and a warning doesn't stop Save"
    with scenarios, test_tabs {
  play(() => {
    Floor { ada, lathe, .. } = shop_floor()
    _ = log_time(ada, lathe, saturday("10:00", "11:00"))
    tab = ada.open_tab("/log")
    tab.click("Correct Lathe, Sat 27 Feb 2027, 10:00–11:00")
    type_times(tab, "2027-02-27", "10:59", "12:00")
    expect warnings(tab).is_empty()
    tab.type("From", "11:00")
    expect warnings(tab) == moved_to("Sat 27 Feb 2027, 11:00–12:00")
    tab.click("Save")
    expect log_of(ada) == ["Lathe, Sat 27 Feb 2027, 11:00–12:00, by Ada"]
  })
}

test "a steward is warned of a run that slips back a day, whether it's recorded or waiting"
    with scenarios, test_tabs {
  play(() => {
    Floor { sade, bayo, .. } = shop_floor()
    run = record_run(sade, times("2027-02-25", "23:30", "02:00"), 12_000)
    wait(13h + 30m)
    running = turn_on(bayo)
    wait(2h + 30m)
    _ = turn_off(bayo, running)

    tab = sade.open_tab("/runs/{run}")
    tab.click("More")
    tab.click("Correct the run")
    tab.type("From", "00:15")
    expect warnings(tab) == moved_to("Thu 25 Feb 2027, 00:15–02:00")
    tab.click("Cancel")

    tab.click("Home")
    tab.click("Record Mon 1 Mar 2027, 23:30–02:00")
    expect warnings(tab).is_empty()
    tab.type("From", "00:15")
    expect warnings(tab) == moved_to("Mon 1 Mar 2027, 00:15–02:00")
  })
}

test "the old times are those that are saved now, if someone else has just moved the entry"
    with scenarios, test_tabs {
  play(() => {
    Floor { sade, ada, lathe, .. } = shop_floor()
    id = log_time(ada, lathe, saturday("10:00", "11:00"))
    tab = ada.open_tab("/log")
    tab.click("Correct Lathe, Sat 27 Feb 2027, 10:00–11:00")
    type_times(tab, "2027-02-27", "10:30", "11:30")
    saved = own_entry(ada, lathe, saturday("10:00", "11:00"))
    moved = own_entry(ada, lathe, saturday("14:00", "15:00"))
    _ = sade.send(Server.entries.update(id, Edit.of(saved, moved)))
    wait(5s)
    expect warnings(tab) == moved_to("Sat 27 Feb 2027, 10:30–11:30")
  })
}

type Correction = entry_in_my_log | entry_in_a_run | run | waiting_run

// Opens it for a record of Monday 1 March, 23:30–02:00.
fn Correction.open(self) -> BrowserTab {
  Floor { sade, lathe, .. } = shop_floor()
  wait(13h + 30m)
  running = turn_on(sade)
  wait(2h + 30m)
  _ = turn_off(sade, running)
  _ = log_time(sade, lathe, monday("23:30", "02:00"))
  label = "Mon 1 Mar 2027, 23:30–02:00"
  tab = sade.open_tab("/")
  tab.click("Record {label}")
  if self is :waiting_run { return tab }

  tab.type("Fuel cost (₦)", "12000")
  tab.click("Record")
  wait(1s)
  if self is :entry_in_my_log { tab.click("My log") }
  if self is :run { tab.click("More") }
  tab.click(if self is :run { "Correct the run" } else { "Correct Lathe, {label}" })
  tab
}

// Walks the clock from `from` to `until`, and counts each minute from Monday's first.
fn minutes_covered(days_after_monday: Int, from: Str, until: Str) -> List<Int> {
  typed = monday(from, until)
  var minute = days_after_monday * 1_440 + typed.from.hour * 60 + typed.from.minute
  var covered = List<Int>()
  while minute.floor_mod(1_440) != typed.to.hour * 60 + typed.to.minute {
    covered.push(minute)
    minute += 1
  }

  covered
}

test "every correction warns just when the typed times have none of the old minutes"
    with scenarios, test_tabs {
  correction = each(Correction.all)
  play(() => {
    tab = correction.open()
    old_minutes = Set.of(minutes_covered(0, "23:30", "02:00"))
    edges = ["23:29", "23:30", "23:31", "00:00", "01:59", "02:00"]
    for (days, date, day) in [
      (-1, "2027-02-28", "Sun 28 Feb 2027"),
      (0, "2027-03-01", "Mon 1 Mar 2027"),
      (1, "2027-03-02", "Tue 2 Mar 2027"),
    ] {
      tab.type("Date", date)
      for from in edges {
        tab.type("From", from)
        for until in edges.filter(it => it != from) {
          tab.type("Until", until)
          if minutes_covered(days, from, until).any(minute => old_minutes.has(minute)) {
            expect warnings(tab).is_empty()
          } else {
            expect warnings(tab) == moved_to("{day}, {from}–{until}")
          }
        }
      }
    }
  })
}
