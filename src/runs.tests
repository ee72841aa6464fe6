import test_tabs { css }
import server/scenarios { becomes_true }
import ../share/clock { times }
import ./main { play }
import ./helpers/accounts { invited, signed_in }
import ./helpers/actions { record_run }
import ./helpers/dates { saturday }
import ./helpers/makerspace { Workshop, shop_floor, workshop }
import ./helpers/screens { column, type_times }

test "a run can't share a minute with another, even one from the night before" with scenarios {
  play(() => {
    steward = signed_in("admin")
    _ = record_run(steward, times("2027-02-26", "20:00", "06:30"), 20_000)
    expect record_run(steward, times("2027-02-27", "06:29", "08:00"), 3_000) fails e
      and e.message == "That overlaps the run of Fri 26 Feb 2027, 20:00–06:30."
    _ = record_run(steward, times("2027-02-27", "06:30", "08:00"), 3_000)
  })
}

test "a run has to be over, and to have believable times" with scenarios {
  play(() => {
    steward = signed_in("admin")
    for (when, reason) in [
      (times("2027-03-01", "09:00", "10:01"), "That ends on Mon 1 Mar 2027 at 10:01"),
      (times("2027-03-01", "09:00", "08:00"), "That ends on Tue 2 Mar 2027 at 08:00"),
      (times("9999-12-31", "23:00", "22:00"), "hasn't come yet"),
      (times("2027-02-27", "09:00", "09:00"), "It can't end in the minute that it starts."),
      (times("0027-02-27", "09:00", "10:00"), "Check the year."),
    ] {
      expect record_run(steward, when, 3_000) fails e and e.message.contains(reason)
    }

    _ = record_run(steward, times("2027-03-01", "09:00", "10:00"), 3_000)
  })
}

test "the idling portion that's offered is the latest run's" with scenarios {
  play(() => {
    steward = signed_in("admin")
    expect steward.send(Server.runs.usual_idling()) == 40
    _ = record_run(steward, times("2027-02-27", "09:00", "10:00"), 3_000, idling_percent: 35)
    _ = record_run(steward, times("2027-02-20", "09:00", "10:00"), 3_000, idling_percent: 50)
    expect steward.send(Server.runs.usual_idling()) == 35
  })
}

test "a run isn't changed or deleted by a member, or from a screen that's behind" with scenarios {
  play(() => {
    (steward, ada) = (signed_in("admin"), invited("Ada"))
    seen = RunDetails {
      times: times("2027-02-27", "09:00", "10:00"),
      fuel_cost: 3_000,
      idling_percent: 40,
    }

    id = steward.send(Server.runs.record(seen))
    correct = Server.runs.update(id, Edit.of(seen, RunDetails { ..seen, fuel_cost: 3_500 }))
    delete = Server.runs.delete(id, Seen.of(seen))
    expect ada.send(correct) fails e and e.kind is :forbidden
    expect ada.send(delete) fails e and e.kind is :forbidden

    expect steward.send(correct).fuel_cost == 3_500
    expect steward.send(correct) fails e and e.code == "changed_elsewhere"
    expect steward.send(delete) fails e and e.code == "changed_elsewhere"
  })
}

test "a steward records a run, corrects it and deletes it" with scenarios, test_tabs {
  play(() => {
    tab = workshop().sade.open_tab("/runs")
    tab.click("Record a run")
    type_times(tab, "2027-02-27", "13:30", "15:00")
    tab.type("Fuel cost (₦)", "3000")
    tab.click("Record")
    expect tab.is_visible("That overlaps the run of Sat 27 Feb 2027, 10:00–14:00.")
    tab.type("From", "14:00")
    tab.click("Record")
    expect column(tab, ".charges", 3) == ["₦1,200", "₦0", "₦1,200"]

    tab.click("More")
    tab.click("Correct the run")
    tab.type("Idling portion (%)", "25")
    tab.click("Save")
    expect column(tab, ".charges", 3) == ["₦750", "₦0", "₦750"]

    tab.click("More")
    tab.click("Delete the run")
    tab.click("Delete")
    expect column(tab, ".runs", 3) == ["₦12,000"]
  })
}

test "a member who is looking at a run is told when it's deleted" with scenarios, test_tabs {
  play(() => {
    Workshop { sade, ada, run, .. } = shop_floor().with_run(saturday("10:00", "14:00"))
    (sades, adas) = (sade.open_tab("/runs/{run}"), ada.open_tab("/runs/{run}"))
    sades.click("More")
    sades.click("Delete the run")
    sades.click("Delete")
    expect sades.address() == "/runs" and sades.texts(css("h1")) == ["Runs"]
    expect becomes_true(
      15s,
      () => adas.is_visible("There's no such run. It may have been deleted."),
    )
    adas.click("Go to the first screen")
    expect adas.address() == "/" and adas.is_visible("Hello, Ada")
  })
}
