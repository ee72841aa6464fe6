import test_tabs { css }
import server/scenarios { becomes_true, wait }
import ../share/clock { times }
import ./main { play }
import ./helpers/accounts { invited, signed_in }
import ./helpers/actions { add_machine, log_time, record_run }
import ./helpers/dates { monday, saturday }
import ./helpers/makerspace { Workshop, shop_floor, workshop }
import ./helpers/screens { column, month_in }

test "a run shows each person's idling and load, and they add up" with scenarios, test_tabs {
  play(() => {
    shop = workshop()
    tab = shop.ada.open_tab("/runs/{shop.run}")
    expect tab.texts(css(".stats dd")) == [
      "₦12,000", "₦3,000 an hour", "₦4,800", "40%, just to keep it on", "₦7,200",
      "₦5,399 of it for 3.50 kWh of work", "₦5,357", "₦1,200 of it to keep it on alone",
    ]
    expect tab.texts(css(".payer-name")) == ["Ada", "Bayo", "The makerspace", "The whole run"]
    expect tab.texts(css(".payer small"))
      == ["1 h 30 min, 2.50 kWh", "2 h, 1.00 kWh", "1 h unclaimed", "4 h, 3.50 kWh"]
    expect column(tab, ".charges", 2) == ["₦1,200 for 1 h", "₦1,800 for 1 h 30 min", "–", "–"]
    expect column(tab, ".charges", 3) == ["₦1,500", "₦2,100", "₦1,200", "₦4,800"]
    expect column(tab, ".charges", 4) == ["₦3,857", "₦1,542", "₦1,801", "₦7,200"]
    expect column(tab, ".charges", 5) == ["₦5,357", "₦3,642", "₦3,001", "₦12,000"]
    expect column(tab, ".entries", 1) == ["Ada", "Ada", "Bayo"]
    expect column(tab, ".entries", 4) == ["1 h 30 min", "30 min", "2 h"]
    expect tab.count(css(".row-buttons")) == 2 and not tab.is_visible("More")
  })
}

test "one member logs time from the run's screen, and another's share drops as they watch"
    with scenarios, test_tabs {
  play(() => {
    shop = workshop()
    (adas, chis) =
      (shop.ada.open_tab("/runs/{shop.run}"), invited("Chi").open_tab("/runs/{shop.run}"))
    chis.click("Log machine time")
    expect chis.value("Date") == "2027-02-27" and chis.value("Until") == "14:00"
    chis.type("Machine", "Lathe (1,500 W)")
    chis.type("From", "13:00")
    chis.click("Log it")
    expect becomes_true(
      15s,
      () => column(adas, ".charges", 5) == ["₦5,100", "₦3,540", "₦3,360", "₦0", "₦12,000"],
    )
  })
}

test "the only member to log time doesn't pay for the empty minutes" with scenarios, test_tabs {
  play(() => {
    shop = shop_floor().with_run(saturday("10:00", "14:00"))
    _ = log_time(shop.ada, add_machine(shop.sade, "Iron", 60), saturday("10:00", "10:10"))
    tab = shop.ada.open_tab("/runs/{shop.run}")
    expect column(tab, ".charges", 5) == ["₦500", "₦11,500", "₦12,000"]
    expect column(tab, ".charges", 3) == ["₦200", "₦4,600", "₦4,800"]
    expect column(tab, ".charges", 4) == ["₦300", "₦6,900", "₦7,200"]
    expect tab.texts(css(".alert")) == [
      "Only 10 min of this run is claimed, so the makerspace is paying ₦11,500 of its ₦12,000. Entries may be missing.",
    ]
    expect tab.texts(css("section > p.muted")) == [
      "Each minute's idling is shared equally by the people working in it, so someone who kept it on alone pays all of those minutes' idling. The makerspace pays for an unclaimed minute in full, both its idling and its load. A minute is claimed if anyone has a machine logged in it. The members' load is the run's load, times the claimed minutes, divided by the run's minutes. That sum is shared by the energy used over the whole run. The sum and each share are rounded down, and the makerspace pays the rest.",
    ]
  })
}

test "a run that's under half claimed carries a warning" with scenarios, test_tabs {
  play(() => {
    shop = workshop()
    run = record_run(shop.sade, saturday("18:00", "20:00"), 6_000, idling_percent: each(40, 100))
    tab = shop.sade.open_tab("/runs/{run}")
    expect tab.texts(css(".alert")) == [
      "None of this run is claimed, so the makerspace is paying ₦6,000 of its ₦6,000. Entries may be missing.",
    ]
    _ = log_time(shop.ada, shop.drill, saturday("18:00", "18:30"))
    warning =
      "Only 30 min of this run is claimed, so the makerspace is paying ₦4,500 of its ₦6,000."
    expect becomes_true(15s, () => tab.has_text(css(".alert"), warning))
    _ = log_time(shop.bayo, shop.drill, saturday("18:30", "19:00"))
    expect becomes_true(15s, () => tab.count(css(".alert")) == 0)
  })
}

test "the makerspace pays for a run with no entries" with scenarios, test_tabs {
  play(() => {
    run = record_run(signed_in("admin"), saturday("10:00", "11:00"), 2_500)
    tab = invited("Ada").open_tab("/runs/{run}")
    expect column(tab, ".charges", 5) == ["₦2,500", "₦2,500"]
    expect tab.is_visible("You logged no time")
      and tab.is_visible("Nobody has logged any time in this run.")
  })
}

test "a month lists the runs that began in it, and adds them up" with scenarios, test_tabs {
  play(() => {
    shop = workshop()
    _ = record_run(shop.sade, times("2027-02-28", "23:30", "00:15"), 2_000)
    _ = record_run(shop.sade, times("2027-03-01", "00:15", "01:00"), 900)
    tab = shop.bayo.open_tab("/runs")
    expect column(tab, ".runs", 3) == ["₦900"] and not tab.is_visible("Later")
    expect not tab.is_visible("Record a run")

    tab.click("Earlier")
    expect tab.texts(css(".stats dd"))
      == ["₦14,000", "2 runs, 4 h 45 min", "₦3,600", "₦5,399", "₦5,001"]
    expect column(tab, ".runs", 1)
      == ["Sun 28 Feb 2027 23:30–00:15, 45 min", "Sat 27 Feb 2027 10:00–14:00, 4 h"]
    expect column(tab, ".runs", 4) == ["–", "₦3,642"]
    for (part, naira) in [("idling", 3_600), ("load", 5_399), ("unclaimed", 3_001)] {
      style = tab.attribute(css("tr:has(strong) .split-bar .{part}"), "style")
      expect style == "flex-grow: {naira};"
    }

    tab.click("Earlier")
    expect tab.is_visible("No runs are recorded in this month.")
  })
}

test "Runs follows the latest run until a month is chosen" with scenarios, test_tabs {
  play(() => {
    Workshop { sade, ada, bayo, .. } = shop_floor().with_run(saturday("10:00", "14:00"))
    (adas, bayos) = (ada.open_tab("/runs"), bayo.open_tab("/runs"))
    expect month_in(adas) == "February 2027"
    bayos.click("Later")
    bayos.click("Earlier")
    _ = record_run(sade, monday("08:00", "09:00"), 3_000)
    wait(15s)
    expect month_in(adas) == "March 2027" and month_in(bayos) == "February 2027"
  })
}

test "the timeline draws who shared each minute, and cuts entries at the run's ends"
    with scenarios, test_tabs {
  play(() => {
    shop = workshop()
    tab = shop.ada.open_tab("/runs/{shop.run}")
    expect tab.texts(css(".crews span")) == ["Ada alone", "÷2", "Bayo alone", ""]
    expect tab.texts(css(".machine span")) == ["Ada", "Ada", "Bayo"]
    expect tab.texts(css(".ticks span")) == ["10:00", "11:00", "12:00", "13:00", "14:00"]
    for (bar, place) in [
      ("10:00–11:00: Ada alone", "left: 0%; width: 25%;"),
      ("11:00–11:30: Ada, Bayo", "left: 25%; width: 12.5%;"),
      ("11:30–13:00: Bayo alone", "left: 37.5%; width: 37.5%;"),
      ("13:00–14:00: Nobody", "left: 75%; width: 25%;"),
      ("10:00–11:30: Ada", "left: 0%; width: 37.5%;"),
      ("10:15–10:45: Ada", "left: 6.25%; width: 12.5%;"),
      ("11:00–13:00: Bayo", "left: 25%; width: 50%;"),
    ] {
      expect tab.attribute(css("[aria-label='{bar}']"), "style") == place
    }
  })
}

test "an entry that crosses two runs pays in each for its minutes there" with scenarios, test_tabs {
  play(() => {
    shop = workshop()
    earlier = record_run(shop.sade, saturday("08:30", "09:30"), 3_000)
    tab = shop.ada.open_tab("/runs/{earlier}")
    expect column(tab, ".entries", 4) == ["30 min"]
    expect column(tab, ".charges", 5) == ["₦1,500", "₦1,500", "₦3,000"]
  })
}
