// Home's figures, and what it says to a new makerspace. Its timers are in on_now.tests.
import test_tabs { css }
import server/scenarios
import ./main { play }
import ./payments
import ./helpers/accounts { id_of, invited, signed_in }
import ./helpers/actions { record_run, settle_run }
import ./helpers/dates { saturday }
import ./helpers/makerspace { workshop }
import ./helpers/screens { column }

test "the first screen keeps what's owed apart from what's still open" with scenarios, test_tabs {
  play(() => {
    shop = workshop()
    _ = record_run(shop.sade, saturday("15:00", "17:00"), 3_000)
    _ = record_run(shop.sade, saturday("20:00", "21:00"), 1_000)
    settle_run(shop.sade, shop.run)
    _ = shop.sade.send(Server.payments.record(id_of(shop.bayo), 5_000, "Cash"))
    tab = shop.bayo.open_tab("/")
    expect tab.texts(css(".stats dt"))
      == ["In credit", "Charged so far", "Paid so far", "In open runs"]
    expect tab.texts(css(".stats dt + dd")) == ["₦1,358", "₦3,642", "₦5,000", "₦1,500"]
    expect column(tab, ".runs", 4) == ["–", "₦1,500"]
    expect column(tab, ".statement", 1) == ["Payment: Cash Recorded by Sade", "Run, 10:00–14:00"]
  })
}

test "a new makerspace tells its steward how to begin" with scenarios, test_tabs {
  play(() => {
    tab = signed_in("admin").open_tab("/")
    expect tab.texts(css(".stats dt + dd")) == ["₦0", "₦0", "₦0", "₦0"]
    expect tab.texts(css(".one-line > *")) == ["Open runs", "None to settle"]
    tab.click("List the machines")
    expect tab.is_visible("Add a machine")
  })
}

test "a new makerspace tells a member that a steward has to list the machines"
    with scenarios, test_tabs {
  play(() => {
    tab = invited("Ada").open_tab("/")
    expect tab.is_visible("Hello, Ada") and not tab.is_visible("Getting started")
    for button in ["Start a machine", "Log machine time"] {
      tab.click(button)
      expect tab.texts(css("dialog .alert")) == ["A steward has to list the machines first."]
      tab.click("Cancel")
    }
  })
}

test "with no open runs, their section is one line on a small phone" with scenarios, test_tabs {
  play(() => {
    tab = signed_in("admin").open_tab("/")
    tab.resize(320, 640)
    (heading, words) = (tab.bounding_box(css(".one-line h2")), tab.bounding_box(css(".one-line p")))
    expect heading.y < words.y + words.height and words.y < heading.y + heading.height
    expect heading.height < 32.0 and words.height < 32.0
  })
}
