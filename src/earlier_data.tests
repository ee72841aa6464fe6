// Data folders that earlier builds saved still open. No later build can make them again.
import test_tabs { BrowserTab, css }
import server/scenarios
import ./machines
import ./main { play_on_data }
import ./helpers/accounts { signed_in }
import ./helpers/actions { start_timer }
import ./helpers/screens { column, is_off, on_now }

// This was saved when members still shared the unclaimed minutes' load. Its one run is 10:00–14:00
// on 2 January 2027, and was settled with only ten minutes of Ada's on a 60 W iron.
const under_earlier_rule = embed "earlier_store/"

// This was saved before there were timers. On 2 January 2027 a run was settled, reopened and
// settled again with Ada's entry, another is open, and the kiln is retired.
const before_timers = embed "store_before_timers/"

const todays_rule = "The makerspace pays for an unclaimed minute in full"
const earlier_rule = "settled under an earlier rule: members shared all of its load by energy"

fn says(tab: BrowserTab, words: Str) -> Bool { tab.has_text(css("main"), words) }

test "a run that was settled under the earlier rule keeps its charges until it's reopened"
    with scenarios, test_tabs {
  play_on_data(under_earlier_rule, () => {
    steward = signed_in("admin")
    expect steward.get("/charges/2027-01").body.lines()[1..] == [
      "2027-01-02,10:00,14:00,Settled,Ada,10,200,7200,7400",
      "2027-01-02,10:00,14:00,Settled,The makerspace,230,4600,0,4600",
    ]

    tab = steward.open_tab("/balances")
    tab.click("Ada")
    adas_statement = tab.address()
    expect column(tab, ".statement", 3) == ["₦7,400"]
    expect tab.texts(css(".stats dd")) == ["₦7,400", "₦7,400", "₦0"]

    tab.click("Run, 10:00–14:00")
    expect column(tab, ".charges", 5) == ["₦7,400", "₦4,600", "₦12,000"]
    expect tab.is_visible("₦7,200 of it for 10 Wh of work") and tab.count(css(".alert")) == 0
    expect says(tab, earlier_rule) and not says(tab, todays_rule)

    tab.click("Reopen the run")
    tab.click("Reopen")
    expect column(tab, ".charges", 5) == ["₦500", "₦11,500", "₦12,000"]
    expect says(tab, todays_rule) and not says(tab, earlier_rule)

    tab.click("Settle the run")
    tab.click("Settle")
    expect tab.is_visible("Reopen the run")
    expect says(tab, todays_rule) and not says(tab, earlier_rule)
    tab.visit(adas_statement)
    expect tab.texts(css(".stats dd")) == ["₦500", "₦500", "₦0"]

    // The folder has an Admin already, so this steward is the second.
    expect column(tab, ".statement", 1) == [
      "Run, 10:00–14:00",
      "Run, 10:00–14:00, charged ₦7,400 Reopened by Admin 2 on Mon 1 Mar 2027",
    ]
    expect column(tab, ".statement", 3) == ["₦500", "₦0"]
  })
}

test "earlier data opens with nothing on or waiting, and the same bills and statements"
    with scenarios, test_tabs {
  play_on_data(before_timers, () => {
    steward = signed_in("admin")
    tab = steward.open_tab("/")
    expect on_now(tab) == [is_off] and not tab.is_visible("Waiting runs")
    tab.click("Start a machine")
    expect tab.texts(css(".machine-buttons button")) == ["Drill", "Lathe"]
    tab.click("Start Lathe")
    expect start_timer(steward, steward.send(Server.machines.list())[2].id) fails e
      and e.message == "That machine has been retired."

    expect steward.get("/charges/2027-01").body.lines()[1..] == [
      "2027-01-02,10:00,14:00,Settled,Ada,120,1800,4800,6600",
      "2027-01-02,10:00,14:00,Settled,Bayo,180,3000,2400,5400",
      "2027-01-02,10:00,14:00,Settled,The makerspace,0,0,0,0",
      "2027-01-02,15:00,16:00,Open,Ada,30,600,900,1500",
      "2027-01-02,15:00,16:00,Open,The makerspace,30,600,900,1500",
    ]
    tab.click("Balances")
    expect column(tab, ".balances", 1)[..2] == ["A Ada", "B Bayo"]
    expect column(tab, ".balances", 4)[..2] == ["₦6,600", "₦400"]
    tab.click("Bayo")
    expect column(tab, ".statement", 1) == [
      "Payment: Cash Recorded by Admin · Void",
      "Run, 10:00–14:00",
      "Run, 10:00–14:00, charged ₦9,000 Reopened by Admin on Sat 9 Jan 2027",
    ]
    expect column(tab, ".statement", 4) == ["₦400", "₦5,400", "₦0"]
  })
}
