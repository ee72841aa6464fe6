import test_tabs { BrowserTab, css }
import server/scenarios
import ./main { play_with_files }
import ./helpers/accounts { signed_in }
import ./helpers/screens { column }

// A data folder that was saved when members still shared the unclaimed minutes' load. Its one run
// is 10:00–14:00 on 2 January 2027, and was settled with only ten minutes of Ada's on a 60 W iron.
// No later build can make it again.
const store_0: [u8] = embed "earlier_store/state.0"
const store_1: [u8] = embed "earlier_store/state.1"
const store_end: [u8] = embed "earlier_store/state.end"

const todays_rule = "The makerspace pays for an unclaimed minute in full"
const earlier_rule = "settled under an earlier rule: members shared all of its load by energy"

fn says(tab: BrowserTab, words: Str) -> Bool { tab.has_text(css("main"), words) }

test "a run that was settled under the earlier rule keeps its charges until it's reopened"
    with scenarios, test_tabs {
  files: [(Str, [u8])] = [
    ("data/state.0", store_0),
    ("data/state.1", store_1),
    ("data/state.end", store_end),
  ]
  play_with_files(files, () => {
    steward = signed_in("admin")
    expect steward.get("/charges/2027-01").body.lines()[1..] == [
      "2027-01-02,10:00,14:00,Settled,Ada,10,200,7200,7400",
      "2027-01-02,10:00,14:00,Settled,The makerspace,230,4600,0,4600",
    ]

    tab = steward.open_tab("/balances")
    tab.click("Ada")
    adas_statement = tab.address()
    expect column(tab, ".statement", 3) == ["₦7,400"]
    expect tab.texts(css(".stats dd")) == ["₦7,400", "₦7,400", "₦0"]

    tab.click("Run, 10:00–14:00")
    expect column(tab, ".charges", 5) == ["₦7,400", "₦4,600", "₦12,000"]
    expect tab.is_visible("₦7,200 of it for 10 Wh of work") and tab.count(css(".alert")) == 0
    expect says(tab, earlier_rule) and not says(tab, todays_rule)

    tab.click("Reopen the run")
    tab.click("Reopen")
    expect column(tab, ".charges", 5) == ["₦500", "₦11,500", "₦12,000"]
    expect says(tab, todays_rule) and not says(tab, earlier_rule)

    tab.click("Settle the run")
    tab.click("Settle")
    expect tab.is_visible("Reopen the run")
    expect says(tab, todays_rule) and not says(tab, earlier_rule)
    tab.visit(adas_statement)
    expect tab.texts(css(".stats dd")) == ["₦500", "₦500", "₦0"]

    // The folder has an Admin already, so this steward is the second.
    expect column(tab, ".statement", 1) == [
      "Run, 10:00–14:00",
      "Run, 10:00–14:00, charged ₦7,400 Reopened by Admin 2 on Mon 1 Mar 2027",
    ]
    expect column(tab, ".statement", 3) == ["₦500", "₦0"]
  })
}
