// Follows the example in README.md, so change the two together.
import test_tabs { css, open_tab }
import server/scenarios { wait }
import ./main { play }
import ./helpers/screens { column, sign_in_by_form, type_times }

test "the example goes from an empty server to a settled run" with scenarios, test_tabs {
  play(() => {
    (tab, yesterday) = (open_tab("/"), "2027-02-28")
    sign_in_by_form(tab, "admin", "a-password")
    tab.click("Machines")
    for (name, watts) in [("Lathe", "1500"), ("Drill", "500")] {
      tab.click("Add a machine")
      tab.type("Name", name)
      tab.type("Power in watts", watts)
      tab.click("Add")
    }

    tab.click("People")
    for (name, email) in [("Ada", "ada@example.com"), ("Bayo", "bayo@example.com")] {
      tab.type("Their name", name)
      tab.type("Their email", email)
      tab.click("Invite")
      wait(1s)
    }

    tab.click("Runs")
    tab.click("Record a run")
    type_times(tab, yesterday, "10:00", "14:00")
    tab.type("Fuel cost (₦)", "12000")
    expect tab.value("Idling portion (%)") == "40"
    tab.click("Record")
    for (member, machine, from, until) in [
      ("Ada", "Lathe (1,500 W)", "10:00", "12:00"),
      ("Bayo", "Drill (500 W)", "11:00", "13:00"),
    ] {
      tab.click("Log machine time")
      tab.type("Member", member)
      tab.type("Machine", machine)
      tab.type("From", from)
      tab.type("Until", until)
      tab.click("Log it")
    }

    expect tab.texts(css(".payer-name")) == ["Ada", "Bayo", "The makerspace", "The whole run"]
    expect column(tab, ".charges", 2) == ["₦1,200 for 1 h", "₦1,200 for 1 h", "–", "–"]
    expect column(tab, ".charges", 3) == ["₦1,800", "₦1,800", "₦1,200", "₦4,800"]
    expect column(tab, ".charges", 4) == ["₦4,050", "₦1,350", "₦1,800", "₦7,200"]
    expect column(tab, ".charges", 5) == ["₦5,850", "₦3,150", "₦3,000", "₦12,000"]

    tab.click("Settle the run")
    expect tab.has_text(css("dialog"), "Members will owe ₦9,000 between them")
    tab.click("Settle")
    tab.click("Balances")
    expect tab.texts(css(".stats dd"))[..2] == ["₦9,000", "From 2 members"]
    expect tab.texts(css(".row-link")) == ["Ada", "Bayo", "Admin"]
    expect column(tab, ".balances", 4) == ["₦5,850", "₦3,150", "₦0"]
  })
}
