import test_tabs { BrowserTab, css }
import server/scenarios { wait }
import ./main { play }
import ./helpers/accounts { invited, signed_in }
import ./helpers/actions { add_machine, log_time, settle_run }
import ./helpers/dates { saturday }
import ./helpers/makerspace { Workshop, shop_floor }
import ./helpers/screens { column }

test "a steward lists machines, corrects one and retires another" with scenarios, test_tabs {
  play(() => {
    tab = signed_in("admin").open_tab("/machines")
    expect tab.is_visible("The steward hasn't listed any machines yet.")
    for (name, watts) in [("Welder", "3000"), ("Drill", "500"), ("lathe", "15000")] {
      tab.click("Add a machine")
      tab.type("Name", name)
      tab.type("Power in watts", watts)
      tab.click("Add")
    }

    tab.click("Edit lathe")
    tab.type("Power in watts", "1500")
    tab.click("Save")
    tab.click("Edit Drill")
    tab.click("Retired")
    tab.click("Save")
    expect tab.texts(css("td:nth-child(1)")) == ["lathe", "Welder", "Drill Retired"]
    expect tab.texts(css("td:nth-child(2)")) == ["1,500 W", "3,000 W", "500 W"]
  })
}

test "a machine needs a name of its own and a real wattage" with scenarios, test_tabs {
  play(() => {
    steward = signed_in("admin")
    _ = add_machine(steward, "Lathe", 1_500)
    tab = steward.open_tab("/machines")
    tab.click("Add a machine")
    tab.type("Name", " LATHE")
    tab.type("Power in watts", "0")
    tab.click("Add")
    expect tab.is_visible("Enter a wattage from 1 to 100,000.")
    tab.type("Power in watts", "900")
    tab.click("Add")
    expect tab.is_visible("Another machine has that name. Add a number to tell them apart.")
  })
}

test "a member sees the machines, and can't change them" with scenarios, test_tabs {
  play(() => {
    (lathe, ada) = (add_machine(signed_in("admin"), "Lathe", 1_500), invited("Ada"))
    tab = ada.open_tab("/machines")
    expect tab.is_visible("1,500 W")
    expect not tab.is_visible("Add a machine") and not tab.is_visible("Edit Lathe")

    saved = MachineDetails { name: "Lathe", watts: 1_500 }
    cheaper = Edit.of(saved, MachineDetails { ..saved, watts: 1 })
    expect ada.send(Server.machines.update(lathe, cheaper)) fails e and e.kind is :forbidden
    expect add_machine(ada, "Drill", 500) fails e and e.kind is :forbidden
  })
}

fn machines_offered(tab: BrowserTab, button: Str) -> List<Text> {
  tab.click(button)
  offered = tab.texts(css("dialog option"))
  tab.click("Cancel")
  offered
}

test "a settled entry keeps its wattage, and a retired machine is offered only for its own entries"
    with scenarios, test_tabs {
  play(() => {
    Workshop { sade, ada, lathe, run, .. } = shop_floor().with_run(saturday("10:00", "14:00"))
    _ = log_time(ada, lathe, saturday("10:00", "12:00"))
    _ = log_time(ada, lathe, saturday("15:00", "16:00"))
    settle_run(sade, run)
    office = sade.open_tab("/machines")
    office.click("Edit Lathe")
    office.type("Power in watts", "2000")
    office.click("Retired")
    office.click("Save")

    tab = ada.open_tab("/log")
    expect column(tab, ".entries", 2) == ["15:00–16:00", "10:00–12:00"]
    expect column(tab, ".entries", 3) == ["Lathe 2,000 W", "Lathe 1,500 W"]
    expect column(tab, ".entries", 4) == ["No run", "2 h"]
    expect column(tab, ".entries", 5) == ["", "Settled"]
    both: List<Text> = ["Choose a machine", "Drill (500 W)", "Lathe (2,000 W)"]
    expect machines_offered(tab, "Correct Lathe, Sat 27 Feb 2027, 15:00–16:00") == both
    expect machines_offered(tab, "Log machine time") == both[..2]

    office.click("Edit Lathe")
    office.click("Retired")
    office.click("Save")
    wait(5s)
    expect machines_offered(tab, "Log machine time") == both
  })
}
