import test_tabs { css }
import server/scenarios
import ./main { play }
import ./helpers/accounts { invited, signed_in }
import ./helpers/actions { add_machine }

test "a steward lists machines, corrects one and retires another" with scenarios, test_tabs {
  play(() => {
    tab = signed_in("admin").open_tab("/machines")
    expect tab.is_visible("The steward hasn't listed any machines yet.")
    for (name, watts) in [("Welder", "3000"), ("Drill", "500"), ("lathe", "15000")] {
      tab.click("Add a machine")
      tab.type("Name", name)
      tab.type("Power in watts", watts)
      tab.click("Add")
    }

    tab.click("Edit lathe")
    tab.type("Power in watts", "1500")
    tab.click("Save")
    tab.click("Edit Drill")
    tab.click("Retired")
    tab.click("Save")
    expect tab.texts(css("td:nth-child(1)")) == ["lathe", "Welder", "Drill Retired"]
    expect tab.texts(css("td:nth-child(2)")) == ["1,500 W", "3,000 W", "500 W"]
  })
}

test "a machine needs a name of its own and a real wattage" with scenarios, test_tabs {
  play(() => {
    steward = signed_in("admin")
    _ = add_machine(steward, "Lathe", 1_500)
    tab = steward.open_tab("/machines")
    tab.click("Add a machine")
    tab.type("Name", " LATHE")
    tab.type("Power in watts", "0")
    tab.click("Add")
    expect tab.is_visible("Enter a wattage from 1 to 100,000.")
    tab.type("Power in watts", "900")
    tab.click("Add")
    expect tab.is_visible("Another machine has that name. Add a number to tell them apart.")
  })
}

test "a member sees the machines, and can't change them" with scenarios, test_tabs {
  play(() => {
    (lathe, ada) = (add_machine(signed_in("admin"), "Lathe", 1_500), invited("Ada"))
    tab = ada.open_tab("/machines")
    expect tab.is_visible("1,500 W")
    expect not tab.is_visible("Add a machine") and not tab.is_visible("Edit Lathe")

    saved = MachineDetails { name: "Lathe", watts: 1_500 }
    cheaper = Edit.of(saved, MachineDetails { ..saved, watts: 1 })
    expect ada.send(Server.machines.update(lathe, cheaper)) fails e and e.kind is :forbidden
    expect add_machine(ada, "Drill", 500) fails e and e.kind is :forbidden
  })
}
