// The screens follow what others save, even behind an open form. What that form is about to send
// must stay as the person last read it.
import test_tabs { wait }
import server/scenarios
import ./main { play }
import ./payments
import ./people
import ./roles { Role }
import ./helpers/accounts { id_of, not_yet_joined, signed_in }
import ./helpers/actions {
  add_machine, change_run, record_run, retire, settle_run, start_timer, turn_off, turn_on,
}
import ./helpers/dates { saturday }
import ./helpers/makerspace { Workshop, shop_floor, workshop }

type Form = payment | run | entry | waiting_run | timer | start

table Form.button(self) -> Str {
  :payment     => "Record a payment"
  :run         => "Record a run"
  :entry       => "Log machine time"
  :waiting_run => "Record Mon 1 Mar 2027, 10:00–10:05"
  :timer       => "Start a machine"
  :start       => "More for Iron"
}

fn Form.labels(self) -> List<Text> {
  match self {
    :payment => ["Amount (₦)", "Note"]
    :run | :waiting_run => ["Date", "From", "Until", "Fuel cost (₦)", "Idling portion (%)", "Note"]
    :entry => ["Member", "Machine", "Date", "From", "Until"]
    :timer => ["Member"]
    :start => ["From"]
  }
}

fn Form.address(self, shop: Workshop) -> Text {
  match self {
    :payment => "/balances/{id_of(shop.bayo)}"
    :run => "/runs"
    :entry => "/runs/{shop.run}"
    :waiting_run | :timer | :start => "/"
  }
}

// Changes every table, and so each value that a form could have begun with.
fn change_the_books(shop: Workshop) {
  sade = shop.sade
  change_run(sade, shop.run, run => { run.times = saturday("09:30", "13:30") })
  settle_run(sade, shop.run)
  _ = record_run(sade, saturday("20:00", "21:00"), 3_000, idling_percent: 25)
  _ = sade.send(Server.payments.record(id_of(shop.bayo), 700, ""))

  retire(sade, shop.drill)
  _ = add_machine(sade, "Bandsaw", 900)
  _ = not_yet_joined(sade, "Abeni")
  _ = start_timer(shop.ada, shop.lathe)
  _ = turn_on(shop.ada)
}

test "no field of a form that suggests a value changes by itself" with scenarios, test_tabs {
  (form, has_begun) = (each(Form.all), each(false, true))
  play(() => {
    shop = workshop()
    settle_run(shop.sade, record_run(shop.sade, saturday("15:00", "16:00"), 3_000))
    running = turn_on(shop.bayo)
    wait(5m)
    _ = turn_off(shop.bayo, running)
    if form is :start {
      _ = start_timer(shop.bayo, add_machine(shop.sade, "Iron", 60))
    }

    tab = shop.sade.open_tab(form.address(shop))
    tab.click(form.button())
    if form is :start { tab.click("Change the start") }
    if has_begun {
      match form {
        :entry => tab.type("Machine", "Drill (500 W)")
        :timer => tab.type("Member", "Bayo")
        :start => tab.type("From", "09:30")
        else => tab.type("Note", "Cash")
      }
    }

    as_read = form.labels().map(label => tab.value(label))

    change_the_books(shop)
    wait(15s)
    expect form.labels().map(label => tab.value(label)) == as_read
  })
}

test "a run's form that closed as its steward was demoted stays closed if they're promoted again"
    with scenarios, test_tabs {
  play(() => {
    (sade, admin) = (shop_floor().sade, signed_in("admin"))
    tab = sade.open_tab("/")
    tab.click("Record a run")
    expect tab.is_visible("Cancel")
    for role in [Role.member, Role.steward] {
      admin.send(Server.people.set_role(id_of(sade), role))
      wait(15s)
      expect not tab.is_visible("Cancel")
    }
  })
}
