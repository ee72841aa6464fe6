// Marking the generator off leaves a waiting run, which a steward records or discards.
import calls { Edit }
import tasks
import test_tabs { css }
import server/scenarios { becomes_true, wait }
import ./generator
import ./main { play }
import ./runs { RunDetails }
import ./helpers/accounts { signed_in }
import ./helpers/actions { fueled, record_run, start_timer, stop_timer, turn_off, turn_on }
import ./helpers/answers { account_of, runs_seen_by, waiting_seen_by }
import ./helpers/dates { monday }
import ./helpers/makerspace { Floor, shop_floor }
import ./helpers/screens { bayos_drill, column, is_off, shows }

// The generator was on from 10:00 to 12:00, and has been on again since. It's now 13:00.
fn one_waiting_and_on_again(floor: Floor) -> Text {
  first = turn_on(floor.bayo)
  wait(2h)
  _ = turn_off(floor.ada, first)
  _ = turn_on(floor.ada)
  wait(1h)
  first
}

const in_a_waiting_run =
  "That overlaps the waiting run of Mon 1 Mar 2027, 10:00–12:00. Record or discard it on Home."

const already_on = "The generator has been on since Mon 1 Mar 2027, 12:00, when Ada marked it on"

test "no run is recorded or corrected into a waiting run, or past the start of the timer"
    with scenarios {
  play(() => {
    floor = shop_floor()
    _ = one_waiting_and_on_again(floor)
    expect turn_on(floor.bayo) fails e and e.message == "{already_on}."

    saved = RunDetails { times: monday("09:00", "10:00"), fuel_cost: 3_000, idling_percent: 40 }
    id = floor.sade.send(Server.runs.record(saved))
    for (times, reason) in [
      (monday("11:00", "11:30"), Text(in_a_waiting_run)),
      (monday("12:30", "12:45"), "{already_on}, so no run can end after that."),
    ] {
      expect record_run(floor.sade, times, 3_000) fails e and e.message == reason
      moved = Edit.of(saved, RunDetails { ..saved, times })
      expect floor.sade.send(Server.runs.update(id, moved)) fails e and e.message == reason
    }
  })
}

test "only a steward records or discards a waiting run, and it waits on after a refusal"
    with scenarios {
  play(() => {
    floor = shop_floor()
    (id, Floor { sade, ada, .. }) = (one_waiting_and_on_again(floor), floor)
    expect ada.send(Server.runs.record_waiting(id, fueled("10:00", "12:00"))) fails e
      and e.kind is :forbidden
    expect ada.send(Server.runs.discard_waiting(id)) fails e and e.kind is :forbidden
    expect sade.send(Server.runs.record_waiting(id, fueled("10:00", "12:10"))) fails e
      and e.message == "{already_on}, so no run can end after that."
    expect waiting_seen_by(ada) == ["Mon 1 Mar 2027, 10:00–12:00, Bayo to Ada"]

    sade.send(Server.runs.discard_waiting(id))
    expect sade.send(Server.runs.record_waiting(id, fueled("10:00", "12:00"))) fails e
      and e.message == "That waiting run has already been recorded or discarded."
    expect waiting_seen_by(ada).is_empty() and runs_seen_by(ada).is_empty()
  })
}

test "a waiting run can't be stretched over another one" with scenarios {
  play(() => {
    floor = shop_floor()
    _ = one_waiting_and_on_again(floor)
    second = floor.ada.send(Server.generator.running())?.id else panic("it's on")
    _ = turn_off(floor.ada, second)
    expect floor.sade.send(Server.runs.record_waiting(second, fueled("11:59", "13:00"))) fails e
      and e.message == in_a_waiting_run
    _ = floor.sade.send(Server.runs.record_waiting(second, fueled("12:00", "13:00")))
    expect waiting_seen_by(floor.ada) == ["Mon 1 Mar 2027, 10:00–12:00, Bayo to Ada"]
  })
}

test "two stewards record a waiting run at once, with times apart, for one run" with scenarios {
  play(() => {
    floor = shop_floor()
    id = one_waiting_and_on_again(floor)
    stewards = [copy floor.sade, signed_in("admin")]
    typed = [fueled("10:05", "11:00"), fueled("11:00", "12:00")]
    replies = simulate(only: [], () => {
      tasks.map_index(2, i => stewards[i].post_call(Server.runs.record_waiting(id, typed[i])))
    })

    expect replies.map(reply => reply.status()).sorted() == [200, 404]
    saved = if replies[0].status() == 200 { "10:05–11:00" } else { "11:00–12:00" }
    expect runs_seen_by(floor.ada) == [saved] and waiting_seen_by(floor.ada).is_empty()
  })
}

test "timers and waiting runs are in no bill, balance or spreadsheet" with scenarios {
  play(() => {
    Floor { sade, ada, bayo, lathe, drill } = shop_floor()
    (id, drilling) = (turn_on(bayo), start_timer(bayo, drill))
    _ = start_timer(ada, lathe)
    wait(4h)
    _ = turn_off(ada, id)
    _ = stop_timer(bayo, drill, drilling)
    _ = turn_on(bayo)
    expect runs_seen_by(ada).is_empty() and ada.get("/charges/2027-03").body.lines().size == 1
    expect account_of(ada).owed == 0 and account_of(bayo).owed == 0

    _ = sade.send(Server.runs.record_waiting(id, fueled("10:00", "14:00")))
    expect ada.get("/charges/2027-03").body.lines()[1..] == [
      "2027-03-01,10:00,14:00,Open,Bayo,240,4800,7200,12000",
      "2027-03-01,10:00,14:00,Open,The makerspace,0,0,0,0",
    ]
  })
}

// ## Through the page

test "a power cut is timed as it happens, and a steward adds only its fuel"
    with scenarios, test_tabs {
  play(() => {
    Floor { sade, ada, bayo, lathe, drill } = shop_floor()
    (running, turning) = (turn_on(bayo), start_timer(ada, lathe))
    wait(1h)
    drilling = start_timer(bayo, drill)
    wait(1h)
    _ = stop_timer(ada, lathe, turning)
    wait(2h)
    tab = sade.open_tab("/")
    _ = turn_off(ada, running)
    expect shows(tab, [is_off, bayos_drill])
    _ = stop_timer(bayo, drill, drilling)
    expect shows(tab, [is_off])
    expect tab.texts(css(".waiting td"))
      == ["Mon 1 Mar 2027 10:00–14:00, 4 h", "Bayo", "Ada", "Record"]
    expect ada.open_tab("/runs").is_visible("No runs are recorded in this month.")
    expect ada.get("/charges/2027-03").body.lines().size == 1

    wait(1s)
    tab.click("Record Mon 1 Mar 2027, 10:00–14:00")
    expect ["Date", "From", "Until", "Idling portion (%)"].map(label => tab.value(label))
      == ["2027-03-01", "10:00", "14:00", "40"]
    tab.type("Fuel cost (₦)", "12000")
    tab.click(css("dialog button", text: "Record"))
    expect tab.texts(css(".payer-name")) == ["Ada", "Bayo", "The makerspace", "The whole run"]
    expect column(tab, ".charges", 5) == ["₦6,600", "₦5,400", "₦0", "₦12,000"]
    tab.click("Home")
    expect not tab.is_visible("Waiting runs") and column(tab, ".runs", 5) == ["Open"]
  })
}

// Returns the ids of the runs that it leaves waiting, 10:00–11:00 and 11:00–12:00.
fn two_waiting(floor: Floor) -> List<Text> {
  [floor.bayo, floor.ada].map(member => {
    id = turn_on(member)
    wait(1h)
    _ = turn_off(floor.ada, id)
    id
  })
}

test "everyone sees the waiting runs, oldest first, and a steward discards one after a question"
    with scenarios, test_tabs {
  play(() => {
    floor = shop_floor()
    _ = two_waiting(floor)
    (sades, adas) = (floor.sade.open_tab("/"), floor.ada.open_tab("/"))
    expect adas.texts(css(".waiting td")) == [
      "Mon 1 Mar 2027 10:00–11:00, 1 h",
      "Bayo",
      "Ada",
      "Mon 1 Mar 2027 11:00–12:00, 1 h",
      "Ada",
      "Ada",
    ]
    sades.click("Discard Mon 1 Mar 2027, 10:00–11:00")
    expect waiting_seen_by(floor.ada).size == 2
    sades.click("Discard")
    expect becomes_true(
      5s,
      () => column(adas, ".waiting", 1) == ["Mon 1 Mar 2027 11:00–12:00, 1 h"],
    )
  })
}

test "a waiting run's form keeps its own run and times, and says if that has gone"
    with scenarios, test_tabs {
  play(() => {
    floor = shop_floor()
    ids = two_waiting(floor)
    tab = floor.sade.open_tab("/")
    tab.click("Record Mon 1 Mar 2027, 10:00–11:00")
    tab.type("From", "10:05")
    tab.type("Fuel cost (₦)", "3000")
    floor.sade.send(Server.runs.discard_waiting(ids[0]))
    wait(15s)
    expect (tab.value("From"), tab.value("Until")) == ("10:05", "11:00")
    tab.click(css("dialog button", text: "Record"))
    expect tab.is_visible("That waiting run has already been recorded or discarded.")
    tab.click("Cancel")

    tab.click("Record Mon 1 Mar 2027, 11:00–12:00")
    expect (tab.value("From"), tab.value("Fuel cost (₦)")) == ("11:00", "")
    tab.type("From", "11:10")
    tab.type("Fuel cost (₦)", "3000")
    tab.click(css("dialog button", text: "Record"))
    expect tab.is_visible("The generator ran 11:10–12:00, for 50 min.")
    expect waiting_seen_by(floor.ada).is_empty()
  })
}
