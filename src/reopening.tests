// What's left on record when a steward takes a run's charges back.
import calls { Seen }
import tasks
import test_tabs { BrowserTab, css, wait }
import server/scenarios { TestClient, kill, start }
import ../share/clock { Times, times }
import ../share/units { Amount }
import ./balances
import ./main { play }
import ./payments
import ./runs
import ./settling
import ./helpers/accounts { id_of, signed_in }
import ./helpers/actions {
  change_run, log_time, record_run, remove_entry, reopen_run, settle_run, settled_at,
}
import ./helpers/answers { report_of }
import ./helpers/makerspace { Workshop, shop_floor }
import ./helpers/screens { column }

fn new_years_day(from: Str, to: Str) -> Times { times("2026-01-01", from, to) }

// Sade, a steward, has the lathe for the whole run, and Ada has the drill. Their shares are ₦7,800
// and ₦4,200. Bayo logs nothing.
fn new_years_run() -> Workshop {
  (floor, when) = (shop_floor(), new_years_day("10:00", "14:00"))
  _ = log_time(floor.sade, floor.lathe, when)
  _ = log_time(floor.ada, floor.drill, when)
  floor.with_run(when)
}

// Sade settles the run, Ada pays, and Sade reopens it.
fn reopened_run() -> Workshop {
  shop = new_years_run()
  settle_run(shop.sade, shop.run)
  _ = shop.sade.send(Server.payments.record(id_of(shop.ada), 4_200, "Cash"))
  reopen_run(shop.sade, shop.run)
  shop
}

// Sade then removes her own entry, and settles it again.
fn resettled_run() -> Workshop {
  shop = reopened_run()
  remove_entry(shop.sade, shop.run, id_of(shop.sade))
  settle_run(shop.sade, shop.run)
  shop
}

fn move_run(steward: TestClient, run: Str, when: Times, fuel_cost: Amount = 12_000) {
  change_run(steward, run, it => { (it.times, it.fuel_cost) = (when, fuel_cost) })
}

fn delete_run(steward: TestClient, run: Str) {
  steward.send(Server.runs.delete(run, Seen.of(report_of(steward, run).details)))
}

// Reads a table of four columns from the top, with a bar between each row's cells.
fn rows_in(tab: BrowserTab, table: Str) -> List<Text> {
  tab.texts(css("{table} tbody td")).chunks(4).map(cells => cells.join(" | "))
}

fn statement_in(tab: BrowserTab) -> List<Text> { rows_in(tab, ".statement") }

fn figures_in(tab: BrowserTab) -> List<Text> { tab.texts(css(".stats dt, .stats dt + dd"))[..4] }

fn has_no_lines(member: TestClient) -> Bool {
  member.send(Server.balances.statement(none)).lines.is_empty()
}

const by_sade = "Reopened by Sade on Mon 1 Mar 2027"

test "reopening leaves each charge on its statement, struck through" with scenarios, test_tabs {
  play(() => {
    Workshop { sade, ada, bayo, run, .. } = reopened_run()
    adas = ada.open_tab("/")
    expect statement_in(adas) == [
      "Payment: Cash Recorded by Sade | Mon 1 Mar 2027 | −₦4,200 | ₦4,200 credit",
      "Run, 10:00–14:00, charged ₦4,200 {by_sade} | Thu 1 Jan 2026 | ₦0 | ₦0",
    ]
    expect adas.texts(css("del")) == ["Run, 10:00–14:00, charged ₦4,200"]
    expect adas.attribute(css("del a"), "href") == "/runs/{run}"
    expect figures_in(adas) == ["In credit", "₦4,200", "Charged so far", "₦0"]
    expect sade.open_tab("/").texts(css("del")) == ["Run, 10:00–14:00, charged ₦7,800"]
    expect has_no_lines(bayo)
  })
}

test "a new settlement goes above the old one, and only it counts" with scenarios, test_tabs {
  play(() => {
    Workshop { sade, ada, bayo, .. } = resettled_run()
    expect statement_in(ada.open_tab("/")) == [
      "Payment: Cash Recorded by Sade | Mon 1 Mar 2027 | −₦4,200 | ₦7,800",
      "Run, 10:00–14:00 | Thu 1 Jan 2026 | ₦12,000 | ₦12,000",
      "Run, 10:00–14:00, charged ₦4,200 {by_sade} | Thu 1 Jan 2026 | ₦0 | ₦0",
    ]

    sades = sade.open_tab("/")
    expect statement_in(sades)
      == ["Run, 10:00–14:00, charged ₦7,800 {by_sade} | Thu 1 Jan 2026 | ₦0 | ₦0"]
    expect figures_in(sades) == ["To pay", "₦0", "Charged so far", "₦0"]
    sades.visit("/balances")
    expect column(sades, ".balances", 2) == ["₦12,000", "₦0", "₦0", "₦0"]
    expect bayo.get("/charges/2026-01").body.lines()[1..] == [
      "2026-01-01,10:00,14:00,Settled,Ada,240,4800,7200,12000",
      "2026-01-01,10:00,14:00,Settled,The makerspace,0,0,0,0",
    ]
  })
}

test "a run's screen shows any member its earlier settlements, latest first"
    with scenarios, test_tabs {
  play(() => {
    Workshop { sade, bayo, run, .. } = resettled_run()
    tab = bayo.open_tab("/runs/{run}")
    first = "Thu 1 Jan 2026, 10:00–14:00 ₦12,000 of fuel | Sade Mon 1 Mar 2027 | Sade Mon 1 Mar 2027 | Sade ₦7,800 Ada ₦4,200 The makerspace ₦0"
    expect rows_in(tab, ".earlier") == [first]
    expect not tab.screen().contains("Cash") and not tab.screen().contains("Payment")
    tab.close()

    reopen_run(sade, run)
    move_run(sade, run, new_years_day("12:00", "15:00"), fuel_cost: 9_000)
    settle_run(sade, run)
    wait(14h + 30m)
    reopen_run(signed_in("admin"), run)
    move_run(sade, run, times("2026-01-02", "08:00", "09:00"), fuel_cost: 500)
    expect rows_in(bayo.open_tab("/runs/{run}"), ".earlier") == [
      "Thu 1 Jan 2026, 12:00–15:00 ₦9,000 of fuel | Sade Mon 1 Mar 2027 | Admin Tue 2 Mar 2027 | Ada ₦6,000 The makerspace ₦3,000",
      "Thu 1 Jan 2026, 10:00–14:00 ₦12,000 of fuel | Sade Mon 1 Mar 2027 | Sade Mon 1 Mar 2027 | Ada ₦12,000 The makerspace ₦0",
      first,
    ]
  })
}

test "a run that was never reopened shows no earlier settlements" with scenarios, test_tabs {
  play(() => {
    Workshop { sade, bayo, .. } = reopened_run()
    other = record_run(sade, new_years_day("15:00", "16:00"), 3_000)
    if each(false, true) { settle_run(sade, other) }
    expect bayo.open_tab("/runs/{other}").texts(css("main h2"))
      == ["Minute by minute", "Who pays what", "Entries"]
  })
}

test "the lines stay as they were when the run is moved and deleted" with scenarios, test_tabs {
  play(() => {
    Workshop { sade, ada, run, .. } = resettled_run()
    reopen_run(sade, run)
    move_run(sade, run, times("2026-01-02", "11:00", "15:00"))
    delete_run(sade, run)
    if each(false, true) {
      kill()
      start([])
    }

    adas = ada.open_tab("/")
    rest = "{by_sade} · The run was deleted | Thu 1 Jan 2026 | ₦0 | ₦0"
    expect statement_in(adas) == [
      "Payment: Cash Recorded by Sade | Mon 1 Mar 2027 | −₦4,200 | ₦4,200 credit",
      "Run, 10:00–14:00, charged ₦12,000 {rest}",
      "Run, 10:00–14:00, charged ₦4,200 {rest}",
    ]
    expect adas.count(css(".statement a")) == 0
    expect figures_in(adas) == ["In credit", "₦4,200", "Charged so far", "₦0"]
  })
}

test "of two runs with the same start, the latest charge to be taken back is on top"
    with scenarios, test_tabs {
  play(() => {
    Workshop { sade, ada, run, .. } = new_years_run()
    move_run(sade, run, new_years_day("18:00", "19:00"))
    newer = record_run(sade, new_years_day("10:00", "12:00"), 6_000)
    settle_run(sade, newer)
    reopen_run(sade, newer)
    delete_run(sade, newer)
    move_run(sade, run, new_years_day("10:00", "14:00"))
    settle_run(sade, run)
    reopen_run(sade, run)
    expect ada.open_tab("/").texts(css("del"))
      == ["Run, 10:00–14:00, charged ₦4,200", "Run, 10:00–12:00, charged ₦2,100"]
  })
}

test "even a charge of nothing stays, and says who reopened it and when" with scenarios, test_tabs {
  play(() => {
    Workshop { sade, run, .. } = new_years_run()
    move_run(sade, run, new_years_day("10:00", "14:00"), fuel_cost: 1)
    settle_run(sade, run)
    wait(14h + 30m)  // It's then Tuesday in Nigeria, and still Monday in UTC.
    reopen_run(signed_in("admin"), run)
    expect column(signed_in("Ada").open_tab("/"), ".statement", 1)
      == ["Run, 10:00–14:00, charged ₦0 Reopened by Admin on Tue 2 Mar 2027"]
  })
}

test "when two stewards reopen a run at once, one of them leaves one record" with scenarios {
  play(() => {
    Workshop { sade, ada, run, .. } = new_years_run()
    settle_run(sade, run)
    (stewards, reopening) =
      ([copy sade, signed_in("admin")], Server.settling.reopen(run, settled_at(sade, run)))
    replies = simulate(only: [], () => tasks.map_index(2, i => stewards[i].post_call(reopening)))
    expect replies.map(reply => reply.status()).sorted() == [200, 400]

    settle_run(sade, run)
    statement = ada.send(Server.balances.statement(none))
    expect statement.lines.map(line => line.change) == [4_200, 0]
    expect statement.lines[1].reason is :taken_back(charge)
      and charge.amount == 4_200
      and charge.reopened_by == if replies[0].status() == 200 { "Sade" } else { "Admin" }
    expect statement.account.owed == 4_200
  })
}

test "a reopening leaves one record, even if the server crashes or its disk fails" with scenarios {
  play(() => {
    Workshop { sade, ada, run, .. } = new_years_run()
    settle_run(sade, run)
    reopening = Server.settling.reopen(run, settled_at(sade, run))
    same_call = sade.with_header("idempotency-key", "first-try")
    _ = simulate(() => same_call.post_call(reopening))
    expect ada.send(Server.balances.statement(none)).lines.size == 1
    same_call.send(reopening)
    expect ada.send(Server.balances.statement(none)).lines.map(line => line.change) == [0]
  })
}

test "deleting a run that was never settled leaves no line" with scenarios {
  play(() => {
    Workshop { sade, ada, bayo, run, .. } = new_years_run()
    delete_run(sade, run)
    expect [sade, ada, bayo].all(has_no_lines)
  })
}
