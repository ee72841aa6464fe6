import test_tabs { css }
import server/scenarios { kill, start }
import ./main { play }
import ./payments
import ./helpers/accounts { id_of }
import ./helpers/actions { log_time, record_run, reopen_run, settle_run }
import ./helpers/answers { account_of }
import ./helpers/dates { saturday }
import ./helpers/makerspace { shop_floor, workshop }
import ./helpers/screens { column }

test "a balance is the settled charges, less the payments that stand" with scenarios {
  play(() => {
    shop = workshop()
    bayo_id = id_of(shop.bayo)
    _ = record_run(shop.sade, saturday("15:00", "16:00"), 3_000)
    expect account_of(shop.bayo).owed == 0

    settle_run(shop.sade, shop.run)
    _ = shop.sade.send(Server.payments.record(bayo_id, 3_500, "Cash"))
    mistake = shop.sade.send(Server.payments.record(bayo_id, 900, ""))
    expect account_of(shop.bayo).owed == -758
    for _ in 0..2 { shop.sade.send(Server.payments.void(mistake)) }
    kill()
    start([])
    lines = shop.bayo.send(Server.balances.statement(none)).lines
    expect lines.map(line => (line.change, line.balance))
      == [(0, 142), (-3_500, 142), (3_642, 3_642)]
    expect account_of(shop.ada).owed == 5_357

    reopen_run(shop.sade, shop.run)
    expect account_of(shop.bayo).owed == -3_500
  })
}

test "a steward sees who owes what, records a payment and voids it" with scenarios, test_tabs {
  play(() => {
    shop = workshop()
    settle_run(shop.sade, shop.run)
    _ = shop.sade.send(Server.payments.record(id_of(shop.ada), 7_000, ""))
    tab = shop.sade.open_tab("/balances")
    expect tab.texts(css(".stats dd")) == ["₦3,642", "From 1 member", "₦7,000", "₦1,643"]
    expect tab.texts(css(".row-link")) == ["Bayo", "Admin", "Sade", "Ada"]
    expect column(tab, ".balances", 2) == ["₦3,642", "₦0", "₦0", "₦5,357"]
    expect column(tab, ".balances", 3) == ["₦0", "₦0", "₦0", "₦7,000"]
    expect column(tab, ".balances", 4) == ["₦3,642", "₦0", "₦0", "₦1,643 credit"]

    tab.click("Bayo")
    tab.click("Record a payment")
    expect tab.value("Amount (₦)") == "3642"
    tab.type("Amount (₦)", "0")
    tab.click("Record")
    expect tab.is_visible("Enter whole naira, from 1 to 10,000,000.")
    tab.type("Amount (₦)", "3000")
    tab.click("Record")
    expect tab.texts(css(".stats dd")) == ["₦642", "₦3,642", "₦3,000"]
    expect column(tab, ".statement", 2) == ["Mon 1 Mar 2027", "Sat 27 Feb 2027"]
    expect column(tab, ".statement", 3) == ["−₦3,000", "₦3,642"]
    expect column(tab, ".statement", 4) == ["₦642", "₦3,642"]

    tab.click("Void the payment of ₦3,000")
    tab.click("Void")
    expect column(tab, ".statement", 1) == ["Payment of ₦3,000 Voided by Sade", "Run, 10:00–14:00"]
    expect column(tab, ".statement", 4) == ["₦3,642", "₦3,642"]
    expect shop.bayo.open_tab("/balances").is_visible("Only a steward can do that.")
  })
}

test "finding a member leaves only their row, and the figures still cover everyone"
    with scenarios, test_tabs {
  play(() => {
    shop = shop_floor().with_run(saturday("10:00", "14:00"))
    _ = log_time(shop.ada, shop.lathe, saturday("10:00", "12:00"))
    _ = log_time(shop.bayo, shop.drill, saturday("10:00", "14:00"))
    settle_run(shop.sade, shop.run)
    _ = shop.sade.send(Server.payments.record(id_of(shop.bayo), 1_000, ""))
    tab = shop.sade.open_tab("/balances")
    tab.type("Find a member", "bay")
    expect tab.texts(css(".balances td")) == ["B Bayo", "₦6,480", "₦1,000", "₦5,480"]
    expect tab.texts(css(".stats dd")) == ["₦11,000", "From 2 members", "₦1,000", "₦0"]
  })
}
