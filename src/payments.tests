import test_tabs { css }
import server/scenarios { becomes_true }
import ./balances
import ./main { play }
import ./helpers/accounts { id_of }
import ./helpers/actions { record_run, settle_run }
import ./helpers/answers { account_of }
import ./helpers/dates { saturday }
import ./helpers/makerspace { workshop }

test "a member can't record or void a payment, or see another's balance" with scenarios {
  play(() => {
    shop = workshop()
    ada_id = id_of(shop.ada)
    id = shop.sade.send(Server.payments.record(ada_id, 500, ""))
    expect shop.ada.send(Server.payments.record(ada_id, 500, "")) fails e and e.kind is :forbidden
    expect shop.ada.send(Server.payments.void(id)) fails e and e.kind is :forbidden
    expect shop.ada.send(Server.balances.everyone()) fails e and e.kind is :forbidden
    expect shop.bayo.send(Server.balances.statement(ada_id)) fails e and e.kind is :forbidden
    expect shop.sade.send(Server.payments.record("nobody", 500, "")) fails e
      and e.kind is :not_found
  })
}

test "a payment is recorded once, even if the server crashes or its disk fails" with scenarios {
  play(() => {
    shop = workshop()
    paying = Server.payments.record(id_of(shop.ada), 500, "")
    same_call = shop.sade.with_header("idempotency-key", "first-try")
    _ = simulate(() => same_call.post_call(paying))
    _ = same_call.send(paying)
    expect account_of(shop.ada).paid == 500
  })
}

test "a payment is saved for the amount that its form opened with, if a run is settled meanwhile"
    with scenarios, test_tabs {
  play(() => {
    shop = workshop()
    settle_run(shop.sade, shop.run)
    tab = shop.sade.open_tab("/balances/{id_of(shop.bayo)}")
    tab.click("Record a payment")
    expect tab.value("Amount (₦)") == "3642"
    tab.type("Note", "Cash")
    expect tab.count(css(".alert")) == 0

    settle_run(shop.sade, record_run(shop.sade, saturday("15:00", "16:00"), 3_000))
    expect becomes_true(15s, () => tab.has_text(css(".stats"), "₦6,642"))
    expect tab.texts(css(".alert"))
      == ["Their balance has just changed to ₦6,642. Check the amount."]
    tab.click("Record")
    expect (account_of(shop.bayo).paid, account_of(shop.bayo).owed) == (3_642, 3_000)
  })
}
