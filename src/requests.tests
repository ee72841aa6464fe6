// When the replies to saves are lost, the page can't tell what was saved. Pressing again is then
// the same request, and doing the same thing another time is a new one.
import test_server { every_time }
import test_tabs { BrowserTab, css }
import server/scenarios { move_clock, wait }
import ./balances { account_of }
import ./generator { waiting_seen_by }
import ./main { play }
import ./timers { Floor, id_of, log_of, shop_floor }

fn press_and_lose_replies(tab: BrowserTab, button: Str) {
  tab.set_network(:lost_reply(every_time))
  tab.click(button)
  wait(1m)
  expect tab.is_visible("This may or may not have been saved. Please check.")
  tab.set_network(:ok)
}

fn fill_in_payment(tab: BrowserTab) {
  tab.click("Record a payment")
  tab.type("Amount (₦)", "500")
}

test "after lost replies, a payment is a second one only if its form was opened again"
    with scenarios, test_tabs {
  is_reopened = each(true, false)
  play(() => {
    Floor { sade, ada, .. } = shop_floor()
    tab = sade.open_tab("/balances/{id_of(ada)}")
    fill_in_payment(tab)
    press_and_lose_replies(tab, "Record")
    if is_reopened { tab.click("Cancel") }
    wait(5m)
    if is_reopened { fill_in_payment(tab) }
    tab.click("Record")
    expect tab.has_text(css(".toasts"), "Payment recorded")
    expect account_of(ada).paid == if is_reopened { 1_000 } else { 500 }
    expect tab.count("Void the payment of ₦500") == if is_reopened { 2 } else { 1 }
  })
}

test "after lost replies, the generator is marked on at the next power cut"
    with scenarios, test_tabs {
  play(() => {
    ada = shop_floor().ada
    tab = ada.open_tab("/")
    press_and_lose_replies(tab, "Mark on Generator")
    move_clock(59m)
    tab.click("Mark off Generator")
    move_clock(3h)
    wait(1s)
    tab.click("Mark on Generator")
    expect tab.texts(css(".timer")) == ["The generator is on Ada, since Mon 1 Mar 2027, 14:00"]
    expect waiting_seen_by(ada) == ["Mon 1 Mar 2027, 10:00–11:00, Ada to Ada"]
  })
}

test "after lost replies, the same machine is started the next time" with scenarios, test_tabs {
  play(() => {
    ada = shop_floor().ada
    tab = ada.open_tab("/")
    tab.click("Start a machine")
    press_and_lose_replies(tab, "Start Lathe")
    tab.click("Cancel")
    move_clock(59m)
    tab.click("Stop Lathe")
    move_clock(3h)
    wait(1s)
    tab.click("Start a machine")
    tab.click("Start Lathe")
    expect tab.texts(css(".is-mine .timer")) == ["Lathe Ada, since Mon 1 Mar 2027, 14:00"]
    expect log_of(ada) == ["Lathe, Mon 1 Mar 2027, 10:00–11:00, by Ada"]
  })
}
