import test_tabs { css, open_tab }
import server/scenarios { anonymous, becomes_true, wait }
import ./main { play }
import ./helpers/accounts { invited, signed_in }
import ./helpers/answers { log_of }
import ./helpers/makerspace { Floor, shop_floor }
import ./helpers/screens { sign_in_by_form, type_times }

test "signing in takes the right password, which its owner can change" with scenarios, test_tabs {
  play(() => {
    (_, tab) = (invited("ann"), open_tab("/"))
    sign_in_by_form(tab, "ann", "a-wrong-one")
    expect tab.is_visible("Those details don't match an account.")
    sign_in_by_form(tab, "ann", "a-password")
    tab.visit("/account")
    tab.type("Current password", "a-password")
    tab.type("New password", "another-password")
    tab.click("Change password")
    expect tab.is_visible("Your password has been changed.")
  })
}

test "a visitor gets the sign-in form, and no way to create an account" with scenarios, test_tabs {
  play(() => {
    tab = open_tab("/runs")
    expect tab.is_visible("New here? Ask the steward to invite you.")
    expect tab.texts(css("label")) == ["Email", "Password"]
    expect tab.texts(css("button, a")) == ["Sign in", "Forgot your password?"]
  })
}

test "a form keeps its typing while its member is disabled, and saves once they're back"
    with scenarios, test_tabs {
  play(() => {
    Floor { sade, ada, .. } = shop_floor()
    (office, tab) = (sade.open_tab("/people"), ada.open_tab("/log"))
    tab.click("Log machine time")
    tab.type("Machine", "Lathe (1,500 W)")
    type_times(tab, "2027-02-27", "10:00", "11:00")
    office.click("Disable ada@example.com")
    expect becomes_true(1m, () => tab.is_visible("Your session has ended."))

    wait(1s)
    office.click("Enable ada@example.com")
    sign_in_by_form(tab, "ada", "a-password")
    expect (tab.value("From"), tab.value("Until")) == ("10:00", "11:00")
    tab.click("Log it")
    expect log_of(signed_in("Ada")) == ["Lathe, Sat 27 Feb 2027, 10:00–11:00, by Ada"]
  })
}

// This spells out the request, since `Server.account.join` would follow a change to its fields.
test "a request to join is refused, and makes no account" with scenarios {
  play(() => {
    code = each("null", `""`, `"k7qm-2x9d-ht4b"`)
    request = `{"name":"bo","email":"bo@example.com","password":"a-password","code":` + code + "}"
    reply = anonymous().post("/_calls/account/join", request)
    expect reply.status() == 403 and reply.contains("You need an invitation to join.")
    expect anonymous().send(Server.account.sign_in("bo@example.com", "a-password")) fails _
  })
}
