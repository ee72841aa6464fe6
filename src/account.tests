import test_tabs { css, open_tab }
import server/scenarios { Reply, anonymous, checkpoint }
import ./main { play }
import ./names { hidden_characters, lookalikes }
import ./people
import ./helpers/accounts { invited, mailed_code, signed_in }
import ./helpers/actions { add_machine, change_name, record_run }
import ./helpers/dates { saturday }
import ./helpers/makerspace { Floor, shop_floor }
import ./helpers/screens { sign_in_by_form }

fn post_join(name: Str, code: Text?) -> Reply {
  anonymous().post_call(Server.account.join(name, "{name}@example.com", "a-password", code))
}

test "signing in takes the right password, which its owner can change" with scenarios, test_tabs {
  play(() => {
    (_, tab) = (invited("ann"), open_tab("/"))
    sign_in_by_form(tab, "ann", "a-wrong-one")
    expect tab.is_visible("Those details don't match an account.")
    sign_in_by_form(tab, "ann", "a-password")
    tab.visit("/account")
    tab.type("Current password", "a-password")
    tab.type("New password", "another-password")
    tab.click("Change password")
    expect tab.is_visible("Your password has been changed.")
  })
}

test "nobody joins without the code that was mailed to their address" with scenarios {
  play(() => {
    since = checkpoint()
    _ = post_join("ann", none)
    code = if anyone_may_join { mailed_code("ann", since) } else { "" }
    refusal = if anyone_may_join { "That code is wrong" } else { "You need an invitation" }
    expect post_join("bo", code).contains(refusal)
    expect anonymous().send(Server.account.sign_in("bo@example.com", "a-password")) fails _
  })
}

test "a member can change their name, but nobody is given another's" with scenarios, test_tabs {
  play(() => {
    (_, tab) = (invited("Ada"), invited("Bayo").open_tab("/account"))
    tab.type("Your name, as it appears on the bills", "ADA ")
    tab.click("Change name")
    expect tab.is_visible("Someone here already has that name. Add a surname or an initial.")
    tab.type("Your name, as it appears on the bills", "Bayo Ojo")
    tab.click("Change name")
    tab.click("Home")
    expect tab.is_visible("Hello, Bayo Ojo")

    inviting = Server.people.invite("ada", "another@example.com", :member)
    expect signed_in("admin").send(inviting) fails e and e.message.contains("already has that name")
  })
}

// A run with no entries has only the rows that aren't anyone's, so this finds one that's added
// later.
test "nobody is named like a bill's own rows, on the page or in the spreadsheet"
    with scenarios, test_tabs {
  play(() => {
    (steward, ada) = (signed_in("admin"), invited("Ada"))
    run = record_run(steward, saturday("10:00", "11:00"), 2_500)
    on_page = ada.open_tab("/runs/{run}").texts(css(".payer-name"))
    sheet = ada.get("/charges/2027-02").body
    in_sheet = sheet.lines()[1..].map(row => Text(row.split(',').list()[4]))
    expect not on_page.is_empty() and not in_sheet.is_empty()
    for label in on_page + in_sheet {
      name = UserName.of(label.upper_ascii()) else panic("that's a name")
      inviting = Server.people.invite(name, "new@example.com", :member)
      expect change_name(ada, name) fails e and e.kind is :invalid
      expect steward.send(inviting) fails e and e.kind is :invalid
    }
  })
}

test "a member can't take another's name by doubling its space" with scenarios {
  play(() => {
    signed_in("admin").send(Server.people.invite("Ada Obi", "ada@example.com", :member))
    expect change_name(invited("Bayo"), "Ada  Obi") fails e
      and e.message.contains("already has that name")
  })
}

test "U+FFFC, which doesn't show, is refused in a name, an invitation and a machine's name"
    with scenarios {
  play(() => {
    Floor { sade, ada, .. } = shop_floor()
    why = "That name has a character that doesn't show. Type it again."
    hidden: List<UserName> = ["Bayo\u{FFFC}", "The makerspace\u{FFFC}", "Kemi\u{FFFC}", "\u{FFFC}"]
    for name in hidden { expect change_name(ada, name) fails e and e.message == why }

    expect ada.send(Server.account.my_name()) == "Ada"
    inviting = Server.people.invite("Bayo\u{FFFC}", "new@example.com", :member)
    expect sade.send(inviting) fails e and e.message == why
    expect add_machine(sade, "Lathe\u{FFFC}", 1_500) fails e and e.message == why

    accented: List<UserName> = ["Ọ̀ṣúntọ́lá Adéyẹmí", "Ɗanjuma Ƙabiru", "Chiọma Ṅnamdị"]
    for name in accented { expect change_name(ada, name).name == name }
  })
}

test "nobody is given a name that only looks different to a computer" {
  var db = State {}
  set_name(edit db, "ada", "Ada Obi")
  for spelling in lookalikes("Ada", "Obi") + lookalikes("The", "makerspace") {
    name = UserName.of(spelling) else panic("that's a name")
    expect set_name(edit db, "bayo", name) fails e and e.kind is :invalid
  }
}

test "a name that was saved with a hidden character stays, and holds the name that it shows" {
  for c in hidden_characters() {
    saved = UserName.of("Kemi{c}") else panic("that's a name")
    var db = State {}
    db.names.put("ada", saved)
    set_name(edit db, "bayo", "Bayo")
    expect db.names.get("ada") == saved
    expect set_name(edit db, "bayo", "Kemi") fails e and e.message.contains("already has that name")
  }
}

test "names that look different are all allowed, even if only by an accent" {
  var db = State {}
  names: List<UserName> = [
    "Ola", "Ọla", "Ọlá", "Ɗanjuma", "Danjuma", "Ada Obi", "Adaobi", "Ada-Obi", "Ada  O. ", "موسى",
    "Tobi 🤖",
  ]
  for i, name in names { set_name(edit db, i.zero_pad(2), name) }
  expect db.names.all().values() == names
}
