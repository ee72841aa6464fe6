// The names of people and machines have to differ to the eye. rules.tests breaks the rules about a
// saved name on purpose, along with every other rule.
import calls { Edit }
import test_tabs { css }
import server/scenarios { kill, start }
import ./account { Profile, set_name }
import ./machines { MachineDetails }
import ./main { play }
import ./people
import ./state { Machine, MachineName, State, UserName }
import ./helpers/accounts { invited, signed_in }
import ./helpers/actions { add_machine, change_name, record_run }
import ./helpers/dates { saturday }
import ./helpers/makerspace { Floor, shop_floor, workshop }

// Unicode files these as symbols, letters or marks, but defines each as having nothing to draw.
const drawn_blank = [
  '\u{2800}',   // Braille pattern blank
  '\u{FFFC}',   // Object replacement character
  '\u{13441}',  // Egyptian hieroglyph full blank
  '\u{13442}',  // Egyptian hieroglyph half blank
  '\u{16FE4}',  // Khitan small script filler
  '\u{1D159}',  // Musical symbol null notehead
]

fn is_hidden(c: Char) -> Bool { unicode.is_default_ignorable(c) or drawn_blank.has(c) }

fn hidden_characters() -> List<Char> {
  var found = List<Char>()
  for code in 0..0xF_0000 {
    c = Char.of(code) else continue
    if is_hidden(c) { found.push(c) }
  }

  found
}

// Returns other spellings of `first` and `last` with a space between, which a screen shows alike.
fn lookalikes(first: Str, last: Str) -> List<Text> {
  var found = List<Text>()
  for code in 0..0xF_0000 {
    c = Char.of(code) else continue
    if c.is_space() or is_hidden(c) {
      found.append(["{c}{first} {last}", "{first} {c}{last}", "{first} {last}{c}"])
    }

    if c.is_space() and c != ' ' { found.push("{first}{c}{last}") }
  }

  // This makes a screen show what follows from right to left.
  backwards = "{first} {last}".bytes.reversed().utf8_lossy()
  found + ["\u{202E}{backwards}"]
}

// ## Characters that don't show

test "a character that doesn't show is refused anywhere in a name, even one that isn't taken" {
  for c in hidden_characters() {
    for name in ["{c}", "{c}Kemi", "Ke{c}mi", "Kemi{c}"] {
      expect check_visible(name) fails e and e.kind is :invalid
    }
  }
}

test "U+FFFC, which doesn't show, is refused in a name, an invitation and a machine's name"
    with scenarios {
  play(() => {
    Floor { sade, ada, .. } = shop_floor()
    why = "That name has a character that doesn't show. Type it again."
    hidden: List<UserName> = ["Bayo\u{FFFC}", "The makerspace\u{FFFC}", "Kemi\u{FFFC}", "\u{FFFC}"]
    for name in hidden { expect change_name(ada, name) fails e and e.message == why }

    expect ada.send(Server.account.my_name()) == "Ada"
    inviting = Server.people.invite("Bayo\u{FFFC}", "new@example.com", :member)
    expect sade.send(inviting) fails e and e.message == why
    expect add_machine(sade, "Lathe\u{FFFC}", 1_500) fails e and e.message == why

    accented: List<UserName> = ["Ọ̀ṣúntọ́lá Adéyẹmí", "Ɗanjuma Ƙabiru", "Chiọma Ṅnamdị"]
    for name in accented { expect change_name(ada, name).name == name }
  })
}

test "a name that was saved with a hidden character stays, and holds the name that it shows" {
  for c in hidden_characters() {
    saved = UserName.of("Kemi{c}") else panic("that's a name")
    var db = State {}
    db.names.put("ada", saved)
    set_name(edit db, "bayo", "Bayo")
    expect db.names.get("ada") == saved
    expect set_name(edit db, "bayo", "Kemi") fails e and e.message.contains("already has that name")
  }
}

// ## People

test "a member can change their name, but nobody is given another's" with scenarios, test_tabs {
  play(() => {
    (_, tab) = (invited("Ada"), invited("Bayo").open_tab("/account"))
    tab.type("Your name, as it appears on the bills", "ADA ")
    tab.click("Change name")
    expect tab.is_visible("Someone here already has that name. Add a surname or an initial.")
    tab.type("Your name, as it appears on the bills", "Bayo Ojo")
    tab.click("Change name")
    tab.click("Home")
    expect tab.is_visible("Hello, Bayo Ojo")

    inviting = Server.people.invite("ada", "another@example.com", :member)
    expect signed_in("admin").send(inviting) fails e and e.message.contains("already has that name")
  })
}

test "a member can't take another's name by doubling its space" with scenarios {
  play(() => {
    signed_in("admin").send(Server.people.invite("Ada Obi", "ada@example.com", :member))
    expect change_name(invited("Bayo"), "Ada  Obi") fails e
      and e.message.contains("already has that name")
  })
}

test "nobody is given a name that only looks different to a computer" {
  var db = State {}
  set_name(edit db, "ada", "Ada Obi")
  for spelling in lookalikes("Ada", "Obi") + lookalikes("The", "makerspace") {
    name = UserName.of(spelling) else panic("that's a name")
    expect set_name(edit db, "bayo", name) fails e and e.kind is :invalid
  }
}

test "names that look different are all allowed, even if only by an accent" {
  var db = State {}
  names: List<UserName> = [
    "Ola", "Ọla", "Ọlá", "Ɗanjuma", "Danjuma", "Ada Obi", "Adaobi", "Ada-Obi", "Ada  O. ", "موسى",
    "Tobi 🤖",
  ]
  for i, name in names { set_name(edit db, i.zero_pad(2), name) }
  expect db.names.all().values() == names
}

// A run with no entries has only the rows that aren't anyone's, so this finds one that's added
// later.
test "nobody is named like a bill's own rows, on the page or in the spreadsheet"
    with scenarios, test_tabs {
  play(() => {
    (steward, ada) = (signed_in("admin"), invited("Ada"))
    run = record_run(steward, saturday("10:00", "11:00"), 2_500)
    on_page = ada.open_tab("/runs/{run}").texts(css(".payer-name"))
    sheet = ada.get("/charges/2027-02").body
    in_sheet = sheet.lines()[1..].map(row => Text(row.split(',').list()[4]))
    expect not on_page.is_empty() and not in_sheet.is_empty()
    for label in on_page + in_sheet {
      name = UserName.of(label.upper_ascii()) else panic("that's a name")
      inviting = Server.people.invite(name, "new@example.com", :member)
      expect change_name(ada, name) fails e and e.kind is :invalid
      expect steward.send(inviting) fails e and e.kind is :invalid
    }
  })
}

test "a member can't put their charge in the spreadsheet under the makerspace's name"
    with scenarios {
  play(() => {
    shop = workshop()
    renaming = Edit.of(Profile { name: "Ada" }, Profile { name: "The makerspace" })
    _ = shop.ada.post_call(Server.account.rename(renaming))
    rows = shop.bayo.get("/charges/2027-02").body.lines()
    expect rows.count(row => row.contains("The makerspace")) == 1
  })
}

test "an admin who is added by a new ADMIN_EMAIL gets a name of their own" with scenarios {
  play(() => {
    signed_in("admin").send(Server.people.invite("admin 2", "ann@example.com", :member))
    kill()
    start(["ADMIN_EMAIL=rescue@example.com"])
    expect signed_in("rescue").send(Server.people.list()).map(it => copy it.name)
      == ["Admin", "admin 2", "Admin 3"]
  })
}

// ## Machines

test "a machine can't be listed twice by doubling the space in its name" with scenarios {
  play(() => {
    steward = signed_in("admin")
    _ = add_machine(steward, "Drill press", 500)
    expect add_machine(steward, "Drill  press", 500) fails e
      and e.message.contains("Another machine has that name")
  })
}

test "no machine is given a name that only looks different to a computer" {
  var db = State {}
  machines.save(edit db, "first", MachineDetails { name: "Drill press", watts: 500 })
  for spelling in lookalikes("Drill", "press") {
    name = MachineName.of(spelling) else panic("that's a name")
    expect machines.save(edit db, "second", MachineDetails { name, watts: 500 }) fails e
      and e.kind is :invalid
  }
}

test "a namesake that's already saved can be retired or renamed, and still holds its name" {
  var db = State {}
  db.machines.put("first", Machine { name: "Drill press", watts: 500 })
  db.machines.put("second", Machine { name: "Drill\u{200B} press", watts: 500 })
  machines.save(edit db, "second", MachineDetails {
    name: "Drill\u{200B} press",
    watts: 500,
    is_retired: true,
  })

  machines.save(edit db, "first", MachineDetails { name: "Pillar drill", watts: 500 })
  expect machines.save(edit db, "third", MachineDetails { name: "Drill press", watts: 500 }) fails e
    and e.message.contains("Another machine has that name")
}
