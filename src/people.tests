import tasks
import test_tabs { open_tab }
import server/scenarios { TestClient, anonymous, checkpoint, kill, start }
import ./account { mailed_code, signed_in }
import ./main { play }
import ./people
import ./reset
import ./roles { Role }
import ./balances
import ./payments

// Returns someone whom the admin has invited, and their account's id.
pub fn invited(name: Str, role: Role = :member) -> (TestClient, Text) {
  (admin, since) = (signed_in("admin"), checkpoint())
  admin.send(Server.people.invite(name, "{name.lower_ascii()}@example.com", role))
  anonymous().send(Server.reset.set_password(mailed_code(name, since), "a-password"))
  (signed_in(name), id_of(admin, name))
}

// Invites a member who doesn't use their link, and returns their account's id.
pub fn not_yet_joined(staff: TestClient, name: Str) -> Text {
  staff.send(Server.people.invite(name, "{name.lower_ascii()}@example.com", :member))
  id_of(staff, name)
}

fn id_of(staff: TestClient, name: Str) -> Text {
  everyone = staff.send(Server.people.list())
  copy (everyone.first_where(it => it.email == "{name.lower_ascii()}@example.com")
    else panic("not listed")).id
}

test "an admin invites someone as a steward, demotes them, and disables them"
    with scenarios, test_tabs {
  play(() => {
    (office, since) = (signed_in("admin").open_tab("/"), checkpoint())
    office.click("People")
    office.type("Their name", "ann")
    office.type("Their email", "ann@example.com")
    office.type("Their role", "steward")
    office.click("Invite")
    anonymous().send(Server.reset.set_password(mailed_code("ann", since), "a-password"))

    ann = signed_in("ann")
    expect ann.send(Server.people.list()).size == 2
    office.click("Make ann@example.com member")
    expect ann.send(Server.people.list()) fails e and e.kind is :forbidden
    office.click("Disable ann@example.com")
    expect ann.send(Server.people.list()) fails e and e.kind is :signed_out
  })
}

test "staff can't give a role, or change their equals or an admin" with scenarios {
  play(() => {
    ((ann, _), _) = (invited("ann", :steward), invited("bo", :steward))
    inviting = Server.people.invite("cy", "cy@example.com", :steward)
    expect ann.send(inviting) fails e and e.kind is :forbidden
    for person in ann.send(Server.people.list()) {
      expect ann.send(Server.people.set_disabled(person.id, true)) fails e and e.kind is :forbidden
    }
  })
}

test "an admin can disable another, even the first, but not themselves" with scenarios {
  play(() => {
    ((ann, ann_id), first) = (invited("ann", :admin), signed_in("admin"))
    ann.send(Server.people.set_disabled(id_of(ann, "admin"), true))
    expect first.send(Server.people.list()) fails e and e.kind is :signed_out
    expect ann.send(Server.people.set_disabled(ann_id, true)) fails e and e.kind is :forbidden
  })
}

test "deleting an invitation ends its link, and frees its name and address" with scenarios {
  play(() => {
    ((steward, _), since) = (invited("Bayo", :steward), checkpoint())
    id = not_yet_joined(steward, "Zainab")
    link = mailed_code("Zainab", since)
    steward.send(Server.people.withdraw(id))

    expect steward.send(Server.people.list()).map(it => copy it.name).sorted() == ["Admin", "Bayo"]
    expect steward.send(Server.balances.everyone()).map(it => copy it.name) == ["Admin", "Bayo"]
    expect steward.send(Server.payments.record(id, 500, "")) fails e and e.kind is :not_found
    expect anonymous().send(Server.reset.set_password(link, "a-password")) fails e
      and e.kind is :invalid

    (zainab, new_id) = invited("Zainab")
    expect new_id != id and zainab.send(Server.account.my_name()) == "Zainab"
  })
}

test "an invitation can't be deleted by a member, once it's used, or after even a voided payment"
    with scenarios {
  play(() => {
    (steward, (ada, ada_id)) = (signed_in("admin"), invited("Ada"))
    id = not_yet_joined(steward, "Zainab")
    expect ada.send(Server.people.withdraw(id)) fails e and e.kind is :forbidden
    expect steward.send(Server.people.withdraw(ada_id)) fails e
      and e.message == "That account may be in use, so it can't be withdrawn."

    steward.send(Server.payments.void(steward.send(Server.payments.record(id, 500, ""))))
    expect steward.send(Server.people.withdraw(id)) fails e
      and e.message == "They're already in the books, so disable them instead."
    expect steward.send(Server.people.list()).map(it => copy it.name).sorted()
      == ["Ada", "Admin", "Zainab"]
  })
}

test "when a payment races the deletion of its member's invitation, just one is saved"
    with scenarios {
  play(() => {
    steward = signed_in("admin")
    id = not_yet_joined(steward, "Zainab")
    (deleting, paying) = (Server.people.withdraw(id), Server.payments.record(id, 500, ""))
    replies = simulate(only: [], () => {
      tasks.map_index(2, i => {
        if i == 0 { steward.post_call(deleting) } else { steward.post_call(paying) }
      })
    })

    accounts = steward.send(Server.balances.everyone()).map(it => (copy it.name, it.paid))
    if replies[1].status() == 200 {
      expect replies[0].status() == 400 and accounts == [("Admin", 0), ("Zainab", 500)]
    } else {
      expect (replies[0].status(), replies[1].status()) == (200, 404) and accounts == [("Admin", 0)]
    }
  })
}

test "an admin who is added by a new ADMIN_EMAIL gets a name of their own" with scenarios {
  play(() => {
    signed_in("admin").send(Server.people.invite("admin 2", "ann@example.com", :member))
    kill()
    start(["ADMIN_EMAIL=rescue@example.com"])
    expect signed_in("rescue").send(Server.people.list()).map(it => copy it.name)
      == ["Admin", "admin 2", "Admin 3"]
  })
}
