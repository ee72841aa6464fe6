import tasks
import test_tabs { css }
import server/scenarios { anonymous, checkpoint }
import ./balances
import ./entries { EntryDetails }
import ./main { play }
import ./payments
import ./reset
import ./helpers/accounts { id_of, invited, mailed_code, not_yet_joined, signed_in }
import ./helpers/actions { add_machine, record_run, remove_entry, reopen_run, settle_run }
import ./helpers/dates { saturday }

test "an admin invites someone as a steward, demotes them, and disables them"
    with scenarios, test_tabs {
  play(() => {
    (office, since) = (signed_in("admin").open_tab("/"), checkpoint())
    office.click("People")
    office.type("Their name", "ann")
    office.type("Their email", "ann@example.com")
    office.type("Their role", "steward")
    office.click("Invite")
    anonymous().send(Server.reset.set_password(mailed_code("ann", since), "a-password"))

    ann = signed_in("ann")
    expect ann.send(Server.people.list()).size == 2
    office.click("Make ann@example.com member")
    expect ann.send(Server.people.list()) fails e and e.kind is :forbidden
    office.click("Disable ann@example.com")
    expect ann.send(Server.people.list()) fails e and e.kind is :signed_out
  })
}

test "staff can't give a role, or change their equals or an admin" with scenarios {
  play(() => {
    (ann, _) = (invited("ann", :steward), invited("bo", :steward))
    inviting = Server.people.invite("cy", "cy@example.com", :steward)
    expect ann.send(inviting) fails e and e.kind is :forbidden
    for person in ann.send(Server.people.list()) {
      expect ann.send(Server.people.set_disabled(person.id, true)) fails e and e.kind is :forbidden
    }
  })
}

test "an admin can disable another, even the first, but not themselves" with scenarios {
  play(() => {
    (ann, first) = (invited("ann", :admin), signed_in("admin"))
    ann.send(Server.people.set_disabled(id_of(first), true))
    expect first.send(Server.people.list()) fails e and e.kind is :signed_out
    expect ann.send(Server.people.set_disabled(id_of(ann), true)) fails e and e.kind is :forbidden
  })
}

test "deleting an invitation ends its link, and frees its name and address" with scenarios {
  play(() => {
    (steward, since) = (invited("Bayo", :steward), checkpoint())
    id = not_yet_joined(steward, "Zainab")
    link = mailed_code("Zainab", since)
    steward.send(Server.people.withdraw(id))

    expect steward.send(Server.people.list()).map(it => copy it.name).sorted() == ["Admin", "Bayo"]
    expect steward.send(Server.balances.everyone()).map(it => copy it.name) == ["Admin", "Bayo"]
    expect steward.send(Server.payments.record(id, 500, "")) fails e and e.kind is :not_found
    expect anonymous().send(Server.reset.set_password(link, "a-password")) fails e
      and e.kind is :invalid

    zainab = invited("Zainab")
    expect id_of(zainab) != id and zainab.send(Server.account.my_name()) == "Zainab"
  })
}

test "an invitation can't be deleted by a member, once it's used, or after even a voided payment"
    with scenarios {
  play(() => {
    (steward, ada) = (signed_in("admin"), invited("Ada"))
    id = not_yet_joined(steward, "Zainab")
    expect ada.send(Server.people.withdraw(id)) fails e and e.kind is :forbidden
    expect steward.send(Server.people.withdraw(id_of(ada))) fails e
      and e.message == "That account may be in use, so it can't be withdrawn."

    steward.send(Server.payments.void(steward.send(Server.payments.record(id, 500, ""))))
    expect steward.send(Server.people.withdraw(id)) fails e
      and e.message == "They're already in the books, so disable them instead."
    expect steward.send(Server.people.list()).map(it => copy it.name).sorted()
      == ["Ada", "Admin", "Zainab"]
  })
}

test "an invitation can't be deleted once time is logged for that person" with scenarios {
  play(() => {
    steward = signed_in("admin")
    member_id = not_yet_joined(steward, "Zainab")
    machine_id = add_machine(steward, "Lathe", 1_500)
    _ = steward.send(Server.entries.log(EntryDetails {
      member_id,
      machine_id,
      times: saturday("10:00", "11:00"),
    }))

    expect steward.send(Server.people.withdraw(member_id)) fails e
      and e.message == "They're already in the books, so disable them instead."
  })
}

test "an invitation can't be deleted once a charge of theirs has been taken back"
    with scenarios, test_tabs {
  play(() => {
    sade = invited("Sade", :steward)
    (chi_id, stranger_id) = (not_yet_joined(sade, "Chi"), not_yet_joined(sade, "Zainab"))
    _ = sade.send(Server.entries.log(EntryDetails {
      member_id: chi_id,
      machine_id: add_machine(sade, "Iron", 60),
      times: saturday("10:00", "10:10"),
    }))

    run = record_run(sade, saturday("10:00", "14:00"), 12_000)
    settle_run(sade, run)
    reopen_run(sade, run)
    remove_entry(sade, run, chi_id)
    expect sade.send(Server.people.withdraw(chi_id)) fails e
      and e.message == "They're already in the books, so disable them instead."
    expect sade.open_tab("/balances/{chi_id}").texts(css("del"))
      == ["Run, 10:00–14:00, charged ₦500"]
    sade.send(Server.people.set_disabled(chi_id, true))
    sade.send(Server.people.withdraw(stranger_id))
  })
}

test "when a payment races the deletion of its member's invitation, just one is saved"
    with scenarios {
  play(() => {
    steward = signed_in("admin")
    id = not_yet_joined(steward, "Zainab")
    (deleting, paying) = (Server.people.withdraw(id), Server.payments.record(id, 500, ""))
    replies = simulate(only: [], () => {
      tasks.map_index(2, i => {
        if i == 0 { steward.post_call(deleting) } else { steward.post_call(paying) }
      })
    })

    accounts = steward.send(Server.balances.everyone()).map(it => (copy it.name, it.paid))
    if replies[1].status() == 200 {
      expect replies[0].status() == 400 and accounts == [("Admin", 0), ("Zainab", 500)]
    } else {
      expect (replies[0].status(), replies[1].status()) == (200, 404) and accounts == [("Admin", 0)]
    }
  })
}
