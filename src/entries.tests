import tasks
import server/scenarios { kill, start }
import ../share/clock { times }
import ./main { play }
import ./people
import ./helpers/accounts { id_of, invited, not_yet_joined, signed_in }
import ./helpers/actions { add_machine, log_time, own_entry, retire }
import ./helpers/dates { saturday }
import ./helpers/makerspace { Floor, shop_floor }

test "a machine is one person's at a time, and the next can start as they stop" with scenarios {
  play(() => {
    Floor { ada, bayo, lathe, drill, .. } = shop_floor()
    _ = log_time(ada, lathe, times("2027-02-26", "23:00", "10:30"))
    for member in [copy ada, copy bayo] {
      expect log_time(member, lathe, saturday("10:29", "11:00")) fails e
        and e.message == "Ada has already claimed Lathe for Fri 26 Feb 2027, 23:00–10:30."
    }

    _ = log_time(ada, drill, saturday("10:00", "11:00"))
    seen = own_entry(bayo, lathe, saturday("10:30", "11:00"))
    id = bayo.send(Server.entries.log(seen))
    earlier = Edit.of(seen, EntryDetails { ..seen, times: saturday("10:00", "11:00") })
    later = Edit.of(seen, EntryDetails { ..seen, times: saturday("10:45", "12:00") })
    expect bayo.send(Server.entries.update(id, earlier)) fails e and e.message.contains("Ada has")
    _ = bayo.send(Server.entries.update(id, later))
    expect bayo.send(Server.entries.remove(id, Seen.of(seen))) fails e
      and e.code == "changed_elsewhere"
  })
}

test "four people claim the lathe at once, and just one gets it" with scenarios {
  play(() => {
    lathe = add_machine(signed_in("admin"), "Lathe", 1_500)
    members = ["Ada", "Bayo", "Chi", "Dayo"].map(name => invited(name))
    claims = members.map(member => own_entry(member, lathe, saturday("10:00", "11:00")))
    simulate(only: [], () => {
      replies = tasks.map_index(4, i => members[i].post_call(Server.entries.log(claims[i])))
      expect replies.count(reply => reply.status() == 200) == 1
      expect replies.count(reply => reply.contains("has already claimed Lathe")) == 3
    })
  })
}

test "an entry that's sent again after a crash is saved once, and still holds its machine"
    with scenarios {
  play(() => {
    (lathe, ada) = (add_machine(signed_in("admin"), "Lathe", 1_500), invited("Ada"))
    logging = Server.entries.log(own_entry(ada, lathe, saturday("10:00", "11:00")))
    same_call = ada.with_header("idempotency-key", "first-try")
    id = same_call.send(logging)
    kill()
    start([])
    expect same_call.send(logging) == id
    expect ada.send(logging) fails e and e.message.contains("Ada has already claimed")
  })
}

test "only a steward logs, changes or removes someone else's time" with scenarios {
  play(() => {
    Floor { sade, ada, bayo, lathe, .. } = shop_floor()
    adas = own_entry(ada, lathe, saturday("10:00", "11:00"))
    expect bayo.send(Server.entries.log(adas)) fails e and e.kind is :forbidden

    id = sade.send(Server.entries.log(adas))
    handing_over =
      Server.entries.update(id, Edit.of(adas, EntryDetails { ..adas, member_id: id_of(bayo) }))
    expect ada.send(handing_over) fails e and e.kind is :forbidden
    expect bayo.send(handing_over) fails e and e.kind is :forbidden
    expect bayo.send(Server.entries.remove(id, Seen.of(adas))) fails e and e.kind is :forbidden
    expect sade.send(handing_over).member_id == id_of(bayo)
  })
}

test "an entry needs a machine that's in use, and a time that's over" with scenarios {
  play(() => {
    Floor { sade, ada, lathe, .. } = shop_floor()
    expect log_time(ada, "nothing", saturday("10:00", "11:00")) fails e
      and e.message == "Choose a machine."
    expect log_time(ada, lathe, times("2027-03-01", "09:00", "17:00")) fails e
      and e.message.contains("hasn't come yet")

    seen = own_entry(ada, lathe, saturday("10:00", "11:00"))
    id = ada.send(Server.entries.log(seen))
    retire(sade, lathe)
    expect log_time(ada, lathe, saturday("12:00", "13:00")) fails e
      and e.message == "That machine has been retired."
    shorter = EntryDetails { ..seen, times: saturday("10:00", "10:30") }
    expect ada.send(Server.entries.update(id, Edit.of(seen, shorter))) == shorter
  })
}

test "an invitation can't be deleted once time is logged for that person" with scenarios {
  play(() => {
    steward = signed_in("admin")
    member_id = not_yet_joined(steward, "Zainab")
    machine_id = add_machine(steward, "Lathe", 1_500)
    _ = steward.send(Server.entries.log(EntryDetails {
      member_id,
      machine_id,
      times: saturday("10:00", "11:00"),
    }))

    expect steward.send(Server.people.withdraw(member_id)) fails e
      and e.message == "They're already in the books, so disable them instead."
  })
}
