import tasks
import server/scenarios { kill, move_clock, start, wait }
import ./entries { EntryDetails }
import ./main { play }
import ./people
import ./helpers/accounts { id_of, not_yet_joined, signed_in }
import ./helpers/actions {
  add_machine, log_time, move_start, own_entry, record_run, reopen_run, retire, settle_run,
  start_edit, start_timer, stop_timer,
}
import ./helpers/answers { log_of, timers_seen_by }
import ./helpers/dates { monday }
import ./helpers/makerspace { Floor, shop_floor }

const adas_hold = "Ada has had Lathe since Mon 1 Mar 2027, 10:00"

test "everyone sees each timer, with their own first and then the oldest" with scenarios {
  play(() => {
    Floor { sade, ada, bayo, lathe, drill } = shop_floor()
    iron = add_machine(sade, "Iron", 60)
    for (member, machine) in [(copy ada, iron), (copy bayo, drill), (copy ada, lathe)] {
      _ = start_timer(member, machine)
      wait(1m)
    }

    (first, second, third) = ("Ada, Iron, 10:00", "Bayo, Drill, 10:01", "Ada, Lathe, 10:02")
    expect timers_seen_by(sade) == [first, second, third]
    expect timers_seen_by(ada) == [first, third, second]
    expect timers_seen_by(bayo) == [second, first, third]
  })
}

test "a timer holds its machine from its start onward" with scenarios {
  play(() => {
    Floor { sade, ada, bayo, lathe, drill } = shop_floor()
    timer = start_timer(ada, lathe)
    wait(1h)
    expect start_timer(each(copy ada, copy bayo), lathe) fails e and e.message == "{adas_hold}."
    expect stop_timer(bayo, lathe, timer) fails e and e.kind is :forbidden
    expect bayo.send(Server.timers.discard(lathe, timer)) fails e and e.kind is :forbidden

    held = "{adas_hold}, so no entry on it can end after that."
    expect log_time(bayo, lathe, monday("09:30", "10:01")) fails e and e.message == held
    early = own_entry(bayo, lathe, monday("09:00", "10:00"))
    longer = Edit.of(early, EntryDetails { ..early, times: monday("09:00", "10:30") })
    expect bayo.send(Server.entries.update(bayo.send(Server.entries.log(early)), longer)) fails e
      and e.message == held
    drilled = own_entry(bayo, drill, monday("10:15", "10:45"))
    moved = Edit.of(drilled, EntryDetails { ..drilled, machine_id: lathe })
    expect bayo.send(Server.entries.update(bayo.send(Server.entries.log(drilled)), moved)) fails e
      and e.message == held
    expect log_time(ada, lathe, monday("10:15", "10:30")) fails e and e.message == held
    expect retire(sade, lathe) fails e and e.message == "{adas_hold}, so it can't be retired yet."
    expect timers_seen_by(bayo) == ["Ada, Lathe, 10:00"]

    _ = stop_timer(ada, lathe, timer)
    _ = start_timer(bayo, lathe)
    expect log_of(ada) == ["Lathe, Mon 1 Mar 2027, 10:00–11:00, by Ada"]
    expect timers_seen_by(ada) == ["Bayo, Lathe, 11:00"]
  })
}

test "two people start the lathe at once, and the other is told who has it" with scenarios {
  play(() => {
    Floor { ada, bayo, lathe, .. } = shop_floor()
    members = [copy ada, bayo]
    starts = members.map(member => Server.timers.start(id_of(member), lathe))
    replies = simulate(only: [], () => tasks.map_index(2, i => members[i].post_call(starts[i])))
    expect replies.map(reply => reply.status()).sorted() == [200, 400]
    (winner, refusal) = if replies[0].status() == 200 {
      ("Ada", replies[1])
    } else {
      ("Bayo", replies[0])
    }

    expect refusal.contains("{winner} has had Lathe since Mon 1 Mar 2027, 10:00.")
    expect timers_seen_by(ada) == ["{winner}, Lathe, 10:00"]
  })
}

test "only a steward starts someone else's timer, and they're in the books while it's going"
    with scenarios {
  play(() => {
    Floor { sade, ada, drill, .. } = shop_floor()
    chi_id = not_yet_joined(sade, "Chi")
    expect ada.send(Server.timers.start(chi_id, drill)) fails e and e.kind is :forbidden
    timer = sade.send(Server.timers.start(chi_id, drill))
    wait(10m)
    expect sade.send(Server.people.withdraw(chi_id)) fails e
      and e.message == "They're already in the books, so disable them instead."

    // She'd still be in the books if this left an entry.
    sade.send(Server.timers.discard(drill, timer))
    sade.send(Server.people.withdraw(chi_id))
    expect sade.send(Server.timers.start(chi_id, drill)) fails e and e.message == "Choose a member."
  })
}

test "a timer needs a machine that isn't retired" with scenarios {
  play(() => {
    Floor { sade, ada, lathe, .. } = shop_floor()
    retire(sade, lathe)
    expect start_timer(ada, lathe) fails e and e.message == "That machine has been retired."
    expect start_timer(ada, "nothing") fails e and e.message == "Choose a machine."
  })
}

test "no timer begins inside an entry or a settled run when the clock is set back" with scenarios {
  play(() => {
    Floor { sade, ada, bayo, lathe, drill } = shop_floor()
    _ = log_time(bayo, lathe, monday("09:00", "10:00"))
    settle_run(sade, record_run(sade, monday("09:00", "09:45"), 3_000))
    move_clock(-30m)
    expect start_timer(ada, drill) fails e and e.message.contains("clock is behind")
    wait(15m)
    _ = start_timer(ada, drill)
    expect start_timer(ada, lathe) fails e and e.message.contains("clock is behind")
  })
}

// ## Stopping

test "a timer survives a restart, and needs its end typed once 24 hours have passed"
    with scenarios {
  play(() => {
    Floor { ada, lathe, drill, .. } = shop_floor()
    wait(12h)
    (turning, drilling) = (start_timer(ada, lathe), start_timer(ada, drill))
    kill()
    start([])
    wait(1h)
    expect stop_timer(ada, lathe, turning, end: "21:00") fails e
      and e.message.starts_with("That ends on Tue 2 Mar 2027 at 21:00, which hasn't come yet.")
    expect stop_timer(ada, lathe, turning, end: "22:00") fails e
      and e.message == "It can't end in the minute that it starts."
    expect stop_timer(ada, lathe, turning, end: "23:01") fails e
      and e.message.contains("hasn't come yet")
    expect timers_seen_by(ada) == ["Ada, Lathe, 22:00", "Ada, Drill, 22:00"]

    wait(22h + 59m)
    expect stop_timer(ada, drill, drilling)?.minutes() == 23 * 60 + 59
    wait(1m)
    expect stop_timer(ada, lathe, turning) fails e and e.code == "needs_end"
    expect log_of(ada) == ["Drill, Mon 1 Mar 2027, 22:00–21:59, by Ada"]
    expect stop_timer(ada, lathe, turning, end: "01:30")?.minutes() == 3 * 60 + 30
    expect log_of(ada).has("Lathe, Mon 1 Mar 2027, 22:00–01:30, by Ada")
    expect timers_seen_by(ada).is_empty()
  })
}

test "a late Stop or Discard leaves a later timer going, and under a minute leaves nothing"
    with scenarios {
  play(() => {
    Floor { ada, lathe, .. } = shop_floor()
    first = start_timer(ada, lathe)
    wait(30m)
    _ = stop_timer(ada, lathe, first)
    second = start_timer(ada, lathe)
    expect stop_timer(ada, lathe, first) fails e
      and e.message == "That timer has already been stopped or discarded."
    expect ada.send(Server.timers.discard(lathe, first)) fails e and e.kind is :not_found
    expect timers_seen_by(ada) == ["Ada, Lathe, 10:30"]

    expect stop_timer(ada, lathe, second) is none and timers_seen_by(ada).is_empty()
    expect log_of(ada) == ["Lathe, Mon 1 Mar 2027, 10:00–10:30, by Ada"]
  })
}

test "a disabled member's timer goes on, and a steward's name is on its entry" with scenarios {
  play(() => {
    Floor { sade, ada, lathe, .. } = shop_floor()
    (ada_id, timer) = (id_of(ada), start_timer(ada, lathe))
    sade.send(Server.people.set_disabled(ada_id, true))
    wait(20m)
    expect timers_seen_by(sade) == ["Ada, Lathe, 10:00"]
    _ = stop_timer(sade, lathe, timer)
    sade.send(Server.people.set_disabled(ada_id, false))
    expect log_of(signed_in("Ada")) == ["Lathe, Mon 1 Mar 2027, 10:00–10:20, by Sade"]
  })
}

test "a member and a steward stop a timer at once, with ends that differ, for one entry"
    with scenarios {
  play(() => {
    Floor { sade, ada, lathe, .. } = shop_floor()
    timer = start_timer(ada, lathe)
    wait(5m)
    stops = [
      (copy ada, Server.timers.stop(lathe, timer, none)),
      (sade, Server.timers.stop(lathe, timer, time.TimeOfDay.parse("10:02"))),
    ]
    replies = simulate(only: [], () => tasks.map_index(2, i => stops[i].0.post_call(stops[i].1)))
    expect replies.map(reply => reply.status()).sorted() == [200, 404]
    ending = if replies[0].status() == 200 { "10:05, by Ada" } else { "10:02, by Sade" }
    expect log_of(ada) == ["Lathe, Mon 1 Mar 2027, 10:00–{ending}"]
  })
}

test "a timer is still going or is one entry, even if the server crashes or its disk fails"
    with scenarios {
  play(() => {
    Floor { ada, lathe, .. } = shop_floor()
    stopping = Server.timers.stop(lathe, start_timer(ada, lathe), time.TimeOfDay.parse("10:02"))
    wait(2m)
    same_call = ada.with_header("idempotency-key", "first-try")
    _ = simulate(() => same_call.post_call(stopping))
    expect log_of(ada).size + timers_seen_by(ada).size == 1
    _ = same_call.send(stopping)
    expect log_of(ada) == ["Lathe, Mon 1 Mar 2027, 10:00–10:02, by Ada"]
  })
}

test "a timer isn't lost if it's stopped while the clock is set back" with scenarios {
  play(() => {
    Floor { ada, lathe, .. } = shop_floor()
    timer = start_timer(ada, lathe)
    move_clock(-30m)
    expect stop_timer(ada, lathe, timer) fails e and e.message.contains("clock is behind")
    wait(40m)
    expect stop_timer(ada, lathe, timer)?.minutes() == 10
  })
}

// ## Changing the start

test "a later start survives a restart, and a typed end and Stop count from it" with scenarios {
  play(() => {
    Floor { ada, lathe, .. } = shop_floor()
    first = start_timer(ada, lathe)
    wait(45m)
    move_start(ada, lathe, first, "10:00", "10:30")
    kill()
    start([])
    wait(15m)
    expect timers_seen_by(ada) == ["Ada, Lathe, 10:30"]
    expect stop_timer(ada, lathe, first, end: "10:15") fails e
      and e.message.starts_with("That ends on Tue 2 Mar 2027 at 10:15, which hasn't come yet.")
    _ = stop_timer(ada, lathe, first)

    second = start_timer(ada, lathe)
    wait(10m)
    move_start(ada, lathe, second, "11:00", "11:10")
    expect stop_timer(ada, lathe, second) is none and timers_seen_by(ada).is_empty()
    expect log_of(ada) == ["Lathe, Mon 1 Mar 2027, 10:30–11:00, by Ada"]
  })
}

test "a new start is at most 12 hours ago, and the 24 hours count from it" with scenarios {
  play(() => {
    Floor { ada, lathe, .. } = shop_floor()
    wait(12h)
    timer = start_timer(ada, lathe)
    expect move_start(ada, lathe, timer, "22:00", "22:01") fails e
      and e.message == "That's Sun 28 Feb 2027, 22:01, which is over 12 hours ago."
    expect move_start(ada, lathe, timer, "22:00", "09:59") fails e
      and e.message == "That's Mon 1 Mar 2027, 09:59, which is over 12 hours ago."
    expect timers_seen_by(ada) == ["Ada, Lathe, 22:00"]
    move_start(ada, lathe, timer, "22:00", "10:00")

    // The start's own time would be 23 h 59 min ago, and then the current minute.
    wait(11h + 59m)
    move_start(ada, lathe, timer, "10:00", "10:00")
    wait(1m)
    move_start(ada, lathe, timer, "10:00", each("10:00", "10:00:30"))
    expect stop_timer(ada, lathe, timer) fails e and e.code == "needs_end"

    move_start(ada, lathe, timer, "10:00", "08:00")
    _ = stop_timer(ada, lathe, timer)
    expect log_of(ada) == ["Lathe, Tue 2 Mar 2027, 08:00–10:00, by Ada"]
  })
}

test "only its member or a steward changes a start, and it's still that member's timer"
    with scenarios {
  play(() => {
    Floor { sade, ada, bayo, lathe, drill } = shop_floor()
    wait(1h)
    (timer, _) = (start_timer(ada, lathe), start_timer(ada, drill))
    expect move_start(bayo, lathe, timer, "11:00", each("10:30", "11:00")) fails e
      and e.kind is :forbidden
    move_start(sade, lathe, timer, "11:00", "10:30")
    expect timers_seen_by(bayo) == ["Ada, Lathe, 10:30", "Ada, Drill, 11:00"]
    wait(30m)
    _ = stop_timer(ada, lathe, timer)
    expect log_of(ada) == ["Lathe, Mon 1 Mar 2027, 10:30–11:30, by Ada"]
  })
}

test "a late change touches no entry or later timer, and doesn't undo a newer change"
    with scenarios {
  play(() => {
    Floor { sade, ada, lathe, drill, .. } = shop_floor()
    wait(1h)
    first = start_timer(ada, lathe)
    wait(10m)
    _ = stop_timer(sade, lathe, first)
    (drilling, _) = (start_timer(ada, drill), start_timer(ada, lathe))
    expect move_start(
      ada,
      each(copy lathe, copy drill),
      first,
      each("11:00", "11:10"),
      "10:00",
    ) fails e and e.message == "That timer has already been stopped or discarded."
    expect log_of(ada) == ["Lathe, Mon 1 Mar 2027, 11:00–11:10, by Sade"]

    move_start(sade, drill, drilling, "11:10", "11:05")
    expect move_start(ada, drill, drilling, "11:10", each("10:00", "11:10")) fails e
      and e.code == "changed_elsewhere"
    expect timers_seen_by(ada) == ["Ada, Drill, 11:05", "Ada, Lathe, 11:10"]
  })
}

test "a start isn't moved into or past an entry or a settled run, and the last of them is named"
    with scenarios {
  play(() => {
    Floor { sade, ada, bayo, lathe, drill } = shop_floor()
    _ = log_time(ada, lathe, monday("06:00", "07:00"))
    _ = log_time(bayo, lathe, monday("07:30", "08:00"))
    _ = log_time(bayo, drill, monday("09:15", "09:30"))
    run = record_run(sade, monday("08:30", "09:00"), 3_000)
    settle_run(sade, run)
    (turning, drilling) = (start_timer(ada, lathe), start_timer(ada, drill))

    early = each("05:00", "06:30", "07:59")
    expect move_start(ada, lathe, turning, "10:00", early) fails e
      and e.message
        == "The run of Mon 1 Mar 2027, 08:30–09:00 is settled, so this timer can't start before 09:00."
    expect move_start(ada, drill, drilling, "10:00", early) fails e
      and e.message.starts_with("Bayo has already claimed Drill for Mon 1 Mar 2027, 09:15–09:30")
    expect move_start(sade, lathe, turning, "10:00", "08:59") fails e and e.kind is :invalid
    expect timers_seen_by(ada) == ["Ada, Lathe, 10:00", "Ada, Drill, 10:00"]
    move_start(ada, lathe, turning, "10:00", "09:00")

    reopen_run(sade, run)
    expect move_start(ada, lathe, turning, "09:00", early) fails e
      and e.message.ends_with("07:30–08:00, so this timer can't start before 08:00.")
    move_start(ada, lathe, turning, "09:00", "08:00")
    expect timers_seen_by(ada) == ["Ada, Lathe, 08:00", "Ada, Drill, 10:00"]
  })
}

test "a timer holds its machine, and holds up a run, from its new start" with scenarios {
  play(() => {
    Floor { sade, ada, bayo, lathe, .. } = shop_floor()
    (run, timer) = (record_run(sade, monday("09:00", "09:30"), 3_000), start_timer(ada, lathe))
    move_start(ada, lathe, timer, "10:00", "09:00")
    held = "Ada has had Lathe since Mon 1 Mar 2027, 09:00"
    expect log_time(bayo, lathe, monday("09:00", "09:30")) fails e and e.message.starts_with(held)
    expect settle_run(sade, run) fails e and e.message.starts_with(held)

    move_start(ada, lathe, timer, "09:00", "09:30")
    _ = log_time(bayo, lathe, monday("09:00", "09:30"))
    settle_run(sade, run)
  })
}

test "one member moves a start back as another logs those minutes, and only one gets them"
    with scenarios {
  play(() => {
    Floor { ada, bayo, lathe, .. } = shop_floor()
    moving =
      Server.timers.change_start(lathe, start_timer(ada, lathe), start_edit("10:00", "09:00"))
    logging = Server.entries.log(own_entry(bayo, lathe, monday("09:15", "09:45")))
    replies = simulate(only: [], () => {
      tasks.map_index(2, i => if i == 0 { ada.post_call(moving) } else { bayo.post_call(logging) })
    })

    expect replies.map(reply => reply.status()).sorted() == [200, 400]
    (since, entry_count) = if replies[0].status() == 200 { ("09:00", 0) } else { ("10:00", 1) }
    expect timers_seen_by(ada) == ["Ada, Lathe, {since}"] and log_of(bayo).size == entry_count
  })
}

test "a member and a steward change a start at once, and one of them is told" with scenarios {
  play(() => {
    Floor { sade, ada, lathe, .. } = shop_floor()
    (timer, callers, starts) = (start_timer(ada, lathe), [copy ada, sade], ["09:00", "09:30"])
    changes = starts.map(to => Server.timers.change_start(lathe, timer, start_edit("10:00", to)))
    replies = simulate(only: [], () => tasks.map_index(2, i => callers[i].post_call(changes[i])))
    expect replies.map(reply => reply.status()).sorted() == [200, 400]
    expect replies.count(reply => reply.contains("changed_elsewhere")) == 1
    expect timers_seen_by(ada) == ["Ada, Lathe, {starts[Int(replies[1].status() == 200)]}"]
  })
}
