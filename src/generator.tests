import tasks
import server/scenarios { TestClient, kill, move_clock, start, wait }
import ./main { play }
import ./runs
import ./helpers/actions {
  fueled, move_generator_start, record_run, start_edit, start_timer, turn_off, turn_on,
}
import ./helpers/answers { runs_seen_by, timers_seen_by, waiting_seen_by }
import ./helpers/dates { monday }
import ./helpers/makerspace { Floor, shop_floor }

fn on_since(member: TestClient) -> Text? {
  member.send(Server.generator.running()).map(timer => clock.time_text(timer.start))
}

test "anyone marks the generator on or off, which leaves a waiting run and stops no machine"
    with scenarios {
  play(() => {
    Floor { sade, ada, bayo, drill, .. } = shop_floor()
    first = turn_on(bayo)
    _ = start_timer(bayo, drill)
    wait(2h)
    _ = turn_off(ada, first)
    expect on_since(sade) is none and timers_seen_by(sade) == ["Bayo, Drill, 10:00"]
    second = turn_on(ada)
    kill()
    start([])
    wait(1h)
    expect on_since(sade) == "12:00"
    _ = turn_off(sade, second, end: "12:30")
    expect turn_off(bayo, turn_on(ada)) is none and on_since(sade) is none
    expect waiting_seen_by(bayo)
      == ["Mon 1 Mar 2027, 10:00–12:00, Bayo to Ada", "Mon 1 Mar 2027, 12:00–12:30, Ada to Sade"]
  })
}

test "the generator's end follows the same rules as a machine's" with scenarios {
  play(() => {
    Floor { ada, bayo, .. } = shop_floor()
    id = turn_on(bayo)
    wait(1h)
    expect turn_off(ada, id, end: each("09:00", "10:00", "11:01")) fails e and e.kind is :invalid
    wait(23h)
    expect turn_off(ada, id) fails e and e.code == "needs_end"
    _ = turn_off(ada, id, end: "09:59")
    expect waiting_seen_by(ada) == ["Mon 1 Mar 2027, 10:00–09:59, Bayo to Ada"]
  })
}

test "whoever marked it on, or a steward, discards its timer, and never a later one"
    with scenarios {
  play(() => {
    Floor { sade, ada, bayo, .. } = shop_floor()
    first = turn_on(bayo)
    wait(10m)
    expect [copy ada, copy bayo, copy sade].map(
      it => it.send(Server.generator.running())?.may_discard == true
    ) == [false, true, true]
    expect ada.send(Server.generator.discard(first)) fails e and e.kind is :forbidden
    each(copy bayo, copy sade).send(Server.generator.discard(first))

    _ = turn_on(bayo)
    wait(10m)
    expect bayo.send(Server.generator.discard(first)) fails e and e.kind is :not_found
    expect turn_off(bayo, first) fails e and e.kind is :not_found
    expect on_since(ada) == "10:10" and waiting_seen_by(ada).is_empty()
  })
}

test "two people mark it on at once, and later off at once, for one waiting run" with scenarios {
  play(() => {
    Floor { sade, ada, bayo, .. } = shop_floor()
    members = [ada, bayo]
    simulate(only: [], () => {
      ons = tasks.map_index(2, i => members[i].post_call(Server.generator.mark_on()))
      expect ons.map(reply => reply.status()).sorted() == [200, 400]
      wait(1m)
      id = sade.send(Server.generator.running())?.id else panic("it's on")
      offs = tasks.map_index(2, i => members[i].post_call(Server.generator.mark_off(id, none)))
      expect offs.map(reply => reply.status()).sorted() == [200, 404]
    })

    expect waiting_seen_by(sade).size == 1
  })
}

test "the generator isn't marked on inside a run when the clock is set back" with scenarios {
  play(() => {
    Floor { sade, ada, .. } = shop_floor()
    _ = record_run(sade, monday("09:00", "10:00"), 3_000)
    move_clock(-30m)
    expect turn_on(ada) fails e and e.message.contains("clock is behind")
    wait(30m)
    _ = turn_on(ada)
  })
}

// ## Changing the start

test "whoever marked it on, or a steward, changes its start, and never a later timer's"
    with scenarios {
  play(() => {
    Floor { sade, ada, bayo, .. } = shop_floor()
    wait(1h)
    first = turn_on(bayo)
    expect move_generator_start(ada, first, "11:00", each("10:30", "11:00")) fails e
      and e.kind is :forbidden
    move_generator_start(each(copy bayo, copy sade), first, "11:00", "10:30")
    expect move_generator_start(bayo, first, "11:00", "10:00") fails e
      and e.code == "changed_elsewhere"
    kill()
    start([])
    _ = turn_off(ada, first)
    _ = turn_on(bayo)
    expect move_generator_start(bayo, first, "11:00", "10:00") fails e and e.kind is :not_found
    expect on_since(ada) == "11:00"
    expect waiting_seen_by(ada) == ["Mon 1 Mar 2027, 10:30–11:00, Bayo to Ada"]
  })
}

test "the generator's new start follows the same rules as a machine's" with scenarios {
  play(() => {
    Floor { ada, bayo, .. } = shop_floor()
    wait(12h)
    id = turn_on(bayo)
    expect move_generator_start(bayo, id, "22:00", each("22:01", "09:59")) fails e
      and e.message.ends_with("which is over 12 hours ago.")
    move_generator_start(bayo, id, "22:00", "10:00")
    wait(12h)
    move_generator_start(bayo, id, "10:00", "10:00")
    expect turn_off(ada, id) fails e and e.code == "needs_end"

    move_generator_start(bayo, id, "10:00", "09:00")
    expect turn_off(ada, id, end: "08:00") fails e and e.message.contains("hasn't come yet")
    _ = turn_off(ada, id, end: "09:30")
    expect waiting_seen_by(ada) == ["Tue 2 Mar 2027, 09:00–09:30, Bayo to Ada"]
  })
}

test "its start isn't moved into or past a run, recorded or waiting, and the last one is named"
    with scenarios {
  play(() => {
    Floor { sade, ada, bayo, .. } = shop_floor()
    _ = record_run(sade, monday("08:00", "09:00"), 3_000)
    first = turn_on(bayo)
    wait(1h)
    _ = turn_off(ada, first)
    wait(2h)
    (id, early) = (turn_on(ada), each("07:00", "08:30", "10:59"))
    expect move_generator_start(ada, id, "13:00", early) fails e
      and e.message
        == "The run of Mon 1 Mar 2027, 10:00–11:00 is waiting, so this timer can't start before 11:00."
    move_generator_start(ada, id, "13:00", "11:00")
    expect record_run(sade, monday("11:30", "12:00"), 3_000) fails e
      and e.message.starts_with("The generator has been on since Mon 1 Mar 2027, 11:00")

    move_generator_start(ada, id, "11:00", "12:30")
    _ = record_run(sade, monday("11:30", "12:00"), 3_000)
    expect move_generator_start(sade, id, "12:30", early) fails e
      and e.message.ends_with("11:30–12:00 is recorded, so this timer can't start before 12:00.")
    expect on_since(bayo) == "12:30"
  })
}

test "its start is moved back as a steward records those minutes, and only one gets them"
    with scenarios {
  play(() => {
    Floor { sade, ada, .. } = shop_floor()
    moving = Server.generator.change_start(turn_on(ada), start_edit("10:00", "09:00"))
    recording = Server.runs.record(fueled("09:15", "09:45"))
    replies = simulate(only: [], () => {
      tasks.map_index(2, i => if i == 0 {
        ada.post_call(moving)
      } else {
        sade.post_call(recording)
      })
    })

    expect replies.map(reply => reply.status()).sorted() == [200, 400]
    (since, run_count) = if replies[0].status() == 200 { ("09:00", 0) } else { ("10:00", 1) }
    expect on_since(ada) == since and runs_seen_by(ada).size == run_count
  })
}
