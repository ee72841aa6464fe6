// What's left on record when a steward takes a run's charges back.
import calls { Seen }
import server/scenarios { TestClient }
import ../share/clock { Times, times }
import ./entries { EntryDetails }
import ./machines { add_machine }
import ./main { play }
import ./people { invited, not_yet_joined }
import ./runs { record_run }
import ./settling { reopen_run, settle_run }
import ./reports

fn new_years_day(from: Str, to: Str) -> Times { times("2026-01-01", from, to) }

fn remove_entry(steward: TestClient, run: Str, member_id: Str) {
  entries = steward.send(Server.reports.of_run(run)).entries
  entry = entries.first_where(it => it.details.member_id == member_id) else panic("they have none")
  steward.send(Server.entries.remove(entry.id, Seen.of(entry.details)))
}

test "an invitation can't be deleted once a charge of theirs has been taken back" with scenarios {
  play(() => {
    (sade, _) = invited("Sade", :steward)
    (chi_id, stranger_id) = (not_yet_joined(sade, "Chi"), not_yet_joined(sade, "Zainab"))
    _ = sade.send(Server.entries.log(EntryDetails {
      member_id: chi_id,
      machine_id: add_machine(sade, "Iron", 60),
      times: new_years_day("10:00", "10:10"),
    }))

    run = record_run(sade, new_years_day("10:00", "14:00"), 12_000)
    settle_run(sade, run)
    reopen_run(sade, run)
    remove_entry(sade, run, chi_id)
    expect sade.send(Server.people.withdraw(chi_id)) fails e
      and e.message == "They're already in the books, so disable them instead."
    sade.send(Server.people.set_disabled(chi_id, true))
    sade.send(Server.people.withdraw(stranger_id))
  })
}
