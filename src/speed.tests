// Crowded data doesn't hold up the rules or the screens. test/busy_year.py tries the built server.
import server/backend
import server/saved_state
import ../share/clock
import ./generator
import ./reports
import ./roles { Role }
import ./spreadsheet
import ./state { Entry, Machine, State, WaitingRun }
import ./timers
import ./helpers/rows { marked_on, on_lathe, run_from, timer_of, waiting_from }

// Ada has logged every minute separately, on every machine.
fn crowded_day(machine_count: Int, minutes: Int) -> State {
  var crowded = State {}
  crowded.names.insert("ada", "Ada")
  for number in 0..machine_count {
    machine_id = "{number}"
    crowded.machines.insert(machine_id, Machine { name: "Machine {number}", watts: 500 })
    for minute in 0..minutes {
      entry = Entry { ..on_lathe("ada", minute, minute + 1), machine_id }
      crowded.entries.insert("{number} at {minute}", entry)
    }
  }

  crowded
}

// This takes about a second, or many minutes if each entry is compared with all of that day's.
test "a day with 20,000 entries doesn't hold up the check at a start" {
  set_time_limit(1m)
  expect crowded_day(1_000, 20).finds_no_clashes()
}

test "a day with 20,000 entries doesn't hold up any rule, or any read of that day" {
  set_time_limit(1m)
  var crowded = crowded_day(200, 100)
  crowded.runs.insert("run", run_from(0, 100))
  var tx = saved_state.fake_tx("ada", Moment.epoch() + 1_000m, Role.steward.rank())
  saved_state.run_rules(crowded_day(200, 0), crowded, edit tx)
  expect tx.broken_rule is none

  ada = backend.fake_user("ada")
  expect reports.of_run(ada, crowded, "run").entries.size == 20_000
  expect reports.open_runs(ada, crowded).map(run => run.my_share else 0) == [5_000]
  var sheet = spreadsheet.sheet_for(crowded, clock.month_at(0))
  expect sheet.take_text().lines().size == 3
}

// Only one run can be left waiting each minute, so this is two weeks of doing nothing else.
test "1,000 timers and 20,000 waiting runs don't hold up the check at a start, or Home" {
  set_time_limit(1m)
  var crowded = crowded_day(1_000, 20)
  crowded.runs.insert("run", run_from(0, 100))
  for number in 0..1_000 {
    crowded.timers.insert("{number}", timer_of("ada", start: 20))
  }

  for minute in 100..20_100 {
    waiting = WaitingRun { ..waiting_from(minute, minute + 1), marked_on_by: "ada" }
    crowded.waiting_runs.insert("{minute}", waiting)
  }

  crowded.generator = marked_on("ada", 20_100)
  expect crowded.finds_timers_kept()
  ada = backend.fake_user("ada")
  expect timers.going(ada, crowded).size == 1_000 and generator.waiting(ada, crowded).size == 20_000
  expect reports.of_run(ada, crowded, "run").timers.size == 1_000
}
