// The first screen: what's on now, what this member owes, and the runs that still need everyone's
// entries.
import icons { Icon }
import ../../share/units { naira }
import ../../src/account
import ../../src/balances
import ../../src/generator { ShownWaitingRun }
import ../../src/machines
import ../../src/reports
import ../../src/timers
import ./entry_forms { NewEntry }
import ./layout { Shell }
import ./on_now { OnNow }
import ./run_forms { NewRun }
import ./runs_table { RunsTable }
import ./statement { AccountFigures, StatementTable }
import ./waiting_table { WaitingTable }

view HomeScreen() at "/" in Shell {
  live running = await Server.generator.running()
  live going = await Server.timers.going()
  live waiting = await Server.generator.waiting()
  live mine = await Server.balances.statement(none)
  live open_runs = await Server.reports.open_runs()
  live listed = await Server.machines.list()
  live is_steward = await Server.account.is_steward()
  var is_logging = false
  var is_recording = false

  // The form outlasts the row, so a steward is told if another has recorded it first.
  var replacing: ShownWaitingRun? = none

  <h1>"Hello, {@mine.account.name}"</h1>
  <OnNow running={@running} going={@going} listed={@listed}/>
  <div class="stack by-hand">
    <p class="muted">"Log what you used and when, and you pay for your part of the fuel."</p>
    <div class="row">
      <button on.click={@is_logging = true}><Icon name={icons.plus}/>"Log machine time"</button>
      if @is_steward {
        <button on.click={@is_recording = true}>"Record a run"</button>
      }
    </div>
  </div>
  if @is_steward and @listed.is_empty() { <FirstSteps/> }
  <dl class="stats">
    <AccountFigures account={@mine.account}/>
    <div>
      <dt>"In open runs"</dt>
      <dd>"{naira(@open_runs.sum(run => run.my_share else 0))}"</dd>
      <dd>"Not owed until they're settled"</dd>
    </div>
  </dl>
  if not @waiting.is_empty() {
    <section>
      <h2>"Waiting runs"</h2>
      <p class="muted">"These charge nobody until a steward records their fuel cost."</p>
      <WaitingTable waiting={@waiting} is_steward={@is_steward} on.record={@replacing = value}/>
    </section>
  }
  if @open_runs.is_empty() {
    <section class="one-line"><h2>"Open runs"</h2><p class="muted">"None to settle"</p></section>
  } else {
    <section><h2>"Open runs"</h2><RunsTable runs={@open_runs}/></section>
  }
  <section><h2>"Your statement"</h2><StatementTable lines={@mine.lines} may_void={false}/></section>
  if @is_logging {
    <NewEntry on.close={@is_logging = false}/>
  }
  if @is_recording { <NewRun on.close={@is_recording = false}/> }
  if @replacing is some(run) {
    <NewRun key={run.id} waiting={run} on.close={@replacing = none}/>
  }
}

view FirstSteps() {
  <div class="card stack">
    <h2>"Getting started"</h2>
    <ol>
      <li><a href="/machines">"List the machines"</a>", each with its wattage."</li>
      <li><a href="/people">"Invite the members"</a>", so that they can log their time."</li>
      <li>"After a power cut, record the run. Settle it once everyone has logged."</li>
    </ol>
  </div>
}
