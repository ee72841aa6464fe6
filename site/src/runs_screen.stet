// The generator's runs, a month at a time.
import icons { Icon }
import time
import ../../share/clock { length_text }
import ../../share/units { naira }
import ../../src/account
import ../../src/reports { RunSummary }
import ./calendar { MonthNav }
import ./layout { Shell }
import ./run_forms { NewRun }
import ./runs_table { RunsTable }

view RunsScreen(month: time.YearMonth? = none) at "/runs" in Shell {
  live listed = await Server.reports.of_month(month)
  live is_steward = await Server.account.is_steward()
  var is_recording = false

  <title>"Runs"</title>
  <header>
    <hgroup>
      <h1>"Runs"</h1><p>"Every time that the generator was on, and where its fuel went."</p>
    </hgroup>
    if @is_steward {
      <button class="primary" on.click={@is_recording = true}>
        <Icon name={icons.plus}/>"Record a run"
      </button>
    }
  </header>
  <MonthNav month={@listed.month} this_month={@listed.this_month}/>
  if not @listed.runs.is_empty() { <MonthFigures runs={@listed.runs}/> }
  <RunsTable runs={@listed.runs} empty="No runs are recorded in this month."/>
  if not @listed.runs.is_empty() {
    <p>
      <a class="button small" href="/charges/{@listed.month}" download>
        <Icon name={icons.download}/>"Download as a spreadsheet"
      </a>
    </p>
  }
  if @is_recording { <NewRun on.close={@is_recording = false}/> }
}

view MonthFigures(runs: List<RunSummary>) {
  <dl class="stats">
    <div>
      <dt>"Fuel"</dt>
      <dd>"{naira(runs.sum(run => run.fuel_cost))}"</dd>
      <dd>
        "{runs.size.with_noun("run", "runs")}, {length_text(runs.sum(run => run.span.minutes()))}"
      </dd>
    </div>
    <div>
      <dt><span class="swatch idling"></span>"Members' idling"</dt>
      <dd>"{naira(runs.sum(run => run.members_idling))}"</dd>
    </div>
    <div>
      <dt><span class="swatch load"></span>"Members' load"</dt>
      <dd>"{naira(runs.sum(run => run.members_load))}"</dd>
    </div>
    <div>
      <dt><span class="swatch unclaimed"></span>"The makerspace"</dt>
      <dd>"{naira(runs.sum(run => run.makerspace))}"</dd>
    </div>
  </dl>
}
