// One run: what it cost, who pays what, and the entries that say why.
import icons { Icon }
import ../../share/clock { length_text }
import ../../share/units { energy, naira }
import ../../src/account
import ../../src/reports { RunReport }
import ./charges_table { ChargesTable }
import ./earlier_table { EarlierTable }
import ./entry_forms { NewEntry }
import ./entry_table { EntryTable, generator_column, machine_column, member_column, time_column }
import ./layout { Shell }
import ./run_forms { RunMenu }
import ./run_status { RunStatus }
import ./timeline { Timeline }

view RunScreen(id: Text) at "/runs/{id}" in Shell {
  live report = await Server.reports.of_run(id)
  live is_steward = await Server.account.is_steward()
  live span = @report.span
  var is_logging = false

  <title>"{@span.full_text()}"</title>
  <header>
    <hgroup>
      <h1>"{clock.day_text(@span.start)}"</h1>
      <p>
        "The generator ran {@span.hours_text()}, for {length_text(@span.minutes())}."
        if not @report.details.note.is_blank() { " " <q>{@report.details.note}</q> }
      </p>
    </hgroup>
    if @report.settled is none {
      <div class="row">
        <button class="primary" on.click={@is_logging = true}>
          <Icon name={icons.plus}/>"Log machine time"
        </button>
        if @is_steward { <RunMenu report={@report}/> }
      </div>
    }
  </header>
  <RunStatus report={@report} is_steward={@is_steward}/>
  <RunFigures report={@report}/>
  <section><h2>"Minute by minute"</h2><Timeline report={@report}/></section>
  <section>
    <h2>"Who pays what"</h2>
    <ChargesTable report={@report}/>
    <Explanation is_under_earlier_rule={@report.is_under_earlier_rule}/>
  </section>
  <section>
    <h2>"Entries"</h2>
    <EntryTable
      shown={@report.entries}
      columns={[member_column, time_column, machine_column, generator_column]}
      empty="Nobody has logged any time in this run."
    />
  </section>
  if not @report.earlier.is_empty() {
    <section>
      <h2>"Earlier settlements"</h2>
      <p class="muted">"These were taken back when the run was reopened, and count for nothing."</p>
      <EarlierTable settlements={@report.earlier}/>
    </section>
  }
  if @is_logging {
    <NewEntry during={@span} on.close={@is_logging = false}/>
  }
}

view Explanation(is_under_earlier_rule: Bool) {
  <p class="muted">
    "Each minute's idling is shared equally by the people working in it, so someone who kept it on alone pays all of those minutes' idling. "
    if is_under_earlier_rule {
      "This run was settled under an earlier rule: members shared all of its load by energy, and the makerspace paid only the idling of unclaimed minutes. Shares were rounded down, and it paid the odd naira. If a steward reopens the run, the makerspace will pay for unclaimed minutes in full."
    } else {
      "The makerspace pays for an unclaimed minute in full, both its idling and its load. A minute is claimed if anyone has a machine logged in it. The members' load is the run's load, times the claimed minutes, divided by the run's minutes. That sum is shared by the energy used over the whole run. The sum and each share are rounded down, and the makerspace pays the rest."
    }
  </p>
}

view RunFigures(report: RunReport) {
  live bill = report.bill

  <dl class="stats">
    <div>
      <dt>"Fuel"</dt>
      <dd>"{naira(report.details.fuel_cost)}"</dd>
      <dd>"{naira(report.details.fuel_cost * 60 / report.span.minutes())} an hour"</dd>
    </div>
    <div>
      <dt><span class="swatch idling"></span>"Idling"</dt>
      <dd>"{naira(@bill.idling())}"</dd>
      <dd>"{report.details.idling_percent}%, just to keep it on"</dd>
    </div>
    <div>
      <dt><span class="swatch load"></span>"Load"</dt>
      <dd>"{naira(@bill.load())}"</dd>
      <dd>"{naira(@bill.members_load())} of it for {energy(@bill.watt_minutes())} of work"</dd>
    </div>
    <div>
      <dt>"Your share"</dt>
      if @bill.charge_of(report.my_id) is some(mine) {
        <dd>"{naira(mine.total())}"</dd>
        if mine.minutes_alone > 0 {
          <dd>"{naira(mine.idling_alone)} of it to keep it on alone"</dd>
        } else {
          <dd>"You never had it on alone"</dd>
        }
      } else {
        <dd>"{naira(0)}"</dd>
        <dd>"You logged no time"</dd>
      }
    </div>
  </dl>
}
