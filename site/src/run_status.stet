// Says whether a run's charges are final, and lets a steward settle it or reopen it.
import calls
import icons { Icon }
import page
import widgets/dialog
import ../../share/clock { length_text }
import ../../share/units { naira }
import ../../src/holds { ShownTimer }
import ../../src/reports { RunReport, Settled }
import ../../src/settling { Terms }

pub view RunStatus(report: RunReport, is_steward: Bool) {
  if report.settled is some(settled) {
    <SettledNotice id={report.id} settled={settled} is_steward={is_steward}/>
  } else {
    <OpenNotice report={report} is_steward={is_steward}/>
    if not report.timers.is_empty() { <TimersWarning timers={report.timers}/> }
    <ThinUseWarning report={report}/>
  }
}

view OpenNotice(report: RunReport, is_steward: Bool) {
  live decision = calls.deciding_on(Terms { span: report.span, bill: report.bill })

  fn settle() {
    owed = report.bill.total() - report.bill.makerspace_total()
    detail =
      "Members will owe {naira(owed)} between them, and nobody can log time in it after that."
    if await dialog.confirm("Settle this run?", detail: detail, accept: "Settle") {
      await Server.settling.settle(report.id, @decision.seen, _request: page.uuid())
    }
  }

  <div class="run-status">
    <Icon name={icons.lock_open}/>
    <p>
      <strong>"Open. "</strong>
      "The shares change as people log their time, and nothing is owed yet."
    </p>
    if is_steward {
      <button disabled={not report.timers.is_empty()} on.click={await settle()}>
        "Settle the run"
      </button>
    }
  </div>
}

view SettledNotice(id: Text, settled: Settled, is_steward: Bool) {
  live decision = calls.deciding_on(settled.at)

  fn reopen() {
    detail = "Its charges come off everyone's balance until it's settled again, at the wattages listed then. The old charges will stay on record, struck through on each statement."
    if await dialog.confirm("Reopen this run?", detail: detail, accept: "Reopen") {
      await Server.settling.reopen(id, @decision.seen)
    }
  }

  <div class="run-status settled">
    <Icon name={icons.lock}/>
    <p>
      <strong>"Settled. "</strong>
      "{settled.by} made these charges final on {clock.day_text(clock.minute_of(settled.at))}."
    </p>
    if is_steward {
      <button on.click={await reopen()}>"Reopen the run"</button>
    }
  </div>
}

view TimersWarning(timers: List<ShownTimer>) {
  <div class="alert warning still-going">
    <p>
      "The shares leave out these timers, which are still going. The run can't be settled until they're stopped or discarded "
      <a href="/">"on Home"</a>"."
    </p>
    <ul>
      for timer in timers {
        <li>"{timer.machine}: {timer.member}, since {clock.minute_text(timer.start)}"</li>
      }
    </ul>
  </div>
}

// The makerspace pays for any time that people forgot to log, so a steward should look first.
view ThinUseWarning(report: RunReport) {
  live bill = report.bill
  live claimed = report.span.minutes() - @bill.unclaimed_minutes

  if @claimed < @bill.unclaimed_minutes {
    <p class="alert warning">
      if @claimed == 0 { "None" } else { "Only {length_text(@claimed)}" }
      " of this run is claimed, so the makerspace is paying {naira(@bill.makerspace_total())} of its {naira(@bill.total())}. Entries may be missing."
    </p>
  }
}
