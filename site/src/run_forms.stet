// A steward's controls for recording a run, correcting it and deleting it.
import calls
import editing { Draft }
import icons { Icon }
import page
import router
import widgets/dialog
import widgets/menus
import ../../share/clock { Span }
import ../../share/units { Percent }
import ../../src/generator { ShownWaitingRun }
import ../../src/reports { RunReport }
import ../../src/runs { RunDetails }
import ./calendar { Anchor, TimesFields }
import ./layout { Field, FormButtons, FormDialog }

// `waiting` is a run that this one replaces, whose times the form begins with.
pub view NewRun(waiting: ShownWaitingRun? = none, on.close) {
  live usual_idling = Server.runs.usual_idling()

  // The form goes if its steward is demoted, and mustn't come back if they're promoted again.
  task close_if_demoted {
    run while @usual_idling.failure?.kind == :forbidden

    on.close()
  }

  if @usual_idling is some(percent) {
    <FormDialog title="Record a run" on.close={on.close()}>
      <NewRunForm waiting={waiting} idling_percent={percent} on.cancel={on.close()}/>
    </FormDialog>
  }
}

view NewRunForm(waiting: ShownWaitingRun?, idling_percent: Percent, on.cancel) {
  // A preset follows what it reads, so it's given vars, which don't change under the steward.
  var today = calendar.today()
  var first_times = waiting.map(run => run.span.times())
  var first_percent = idling_percent
  var draft = Draft<RunDetails>.blank().preset((edit run) => {
    if @first_times is some(times) { run.times.set(times) } else { run.times.date.set(@today) }
    run.idling_percent.set(@first_percent)
  })

  var request = page.uuid()

  <form
    edits={edit @draft}
    key={waiting?.id else ""}
    on.submit={
      id = match waiting {
        some(run) => await Server.runs.record_waiting(run.id, form)
        none => await Server.runs.record(form, _request: @request)
      }

      router.push("/runs/{id}")
    }
  >
    <RunFields run={edit @draft} was={waiting?.span}/>
    <FormButtons submit="Record" on.cancel={on.cancel()}/>
  </form>
}

pub view RunMenu(report: RunReport) {
  live decision = calls.deciding_on(report.details)
  var is_editing = false

  fn delete() {
    detail = "Its entries stay, and cost nothing unless another run covers them."
    if await dialog.confirm(
      "Delete this run?",
      detail: detail,
      accept: "Delete",
      is_destructive: true,
    ) {
      await Server.runs.delete(report.id, @decision.seen)
      router.replace("/runs")
    }
  }

  <menus.Menu aria-label="More" class="icon">
    view label() { <Icon name={icons.ellipsis}/> }
    <menus.MenuItem on.click={@is_editing = true}>"Correct the run"</menus.MenuItem>
    <menus.MenuItem on.click={await delete()}>"Delete the run"</menus.MenuItem>
  </menus.Menu>
  if @is_editing {
    <RunEditor report={report} on.close={@is_editing = false}/>
  }
}

view RunEditor(report: RunReport, on.close) {
  var draft = Draft.of(report.details)
  var request = page.uuid()

  <FormDialog title="Correct this run" on.close={on.close()}>
    <form
      edits={edit @draft}
      key={report.id}
      on.submit={
        await Server.runs.update(report.id, form, _request: @request)
        on.close()
      }
    >
      <RunFields run={edit @draft} was={report.span}/>
      <FormButtons submit="Save" on.cancel={on.close()}/>
    </form>
  </FormDialog>
}

// `was` is the span that these times replace, or none for a new run.
view RunFields(edit run: Draft<RunDetails>, was: Span?) {
  <TimesFields times={edit @run.times} anchor={was.map(span => Anchor.old_times(span))}/>
  <div class="pair">
    <Field label="Fuel cost (₦)" value={edit @run.fuel_cost} inputmode="numeric" required/>
    <Field
      label="Idling portion (%)"
      value={edit @run.idling_percent}
      inputmode="numeric"
      required
    />
  </div>
  <p class="muted">
    "The idling portion is how much of that fuel would have burned with nothing plugged in."
  </p>
  <Field
    label="Note"
    value={edit @run.note}
    placeholder="Such as 10 litres at ₦950"
    autocomplete="off"
  />
}
