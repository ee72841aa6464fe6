// The buttons that stop, correct or discard a timer, whether it's a machine's or the generator's.
import icons { Icon }
import time
import widgets/dialog
import widgets/menus
import widgets/toasts
import ../../share/clock
import ./calendar { SpanLength }
import ./layout { Field, FormButtons, FormDialog }
import ./timed { Timed }

fn stop(timed: Timed, end: time.TimeOfDay?) {
  if await timed.stop(end) is some(span) {
    toasts.show("Saved: {timed.name}, {span.hours_text()}", kind: :success)
  } else {
    toasts.show("That was under a minute, so nothing was saved.")
  }
}

// This takes its own copy, since the screen may show a later timer by the time of the answer.
fn discard(take timed: Timed) {
  if not await dialog.confirm(
    "Discard this timer?",
    detail: "{timed.summary()}. None of that time will be saved.",
    accept: "Discard",
    is_destructive: true,
  ) {
    return
  }

  await timed.discard()
}

// This is drawn with its timer's id as its key, so its form goes when that timer does.
pub view TimerControls(timed: Timed, may_discard: Bool, may_change_start: Bool, on.change_start) {
  var is_asking = false
  var why_asking: Text? = none

  // The server's clock says whether 24 hours have passed, since the device's may be wrong.
  fn stop_now() {
    await stop(timed, none) catch refusal {
      if refusal.code != clock.needs_end { fail refusal }
      (@is_asking, @why_asking) = (true, refusal.message)
    }
  }

  <div class="timer-buttons">
    <button aria-label="{timed.stop_label()} {timed.name}" on.click={await stop_now()}>
      {timed.stop_label()}
    </button>
    <menus.Menu aria-label="More for {timed.name}" class="ghost icon">
      view label() { <Icon name={icons.ellipsis}/> }
      if may_change_start {
        <menus.MenuItem on.click={on.change_start()}>"Change the start"</menus.MenuItem>
      }
      <menus.MenuItem on.click={(@is_asking, @why_asking) = (true, none)}>
        "Type the end"
      </menus.MenuItem>
      if may_discard {
        <menus.MenuItem on.click={await discard(timed)}>"Discard the timer"</menus.MenuItem>
      }
    </menus.Menu>
  </div>
  if @is_asking {
    <EndForm timed={timed} why={@why_asking} on.close={@is_asking = false}/>
  }
}

view EndForm(timed: Timed, why: Text?, on.close) {
  var typed: time.TimeOfDay? = none

  fn save(end: time.TimeOfDay) { await stop(timed, end) }

  <FormDialog title="When did it end?" on.close={on.close()}>
    <form key={timed.id} on.submit={await save(form)}>
      if why is some(reason) { <p class="alert warning">{reason}</p> }
      <p>"{timed.summary()}."</p>
      <Field
        label="Until"
        name="end"
        type="time"
        on.input={@typed = time.TimeOfDay.parse(value)}
        required
        autofocus
      />
      <SpanLength
        typed={if @typed is some(to) { clock.span_until(timed.start, to) } else { none }}
      />
      <FormButtons submit="Save" on.cancel={on.close()}/>
    </form>
  </FormDialog>
}
