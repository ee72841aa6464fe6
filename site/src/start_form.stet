// The form that changes a timer's start, whether it's a machine's or the generator's.
import editing { Draft }
import page
import time
import ../../share/clock { Minute }
import ../../src/generator
import ../../src/timers
import ./layout { Field, FormButtons, FormDialog }
import ./timed { Timed }

pub view StartForm(timed: Timed, on.close) {
  // The device's clock may be wrong.
  live now = Server.timers.server_minute()
  var draft = Draft.of(clock.time_at(timed.start))
  var request = page.uuid()

  if @now is some(now) {
    <FormDialog title="When did it start?" on.close={on.close()}>
      <form
        edits={edit @draft}
        key={timed.id}
        on.submit={
          match timed.kind {
            :machine(machine_id) =>
              await Server.timers.change_start(machine_id, timed.id, form, _request: @request)
            :generator => await Server.generator.change_start(timed.id, form, _request: @request)
          }

          on.close()
        }
      >
        <p>"{timed.summary()}."</p>
        <Field label="From" type="time" value={edit @draft} required autofocus/>
        <output class="muted">{meaning(timed.start, @draft.value(), now)}</output>
        <FormButtons submit="Save" on.cancel={on.close()}/>
      </form>
    </FormDialog>
  }
}

fn meaning(start: Minute, typed: time.TimeOfDay?, now: Minute) -> Text {
  meant = clock.meant_start(start, typed else return "Use Nigerian time.", now)
  day = clock.day_text(meant)

  // A timer's own start is ahead of a clock that has been set back.
  if meant > now { "That's {day}." } else { "That's {day}, {clock.length_text(now - meant)} ago." }
}
