// What's on now: the generator, and each machine that's in use.
import icons { Icon }
import page
import ../../share/clock { minute_text }
import ../../src/entries { Choices }
import ../../src/generator { ShownGenerator }
import ../../src/holds { ShownTimer }
import ../../src/machines { ListedMachine }
import ../../src/timers
import ./choice_fields { MemberField, NoMachinesWarning }
import ./layout { FormDialog }
import ./start_form { StartForm }
import ./timed { Timed, timed_generator, timed_machine }
import ./timer_controls { TimerControls }

fn find_timed(running: ShownGenerator?, going: [ShownTimer], id: Str) -> Timed? {
  if running is some(timer) and timer.id == id { return timed_generator(timer) }
  going.first_where(timer => timer.id == id).map(timed_machine)
}

pub view OnNow(running: ShownGenerator?, going: List<ShownTimer>, listed: List<ListedMachine>) {
  var is_starting = false

  // The form follows its timer, and outlasts it, so that it can say if that has been stopped.
  var changing: Timed? = none

  <section class="on-now">
    <div class="row">
      <h2>"On now"</h2>
      <button class="primary" on.click={@is_starting = true}>
        <Icon name={icons.play}/>"Start a machine"
      </button>
    </div>
    <ul class="list">
      <GeneratorRow running={running} on.change_start={@changing = value}/>
      for timer in going {
        <TimerRow timer={timer} on.change_start={@changing = value}/>
      }
      if going.is_empty() { <li class="muted">"No machine is in use."</li> }
    </ul>
  </section>
  if @is_starting {
    <NewTimer listed={listed} going={going} on.close={@is_starting = false}/>
  }
  if @changing is some(opened) {
    <StartForm
      key={opened.id}
      timed={find_timed(running, going, opened.id) else opened}
      on.close={@changing = none}
    />
  }
}

view GeneratorRow(running: ShownGenerator?, on.change_start: Timed) {
  <li class="generator" class.is-on={running is not none}>
    <Icon name={if running is none { icons.zap_off } else { icons.zap }}/>
    if running is some(timer) {
      <div class="timer">
        "The generator is on"
        <small>"{timer.marked_on_by}, since {minute_text(timer.start)}"</small>
      </div>
      <TimerControls
        key={timer.id}
        timed={timed_generator(timer)}
        may_discard={timer.may_discard}
        may_change_start={timer.may_change_start}
        on.change_start={on.change_start(timed_generator(timer))}
      />
    } else {
      <div class="timer">"The generator is off"</div>
      <button
        aria-label="Mark on Generator"
        on.click={_ = await Server.generator.mark_on(_request: page.uuid())}
      >
        "Mark on"
      </button>
    }
  </li>
}

view TimerRow(timer: ShownTimer, on.change_start: Timed) {
  live timed = timed_machine(timer)

  <li class.is-mine={timer.is_mine}>
    <Icon name={icons.timer}/>
    <div class="timer">
      {timer.machine}
      <small>"{timer.member}, since {minute_text(timer.start)}"</small>
    </div>
    if timer.may_change {
      <TimerControls
        timed={@timed}
        may_discard={true}
        may_change_start={true}
        on.change_start={on.change_start(@timed)}
      />
    }
  </li>
}

view NewTimer(listed: List<ListedMachine>, going: List<ShownTimer>, on.close) {
  live choices = Server.entries.choices()

  if @choices is some(choices) {
    <MachinePicker choices={choices} listed={listed} going={going} on.close={on.close()}/>
  }
}

// A machine that's in use keeps its place, so that no other button moves under a finger.
view MachinePicker(
  choices: Choices,
  listed: List<ListedMachine>,
  going: List<ShownTimer>,
  on.close,
) {
  live offered = listed.filter(machine => not machine.details.is_retired)
  var member_id = choices.my_id

  <FormDialog title="Start a machine" on.close={on.close()}>
    <div class="stack">
      <NoMachinesWarning offered={@offered}/>
      <MemberField choices={choices} value={edit @member_id}/>
      <div class="machine-buttons">
        for machine in @offered {
          holder = going.first_where(timer => timer.machine_id == machine.id)?.member
          <button
            aria-label="Start {machine.details.name}"
            disabled={holder is not none}
            on.click={
              _ = await Server.timers.start(@member_id, machine.id, _request: page.uuid())
              await on.close()
            }
          >
            {machine.details.name}
            if holder is some(name) { <small>"{name} has it"</small> }
          </button>
        }
      </div>
      <footer><button on.click={on.close()}>"Cancel"</button></footer>
    </div>
  </FormDialog>
}
