// The forms that log machine time and correct it.
import editing { Draft }
import page
import widgets/toasts
import ../../share/clock { Span }
import ../../share/units
import ../../src/entries { Choices, EntryDetails }
import ../../src/logbook { ShownEntry }
import ../../src/machines { ListedMachine }
import ./calendar { Anchor, TimesFields }
import ./choice_fields { MemberField, NoMachinesWarning }
import ./layout { FormButtons, FormDialog }

pub type Outcome = saved | canceled

// `during` is a run that the entry is meant for, whose times the form begins with.
pub view NewEntry(during: Span? = none, on.close: Outcome) {
  live choices = Server.entries.choices()
  live listed = Server.machines.list()

  if @choices is some(choices) and @listed is some(listed) {
    <FormDialog title="Log machine time" on.close={on.close(:canceled)}>
      <NewEntryForm choices={choices} listed={listed} during={during} on.close={on.close(value)}/>
    </FormDialog>
  }
}

view NewEntryForm(choices: Choices, listed: List<ListedMachine>, during: Span?, on.close: Outcome) {
  // A preset follows what it reads, so it's given vars, which don't change under the member.
  var today = calendar.today()
  var first_times = during.map(run => run.times())
  var draft = Draft<EntryDetails>.blank().preset((edit entry) => {
    entry.member_id.set(choices.my_id)
    if @first_times is some(times) { entry.times.set(times) } else { entry.times.date.set(@today) }
  })

  var request = page.uuid()

  <form
    edits={edit @draft}
    key={0}
    on.submit={
      _ = await Server.entries.log(form, _request: @request)
      toasts.show("Logged", kind: :success)
      on.close(:saved)
    }
  >
    <EntryFields
      entry={edit @draft}
      anchor={during.map(run => Anchor.run(run))}
      choices={choices}
      listed={listed}
    />
    <FormButtons submit="Log it" on.cancel={on.close(:canceled)}/>
  </form>
}

pub view EntryEditor(entry: ShownEntry, on.close) {
  live choices = Server.entries.choices()
  live listed = Server.machines.list()
  var draft = Draft.of(entry.details)
  var request = page.uuid()

  if @choices is some(choices) and @listed is some(listed) {
    <FormDialog title="Correct an entry" on.close={on.close()}>
      <form
        edits={edit @draft}
        key={entry.id}
        on.submit={
          await Server.entries.update(entry.id, form, _request: @request)
          on.close()
        }
      >
        <EntryFields
          entry={edit @draft}
          anchor={:old_times(entry.span)}
          choices={choices}
          listed={listed}
        />
        <FormButtons submit="Save" on.cancel={on.close()}/>
      </form>
    </FormDialog>
  }
}

view EntryFields(
  edit entry: Draft<EntryDetails>,
  anchor: Anchor?,
  choices: Choices,
  listed: List<ListedMachine>,
) {
  live offered = listed.filter(it => not it.details.is_retired or it.id == @entry.machine_id.text())

  <NoMachinesWarning offered={@offered}/>
  <MemberField choices={choices} value={edit @entry.member_id} required/>
  <label>
    "Machine"
    <select value={edit @entry.machine_id} required autofocus>
      <option value="">"Choose a machine"</option>
      for machine in @offered {
        <option value={machine.id}>
          "{machine.details.name} ({units.power(machine.details.watts)})"
        </option>
      }
    </select>
  </label>
  <TimesFields times={edit @entry.times} anchor={anchor}/>
}
