// What the server saves. Every change to it has to pass rules.stet.
part rules

import unicode
import server/members
import server/saved_state
import server/store
import ../share/clock { Span }
import ../share/units { Amount, Percent, Watts }
import ./roles { Role }

// A form shows the message that follows each `where`.
pub type UserName = Text
  where not it.is_blank() and it.char_count() <= 100, "Enter a name of up to 100 characters."

pub type MachineName = Text
  where not it.is_blank() and it.char_count() <= 60, "Enter a name of up to 60 characters."

pub data Machine { name: MachineName, watts: Watts, is_retired: Bool = false }

pub data MachineIndexes { name: store.Index<Text> }

pub MachineIndexes is store.Indexes<Text, Machine> {
  fn add_keys(edit self, _id: Text, machine: Machine) {
    @name.add_unique(unicode.name_key(machine.name))
  }
}

pub type Note = Text where it.char_count() <= 200, "Keep the note to 200 characters."

// One stretch of time for which the generator was on.
pub data Run { span: Span, fuel_cost: Amount, idling_percent: Percent, note: Note }

pub data RunIndexes { start: store.Index<Int> }

pub RunIndexes is store.Indexes<Text, Run> {
  fn add_keys(edit self, _id: Text, run: Run) { @start.add(run.span.start) }
}

pub type State {
  // By user id. Show these to others, and not email addresses.
  pub names: store.Table<Text, UserName> = store.Table(),
  pub machines: store.Table<Text, Machine, store.InMemory, MachineIndexes> = store.Table(),
  pub runs: store.Table<Text, Run, store.InMemory, RunIndexes> = store.Table(),
}

pub State is store.Tables

pub const database = saved_state.Database<State>.new()

// Users sign in with an email address that they've shown is theirs. Their session is in a cookie.
pub const store_options: saved_state.Options = saved_state.Options {
  members: members.Options {
    token_transport: :cookie,
    names: :confirmed_emails,
    // This lets an admin who leaves be removed by another.
    top_role: Role.admin.rank(),
  },
}

// Returns the runs that share a minute with `span`, with their ids, earliest first.
pub fn State.runs_during(self, span: Span) -> List<(Text, Run)> {
  nearby = @runs.all_by(it => it.start).after(span.start - clock.minutes_in_day).before(span.end)
  nearby.to_list().filter(((_, run)) => run.span.overlaps(span))
}

// Returns a run that's in the way of giving the run `id` this span.
pub fn State.clashing_run(self, id: Str, span: Span) -> Run? {
  @runs_during(span).first_where(((other_id, _)) => other_id != id)?.1
}
