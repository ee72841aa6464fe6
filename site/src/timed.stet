// A timer that's going, whether it's a machine's or the generator's.
import time
import ../../share/clock { Minute, Span, minute_text }
import ../../src/generator { ShownGenerator }
import ../../src/holds { ShownTimer }
import ../../src/timers

pub type Kind = machine(machine_id: Text) | generator

pub data Timed { id: Text, kind: Kind, name: Text, who: Text, start: Minute }

pub fn timed_generator(timer: ShownGenerator) -> Timed {
  Timed {
    id: timer.id,
    kind: :generator,
    name: "Generator",
    who: timer.marked_on_by,
    start: timer.start,
  }
}

pub fn timed_machine(timer: ShownTimer) -> Timed {
  Timed {
    id: timer.id,
    kind: :machine(timer.machine_id),
    name: timer.machine,
    who: timer.member,
    start: timer.start,
  }
}

pub fn Timed.summary(self) -> Text { "{@name}: {@who}, since {minute_text(@start)}" }

pub fn Timed.stop_label(self) -> Str {
  match @kind {
    :machine(_) => "Stop"
    :generator => "Mark off"
  }
}

// With no `end`, it ends now. Returns the times that were saved, if any were.
pub fn Timed.stop(self, end: time.TimeOfDay?) -> Span? {
  match @kind {
    :machine(machine_id) => await Server.timers.stop(machine_id, @id, end)
    :generator => await Server.generator.mark_off(@id, end)
  }
}

pub fn Timed.discard(self) {
  match @kind {
    :machine(machine_id) => await Server.timers.discard(machine_id, @id)
    :generator => await Server.generator.discard(@id)
  }
}
