// Saved rows, for the tests that build a State by hand. Their minutes count from the start of 1970.
import ../../share/clock { Minute, Span }
import ../state { Entry, GeneratorTimer, Run, Timer, WaitingRun }

pub fn run_from(start: Int, end: Int) -> Run {
  Run { span: Span { start, end }, fuel_cost: 5_000, idling_percent: 40, note: "" }
}

pub fn on_lathe(member_id: Str, start: Int, end: Int, logged_by: Str? = none) -> Entry {
  Entry {
    member_id,
    machine_id: "lathe",
    span: Span { start, end },
    logged_by: logged_by else member_id,
  }
}

pub fn timer_of(member_id: Str, start: Minute = 1_000) -> Timer {
  Timer { id: "timer", member_id, start }
}

pub fn marked_on(member_id: Str, start: Minute) -> GeneratorTimer {
  GeneratorTimer { id: "timer", marked_on_by: member_id, start }
}

pub fn waiting_from(start: Int, end: Int) -> WaitingRun {
  WaitingRun { span: Span { start, end }, marked_on_by: "bayo", marked_off_by: "ada" }
}
