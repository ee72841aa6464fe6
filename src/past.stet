// Checks the times of a run, an entry or a timer against the server's clock.
import calls { CallError }
import ../share/clock { Minute, Span, Times }

// This catches a mistyped year, which would otherwise hide a record where nobody looks.
const first_year = 2020

pub fn past_span(times: Times, now: Moment) -> Span {
  if times.date.year < first_year {
    fail calls.invalid("Check the year. Records begin in {first_year}.", field: "times.date")
  }

  span = times.span()
    else fail calls.invalid("It can't end in the minute that it starts.", field: "times.to")
  minute = clock.minute_of(now)
  if span.end > minute {
    ending = "{clock.day_text(span.end)} at {clock.time_text(span.end)}"
    fail calls.invalid("That ends on {ending}, which hasn't come yet. Record it once it's over.")
  }

  span
}

pub fn current_minute(now: Moment) -> Minute {
  Minute.of(clock.minute_of(now)) else panic("the server's clock is after 1970")
}

// Nothing is saved before its time, so a record is only ahead of a clock that has been set back.
pub fn clock_is_behind() -> CallError {
  calls.invalid("The server's clock is behind what's already recorded. Try again later.")
}
