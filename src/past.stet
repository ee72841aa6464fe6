// Checks the times that someone typed for a run or an entry.
import calls
import ../share/clock { Span, Times }

// This catches a mistyped year, which would otherwise hide a record where nobody looks.
const first_year = 2020

pub fn past_span(times: Times, now: Moment) -> Span {
  if times.date.year < first_year {
    fail calls.invalid("Check the year. Records begin in {first_year}.", field: "times.date")
  }

  span = times.span()
    else fail calls.invalid("It can't end in the minute that it starts.", field: "times.to")
  minute = clock.minute_of(now)
  if span.end > minute {
    ending = "{clock.day_text(span.end)} at {clock.time_text(span.end)}"
    fail calls.invalid("That ends on {ending}, which hasn't come yet. Record it once it's over.")
  }

  span
}
