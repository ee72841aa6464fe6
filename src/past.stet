// Checks the times of a run, an entry or a timer against the server's clock.
import calls { CallError }
import time
import ../share/clock { Minute, Span, Times }

// This catches a mistyped year, which would otherwise hide a record where nobody looks.
const first_year = 2020

const no_length = "It can't end in the minute that it starts."

pub fn past_span(times: Times, now: Moment) -> Span {
  if times.date.year < first_year {
    fail calls.invalid("Check the year. Records begin in {first_year}.", field: "times.date")
  }

  span = times.span() else fail calls.invalid(no_length, field: "times.to")
  check_has_ended(span, now)
  span
}

// Returns the minutes of a timer that's stopped now, or at an end that was typed. Returns none if
// it's stopped in the minute that it began.
pub fn timed_span(start: Minute, typed_end: time.TimeOfDay?, now: Moment) -> Span? {
  claim every end in start + 1..start + 1_440 {
    if is_end(end, typed_end, now) { succeeds and result is some(span) and span.end == end }
  }

  claim if succeeds {
    match result {
      some(span) => span.start == start and is_end(span.end, typed_end, now)
      none => typed_end is none and start == clock.minute_of(now)
    }
  }

  if typed_end is some(to) {
    span = clock.span_until(start, to) else fail calls.invalid(no_length, field: "end")
    check_has_ended(span, now)
    return span
  }

  end = current_minute(now)
  if end < start { fail clock_is_behind() }
  if end - start >= clock.minutes_in_day {
    fail calls.invalid("It has been on for 24 hours or more, so type when it ended.")
      .with_code(clock.needs_end)
  }

  if end == start { none } else { Span { start, end } }
}

// Whether this minute has come, and has the time that was typed, or else is the current one.
pub spec fn is_end(minute: Int, typed: time.TimeOfDay?, now: Moment) -> Bool {
  match typed {
    some(to) => minute <= clock.minute_of(now) and clock.wall_clock(minute) == (to.hour, to.minute)
    none => minute == clock.minute_of(now)
  }
}

// Returns the start that a timer gets when this time is saved in place of its own.
pub fn changed_start(start: Minute, typed: time.TimeOfDay, now: Moment) -> Minute {
  claim if succeeds { is_changed_start(result, start, typed, now) }
  claim every minute: Minute {
    if is_changed_start(minute, start, typed, now) { succeeds and result == minute }
  }

  current = current_minute(now)
  meant = clock.meant_start(start, typed, current)
  if meant != start and current - meant > clock.most_hours_back * 60 {
    fail calls.invalid(
      "That's {clock.minute_text(meant)}, which is over {clock.most_hours_back} hours ago."
    )
  }

  meant
}

// Whether this minute has the time that was typed. If the old start has that time too, it's that
// one. Otherwise it has come, and is at most 12 hours ago.
pub spec fn is_changed_start(minute: Int, was: Int, typed: time.TimeOfDay, now: Moment) -> Bool {
  clock.wall_clock(minute) == (typed.hour, typed.minute)
    and if clock.wall_clock(was) == (typed.hour, typed.minute) {
      minute == was
    } else {
      clock.minute_of(now) - 12 * 60 <= minute <= clock.minute_of(now)
    }
}

fn check_has_ended(span: Span, now: Moment) {
  if span.end > clock.minute_of(now) {
    ending = "{clock.day_text(span.end)} at {clock.time_text(span.end)}"
    fail calls.invalid("That ends on {ending}, which hasn't come yet. Record it once it's over.")
  }
}

pub fn current_minute(now: Moment) -> Minute {
  Minute.of(clock.minute_of(now)) else panic("the server's clock is after 1970")
}

pub fn starts_too_early(reason: Str, in_the_way: Span) -> CallError {
  calls.invalid("{reason}, so this timer can't start before {clock.time_text(in_the_way.end)}.")
}

// Nothing is saved before its time, so a record is only ahead of a clock that has been set back.
pub fn clock_is_behind() -> CallError {
  calls.invalid("The server's clock is behind what's already recorded. Try again later.")
}
