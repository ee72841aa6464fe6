// Stretches of whole minutes, and how the clock on the makerspace's wall shows them.
import time
import zone

// Nigeria is an hour ahead of UTC all year, so a time on the wall is never skipped or repeated.
const minutes_ahead_of_utc = 60

pub const minutes_in_day = 24 * 60

// How long ago a timer's start can be, when it's changed.
pub const most_hours_back = 12

// The code of the refusal to stop a timer that has run for longer than a Span can.
pub const needs_end = "needs_end"

// Counts from the start of 1970 in UTC, and reaches past the last day that a Date can have.
pub type Minute = Int where 0 <= it <= 5_000_000_000

// It has the minute `start` and not the minute `end`, so one span can begin as another ends.
pub data Span { start: Minute, end: Minute } where start < end < start + minutes_in_day

pub fn Span.minutes(self) -> Int { @end - @start }

pub fn Span.has(self, minute: Int) -> Bool { @start <= minute < @end }

pub fn Span.overlaps(self, other: Span) -> Bool {
  claim result == any minute: Int { @has(minute) and other.has(minute) }

  @start < other.end and other.start < @end
}

pub fn Span.minutes_within(self, other: Span) -> Int {
  claim result == range_list(other.start, other.end).count(minute => @has(minute))
  claim (result > 0) == @overlaps(other)
  claim 0 <= result <= min(@minutes(), other.minutes())

  proof counts_minutes(self, other.start, other.end)
  max(0, min(@end, other.end) - max(@start, other.start))
}

proof fn counts_minutes(span: Span, from: Int, to: Int) {
  decreases to - from
  claim range_list(from, to).count(minute => span.has(minute))
    == max(0, min(span.end, to) - max(span.start, from))

  if from < to { counts_minutes(span, from, to - 1) }
}

pub fn minute_of(moment: Moment) -> Int {
  claim result * 60_000 <= moment.ms() < (result + 1) * 60_000

  moment.ms().floor_div(60_000)
}

// Returns the moment at which a clock in UTC shows what the wall clock does at this minute.
fn on_the_wall(minute: Int) -> Moment { Moment.from_ms((minute + minutes_ahead_of_utc) * 60_000) }

pub fn date_at(minute: Int) -> time.Date { time.date(on_the_wall(minute)) }

pub fn time_at(minute: Int) -> time.TimeOfDay { time.time_of_day(on_the_wall(minute)) }

pub fn midnight_before(date: time.Date) -> Int {
  date.day_number() * minutes_in_day - minutes_ahead_of_utc
}

pub fn month_at(minute: Int) -> time.YearMonth { date_at(minute).year_month() }

// Returns the month's first minute, and the one after its last.
pub fn month_bounds(month: time.YearMonth) -> (Int, Int) {
  (midnight_before(month.first_day()), midnight_before(month.last_day()) + minutes_in_day)
}

// A span as a form asks for it. A `to` that's earlier than `from` is on the next day.
pub data Times { date: time.Date, from: time.TimeOfDay, to: time.TimeOfDay }

// Returns none if the two times are in the same minute, or the date is before 1970.
pub fn Times.span(self) -> Span? {
  // It begins on that date, and a clock that's an hour ahead of UTC shows the two times at its
  // ends.
  claim if result is some(span) {
    (span.start + 60) / 1_440 == @date.day_number()
      and wall_clock(span.start) == (@from.hour, @from.minute)
      and wall_clock(span.end) == (@to.hour, @to.minute)
  }

  claim if @date.day_number() > 0 {
    (result is none) == (@from.hour == @to.hour and @from.minute == @to.minute)
  }

  (from, to) = (@from.hour * 60 + @from.minute, @to.hour * 60 + @to.minute)
  if from == to { return none }
  length = if from < to { to - from } else { to + minutes_in_day - from }
  start = try Minute.of(midnight_before(@date) + from)
  Span { start, end: start + length }
}

// Ends when the clock next shows `to`. Returns none if it shows that at `start`.
pub fn span_until(start: Minute, to: time.TimeOfDay) -> Span? {
  claim match result {
    some(span) => span.start == start and wall_clock(span.end) == (to.hour, to.minute)
    none => wall_clock(start) == (to.hour, to.minute)
  }

  shown_at_start = (start + minutes_ahead_of_utc) % minutes_in_day
  length = (to.hour * 60 + to.minute - shown_at_start).floor_mod(minutes_in_day)
  if length == 0 { none } else { Span { start, end: start + length } }
}

// Returns the minute that a time means, when it's typed in place of a timer's start.
pub fn meant_start(start: Minute, typed: time.TimeOfDay, now: Minute) -> Int {
  // The start's own time means that start, however old it is. Any other means the latest minute
  // with that time, up to and including the current one.
  claim if wall_clock(start) == (typed.hour, typed.minute) {
    result == start
  } else {
    now - 1_440 < result <= now and (result < 0 or wall_clock(result) == (typed.hour, typed.minute))
  }

  if minutes_since(typed, start) == 0 { start } else { now - minutes_since(typed, now) }
}

// How long it has been, at `minute`, since the clock last showed this time.
fn minutes_since(shown: time.TimeOfDay, minute: Minute) -> Int {
  (minute + minutes_ahead_of_utc - shown.hour * 60 - shown.minute).floor_mod(minutes_in_day)
}

pub spec fn wall_clock(minute: Int) -> (Int, Int) { ((minute / 60 + 1) % 24, minute % 60) }

pub fn Span.times(self) -> Times {
  Times { date: date_at(@start), from: time_at(@start), to: time_at(@end) }
}

// ## As text

pub fn time_text(minute: Int) -> Text { zone.format("%H:%M", on_the_wall(minute)) }

pub fn day_text(minute: Int) -> Text { zone.format("%a %-d %b %Y", on_the_wall(minute)) }

pub fn minute_text(minute: Int) -> Text { "{day_text(minute)}, {time_text(minute)}" }

pub fn month_text(month: time.YearMonth) -> Text {
  zone.format("%B %Y", month.first_day().start_of_day())
}

pub fn Span.hours_text(self) -> Text { "{time_text(@start)}–{time_text(@end)}" }

pub fn Span.full_text(self) -> Text { "{day_text(@start)}, {@hours_text()}" }

pub fn length_text(minutes: Int) -> Text {
  if minutes < 60 { return "{minutes} min" }
  if minutes % 60 == 0 { "{minutes / 60} h" } else { "{minutes / 60} h {minutes % 60} min" }
}
