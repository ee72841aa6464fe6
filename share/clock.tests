pub fn times(date: Str, from: Str, to: Str) -> Times {
  Times {
    date: time.Date.parse(date) else panic("that's not a date"),
    from: time.TimeOfDay.parse(from) else panic("that's not a time"),
    to: time.TimeOfDay.parse(to) else panic("that's not a time"),
  }
}

pub fn span(date: Str, from: Str, to: Str) -> Span {
  times(date, from, to).span() else panic("that's not a span")
}

test "the wall clock is an hour ahead of UTC" {
  late_in_utc = minute_of(time.parse("2027-02-28T23:30:59Z") else panic("that's a moment"))
  expect span("2027-03-01", "00:30", "01:00").start == late_in_utc
  expect day_text(late_in_utc) == "Mon 1 Mar 2027" and time_text(late_in_utc) == "00:30"
}

test "an end that's earlier than the start is on the next day" {
  overnight = span("2027-02-28", "22:15", "01:00")
  expect overnight.minutes() == 165 and overnight.full_text() == "Sun 28 Feb 2027, 22:15–01:00"
  expect overnight.minutes_within(span("2027-03-01", "00:20", "06:00")) == 40
}

test "a span has at least a minute" {
  expect times("2027-02-28", "10:00", each("10:00", "10:00:59")).span() is none
  expect times("0027-02-28", "10:00", "11:00").span() is none
}

test "one span can begin as another ends" {
  morning = span("2027-02-28", "09:00", "12:00")
  expect not morning.overlaps(span("2027-02-28", "12:00", "13:00"))
  expect morning.overlaps(span("2027-02-28", "11:59", "13:00"))
}

test "a span's times give the same span back" (typed: Times) {
  if typed.span() is some(saved) { expect saved.times().span() == saved }
}

test "a timer's typed end is read as a form's is" (typed: Times) {
  if typed.span() is some(saved) {
    expect span_until(saved.start, typed.to) == saved
    expect span_until(saved.start, typed.from) is none
  }
}

// This uses no Moment, since those are only shown rightly until the end of 9999.
fn shows(minute: Int, typed: time.TimeOfDay) -> Bool {
  (minute.floor_div(60) + 1).floor_mod(24) == typed.hour and minute.floor_mod(60) == typed.minute
}

test "a typed start is the latest minute with that time, unless it's the start's own" (
  began: Times,
  typed: time.TimeOfDay,
  age: u16,
) {
  start = began.span()?.start else return
  now = start + age
  expect meant_start(start, time_at(start), now) == start
  if shows(start, typed) { return }
  var latest = now
  while not shows(latest, typed) { latest -= 1 }
  expect meant_start(start, typed, now) == latest
}

expect [0, 59, 60, 135].map(length_text) == ["0 min", "59 min", "1 h", "2 h 15 min"]
