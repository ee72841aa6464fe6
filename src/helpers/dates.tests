// A scene starts on Monday 1 March 2027, just after 10:00 in Nigeria. For any other day, use
// `times` from share/clock.tests.
import ../../share/clock { Times, times }

pub fn monday(from: Str, to: Str) -> Times { times("2027-03-01", from, to) }

pub fn saturday(from: Str, to: Str) -> Times { times("2027-02-27", from, to) }
