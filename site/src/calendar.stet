// The controls for times and months.
import editing { Draft }
import icons { Icon }
import time
import ../../share/clock { Span, Times }
import ./layout { Field }

pub fn today() -> time.Date { clock.date_at(clock.minute_of(Clock.now())) }

// What a form's times should share a minute with: those that they replace, or the run that a new
// entry is meant for.
pub type Anchor = old_times(Span) | run(Span)

pub view TimesFields(edit times: Draft<Times>, anchor: Anchor?) {
  live typed = @times.value()?.span()

  <Field label="Date" type="date" value={edit @times.date} required/>
  <div class="pair">
    <Field label="From" type="time" value={edit @times.from} required/>
    <Field label="Until" type="time" value={edit @times.to} required/>
  </div>
  <SpanLength typed={@typed}/>
  if anchor is some(near) and @typed is some(span) { <DateWarning typed={span} anchor={near}/> }
}

// A form has one date, so a start that's typed across midnight is a day out. That would move a
// record by a day, or leave an entry outside its run, where it costs nothing.
view DateWarning(typed: Span, anchor: Anchor) {
  (span, slip) = match anchor {
    :old_times(was) => (was, "That moves it to {typed.full_text()}.")
    :run(during) => (during, "That's outside this run.")
  }

  if not typed.overlaps(span) {
    <p class="alert warning" role={if anchor is :old_times(_) { "status" }}>
      "{slip} Check the date."
    </p>
  }
}

// Says how long the times come to as they're typed, so that swapped ones are noticed.
pub view SpanLength(typed: Span?) {
  <output class="muted">
    if typed is some(span) {
      "That's {clock.length_text(span.minutes())}"
      if clock.date_at(span.end) != clock.date_at(span.start) {
        ", " <strong class="warning">"ending the next day"</strong>
      }
      "."
    } else {
      "Use Nigerian time."
    }
  </output>
}

// The screen that draws this takes a `month` in its address.
pub view MonthNav(month: time.YearMonth, this_month: time.YearMonth) {
  <div class="month-nav">
    <h2>"{clock.month_text(month)}"</h2>
    if month.plus_months(-1) is some(earlier) {
      <a class="button ghost small" href="?month={earlier}">
        <Icon name={icons.chevron_left}/>"Earlier"
      </a>
    }
    if month < this_month and month.plus_months(1) is some(later) {
      <a class="button ghost small" href="?month={later}">
        "Later"<Icon name={icons.chevron_right}/>
      </a>
    }
  </div>
}
