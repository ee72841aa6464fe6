// The controls for times and months.
import editing { Draft }
import icons { Icon }
import time
import ../../share/clock { Span, Times }
import ./layout { Field }

pub fn today() -> time.Date { clock.date_at(clock.minute_of(Clock.now())) }

// `was` is the span that these times replace, or none for a new record.
pub view TimesFields(edit times: Draft<Times>, was: Span?) {
  live typed = @times.value()?.span()

  <Field label="Date" type="date" value={edit @times.date} required/>
  <div class="pair">
    <Field label="From" type="time" value={edit @times.from} required/>
    <Field label="Until" type="time" value={edit @times.to} required/>
  </div>
  <SpanLength typed={@typed}/>

  // A start that's corrected across midnight keeps its date, and so moves the record by a day.
  if was is some(before) and @typed is some(span) and not span.overlaps(before) {
    <p class="alert warning" role="status">
      "That moves it to {span.full_text()}. Check the date."
    </p>
  }
}

// Says how long the times come to as they're typed, so that swapped ones are noticed.
pub view SpanLength(typed: Span?) {
  <output class="muted">
    if typed is some(span) {
      "That's {clock.length_text(span.minutes())}"
      if clock.date_at(span.end) != clock.date_at(span.start) {
        ", " <strong class="warning">"ending the next day"</strong>
      }
      "."
    } else {
      "Use Nigerian time."
    }
  </output>
}

// The screen that draws this takes a `month` in its address.
pub view MonthNav(month: time.YearMonth, this_month: time.YearMonth) {
  <div class="month-nav">
    <h2>"{clock.month_text(month)}"</h2>
    if month.plus_months(-1) is some(earlier) {
      <a class="button ghost small" href="?month={earlier}">
        <Icon name={icons.chevron_left}/>"Earlier"
      </a>
    }
    if month < this_month and month.plus_months(1) is some(later) {
      <a class="button ghost small" href="?month={later}">
        "Later"<Icon name={icons.chevron_right}/>
      </a>
    }
  </div>
}
