// Cuts a run into the stretches of time for which the same people were working.
import ../../share/clock { Span }

pub data Stint { member_id: Text, span: Span }

// `crew` has the ids of the people who were working, in order.
pub data Stretch { key start: Int, end: Int, crew: List<Text> }

pub fn stretches_of(run: Span, stints: [Stint]) -> List<Stretch> {
  var stretches = List<Stretch>()
  for minute in run.start..run.end {
    var crew = List<Text>()
    for stint in stints {
      if stint.span.has(minute) and not crew.has(stint.member_id) { crew.push(stint.member_id) }
    }

    crew.sort()
    if stretches.last()?.crew == crew {
      stretches[stretches.size - 1].end = minute + 1
    } else {
      stretches.push(Stretch { start: minute, end: minute + 1, crew })
    }
  }

  stretches
}

// Returns round times inside a run to label it with, few enough to fit on a phone.
pub fn ticks_of(run: Span) -> List<Int> {
  step = [5, 15, 30, 60, 120, 180].first_where(it => run.minutes() <= it * 5) else 360
  midnight = clock.midnight_before(clock.date_at(run.start))
  var ticks = List<Int>()
  for minute in run.start..=run.end {
    if (minute - midnight) % step == 0 { ticks.push(minute) }
  }

  ticks
}
