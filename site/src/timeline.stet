// A drawing of one run. Its top lane says who shared each minute's idling, and each lane below is a
// machine.
import ../../share/clock { Span, time_text }
import ../../share/units
import ../../src/logbook { ShownEntry }
import ../../src/reports { RunReport }
import ./stretches { Stint, Stretch, stretches_of, ticks_of }

pub view Timeline(report: RunReport) {
  live run = report.span
  live stints = report.entries.map(it => Stint { member_id: it.details.member_id, span: it.span })
  live lanes = report.entries.sorted_by(entry => -entry.watts).group_by(entry => copy entry.machine)

  <div class="timeline">
    <div class="lane">
      <div class="lane-name">"Idling" <small>"Who shared it"</small></div>
      <div class="track crews">
        for stretch in stretches_of(@run, @stints) { <CrewBar report={report} stretch={stretch}/> }
      </div>
    </div>
    for machine, entries in @lanes key machine {
      <div class="lane">
        <div class="lane-name">
          {machine} <small>"{units.power(entries.first()?.watts else 0)}"</small>
        </div>
        <div class="track machine">
          for entry in entries { <EntryBar report={report} entry={entry}/> }
        </div>
      </div>
    }
    <div class="lane" aria-hidden="true">
      <div class="ticks">
        for tick in ticks_of(@run) key tick {
          <span style.left="{percent(@run, tick - @run.start)}%">"{time_text(tick)}"</span>
        }
      </div>
    </div>
  </div>
  <ul class="legend">
    <li><span class="swatch idling"></span>"One person, alone"</li>
    <li><span class="swatch shared"></span>"Shared"</li>
    <li><span class="swatch unclaimed"></span>"Unclaimed"</li>
    <li><span class="swatch load"></span>"A machine in use"</li>
  </ul>
}

view CrewBar(report: RunReport, stretch: Stretch) {
  live names = stretch.crew.map(id => report.names.get(id) else "").sorted().join(", ")

  match stretch.crew.size {
    0 => <Bar
      run={report.span}
      start={stretch.start}
      end={stretch.end}
      who="Nobody"
      class="unclaimed"
    />
    1 => <Bar
      run={report.span}
      start={stretch.start}
      end={stretch.end}
      who="{@names} alone"
      label="{@names} alone"
      class="idling"
    />
    else => <Bar
      run={report.span}
      start={stretch.start}
      end={stretch.end}
      who={@names}
      label="÷{stretch.crew.size}"
      class="shared"
    />
  }
}

view EntryBar(report: RunReport, entry: ShownEntry) {
  <Bar
    run={report.span}
    start={max(entry.span.start, report.span.start)}
    end={min(entry.span.end, report.span.end)}
    who={entry.member}
    label={entry.member}
    class="load"
  />
}

// A short bar has no room for its label, so each has a tooltip too.
view Bar(run: Span, start: Int, end: Int, who: Str, label: Str = "", ...div) {
  live description = "{time_text(start)}–{time_text(end)}: {who}"

  <div
    role="img"
    tabindex="0"
    aria-label={@description}
    data-tip={@description}
    style.left="{percent(run, start - run.start)}%"
    style.width="{percent(run, end - start)}%"
    ...
  >
    <span>{label}</span>
  </div>
}

fn percent(run: Span, minutes: Int) -> F64 { F64(minutes) * 100.0 / F64(run.minutes()) }
