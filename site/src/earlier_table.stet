// How a run was settled, each time before it was reopened.
import fields
import extra/data_table
import ../../share/bill { makerspace_name }
import ../../share/clock
import ../../share/units { naira }
import ../../src/reports { EarlierSettlement }
import ./pager { Pager }

data EarlierRow { earlier: EarlierSettlement }

EarlierRow is fields.Fields

// The latest stays on top, so the columns don't sort.
const columns = [
  data_table.column("run", "The run then", cell_class: "wrap", has_data: false),
  data_table.column("settled", "Settled by", cell_class: "wrap", has_data: false),
  data_table.column("reopened", "Reopened by", cell_class: "wrap", has_data: false),
  data_table.column("charges", "Charges then", cell_class: "wrap", has_data: false),
]

pub view EarlierTable(settlements: List<EarlierSettlement>) {
  live rows = settlements.map(earlier => EarlierRow { earlier })
  live table = data_table.table(@rows, row => "{row.earlier.number}", columns)

  <data_table.Table table={@table} label="Earlier settlements" class="earlier in-pane">
    view cell(row, field) { <EarlierCell earlier={row.earlier} field={field}/> }
  </data_table.Table>
  <Pager table={@table}/>
}

view EarlierCell(earlier: EarlierSettlement, field: Str) {
  match field {
    "run" => {
      "{earlier.span.full_text()}"
      <small>"{naira(earlier.fuel_cost)} of fuel"</small>
    }
    "settled" => <WhoAndWhen name={earlier.settled.by} moment={earlier.settled.at}/>
    "reopened" => <WhoAndWhen name={earlier.reopened_by} moment={earlier.reopened_at}/>
    else => <dl class="shares">
      for share in earlier.shares.sorted_by(it => -it.total) {
        <dt>{share.name}</dt><dd>"{naira(share.total)}"</dd>
      }
      <dt>{makerspace_name}</dt><dd>"{naira(earlier.makerspace)}"</dd>
    </dl>
  }
}

view WhoAndWhen(name: Str, moment: Moment) {
  {name}
  <small>"{clock.day_text(clock.minute_of(moment))}"</small>
}
