// What each person pays for one run.
import avatar { Avatar }
import fields
import icons { Icon }
import extra/data_table
import ../../share/bill { Bill, Charge, makerspace_name, whole_run_name }
import ../../share/clock { length_text }
import ../../share/units { energy, naira }
import ../../src/reports { RunReport }

type Payer = me | member | makerspace | everyone

data ChargeRow {
  id: Text,
  payer: Payer,
  name: Text,
  work: Text,
  alone: Text = "–",
  idling: Int,
  load: Int,
}

ChargeRow is fields.Fields

// The order is fixed, so that the makerspace and the total stay at the foot.
const columns = [
  data_table.column("name", "Who", sortable: false, cell_class: "wrap"),
  data_table.column("alone", "Kept it on alone", sortable: false, numeric: true),
  data_table.column("idling", "Idling", sortable: false),
  data_table.column("load", "Load", sortable: false),
  data_table.column("total", "Pays", numeric: true, cell_class: "card-top", has_data: false),
]

pub view ChargesTable(report: RunReport) {
  live one_page = data_table.Query { page_size: report.bill.charges.size + 2 }
  live table = data_table.table(rows_for(report), row => row.id, columns, @one_page)

  <data_table.Table table={@table} label="Charges" class="charges in-pane">
    view cell(row, field) {
      match field {
        "name" => <PayerName row={row}/>
        "idling" => "{naira(row.idling)}"
        "load" => "{naira(row.load)}"
        "total" => <strong>"{naira(row.idling + row.load)}"</strong>
        else => "{@table.cell_text(row, field)}"
      }
    }
  </data_table.Table>
}

view PayerName(row: ChargeRow) {
  <span class="payer payer-{row.payer.name}">
    match row.payer {
      :me | :member => <Avatar name={row.name}/>
      :makerspace => <span class="avatar"><Icon name={icons.warehouse}/></span>
      :everyone => {}
    }
    <span>
      <span class="payer-name">{row.name}</span>
      <small>{row.work}</small>
    </span>
  </span>
}

fn rows_for(report: RunReport) -> List<ChargeRow> {
  largest_first = report.bill.charges.sorted_by(charge => -charge.total())
  largest_first.map(charge => member_row(report, charge))
    + [makerspace_row(report.bill), total_row(report)]
}

fn member_row(report: RunReport, charge: Charge) -> ChargeRow {
  ChargeRow {
    id: charge.member_id,
    payer: if charge.member_id == report.my_id { :me } else { :member },
    name: report.names.get(charge.member_id) else "",
    work: "{length_text(charge.minutes)}, {energy(charge.watt_minutes)}",
    alone: if charge.minutes_alone == 0 {
      "–"
    } else {
      "{naira(charge.idling_alone)} for {length_text(charge.minutes_alone)}"
    },
    idling: charge.idling,
    load: charge.load,
  }
}

fn makerspace_row(bill: Bill) -> ChargeRow {
  ChargeRow {
    id: "makerspace",
    payer: :makerspace,
    name: makerspace_name,
    work: "{length_text(bill.unclaimed_minutes)} unclaimed",
    idling: bill.makerspace_idling,
    load: bill.makerspace_load,
  }
}

fn total_row(report: RunReport) -> ChargeRow {
  ChargeRow {
    id: "everyone",
    payer: :everyone,
    name: whole_run_name,
    work: "{length_text(report.span.minutes())}, {energy(report.bill.watt_minutes())}",
    idling: report.bill.idling(),
    load: report.bill.load(),
  }
}
