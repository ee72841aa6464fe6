// One member's settled charges and payments, with the balance after each.
import fields
import extra/data_table
import widgets/dialog
import ../../share/clock
import ../../share/units { naira }
import ../../src/balances { Account, Line, TakenBack }
import ../../src/payments
import ./pager { Pager }

data LineRow { line: Line }

LineRow is fields.Fields

// A running balance only makes sense in this order, so the columns don't sort.
const columns = [
  data_table.column("reason", "For", cell_class: "wrap", has_data: false),
  data_table.column("day", "Day", has_data: false),
  data_table.column("line.change", "Amount", sortable: false, cell_class: "card-top"),
  data_table.column("line.balance", "Balance", sortable: false),
]

// The figures at the top of a statement, to go in a `stats` list.
pub view AccountFigures(account: Account) {
  <div>
    <dt>
      if account.owed < 0 { "In credit" } else { "To pay" }
    </dt>
    <dd>"{naira(account.owed.abs())}"</dd>
  </div>
  <div><dt>"Charged so far"</dt><dd>"{naira(account.charged)}"</dd></div>
  <div><dt>"Paid so far"</dt><dd>"{naira(account.paid)}"</dd></div>
}

pub view StatementTable(lines: List<Line>, may_void: Bool) {
  live table = data_table.table(lines.map(line => LineRow { line }), row => row.line.id, columns)

  <data_table.Table
    table={@table}
    label="Statement"
    class="statement"
    empty="There are no settled charges or payments yet."
  >
    view cell(row, field) {
      match field {
        "reason" => <LineReason line={row.line} may_void={may_void}/>
        "day" => "{clock.day_text(row.line.minute)}"
        "line.change" => <span class.success={row.line.change < 0}>"{naira(row.line.change)}"</span>
        else => <Balance owed={row.line.balance}/>
      }
    }
  </data_table.Table>
  <Pager table={@table}/>
}

pub view Balance(owed: Int) {
  if owed < 0 { <span class="success">"{naira(-owed)} credit"</span> } else { "{naira(owed)}" }
}

view LineReason(line: Line, may_void: Bool) {
  live amount = naira(-line.change)

  fn void() {
    detail = "It will stay on the statement, and no longer count."
    if await dialog.confirm(
      "Void this payment of {@amount}?",
      detail: detail,
      accept: "Void",
      is_destructive: true,
    ) {
      await Server.payments.void(line.id)
    }
  }

  match line.reason {
    :run(span) => <a href="/runs/{line.id}">"Run, {span.hours_text()}"</a>
    :taken_back(charge) => <StruckCharge charge={charge}/>
    :payment(note, steward) => {
      if note.is_blank() { "Payment" } else { "Payment: {note}" }
      <small>
        "Recorded by {steward}"
        if may_void {
          " · "
          <button class="link" aria-label="Void the payment of {@amount}" on.click={await void()}>
            "Void"
          </button>
        }
      </small>
    }
    :voided_payment(voided, steward) => {
      <del>"Payment of {naira(voided)}"</del>
      <small>"Voided by {steward}"</small>
    }
  }
}

view StruckCharge(charge: TakenBack) {
  live run = "Run, {charge.span.hours_text()}"

  <del>
    if charge.run_id is some(id) { <a href="/runs/{id}">{@run}</a> } else { {@run} }
    ", charged {naira(charge.amount)}"
  </del>
  <small>
    "Reopened by {charge.reopened_by} on {clock.day_text(clock.minute_of(charge.reopened_at))}"
    if charge.run_id is none { " · The run was deleted" }
  </small>
}
