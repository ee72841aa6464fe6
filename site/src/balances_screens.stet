// The steward's books: what everyone owes, and each member's statement.
import avatar { Avatar }
import fields
import icons { Icon }
import page
import extra/data_table
import widgets/toasts
import ../../share/units { naira }
import ../../src/account
import ../../src/balances { Account }
import ../../src/payments
import ./layout { Field, FormButtons, FormDialog, Shell }
import ./pager { Pager }
import ./statement { AccountFigures, Balance, StatementTable }

data AccountRow { account: Account }

AccountRow is fields.Fields

const columns = [
  data_table.column("account.name", "Member", cell_class: "wrap"),
  data_table.column("account.charged", "Charged"),
  data_table.column("account.paid", "Paid"),
  data_table.column("account.owed", "To pay", cell_class: "card-top"),
]

view BalancesScreen() at "/balances" in Shell {
  live accounts = await Server.balances.everyone()
  live rows = @accounts.map(it => AccountRow { account: it })
  live table = data_table.table(@rows, row => row.account.member_id, columns)

  <title>"Balances"</title>
  <header>
    <hgroup>
      <h1>"Balances"</h1><p>"Choose a member to see their statement, or to record a payment."</p>
    </hgroup>
  </header>
  <dl class="stats">
    <div>
      <dt>"To collect"</dt>
      <dd>"{naira(@accounts.sum(it => max(0, it.owed)))}"</dd>
      <dd>"From {@accounts.count(it => it.owed > 0).with_noun("member", "members")}"</dd>
    </div>
    <div><dt>"Collected"</dt><dd>"{naira(@accounts.sum(it => it.paid))}"</dd></div>
    <div><dt>"Held as credit"</dt><dd>"{naira(@accounts.sum(it => max(0, -it.owed)))}"</dd></div>
  </dl>
  <div class="short-form"><data_table.Search table={@table} label="Find a member"/></div>
  <data_table.Table table={@table} label="Balances" class="balances">
    view cell(row, field) { <AccountCell shown={row.account} field={field}/> }
  </data_table.Table>
  <Pager table={@table}/>
}

view AccountCell(shown: Account, field: Str) {
  match field {
    "account.name" => <span class="payer">
      <Avatar name={shown.name}/>
      <a class="row-link" href="/balances/{shown.member_id}">{shown.name}</a>
    </span>
    "account.charged" => "{naira(shown.charged)}"
    "account.paid" => "{naira(shown.paid)}"
    else => <strong><Balance owed={shown.owed}/></strong>
  }
}

view StatementScreen(member_id: Text) at "/balances/{member_id}" in Shell {
  live shown = await Server.balances.statement(member_id)
  live is_steward = await Server.account.is_steward()
  var is_recording = false

  <title>"{@shown.account.name}'s statement"</title>
  <header>
    <hgroup><h1>{@shown.account.name}</h1><p>"Charges count once their run is settled."</p></hgroup>
    if @is_steward {
      <button class="primary" on.click={@is_recording = true}>
        <Icon name={icons.plus}/>"Record a payment"
      </button>
    }
  </header>
  <dl class="stats"><AccountFigures account={@shown.account}/></dl>
  <StatementTable lines={@shown.lines} may_void={@is_steward}/>
  if @is_recording {
    <NewPayment key={member_id} payer={@shown.account} on.close={@is_recording = false}/>
  }
}

view NewPayment(payer: Account, on.close) {
  // The balance follows what others save, and the amount mustn't change once it has been read.
  var owed_at_first = payer.owed
  var request = page.uuid()

  <FormDialog title="Record a payment from {payer.name}" on.close={on.close()}>
    // allow(unchecked-edit): This adds a payment, and only suggests what was owed as its amount.
    <form
      on.submit={
        _ = await Server.payments.record(payer.member_id, form, _request: @request)
        toasts.show("Payment recorded", kind: :success)
        on.close()
      }
    >
      <Field
        label="Amount (₦)"
        name="amount"
        value={if @owed_at_first > 0 { "{@owed_at_first}" } else { "" }}
        inputmode="numeric"
        required
      />
      <Field
        label="Note"
        name="note"
        placeholder="Such as cash, or a transfer's reference"
        autocomplete="off"
      />
      // Another steward may have just recorded this same payment.
      if payer.owed != @owed_at_first {
        <p class="alert warning" role="status">
          "Their balance has just changed to " <Balance owed={payer.owed}/> ". Check the amount."
        </p>
      }
      <FormButtons submit="Record" on.cancel={on.close()}/>
    </form>
  </FormDialog>
}
