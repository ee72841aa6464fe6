// A steward records what members have paid.
import calls
import server/backend { Staff, Tx, User }
import server/private_rows { Private }
import ../share/requests { RequestId }
import ../share/units { Amount }
import ./access
import ./state { Note, Payment, State, contents_of, standing }

export mutation record(
  _: Staff,
  edit db: State,
  edit tx: Tx,
  member_id: Text,
  amount: Amount,
  note: Note,
  _request: RequestId = "",
) -> Text {
  claim if succeeds {
    db.payments.row(result) is some(stored)
      and stored.owner == member_id
      and standing(contents_of(stored)) == amount
  }

  if not db.names.has(member_id) { fail calls.not_found("There's no such member.") }
  id = tx.new_id()
  db.payments.insert(id, Private(member_id, Payment {
    amount,
    note,
    recorded_by: tx.user_id,
    recorded_at: tx.now,
  }))

  id
}

// A payment is never edited, so a screen that's out of date can't have shown a different one.
export mutation void(user: User, edit db: State, edit tx: Tx, id: Text) {
  access.check_steward(user)
  stored = db.payments.get(id) else fail calls.not_found("There's no such payment.")
  payment = access.read_payment(user, stored) else panic("a steward reads every payment")
  if payment.voided_by is not none { return }
  db.payments.put(id, Private(stored.owner, Payment { ..payment, voided_by: tx.user_id }))
}
