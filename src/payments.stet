// Recording money that changed hands, and answering. Only a payment's status ever changes, so an id
// is enough to answer by. Payments are saved apart from the stay, and work at every stage.
import server/backend { Tx, User }
import /share/events { Deed, Event }
import /share/parties { Side }
import ./access
import ./history
import ./model/payment { Payment, Status, Transfer }
import ./state { State }

pub type Step = payment.Step

// `may` is what the reader can do to it.
pub data ListedPayment {
  key id: Size,
  transfer: Transfer,
  recorded_by: Side,
  recorded_at: Moment,
  status: Status,
  may: List<Step>,
}

// The newest comes first.
export query list(user: User, db: State, stay_id: Text) -> List<ListedPayment> {
  opened = access.open(db, user, stay_id)
  var listed = List<ListedPayment>()
  for id, saved in reverse opened.payments(db) {
    Payment { transfer, recorded_by, recorded_at, status } = saved
    listed.push(ListedPayment {
      id,
      transfer,
      recorded_by,
      recorded_at,
      status,
      may: saved.steps_for(opened.side),
    })
  }

  listed
}

export mutation record(user: User, edit db: State, edit tx: Tx, stay_id: Text, transfer: Transfer) {
  claim if succeeds { db.payments_in(stay_id).last()?.transfer == transfer }

  opened = access.open_to_pay(db, user, stay_id)
  var payments = opened.payments(db)
  payment_id = payments.size
  payment.record(edit payments, transfer, opened.side, tx.now)
  db.save_payments(stay_id, payments)
  amount = transfer.amount
  event: Event = if transfer.payer == opened.side { :paid(amount) } else { :received(amount) }
  deed = Deed { event, note: transfer.note, payment_id }
  history.add(edit db, edit tx, stay_id, opened.stay, deed)
}

export mutation take_step(
  user: User,
  edit db: State,
  edit tx: Tx,
  stay_id: Text,
  id: Size,
  step: Step,
) {
  claim if succeeds { db.payments_in(stay_id).get(id)?.status == step.leads_to }

  opened = access.open_to_pay(db, user, stay_id)
  var payments = opened.payments(db)
  payment.take_step(edit payments, id, step, opened.side)
  amount = payments[id].transfer.amount
  event: Event = match step {
    :confirm => :confirmed(amount)
    :deny => :denied(amount)
    :cancel => :cancelled(amount)
  }

  db.save_payments(stay_id, payments)
  history.add(edit db, edit tx, stay_id, opened.stay, Deed { event, payment_id: id })
}
