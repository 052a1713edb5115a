// Money that one of a stay's two people gave the other. A stay's payments are a list, oldest first,
// and each goes by its position there.
import calls
import /share/money { Price }
import /share/parties { Side }
import /share/texts { Note }
import ./fair_payments

const max_recorded_each = 100

// What someone says was paid. It can't be changed once it's recorded.
pub data Transfer { payer: Side, amount: Price, note: Note = "" }

pub type Status = waiting | counted | denied | cancelled

pub data Payment { transfer: Transfer, recorded_by: Side, recorded_at: Moment, status: Status }

pub table Step | leads_to: Status {
  confirm      | :counted
  deny         | :denied
  cancel       | :cancelled
}

pub fn record(edit payments: List<Payment>, transfer: Transfer, by: Side, now: Moment) {
  claim succeeds == ((old payments).count(it => it.recorded_by == by) < 100)
  claim if succeeds {
    payments.size == (old payments).size + 1 and payments[payments.size - 1].transfer == transfer
  }

  claim if succeeds { fair_payments.is_fair(old payments, payments, by, now) }

  if payments.count(it => it.recorded_by == by) >= max_recorded_each {
    fail calls.invalid("You can record up to {max_recorded_each} payments in a stay.")
  }

  status: Status = if by == transfer.payer { :waiting } else { :counted }
  payments.push(Payment { transfer, recorded_by: by, recorded_at: now, status })
}

// Returns why someone may not take this step, or none if they may. The first row that matches wins.
table refusal(step: Step, is_payer: Bool, status: Status) -> Str? {
  :confirm or :deny | true  | _          => "Only the person who was paid can confirm or deny a payment."
  :cancel           | false | _          => "Only the person who paid can cancel a payment."
  _                 | _     | :denied    => "This payment has been denied."
  _                 | _     | :cancelled => "This payment has been cancelled."
  :confirm or :deny | _     | :counted   => "This payment already counts."
  _                 | _     | _          => none
}

// The page offers just these.
pub fn Payment.steps_for(self, side: Side) -> List<Step> {
  Step.all.filter(step => refusal(step, side == @transfer.payer, @status) is none)
}

pub fn take_step(edit payments: List<Payment>, id: Size, step: Step, by: Side) {
  claim succeeds == ((old payments).get(id) is some(payment) and may(payment, step, by))
  claim if succeeds {
    payments.size == (old payments).size and every i, payment in old payments {
      payments[i] == if i == id { Payment { ..payment, status: step.leads_to } } else { payment }
    }
  }

  claim if succeeds {
    every now: Moment { fair_payments.is_fair(old payments, payments, by, now) }
  }

  payment = payments.get(id) else fail calls.not_found("There's no such payment.")
  if refusal(step, by == payment.transfer.payer, payment.status) is some(reason) {
    fail calls.forbidden(reason)
  }

  payments[id].status = step.leads_to
}

spec fn may(payment: Payment, step: Step, by: Side) -> Bool {
  match step {
    :confirm | :deny => by != payment.transfer.payer and payment.status is :waiting
    :cancel => by == payment.transfer.payer and payment.status is :waiting | :counted
  }
}
