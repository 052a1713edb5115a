// What any change to a stay's payments has to respect, given the list as it `was`, as it `will_be`,
// and which of the two people is changing it.
import /share/parties { Side }
import ./payment { Payment }

pub fn is_fair(was: [Payment], will_be: [Payment], by: Side, now: Moment) -> Bool {
  will_be.size >= was.size and every i, payment in will_be {
    if was.get(i) is some(earlier) {
      payment == Payment { ..earlier, status: payment.status }
        and moves_in_turn(earlier, payment, by)
    } else {
      is_recorded_truly(payment, by, now)
    }
  }
}

fn is_recorded_truly(payment: Payment, by: Side, now: Moment) -> Bool {
  payment.recorded_by == by
    and payment.recorded_at == now
    and if by == payment.transfer.payer {
      payment.status is :waiting
    } else {
      payment.status is :counted
    }
}

fn moves_in_turn(was: Payment, will_be: Payment, by: Side) -> Bool {
  match (was.status, will_be.status) {
    (:waiting, :counted | :denied) => by != was.transfer.payer
    (:waiting | :counted, :cancelled) => by == was.transfer.payer
    else => will_be.status == was.status
  }
}
