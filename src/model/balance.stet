// Who owes whom, once what was charged to the owner and what has been paid are taken into account.
import /share/money { Money }
import /share/parties { Side }
import /share/stage { Stage }
import ./fair_payments
import ./lines { Line }
import ./payment { Payment }
import ./settling

pub type Positive = Money where it > 0

pub type Debt = nothing | owner_owes(Positive) | sitter_owes(Positive)

// What the owner owes, which is negative if they're owed.
pub spec fn Debt.on_owner(self) -> Money {
  match self {
    :nothing => 0
    :owner_owes(amount) => amount
    :sitter_owes(amount) => 0 - amount
  }
}

fn Debt.of(on_owner: Money) -> Debt {
  if on_owner > 0 { return :owner_owes(on_owner) }
  if on_owner < 0 { :sitter_owes(0 - on_owner) } else { :nothing }
}

pub data Balance {
  owner_share: Money,
  charged_to_owner: Money,
  paid_to_sitter: Money,
  paid_to_owner: Money,
  debt: Debt,
  without_unapproved: Debt?,  // Only while the owner is asked to pay anything unapproved.
  is_settled: Bool,
}

pub fn of(judged: [Line], payments: [Payment], stage: Stage) -> Balance {
  claim result.owner_share == judged.sum(line => line.purchase.cost.amount - line.sitter_pays)
  claim result.charged_to_owner
    == judged.filter(line => line.purchase.paid_by is :owner).sum(line => line.purchase.cost.amount)
  claim result.paid_to_sitter == given_by(:owner, payments)
  claim result.paid_to_owner == given_by(:sitter, payments)
  claim result.debt.on_owner()
    == result.owner_share - result.charged_to_owner - result.paid_to_sitter + result.paid_to_owner

  spec asked = judged.sum(line => line.split.unapproved - line.sitter_pays)
  claim (result.without_unapproved is none) == (asked == 0 or stage is :accepted(_))
  claim if result.without_unapproved is some(debt) {
    debt.on_owner() == result.debt.on_owner() - asked
  }

  claim result.is_settled
    == (stage is :accepted(_)
      and result.debt.on_owner() == 0
      and every payment in payments { payment.status is not :waiting })

  sums = settling.settlement(judged)
  charged_to_owner =
    judged.sum(line => if line.purchase.paid_by is :owner { line.purchase.cost.amount } else { 0 })
  (paid_to_sitter, paid_to_owner) = (counted(payments, :owner), counted(payments, :sitter))
  on_owner = sums.owner_share - charged_to_owner - paid_to_sitter + paid_to_owner
  is_accepted = stage is :accepted(_)
  Balance {
    owner_share: sums.owner_share,
    charged_to_owner,
    paid_to_sitter,
    paid_to_owner,
    debt: Debt.of(on_owner),
    without_unapproved: if sums.open_to_dispute > 0 and not is_accepted {
      Debt.of(on_owner - sums.open_to_dispute)
    } else {
      none
    },
    is_settled: is_accepted and on_owner == 0 and not payments.any(it => it.status is :waiting),
  }
}

fn counted(payments: [Payment], payer: Side) -> Money {
  payments
    .filter(it => it.status is :counted and it.transfer.payer == payer)
    .sum(it => it.transfer.amount)
}

spec fn given_by(payer: Side, payments: [Payment]) -> Money {
  payments.sum(it => if it.transfer.payer == payer and it.status is :counted {
    it.transfer.amount
  } else {
    0
  })
}

// Whatever someone does with the payments, they can't add to what they count as having given, or
// take from what they count as having received. So the balance never moves in their favor.
pub proof fn no_step_favors_its_author(was: [Payment], will_be: [Payment], by: Side, now: Moment) {
  require fair_payments.is_fair(was, will_be, by, now)
  claim every payer: Side {
    if payer == by {
      given_by(payer, will_be) <= given_by(payer, was)
    } else {
      given_by(payer, will_be) >= given_by(payer, was)
    }
  }

  if will_be.size > 0 {
    last = will_be.size - 1
    no_step_favors_its_author(was[..min(was.size, last)], will_be[..last], by, now)
  }
}
