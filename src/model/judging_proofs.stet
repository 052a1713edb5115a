// The terms in which judging.stet's claims are written, and why a later decision changes nothing.
part of judging

// The brief's conditions for each kind of permission, in terms of what's saved.
pub spec fn was_in_force(stay: Stay, cost: Cost, allowance: Allowance) -> Bool {
  match allowance.source {
    :limit(category) => category == cost.category
      and allowance.basis is :within_limit
      and allowance.ceiling == limit_at(stay.terms_history, category, cost.bought_at)
    :request(id) => cost.request_ids.has(id)
      and id < stay.requests.size
      and is_granted(stay.requests[id], cost.category, stay.time_at(cost.bought_at), allowance)
  }
}

// Whether a verdict accounts for a whole cost, with only what was in force for it.
pub spec fn is_grounded(stay: Stay, cost: Cost, verdict: Verdict) -> Bool {
  verdict.unapproved >= 0
    and verdict.permitted() + verdict.unapproved == cost.amount
    and every share in verdict.shares {
      share.amount > 0 and was_in_force(stay, cost, share.allowance)
    }
}

spec fn is_granted(
  request: Request,
  category: Category,
  bought: StayTime,
  allowance: Allowance,
) -> Bool {
  was_refused = request.refusal is some(refusal) and refusal.at <= bought.at
  was_withdrawn = request.withdrawn_at is some(at) and at <= bought.at
  if was_refused or was_withdrawn or request.ask.category != category { return false }
  if request.approval is some(approval) and approval.at <= bought.at {
    return allowance.basis is :approved and allowance.ceiling == approval.amount
  }

  allowance.basis is :after_silence
    and request.wait.length is some(length)
    and request.asked_at + length <= bought.at
    and not (bought.silence_ends is some(end) and end <= bought.at)
    and allowance.ceiling == request.ask.amount
}

// Two stays with the same limits and requests give a cost the same limit and approvals.
pub proof fn dates_only_affect_silence(a: Stay, b: Stay, cost: Cost, allowance: Allowance) {
  require identical(a.terms_history, b.terms_history) and identical(a.requests, b.requests)
  require allowance.basis is not :after_silence
  claim charge_for(a, cost).allowances.has(allowance)
    == charge_for(b, cost).allowances.has(allowance)
}

// A purchase never takes a limit or an approval past what that was when it was bought. It only uses
// silence once its approvals are gone, and the limit once its silences are too. `so_far` is the
// verdicts up to and including this one.
pub spec fn uses_in_turn(stay: Stay, cost: Cost, verdict: Verdict, so_far: [Verdict]) -> Bool {
  opaque

  every share in verdict.shares {
    ledger.total_taken(so_far, share.allowance.source) <= share.allowance.ceiling
      and every other: Allowance {
        if was_in_force(stay, cost, other)
            and ledger.turn(other.basis) < ledger.turn(share.allowance.basis) {
          ledger.total_taken(so_far, other.source) >= other.ceiling
        }
      }
  }
}

proof fn charge_is_used_in_turn(
  stay: Stay,
  cost: Cost,
  charge: Charge,
  verdict: Verdict,
  so_far: [Verdict],
) {
  require every allowance: Allowance {
    charge.allowances.has(allowance) == was_in_force(stay, cost, allowance)
  }

  require charge.is_in_order() and verdict.fits(charge) and verdict.takes_in_turn(charge, so_far)
  claim uses_in_turn(stay, cost, verdict, so_far)

  unfold uses_in_turn(stay, cost, verdict, so_far)
  unfold verdict.takes_in_turn(charge, so_far)
}

// Whether two stays have the same costs, and allowed the same up to the first's last change.
pub spec fn share_a_past(before: Stay, after: Stay) -> Bool {
  after.purchases.size == before.purchases.size
    and (every i, purchase in before.purchases { after.purchases[i].cost == purchase.cost })
    and after.requests.size >= before.requests.size
    and (every id, request in before.requests { after.requests[id].ask == request.ask })
    and every at: Moment { at > before.changed_at or allow_the_same(before, after, at) }
}

spec fn allow_the_same(before: Stay, after: Stay, at: Moment) -> Bool {
  time = before.time_at(at)
  after.time_at(at) == time
    and (every category: Category {
      limit_at(after.terms_history, category, at) == limit_at(before.terms_history, category, at)
    })
    and (every id, request in before.requests {
      id < after.requests.size and after.requests[id].standing_at(time) == request.standing_at(time)
    })
    and every id in before.requests.size..after.requests.size {
      after.requests[id].standing_at(time) is :not_asked
    }
}

pub proof fn later_decisions_change_nothing(before: Stay, after: Stay) {
  require share_a_past(before, after)
  claim identical(charges(after), charges(before))

  prove identical(
    after.purchases.map(purchase => purchase.cost.bought_at),
    before.purchases.map(purchase => purchase.cost.bought_at),
  )

  prove every i in 0..before.purchases.size {
    identical(in_order(after.purchases)[i].cost, in_order(before.purchases)[i].cost)
  }

  prove every purchase in in_order(before.purchases) {
    identical(charge_for(after, purchase.cost), charge_for(before, purchase.cost))
  } by {
    same_charge(before, after, purchase.cost)
  }
}

proof fn same_charge(before: Stay, after: Stay, cost: Cost) {
  require share_a_past(before, after) and cost.bought_at <= before.changed_at
  claim identical(charge_for(after, cost), charge_for(before, cost))

  prove allow_the_same(before, after, cost.bought_at)
  prove every id: Size {
    identical(
      request_allowance(after.requests, id, cost.category, after.time_at(cost.bought_at)),
      request_allowance(before.requests, id, cost.category, before.time_at(cost.bought_at)),
    )
  }

  prove identical(answers(after, cost), answers(before, cost))
}
