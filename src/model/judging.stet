// Finds the permission that was in force when each purchase was made, and has the ledger apply it.
// No verdict is saved, so the order in which costs are entered makes no difference.
part judging_proofs

import /share/money { Limit }
import /share/terms { Category }
import ./last_day
import ./ledger { Allowance, Charge, Verdict }
import ./purchase { Cost, Purchase }
import ./request { Request }
import ./stay { DatedTerms, Stay }
import ./stay_time { StayTime }

// Before the first terms were set, nothing was allowed.
pub fn limit_at(history: [DatedTerms], category: Category, at: Moment) -> Limit {
  claim if every dated in history { dated.since > at } { result == 0 }
  claim every i in 0..history.size {
    if history[i].since <= at and every j in i + 1..history.size { history[j].since > at } {
      result == history[i].terms.limits.on(category)
    }
  }

  history.last_where(dated => dated.since <= at)?.terms.limits.on(category) else 0
}

// What one request allows a purchase that names it.
fn request_allowance(
  requests: [Request],
  id: Size,
  category: Category,
  bought: StayTime,
) -> Allowance? {
  claim every allowance: Allowance {
    (result == allowance)
      == (allowance.source == :request(id)
        and id < requests.size
        and is_granted(requests[id], category, bought, allowance))
  }

  request = try requests.get(id)
  if request.ask.category != category { return none }
  match request.standing_at(bought) {
    :approved(amount) => Allowance { source: :request(id), basis: :approved, ceiling: amount }
    :silent => Allowance {
      source: :request(id),
      basis: :after_silence,
      ceiling: request.ask.amount,
    }
    else => none
  }
}

// A cost uses what the owner approved, then silence, and only then the limit, which is all that
// the other purchases may have.
pub fn charge_for(stay: Stay, cost: Cost) -> Charge {
  claim every allowance: Allowance {
    result.allowances.has(allowance) == was_in_force(stay, cost, allowance)
  }

  claim result.is_in_order()

  limit = Allowance {
    source: :limit(cost.category),
    basis: :within_limit,
    ceiling: limit_at(stay.terms_history, cost.category, cost.bought_at),
  }

  Charge { amount: cost.amount, allowances: approved_first(answers(stay, cost)) + [limit] }
}

fn answers(stay: Stay, cost: Cost) -> List<Allowance?> {
  bought = stay.time_at(cost.bought_at)
  cost.request_ids.map(id => request_allowance(stay.requests, id, cost.category, bought))
}

fn approved_first(answers: [Allowance?]) -> List<Allowance> {
  claim every allowance: Allowance { result.has(allowance) == answers.has(some(allowance)) }

  granted = answers.filter_map(answer => answer)
  granted.filter(it => it.basis is :approved) + granted.filter(it => it.basis is not :approved)
}

// Purchases at the same instant stay in the order that they were entered.
pub fn in_order(purchases: [Purchase]) -> List<Purchase> {
  claim is_permutation(result, purchases)
  claim every i in 1..result.size { result[i - 1].cost.bought_at <= result[i].cost.bought_at }

  order = earliest_first(purchases.map(purchase => purchase.cost.bought_at))
  proof permutation_map(order, positions(purchases.size), i => purchases[i])
  prove identical(positions(purchases.size).map(i => purchases[i]), purchases)
  order.map(i => purchases[i])
}

// This is given only the times, so that nothing else about a purchase can affect its place.
fn earliest_first(times: [Moment]) -> List<Int> {
  claim is_permutation(result, positions(times.size))
  claim every i in 1..result.size { times[result[i - 1]] <= times[result[i]] }

  positions(times.size).sorted_by(i => times[i])
}

fn positions(count: Size) -> List<Int> { List.filled_by(count, i => i) }

fn charges(stay: Stay) -> List<Charge> {
  claim every id, request in stay.requests {
    every charge in result {
      every allowance in charge.allowances {
        allowance.source != :request(id) or allowance.ceiling <= request.ask.amount
      }
    }
  }

  in_order(stay.purchases).map(purchase => charge_for(stay, purchase.cost))
}

// There's one for each purchase, as `in_order` lists them.
pub fn verdicts(stay: Stay) -> List<Verdict> {
  spec purchases = in_order(stay.purchases)
  claim result.size == stay.purchases.size

  // Every cent is accounted for.
  claim every i, verdict in result {
    verdict.unapproved >= 0 and verdict.permitted() + verdict.unapproved == purchases[i].cost.amount
  }

  // Each part that's permitted has a permission that was in force when it was bought.
  claim every i, verdict in result {
    every share in verdict.shares {
      share.amount > 0 and was_in_force(stay, purchases[i].cost, share.allowance)
    }
  }

  // The sitter is never left with a cost that a permission still had room for.
  claim every i, verdict in result {
    every allowance: Allowance {
      if verdict.unapproved > 0 and was_in_force(stay, purchases[i].cost, allowance) {
        ledger.total_taken(result[..i + 1], allowance.source) >= allowance.ceiling
      }
    }
  }

  // Each permission is used in its turn, and only up to what it was at the time.
  claim every i, verdict in result {
    uses_in_turn(stay, purchases[i].cost, verdict, result[..i + 1])
  }

  // A purchase takes nothing from the limit while a request that it names still has room.
  claim every i, verdict in result {
    every share in verdict.shares {
      every allowance: Allowance {
        if share.allowance.source is :limit(_)
            and allowance.source is :request(_)
            and was_in_force(stay, purchases[i].cost, allowance) {
          ledger.total_taken(result[..i + 1], allowance.source) >= allowance.ceiling
        }
      }
    }
  }

  // An owner who chose "Until I answer" is never charged for their silence.
  claim every verdict in result {
    every share in verdict.shares {
      if share.allowance.basis is :after_silence {
        share.allowance.source is :request(id) and stay.requests[id].wait is not :until_answered
      }
    }
  }

  // Nor is one who is home: from noon UTC on the day after what was then the last day.
  claim every i, verdict in result {
    every share in verdict.shares {
      if share.allowance.basis is :after_silence
          and last_day.in_force(stay.last_days, purchases[i].cost.bought_at) is some(dated) {
        purchases[i].cost.bought_at < dated.day.start_of_day() + 24h + 12h
      }
    }
  }

  // The owner is never charged more for a request than it asked for.
  claim every id, request in stay.requests {
    ledger.total_taken(result, :request(id)) <= request.ask.amount
  }

  charged = charges(stay)
  judged = ledger.judge(charged)
  prove every i, verdict in judged {
    uses_in_turn(stay, purchases[i].cost, verdict, judged[..i + 1])
  } by {
    charge_is_used_in_turn(stay, purchases[i].cost, charged[i], verdict, judged[..i + 1])
  }

  judged
}
