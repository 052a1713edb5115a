// What a sitter can do while a stay goes on: ask for more, and record what they've spent.
import calls
import /share/parties { Side }
import ./decisions
import ./fair_changes { is_fair_to }
import ./judging
import ./purchase { Cost, Purchase }
import ./request { Ask, Request }
import ./stay { Stay }

// A stay is saved and judged whole, so it can't be allowed to grow for ever.
const max_requests = 200
const max_purchases = 500

pub fn post_request(edit stay: Stay, ask: Ask, now: Moment) {
  claim succeeds == ((old stay).requests.size < 200)
  claim if succeeds { stay.requests.get((old stay).requests.size)?.ask == ask }
  claim fair_changes.keeps_verdicts(old stay, stay)
  claim if succeeds { is_fair_to(:ask, old stay, stay, now) }

  if stay.requests.size >= max_requests {
    fail calls.invalid("A stay can have up to {max_requests} requests.")
  }

  asked_at = stay.tick(now)
  stay.requests.push(Request { ask, asked_at, wait: stay.latest_terms().wait })
  proof judging.later_decisions_change_nothing(old stay, stay)
}

pub fn withdraw_request(edit stay: Stay, id: Size, now: Moment) {
  claim succeeds == decisions.is_open(old stay, id)
  claim if succeeds { stay.requests.get(id)?.withdrawn_at == stay.changed_at }
  claim decisions.keeps_other_requests(old stay, stay, id)
  claim fair_changes.keeps_verdicts(old stay, stay)
  claim if succeeds { is_fair_to(:ask, old stay, stay, now) }

  request = decisions.open_request(stay, id)
  withdrawn_at = stay.tick(now)
  stay.requests[id] = Request { ..request, withdrawn_at }
  proof judging.later_decisions_change_nothing(old stay, stay)
}

// Returns the new purchase's id.
pub fn record(edit stay: Stay, cost: Cost, now: Moment, paid_by: Side = :sitter) -> Int {
  claim succeeds == ((old stay).purchases.size < 500 and may_be_entered(old stay, cost, now))
  claim if succeeds {
    stay.purchases
      == (old stay).purchases
        + [Purchase { id: result, cost, recorded_at: stay.changed_at, paid_by }]
  }

  claim if succeeds { is_fair_to(:record, old stay, stay, now) }

  if stay.purchases.size >= max_purchases {
    fail calls.invalid("A stay can have up to {max_purchases} purchases.")
  }

  recorded_at = stay.tick(now)
  check_cost(stay, cost)
  id = stay.next_purchase_id
  stay.purchases.push(Purchase { id, cost, recorded_at, paid_by })
  stay.next_purchase_id += 1
  id
}

pub fn correct(edit stay: Stay, id: Int, cost: Cost, paid_by: Side, now: Moment) {
  claim succeeds
    == (may_be_entered(old stay, cost, now)
      and (old stay).purchases.first_where(it => it.id == id) is some(earlier)
      and cost.bought_at <= earlier.on_sheet_since())
  claim if succeeds {
    any purchase in stay.purchases {
      purchase.id == id and purchase.cost == cost and purchase.paid_by == paid_by
    }
  }

  claim identical(stay, Stay { ..old stay, purchases: stay.purchases, changed_at: stay.changed_at })

  // Changing only who paid leaves every verdict, and the times that "Entered late" goes by.
  claim if succeeds and (old stay).purchases.first_where(it => it.id == id)?.cost == cost {
    fair_changes.keeps_verdicts(old stay, stay) and every i, purchase in (old stay).purchases {
      stay.purchases[i].recorded_at == purchase.recorded_at
    }
  }

  claim if succeeds { keeps_other_purchases(old stay, stay, id) }

  claim if succeeds { is_fair_to(:record, old stay, stay, now) }

  position = stay.position_of(id)
  saved = copy stay.purchases[position]
  at = stay.tick(now)
  check_cost(stay, cost)
  first_recorded_at = saved.on_sheet_since()
  if cost.bought_at > first_recorded_at {
    fail calls.invalid("This was on the sheet before that time, so it can't have been bought then.")
  }

  // Mending a typo, or who paid, mustn't make the purchase look as if it was entered late.
  is_only_renamed = cost == Cost { ..saved.cost, purpose: cost.purpose }
  recorded_at = if is_only_renamed { saved.recorded_at } else { at }
  stay.purchases[position] = Purchase { ..saved, cost, recorded_at, first_recorded_at, paid_by }
  proof if cost == (old stay).purchases[position].cost {
    judging.later_decisions_change_nothing(old stay, stay)
  }
}

// A mutation calls this in place of `correct`. The proof of `State.rules` runs out of search if it
// has to follow that edit itself, but can go by these claims about a new stay.
pub fn with_correction(was: Stay, id: Int, cost: Cost, paid_by: Side, now: Moment) -> Stay {
  claim if succeeds { is_fair_to(:record, was, result, now) }
  claim if succeeds {
    result.owner_id == was.owner_id and result.sitter_id == was.sitter_id
  }

  var stay = copy was
  correct(edit stay, id, cost, paid_by, now)
  stay
}

pub fn remove(edit stay: Stay, id: Int) {
  claim if succeeds { stay.purchases.size == (old stay).purchases.size - 1 }
  claim if succeeds { keeps_other_purchases(old stay, stay, id) }
  claim if succeeds { is_fair_to(:record, old stay, stay, none) }

  _ = stay.purchases.remove(stay.position_of(id))
}

pub spec fn keeps_other_purchases(was: Stay, will_be: Stay, id: Int) -> Bool {
  every purchase in was.purchases { purchase.id == id or will_be.purchases.has(purchase) }
}

// A cost isn't in the future, and names only requests in its own category.
spec fn may_be_entered(stay: Stay, cost: Cost, now: Moment) -> Bool {
  cost.bought_at <= max(now, stay.changed_at + 1us)
    and every id in cost.request_ids { stay.requests.get(id)?.ask.category == cost.category }
}

fn check_cost(stay: Stay, cost: Cost) {
  claim succeeds
    == (cost.bought_at <= stay.changed_at
      and every id in cost.request_ids { stay.requests.get(id)?.ask.category == cost.category })

  if cost.bought_at > stay.changed_at {
    fail calls.invalid("That time hasn't come yet. Record a purchase once you've made it.")
  }

  for id in cost.request_ids {
    if stay.requests.get(id)?.ask.category != cost.category {
      fail calls.invalid("A purchase can only be for a request in the same category.")
    }
  }
}
