// The lines of an expense sheet: each purchase with its verdict, and the facts behind that.
import /share/money { Money }
import /share/permission { Basis, Split, Standing }
import ./judging
import ./ledger { Verdict }
import ./purchase { Purchase }
import ./request { Request }
import ./stay { Stay }
import ./stay_time { StayTime }

// A request that a purchase named, as it stood when that was bought.
pub data RequestUse {
  key id: Size,
  purpose: Text,
  amount: Money,
  asked_at: Moment,
  wait_ends: Moment?,
  standing: Standing,
  covered: Money,
  was_used_up: Bool,  // It gave permission, but earlier purchases had taken all of that.
}

pub data Line {
  purchase: Purchase,
  split: Split,
  sitter_pays: Money,  // Their offer, as far as there's anything unapproved for it to pay.
  limit: Money,        // The one that was in force.
  requests: List<RequestUse>,
  silence_ended: Moment?,  // When, if the stay was over by the time that this was bought.
  // By the time that it was entered, a permission that it or a later purchase relies on had been
  // cut. That's kept, but only on the sitter's word for when this was bought.
  is_entered_late: Bool,
} where 0 <= sitter_pays <= split.unapproved

pub fn Line.is_open_to_dispute(self) -> Bool { @sitter_pays < @split.unapproved }

// The earliest purchase comes first.
pub fn of(stay: Stay) -> List<Line> {
  // Each purchase has one line, whose four amounts are those of its own verdict.
  claim result.size == stay.purchases.size
  claim every i, line in result {
    identical(line.purchase, judging.in_order(stay.purchases)[i])
      and judging.verdicts(stay)[i].is_split_as(line.split)
  }

  claim every line in result { line.adds_up() and line.has_grounds_in(stay) }

  (purchases, verdicts) = (judging.in_order(stay.purchases), judging.verdicts(stay))
  var judged = List<Line>(), used = List.filled(stay.requests.size, Money.units(0))
  for i, purchase in purchases {
    is_entered_late = was_cut_before_entry(stay, purchases[i..], verdicts[i..])
    line = line_for(stay, purchase, verdicts[i], used, is_entered_late)
    add_uses(edit used, line.requests)
    judged.push(line)
  }

  judged
}

fn add_uses(edit used: List<Money>, uses: [RequestUse]) {
  for use in uses { used[use.id] += use.covered }
}

// The four amounts make up the cost, and the sitter pays just what they offered of the last.
pub spec fn Line.adds_up(self) -> Bool {
  Split { within_limit, approved, after_silence, unapproved } = @split
  min(min(within_limit, approved), min(after_silence, unapproved)) >= 0
    and within_limit + approved + after_silence + unapproved == @purchase.cost.amount
    and @sitter_pays == min(@purchase.offer, unapproved)
}

// A line never tells an owner that they approved, or kept silent, unless they did.
spec fn Line.has_grounds_in(self, stay: Stay) -> Bool {
  cost = @purchase.cost
  bought = stay.time_at(cost.bought_at)
  (@split.approved == 0 or any id in cost.request_ids {
    stay.requests.get(id)?.standing_at(bought) is some(:approved(_))
  })
    and (@split.after_silence == 0
      or any id in cost.request_ids { stay.requests.get(id)?.standing_at(bought) is some(:silent) })
}

// `used` is how much the earlier purchases took from each request.
fn line_for(
  stay: Stay,
  purchase: Purchase,
  verdict: Verdict,
  used: [Money],
  is_entered_late: Bool,
) -> Line {
  proved require judging.is_grounded(stay, purchase.cost, verdict)
  claim identical(result.purchase, purchase) and verdict.is_split_as(result.split)
  claim result.adds_up()
  claim result.has_grounds_in(stay)

  cost = purchase.cost
  bought = stay.time_at(cost.bought_at)
  prove every share in verdict.shares {
    share.allowance.basis is not :approved or any id in cost.request_ids {
      stay.requests.get(id)?.standing_at(bought) is some(:approved(_))
    }
  }

  prove every share in verdict.shares {
    share.allowance.basis is not :after_silence
      or any id in cost.request_ids { stay.requests.get(id)?.standing_at(bought) is some(:silent) }
  }

  Line {
    purchase,
    split: verdict.split(),
    sitter_pays: min(purchase.offer, verdict.unapproved),
    limit: judging.limit_at(stay.terms_history, cost.category, cost.bought_at),
    requests: cost.request_ids.map(id => use_of(stay.requests[id], id, bought, verdict, used[id])),
    silence_ended: if bought.is_over() { bought.silence_ends } else { none },
    is_entered_late,
  }
}

fn use_of(
  request: Request,
  id: Size,
  bought: StayTime,
  verdict: Verdict,
  used: Money,
) -> RequestUse {
  RequestUse {
    id,
    purpose: request.ask.purpose,
    amount: request.ask.amount,
    asked_at: request.asked_at,
    wait_ends: request.wait_ends(bought),
    standing: request.standing_at(bought),
    covered: verdict.used(:request(id)),
    was_used_up: 0 < request.allowed_at(bought) <= used,
  }
}

// `purchases` are this one and those that were bought after it. Whatever it takes is gone for them,
// so it can push one onto a permission that it doesn't use itself.
fn was_cut_before_entry(stay: Stay, purchases: [Purchase], verdicts: [Verdict]) -> Bool {
  if verdicts[0].shares.is_empty() { return false }
  (category, entered_at) = (purchases[0].cost.category, purchases[0].recorded_at)
  limit = judging.limit_at(stay.terms_history, category, entered_at)
  entered = stay.time_at(entered_at)
  for i, purchase in purchases {
    if purchase.cost.category != category or purchase.recorded_at > entered_at { continue }
    for share in verdicts[i].shares {
      ceiling: Money = match share.allowance.source {
        :limit(_) => limit
        :request(id) => stay.requests[id].allowed_at(entered)
      }

      if ceiling < share.allowance.ceiling { return true }
    }
  }

  false
}

pub fn totals(lines: [Line]) -> Split {
  claim every basis: Basis {
    result.part(basis) == lines.sum(line => line.split.part(basis))
  }

  claim if every line in lines { line.adds_up() } {
    result.within_limit + result.approved + result.after_silence + result.unapproved
      == lines.sum(line => line.purchase.cost.amount)
  }

  Split {
    within_limit: lines.sum(line => line.split.within_limit),
    approved: lines.sum(line => line.split.approved),
    after_silence: lines.sum(line => line.split.after_silence),
    unapproved: lines.sum(line => line.split.unapproved),
  }
}
