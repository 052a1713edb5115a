// What any change to a stay has to respect. `State.rules` applies these to every mutation, with the
// stay as it `was`, as it `will_be`, and the id of the user who is changing it. The claims
// here give the proofs a shortcut for a mutation that leaves that part alone.
import ./judging
import ./lines
import ./request { Request }
import ./stay { Stay }

// The other rules compare a stay with its earlier self, so it has to begin with no past.
pub fn starts_blank(stay: Stay, now: Moment) -> Bool {
  stay.terms_history.size == 1
    and stay.terms_history[0].since == now
    and stay.changed_at == now
    and stay.requests.is_empty()
    and stay.purchases.is_empty()
    and stay.stage is :open
}

// `address` is the user's email address, if they've shown that it's theirs.
fn is_invited(stay: Stay, user_id: Str, address: Text?) -> Bool {
  stay.invited is some(invited)
    and address == invited
    and stay.sitter_id is none
    and user_id != stay.owner_id
}

pub fn keeps_its_people(was: Stay, will_be: Stay, user_id: Str, address: Text?) -> Bool {
  is_accepting =
    is_invited(was, user_id, address) and will_be.sitter_id == user_id and will_be.invited is none
  will_be.owner_id == was.owner_id and (will_be.sitter_id == was.sitter_id or is_accepting)
}

pub fn only_owner_manages(was: Stay, will_be: Stay, user_id: Str, address: Text?) -> Bool {
  is_answering = is_invited(was, user_id, address) and will_be.invited is none
  user_id == was.owner_id
    or (will_be.details == was.details and (will_be.invited == was.invited or is_answering))
}

// This covers any field that's added later, too. The two rules above limit the answer itself.
pub fn outsider_only_answers(was: Stay, will_be: Stay, user_id: Str) -> Bool {
  user_id == was.owner_id
    or was.sitter_id == user_id
    or will_be == Stay { ..was, sitter_id: will_be.sitter_id, invited: will_be.invited }
}

pub fn only_owner_permits(was: Stay, will_be: Stay, user_id: Str) -> Bool {
  claim if identical(will_be.terms_history, was.terms_history)
      and identical(will_be.requests, was.requests) {
    result
  }

  user_id == was.owner_id
    or (will_be.terms_history == was.terms_history and every id, request in will_be.requests {
      request.approval == was.requests.get(id)?.approval
        and request.refusal == was.requests.get(id)?.refusal
    })
}

pub fn only_sitter_spends(was: Stay, will_be: Stay, user_id: Str) -> Bool {
  claim if identical(will_be.purchases, was.purchases)
      and identical(will_be.requests, was.requests) {
    result
  }

  was.sitter_id == user_id
    or (will_be.purchases == was.purchases
      and will_be.requests.size == was.requests.size
      and every id, request in will_be.requests {
        request.withdrawn_at == was.requests.get(id)?.withdrawn_at
      })
}

// Whether `at` is the time of this change. That's the server's `now`, unless the stay's own clock
// is already there or past it. This doesn't call `Stay.present`, so it can't share its mistakes.
fn is_present(at: Moment, was: Stay, will_be: Stay, now: Moment) -> Bool {
  at == will_be.changed_at and at > was.changed_at and at == max(now, was.changed_at + 1ms)
}

// A Stay can't hold a purchase that's later than its clock, so this keeps those out of the future.
pub fn keeps_time(was: Stay, will_be: Stay, now: Moment) -> Bool {
  will_be.changed_at == was.changed_at or is_present(will_be.changed_at, was, will_be, now)
}

pub fn keeps_past_terms(was: Stay, will_be: Stay, now: Moment) -> Bool {
  claim if identical(will_be.terms_history, was.terms_history)
      and will_be.currency == was.currency {
    result
  }

  will_be.currency == was.currency
    and will_be.terms_history.size >= was.terms_history.size
    and every i, dated in will_be.terms_history {
      if was.terms_history.get(i) is some(earlier) {
        dated == earlier
      } else {
        is_present(dated.since, was, will_be, now)
      }
    }
}

pub fn keeps_past_requests(was: Stay, will_be: Stay, now: Moment) -> Bool {
  claim if identical(will_be.requests, was.requests) { result }

  at = will_be.changed_at
  is_dated = is_present(at, was, will_be, now)
  will_be.requests.size >= was.requests.size and every id, request in will_be.requests {
    if was.requests.get(id) is some(earlier) {
      request == earlier or (is_dated and only_adds_answers(earlier, request, at))
    } else {
      is_dated
        and request == Request { ask: request.ask, asked_at: at, wait: was.latest_terms().wait }
    }
  }
}

fn only_adds_answers(was: Request, will_be: Request, at: Moment) -> Bool {
  (will_be.ask == was.ask and will_be.asked_at == was.asked_at and will_be.wait == was.wait)
    and (will_be.approval == was.approval or (was.approval is none and will_be.approval?.at == at))
    and (will_be.refusal == was.refusal or (was.refusal is none and will_be.refusal?.at == at))
    and (will_be.withdrawn_at == was.withdrawn_at
      or (was.withdrawn_at is none and will_be.withdrawn_at == at))
}

pub fn keeps_verdicts(was: Stay, will_be: Stay) -> Bool {
  judging.verdicts(will_be) == judging.verdicts(was)
}

pub fn sheet_moves_in_turn(was: Stay, will_be: Stay, user_id: Str) -> Bool {
  is_handed_in = was.stage is :handed_in(_)
  if is_handed_in and will_be.purchases != was.purchases { return false }
  if will_be.stage == was.stage { return true }
  match will_be.stage {
    :open | :handed_in(_) => was.sitter_id == user_id
    :returned(_, _) | :accepted(_) => is_handed_in and user_id == was.owner_id
  }
}

pub fn returns_only_unapproved(was: Stay, will_be: Stay) -> Bool {
  if will_be.stage == was.stage { return true }
  :returned(ids, _) = will_be.stage else return true
  judged = lines.of(will_be)
  ids.all(id => judged.any(line => line.purchase.id == id and line.split.unapproved > 0))
}
