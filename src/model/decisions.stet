// What an owner can decide while a stay goes on. Each decision applies from that moment, so it
// leaves every recorded purchase judged as it was.
import calls
import /share/details { Details }
import /share/money { Price }
import /share/terms { Terms }
import /share/texts { Note }
import ./fair_changes { is_fair_to }
import ./judging
import ./request { Approval, Refusal, Request }
import ./stay { DatedTerms, Stay }

const max_changes_of_terms = 500

pub fn change_terms(edit stay: Stay, terms: Terms, now: Moment) {
  claim succeeds == ((old stay).terms_history.size < 500)
  claim if succeeds { stay.latest_terms() == terms }
  claim fair_changes.keeps_verdicts(old stay, stay)
  claim if succeeds { is_fair_to(:decide, old stay, stay, now) }

  if stay.terms_history.size >= max_changes_of_terms {
    fail calls.invalid("These limits have been changed too often. Plan a new stay instead.")
  }

  since = stay.tick(now)
  stay.terms_history.push(DatedTerms { since, terms })
  proof judging.later_decisions_change_nothing(old stay, stay)
}

pub fn change_details(edit stay: Stay, details: Details, now: Moment) {
  claim stay.details == details
  claim fair_changes.keeps_verdicts(old stay, stay)
  claim is_fair_to(:manage, old stay, stay, now)

  if details.last_day != stay.details.last_day {
    since = stay.tick(now)
    stay.last_days.push(stay.latest_last_day().moved_to(details.last_day, since))
  }

  stay.details = details
  proof judging.later_decisions_change_nothing(old stay, stay)
}

pub fn approve(edit stay: Stay, id: Size, amount: Price, note: Note, now: Moment) {
  claim succeeds
    == (is_open(old stay, id)
      and (old stay).requests[id].approval is none
      and amount <= (old stay).requests[id].ask.amount)
  claim if succeeds {
    stay.requests.get(id)?.approval == Approval { at: stay.changed_at, amount, note }
  }

  claim keeps_other_requests(old stay, stay, id)
  claim fair_changes.keeps_verdicts(old stay, stay)
  claim if succeeds { is_fair_to(:decide, old stay, stay, now) }

  request = open_request(stay, id)
  check_approval(request, amount)
  at = stay.tick(now)
  stay.requests[id] = Request { ..request, approval: Approval { at, amount, note } }
  proof judging.later_decisions_change_nothing(old stay, stay)
}

fn check_approval(request: Request, amount: Price) {
  claim succeeds == (request.approval is none and amount <= request.ask.amount)

  if request.approval is not none { fail calls.invalid("You've already approved this request.") }
  if amount > request.ask.amount {
    fail calls.invalid(
      "That's more than was asked for. You can raise the limit instead.",
      field: "amount",
    )
  }
}

pub fn refuse(edit stay: Stay, id: Size, note: Note, now: Moment) {
  // An owner can always say no, and unless the server's clock is behind, that counts at once.
  claim succeeds == is_open(old stay, id)
  claim if succeeds and now >= (old stay).changed_at + 1us {
    every at: Moment {
      at < now or stay.requests[id].standing_at(stay.time_at(at)) is :refused
    }
  }

  claim if succeeds {
    stay.requests.get(id)?.refusal == Refusal { at: stay.changed_at, note }
  }

  claim keeps_other_requests(old stay, stay, id)
  claim fair_changes.keeps_verdicts(old stay, stay)
  claim if succeeds { is_fair_to(:decide, old stay, stay, now) }

  request = open_request(stay, id)
  at = stay.tick(now)
  stay.requests[id] = Request { ..request, refusal: Refusal { at, note } }
  proof judging.later_decisions_change_nothing(old stay, stay)
}

pub spec fn keeps_other_requests(was: Stay, will_be: Stay, id: Size) -> Bool {
  every other, request in was.requests { other == id or will_be.requests.get(other) == request }
}

pub spec fn is_open(stay: Stay, id: Size) -> Bool {
  stay.requests.get(id) is some(request)
    and request.refusal is none
    and request.withdrawn_at is none
}

// Returns a request that neither side has ended.
pub fn open_request(stay: Stay, id: Size) -> Request {
  request = stay.requests.get(id) else fail calls.not_found("There's no such request.")
  if request.refusal is not none { fail calls.invalid("This request has been refused.") }
  if request.withdrawn_at is not none { fail calls.invalid("This request has been withdrawn.") }
  request
}
