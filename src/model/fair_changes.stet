// What any change to a stay has to respect. `State.rules` applies these to every mutation, with the
// stay as it `was`, as it `will_be`, and who is changing it.
part shown_sheet

import /share/parties { Action }
import ./judging
import ./lines
import ./purchase { Cost, Purchase }
import ./request { Request }
import ./stay { Stay }

// Who makes a change, and when. `is_addressee` is whether the stay had an invitation to an address
// that they've shown is theirs.
pub data Author { id: Text, is_addressee: Bool, now: Moment }

pub table Rule | words: Literal {
  people       | "nobody is put into a stay uninvited, or out of it"
  details      | "only the owner edits the details and invites"
  outsiders    | "an outsider can only answer an invitation"
  permits      | "only the owner sets limits and answers requests"
  spending     | "only the sitter asks, withdraws and records"
  terms        | "no limit is rewritten or misdated"
  last_days    | "silence ends with the last day, from when that's saved"
  requests     | "no request or answer is rewritten or misdated"
  clock        | "a stay's clock only moves to the present"
  entries      | "a cost that's new or changed says when it was entered"
  ids          | "no two purchases share an id"
  moves        | "no purchase is moved to after it was first entered"
  turns        | "the sheet moves in turn, and is locked while it's handed in"
  returns      | "only unapproved parts are returned"
  final        | "an accepted stay never changes"
  verdicts     | "only recording a cost changes a verdict"
}

// Returns the first rule that this change breaks.
pub fn broken_rule(was: Stay, will_be: Stay, by: Author) -> Rule? {
  if not keeps_its_people(was, will_be, by) { return :people }
  if not only_owner_manages(was, will_be, by) { return :details }
  if not outsider_only_answers(was, will_be, by.id) { return :outsiders }
  if not only_owner_permits(was, will_be, by.id) { return :permits }
  if not only_sitter_spends(was, will_be, by.id) { return :spending }
  if not keeps_past_terms(was, will_be, by.now) { return :terms }
  if not dates_its_last_day(was, will_be, by.now) { return :last_days }
  if not keeps_past_requests(was, will_be, by.now) { return :requests }
  if not keeps_time(was, will_be, by.now) { return :clock }
  if not dates_its_entries(was, will_be, by.now) { return :entries }
  if has_distinct_ids(was) and not has_distinct_ids(will_be) { return :ids }
  if not keeps_first_entries(was, will_be) { return :moves }
  if not sheet_moves_in_turn(was, will_be, by) { return :turns }
  if not returns_only_unapproved(was, will_be) { return :returns }
  if was.stage is :accepted(_) and will_be != was { return :final }
  if not only_records(was, will_be, by.id) and not keeps_verdicts(was, will_be) { return :verdicts }
  none
}

// Judging isn't proved to return, since a sum could overflow. If it panics, nothing is saved.
pub spec fn is_fair(was: Stay, will_be: Stay, by: Author) -> Bool {
  if broken_rule(was, will_be, by) returns broken { broken is none }
}

// Each function that edits a stay claims this, so the proof for a mutation only has to put that
// together with the claim on `access.stay_to`. If `now` is none, the edit is fair at any time.
pub spec fn is_fair_to(action: Action, was: Stay, will_be: Stay, now: Moment?) -> Bool {
  every by: Author {
    if (now is none or now == by.now) and may(was, by.id, action) { is_fair(was, will_be, by) }
  }
}

// Who may do what, and at which stage.
pub spec fn may(stay: Stay, user_id: Str, action: Action) -> Bool {
  is_owner = user_id == stay.owner_id
  is_sitter = stay.sitter_id == user_id and not is_owner
  is_handed_in = stay.stage is :handed_in(_)
  stay.stage is not :accepted(_) and match action {
    :manage | :decide => is_owner
    :review => is_owner and is_handed_in
    :ask => is_sitter
    :record => is_sitter and not is_handed_in
    :take_back => is_sitter and is_handed_in
  }
}

// The other rules compare a stay with its earlier self, so it has to begin with no past.
pub fn starts_blank(stay: Stay, now: Moment) -> Bool {
  stay.terms_history.size == 1
    and stay.terms_history[0].since == now
    and stay.last_days.size == 1
    and stay.last_days[0].since == now
    and stay.last_days[0].day == stay.details.last_day
    and stay.changed_at == now
    and stay.requests.is_empty()
    and stay.purchases.is_empty()
    and stay.stage is :open
}

fn is_invited(stay: Stay, by: Author) -> Bool {
  by.is_addressee and stay.sitter_id is none and by.id != stay.owner_id
}

fn keeps_its_people(was: Stay, will_be: Stay, by: Author) -> Bool {
  is_accepting = is_invited(was, by) and will_be.sitter_id == by.id and will_be.invited is none
  will_be.owner_id == was.owner_id and (will_be.sitter_id == was.sitter_id or is_accepting)
}

fn only_owner_manages(was: Stay, will_be: Stay, by: Author) -> Bool {
  is_answering = is_invited(was, by) and will_be.invited is none
  by.id == was.owner_id
    or (will_be.details == was.details and (will_be.invited == was.invited or is_answering))
}

// This covers any field that's added later, too. The two rules above limit the answer itself.
fn outsider_only_answers(was: Stay, will_be: Stay, user_id: Str) -> Bool {
  user_id == was.owner_id
    or was.sitter_id == user_id
    or will_be == Stay { ..was, sitter_id: will_be.sitter_id, invited: will_be.invited }
}

fn only_owner_permits(was: Stay, will_be: Stay, user_id: Str) -> Bool {
  user_id == was.owner_id
    or (will_be.terms_history == was.terms_history and every id, request in will_be.requests {
      request.approval == was.requests.get(id)?.approval
        and request.refusal == was.requests.get(id)?.refusal
    })
}

fn only_sitter_spends(was: Stay, will_be: Stay, user_id: Str) -> Bool {
  was.sitter_id == user_id
    or (will_be.purchases == was.purchases
      and will_be.requests.size == was.requests.size
      and every id, request in will_be.requests {
        request.withdrawn_at == was.requests.get(id)?.withdrawn_at
      })
}

// Whether `at` is the time of this change. That's the server's `now`, unless the stay's own clock
// is already there or past it. This doesn't call `Stay.present`, so it can't share its mistakes.
// The step has to be far shorter than a change takes, or a flood of changes would hurry the waits.
fn is_present(at: Moment, was: Stay, will_be: Stay, now: Moment) -> Bool {
  at == will_be.changed_at and at > was.changed_at and at == max(now, was.changed_at + 1us)
}

// A Stay can't hold a purchase that's later than its clock, so this keeps those out of the future.
fn keeps_time(was: Stay, will_be: Stay, now: Moment) -> Bool {
  will_be.changed_at == was.changed_at or is_present(will_be.changed_at, was, will_be, now)
}

fn keeps_past_terms(was: Stay, will_be: Stay, now: Moment) -> Bool {
  will_be.currency == was.currency
    and will_be.terms_history.size >= was.terms_history.size
    and every i, dated in will_be.terms_history {
      if was.terms_history.get(i) is some(earlier) {
        dated == earlier
      } else {
        is_present(dated.since, was, will_be, now)
      }
    }
}

// Judging goes by `last_days`, and people are shown `details`, so the two change together.
fn dates_its_last_day(was: Stay, will_be: Stay, now: Moment) -> Bool {
  if will_be.details.last_day == was.details.last_day { return will_be.last_days == was.last_days }
  added = will_be.latest_last_day()
  will_be.last_days.size == was.last_days.size + 1
    and (every i, dated in was.last_days { will_be.last_days[i] == dated })
    and added.day == will_be.details.last_day
    and is_present(added.since, was, will_be, now)
}

fn keeps_past_requests(was: Stay, will_be: Stay, now: Moment) -> Bool {
  at = will_be.changed_at
  is_dated = is_present(at, was, will_be, now)
  will_be.requests.size >= was.requests.size and every id, request in will_be.requests {
    if was.requests.get(id) is some(earlier) {
      request == earlier or (is_dated and only_adds_answers(earlier, request, at))
    } else {
      is_dated
        and request == Request { ask: request.ask, asked_at: at, wait: was.latest_terms().wait }
    }
  }
}

fn only_adds_answers(was: Request, will_be: Request, at: Moment) -> Bool {
  (will_be.ask == was.ask and will_be.asked_at == was.asked_at and will_be.wait == was.wait)
    and (will_be.approval == was.approval or (was.approval is none and will_be.approval?.at == at))
    and (will_be.refusal == was.refusal or (was.refusal is none and will_be.refusal?.at == at))
    and (will_be.withdrawn_at == was.withdrawn_at
      or (was.withdrawn_at is none and will_be.withdrawn_at == at))
}

// A purchase's time is the sitter's word, so the owner relies on being told of a late entry.
fn dates_its_entries(was: Stay, will_be: Stay, now: Moment) -> Bool {
  will_be.purchases == was.purchases or will_be.purchases.all(purchase => {
    is_present(purchase.recorded_at, was, will_be, now)
      or was.purchases.any(earlier => is_same_entry(earlier, purchase))
  })
}

fn is_same_entry(was: Purchase, will_be: Purchase) -> Bool {
  will_be.id == was.id
    and will_be.recorded_at == was.recorded_at
    and will_be.cost == Cost { ..was.cost, purpose: will_be.cost.purpose }
}

// Otherwise a purchase could be moved to after a wait or an approval that it had come before.
fn keeps_first_entries(was: Stay, will_be: Stay) -> Bool {
  will_be.purchases == was.purchases or will_be.purchases.all(purchase => {
    (purchase.id >= was.next_purchase_id and purchase.first_recorded_at is none)
      or was.purchases.any(earlier => keeps_first_entry(earlier, purchase))
  })
}

fn keeps_first_entry(was: Purchase, will_be: Purchase) -> Bool {
  will_be.id == was.id
    and will_be.on_sheet_since() == was.on_sheet_since()
    and will_be.cost.bought_at <= max(was.cost.bought_at, was.on_sheet_since())
}

// Returns, offers and receipts all go by id. A new stay has no purchases, so this is always true.
fn has_distinct_ids(stay: Stay) -> Bool {
  (every i in 1..stay.purchases.size { stay.purchases[i - 1].id < stay.purchases[i].id })
    and stay.purchases.all(purchase => purchase.id < stay.next_purchase_id)
}

// Whether the sitter is adding, correcting or removing costs, and doing nothing else that matters.
fn only_records(was: Stay, will_be: Stay, user_id: Str) -> Bool {
  was.sitter_id == user_id
    and not has_same_costs(was, will_be)
    and will_be.requests == was.requests
    and will_be.stage == was.stage
    and will_be.purchases.all(purchase => {
      (purchase.id == was.next_purchase_id and purchase.offer == 0)
        or was.purchases.any(
          earlier => earlier.id == purchase.id and earlier.offer == purchase.offer
        )
    })
}

fn has_same_costs(was: Stay, will_be: Stay) -> Bool {
  will_be.purchases.size == was.purchases.size
    and every i, purchase in was.purchases { will_be.purchases[i].cost == purchase.cost }
}

pub fn keeps_verdicts(was: Stay, will_be: Stay) -> Bool {
  judging.verdicts(will_be) == judging.verdicts(was)
}

fn sheet_moves_in_turn(was: Stay, will_be: Stay, by: Author) -> Bool {
  is_handed_in = was.stage is :handed_in(_)
  if is_handed_in and will_be.purchases != was.purchases { return false }
  if will_be.stage == was.stage { return true }
  is_answering = is_handed_in and by.id == was.owner_id
  match will_be.stage {
    :open => was.sitter_id == by.id
    :handed_in(at) => was.sitter_id == by.id and is_present(at, was, will_be, by.now)
    :returned(_, _) => is_answering
    :accepted(at) => is_answering and is_present(at, was, will_be, by.now)
  }
}

// This goes by the sheet as it was handed in.
fn returns_only_unapproved(was: Stay, will_be: Stay) -> Bool {
  if will_be.stage == was.stage { return true }
  :returned(ids, _) = will_be.stage else return true
  judged = lines.of(was)
  ids.all(id => judged.any(line => line.purchase.id == id and line.split.unapproved > 0))
}
