// These tests break each rule in `State.rules` on purpose. The mutations never do, so nothing else
// would notice if a rule were weakened or removed.
import /share/events { Event }
import /share/parties { Side }
import /share/stage { Stage }
import ./model/decisions
import ./model/last_day { DatedLastDay }
import ./model/payment { Status, Transfer }
import ./model/request { Approval, Refusal }
import ./model/samples {
  after, ending_on, march, sample_stay, sample_terms, staffed_stay, vet_ask, vet_cost, vet_limit,
}
import ./model/settling
import ./model/spending
import ./model/stay { DatedTerms }

// Returns the name of the first rule that this change breaks, ten hours in, or "" if it's allowed.
fn broken_rule(before: State, user_id: Str, role: Int = 0, make_edit: fn(edit State)) -> Text {
  var changed = copy before, tx = saved_state.fake_tx(user_id, after(10h), role)
  make_edit(edit changed)
  saved_state.run_rules(before, changed, edit tx)
  tx.broken_rule.map(rule => "{rule.text()}") else ""
}

// Sam has asked for 150 more. Purchase 1 was within the limit, and 2 was partly unapproved.
fn busy_stay(stage: Stage) -> Stay {
  var stay = staffed_stay()
  spending.post_request(edit stay, vet_ask(150), after(1h))
  _ = spending.record(edit stay, vet_cost(100, 2h), after(2h))
  _ = spending.record(edit stay, vet_cost(300, 6h, [0]), after(6h))
  Stay { ..stay, stage }
}

fn with_stay(stay: Stay) -> State {
  var state = State {}
  state.save("1", stay)
  state
}

// The same, for an edit of a stay that's saved as `was`.
fn broken_by_edit(was: Stay, user_id: Str, make_edit: fn(edit Stay)) -> Text {
  var stay = copy was
  make_edit(edit stay)
  broken_rule(with_stay(was), user_id, current => {
    current.save("1", stay)
    if stay.purchases != was.purchases or stay.details.last_day != was.details.last_day {
      add_entry(edit current, "a", user_id)
    }
  })
}

fn refuses(user_id: Str, rule: Str, stage: Stage = :open, make_edit: fn(edit Stay)) -> Bool {
  broken_by_edit(busy_stay(stage), user_id, make_edit).contains(rule)
}

fn allows(user_id: Str, stage: Stage = :open, make_edit: fn(edit Stay)) -> Bool {
  broken_by_edit(busy_stay(stage), user_id, make_edit) == ""
}

test "only staff can set someone else's name" {
  expect broken_rule(State {}, "ann", current => current.names.put("ann", "Ann")) == ""
  expect broken_rule(State {}, "bo", current => current.names.put("ann", "Ann")) != ""
  staff = Role.staff.rank()
  expect broken_rule(State {}, "bo", staff, current => current.names.put("ann", "Ann")) == ""
}

// Olive plans this one ten hours in.
fn new_stay() -> Stay {
  first = DatedTerms { since: after(10h), terms: sample_terms() }
  last_day = DatedLastDay.first(march(14), after(10h))
  Stay { ..sample_stay(), terms_history: [first], last_days: [last_day], changed_at: after(10h) }
}

fn broken_by_adding(user_id: Str, stay: Stay) -> Text {
  broken_rule(State {}, user_id, current => current.save("1", stay))
}

test "only its owner adds or deletes a stay, while it has no sitter" {
  expect broken_by_adding("olive", new_stay()) == ""
  expect broken_by_adding("sam", new_stay()).contains("only its owner")
  expect broken_by_adding("olive", Stay { ..new_stay(), sitter_id: "sam" }).contains("no sitter")
  expect broken_rule(with_stay(sample_stay()), "olive", current => current.stays.remove("1")) == ""
  expect broken_rule(with_stay(sample_stay()), "mal", current => current.stays.remove("1")) != ""
  expect broken_rule(with_stay(staffed_stay()), "olive", current => current.stays.remove("1")) != ""
}

test "a stay can't be added with a past or a future" {
  (blank, busy) = (new_stay(), busy_stay(:open))
  later = DatedTerms { since: after(100h), terms: vet_limit(0) }
  stay = each(
    Stay { ..blank, terms_history: busy.terms_history },
    Stay { ..blank, terms_history: [later] },
    Stay { ..blank, terms_history: blank.terms_history + [later] },
    Stay { ..blank, last_days: [DatedLastDay.first(march(14), after(100h))] },
    Stay { ..blank, last_days: blank.last_days + [DatedLastDay.first(march(20), after(100h))] },
    Stay { ..blank, details: ending_on(march(5)) },
    Stay { ..blank, changed_at: after(9h) },
    Stay { ..blank, changed_at: after(100h) },
    Stay { ..blank, requests: busy.requests },
    Stay { ..blank, purchases: busy.purchases },
    Stay { ..blank, stage: :handed_in(after(10h)) },
  )

  expect broken_by_adding("olive", stay).contains("begins now")
}

test "neither the owner nor the sitter can be replaced" {
  expect refuses("olive", "put into", stay => { stay.sitter_id = none })
  expect refuses("mal", "put into", stay => { stay.sitter_id = "mal" })
  expect refuses("sam", "put into", stay => { stay.owner_id = "sam" })
}

// Olive has invited sam@example.com. The change is made by a new member who has this address.
fn broken_by_member(address: Str, make_edit: fn(edit Stay, Str)) -> Text {
  var joining = saved_state.fake_tx("", after(10h))
  id = members.add_account(edit joining, address, members.no_password(), database).id
  var tx = saved_state.fake_tx(id, after(10h))
  tx.members = joining.members
  var stay = Stay { ..sample_stay(), invited: "sam@example.com" }
  before = with_stay(stay)
  make_edit(edit stay, id)
  saved_state.run_rules(before, with_stay(stay), edit tx)
  tx.broken_rule.map(rule => "{rule.text()}") else ""
}

fn accept(edit stay: Stay, user_id: Str) {
  stay.sitter_id = user_id
  stay.invited = none
}

test "only the holder of the invited address can accept or decline" {
  expect broken_by_member("Sam@example.com", accept) == ""
  expect broken_by_member("sam@example.com", (stay, _) => { stay.invited = none }) == ""
  expect broken_by_member("mal@example.com", accept).contains("uninvited")
  expect broken_by_member("mal@example.com", (stay, _) => { stay.invited = none })
    .contains("invites")
}

test "someone with no confirmed address can't become the sitter, even if nobody is invited" {
  was = each(sample_stay(), Stay { ..sample_stay(), invited: "sam@example.com" })
  expect broken_by_edit(was, "mal", stay => accept(edit stay, "mal")).contains("uninvited")
}

test "only the owner edits the details and invites" {
  expect allows("olive", stay => { stay.details.instructions = "Feed the cat." })
  expect broken_by_edit(sample_stay(), "olive", stay => { stay.invited = "sam@example.com" }) == ""
  user_id = each("sam", "mal", "")
  expect refuses(user_id, "details", stay => { stay.details.instructions = "Help yourself." })
  expect broken_by_edit(sample_stay(), user_id, stay => { stay.invited = "mal@example.com" })
    .contains("invites")
}

test "someone who is invited can't pass that on, or change anything as they accept" {
  sam = "sam@example.com"
  expect broken_by_member(sam, (stay, _) => { stay.invited = "mal@example.com" })
    .contains("invites")
  expect broken_by_member(sam, (stay, _) => accept(edit stay, "mal")).contains("uninvited")
  expect broken_by_member(sam, (stay, id) => {
    accept(edit stay, id)
    stay.next_purchase_id = 7
  }).contains("an outsider")
}

test "a sitter can't give themselves permission" {
  expect refuses(
    "sam",
    "only the owner",
    stay => decisions.approve(edit stay, 0, 5, "", after(10h)),
  )
  expect refuses("sam", "only the owner", stay => {
    decisions.change_terms(edit stay, vet_limit(900), after(10h))
  })
}

test "an owner can't touch the purchases, ask, or withdraw a request" {
  expect refuses("olive", "only the sitter", stay => {
    spending.withdraw_request(edit stay, 0, after(10h))
  })

  expect refuses("olive", "only the sitter", stay => spending.remove(edit stay, 2))
  expect refuses("olive", "only the sitter", stay => {
    spending.post_request(edit stay, vet_ask(5), after(10h))
  })
}

test "nothing is rewritten or backdated" {
  expect refuses("olive", "no limit", stay => { stay.terms_history[0].terms = vet_limit(0) })
  expect refuses(
    "olive",
    "no limit",
    stay => decisions.change_terms(edit stay, vet_limit(0), after(9h)),
  )
  expect refuses("olive", "no request", stay => {
    stay.requests[0].refusal = Refusal { at: after(2h) }
  })

  expect refuses("olive", "no request", stay => {
    stay.requests[0].approval = Approval { at: after(2h), amount: 1 }
  })

  expect refuses("olive", "no request", stay => { stay.requests[0].wait = :week })
  expect refuses("sam", "no request", stay => { stay.requests[0].ask.amount = 900 })
  expect refuses(
    "sam",
    "no request",
    stay => spending.post_request(edit stay, vet_ask(5), after(7h)),
  )
}

test "only the owner changes the last day, from the present on, and silence goes with it" {
  (details, rule) = (ending_on(march(each(5, 20))), "with the last day")
  expect allows("olive", stay => decisions.change_details(edit stay, details, after(10h)))
  expect refuses("sam", "details", stay => decisions.change_details(edit stay, details, after(10h)))
  expect refuses("olive", rule, stay => { stay.details = copy details })
  for misdated in [after(9h), after(11h)] {
    expect refuses("olive", rule, stay => decisions.change_details(edit stay, details, misdated))
  }

  expect refuses(each("olive", "sam"), rule, stay => {
    since = stay.tick(after(10h))
    stay.last_days.push(DatedLastDay.first(details.last_day, since))
  })

  position = each(0, 1)
  expect refuses("olive", rule, stay => {
    decisions.change_details(edit stay, details, after(10h))
    stay.last_days[position] = DatedLastDay.first(march(9), stay.last_days[position].since)
  })
}

test "no request or answer is dropped, and the currency stays" {
  expect refuses("olive", "no limit", stay => { stay.currency = :eur })
  expect refuses("sam", "no request", stay => stay.requests.clear())
  var was = busy_stay(:open)
  decisions.refuse(edit was, 0, "", after(7h))
  expect broken_by_edit(was, "olive", stay => {
    _ = stay.tick(after(10h))
    stay.requests[0].refusal = none
  }).contains("no request")
}

test "what's dated in the present is allowed" {
  now = after(10h)
  expect allows("olive", stay => decisions.change_terms(edit stay, vet_limit(0), now))
  expect allows("olive", stay => decisions.approve(edit stay, 0, 5, "", now))
  expect allows("olive", stay => decisions.refuse(edit stay, 0, "", now))
  expect allows("sam", stay => spending.post_request(edit stay, vet_ask(5), now))
  expect allows("sam", stay => spending.withdraw_request(edit stay, 0, now))
  expect allows("sam", stay => { _ = spending.record(edit stay, vet_cost(5, 10h), now) })
}

test "nothing is dated in the future, even by a microsecond" {
  ahead = each(10h + 1us, 100h)
  later = after(ahead)
  expect refuses("olive", "no limit", stay => {
    decisions.change_terms(edit stay, vet_limit(0), later)
  })

  expect refuses("olive", "no request", stay => decisions.approve(edit stay, 0, 5, "", later))
  expect refuses("olive", "no request", stay => decisions.refuse(edit stay, 0, "", later))
  expect refuses("sam", "no request", stay => spending.post_request(edit stay, vet_ask(5), later))
  expect refuses("sam", "no request", stay => spending.withdraw_request(edit stay, 0, later))
  expect refuses("sam", "clock", stay => {
    _ = spending.record(edit stay, vet_cost(5, ahead), later)
  })
}

test "a stay's clock can't be moved ahead or back, or be left behind by an answer" {
  expect refuses("olive", "clock", stay => { stay.changed_at = after(100h) })
  was = Stay { ..busy_stay(:open), changed_at: after(12h) }
  expect broken_by_edit(was, "olive", stay => { stay.changed_at = after(10h) }).contains("clock")
  expect refuses("olive", "no request", stay => {
    stay.requests[0].refusal = Refusal { at: after(10h) }
  })
}

test "a request can't be posted with an earlier withdrawal, or with a wait of its own" {
  expect refuses("sam", "no request", stay => {
    spending.post_request(edit stay, vet_ask(5), after(10h))
    stay.requests[1].withdrawn_at = after(2h)
  })

  expect refuses("sam", "no request", stay => {
    spending.post_request(edit stay, vet_ask(5), after(10h))
    stay.requests[1].wait = :quarter_hour
  })
}

test "after the server's clock is set back, an answer is dated just after the last purchase" {
  var was = busy_stay(:open)
  spending.remove(edit was, 2)
  _ = spending.record(edit was, vet_cost(150, 11h, [0]), after(11h))
  expect broken_by_edit(was, "olive", stay => decisions.refuse(edit stay, 0, "", after(10h))) == ""
  expect broken_by_edit(was, "olive", stay => decisions.refuse(edit stay, 0, "", after(12h)))
    .contains("no request")

  var early = copy was
  early.requests[0].refusal = Refusal { at: after(10h) }
  expect broken_by_edit(was, "olive", stay => { stay = copy early }).contains("no request")
  expect not fair_changes.keeps_verdicts(was, early)
}

test "a sitter can't hide when a cost was entered or changed" {
  expect refuses("sam", "was entered", stay => { stay.purchases[0].cost.bought_at = after(1h) })
  expect refuses("sam", "was entered", stay => { stay.purchases[1].recorded_at = after(5h) })
  expect refuses("sam", "was entered", stay => {
    _ = spending.record(edit stay, vet_cost(5, 3h), after(10h))
    stay.purchases[2].recorded_at = after(3h)
  })

  expect allows("sam", stay => { stay.purchases[0].cost.purpose = "Checkup" })
}

test "only the sitter changes who paid, and not while the sheet is handed in" {
  expect allows("sam", stay => { stay.purchases[0].paid_by = :owner })
  expect refuses("olive", "only the sitter", stay => { stay.purchases[0].paid_by = :owner })
  expect refuses("sam", "in turn", :handed_in(after(6h)), stay => {
    stay.purchases[0].paid_by = :owner
  })
}

test "a purchase can't be moved to after it was first entered, in one step or two" {
  (bought_at, first_recorded_at) =
    each<(Duration, Duration?)>((2h + 1us, some(2h)), (2h, some(3h)), (2h, none))
  expect refuses("sam", "first entered", stay => {
    stay.purchases[0].recorded_at = stay.tick(after(10h))
    stay.purchases[0].cost.bought_at = after(bought_at)
    stay.purchases[0].first_recorded_at = first_recorded_at.map(after)
  })
}

test "no two purchases share an id" {
  expect refuses("sam", "share an id", stay => { stay.next_purchase_id = 2 })
  expect refuses("sam", "share an id", stay => {
    _ = spending.record(edit stay, vet_cost(5, 3h), after(10h))
    stay.purchases[2].id = 2
  })
}

test "a sitter's asking, withdrawing, offering or handing in can't change a verdict" {
  now = after(10h)
  expect allows("sam", stay => spending.correct(edit stay, 1, vet_cost(90, 2h), :sitter, now))
  expect allows("sam", stay => spending.remove(edit stay, 1))
  expect allows("sam", stay => settling.offer_to_pay(edit stay, 2, 5))
  expect allows("sam", stay => settling.hand_in(edit stay, now))
  expect allows("sam", :handed_in(after(6h)), stay => settling.take_back(edit stay))
  step = each(1, 2, 3, 4)
  expect refuses("sam", "a verdict", stay => {
    match step {
      1 => spending.post_request(edit stay, vet_ask(5), now)
      2 => spending.withdraw_request(edit stay, 0, now)
      3 => settling.offer_to_pay(edit stay, 2, 5)
      else => settling.hand_in(edit stay, now)
    }

    spending.remove(edit stay, 1)
  })
}

test "the sheet moves in turn, and an accepted one is final" {
  (handed_in, accepted) = (Stage.handed_in(after(7h)), Stage.accepted(after(8h)))
  expect refuses("sam", "in turn", handed_in, stay => { stay.stage = accepted })
  expect refuses("sam", "in turn", handed_in, stay => spending.remove(edit stay, 1))
  expect refuses("olive", "in turn", stay => { stay.stage = each(handed_in, accepted) })
  expect refuses("sam", "in turn", handed_in, stay => settling.accept(edit stay, after(10h)))
  expect refuses("olive", "in turn", stay => settling.accept(edit stay, after(10h)))
  expect refuses("olive", "in turn", stay => settling.hand_in(edit stay, after(10h)))
  expect refuses("sam", "never changes", accepted, stay => { stay.stage = :open })
}

test "each handing in has a time of its own, so an owner's old screen can't match it" {
  expect refuses("sam", "in turn", stay => { stay.stage = :handed_in(after(each(6h, 10h, 100h))) })
  handed_in = Stage.handed_in(after(6h))
  expect refuses("olive", "in turn", handed_in, stay => { stay.stage = :accepted(after(9h)) })
  expect allows("olive", handed_in, stay => settling.accept(edit stay, after(10h)))
}

test "only unapproved parts are returned" {
  handed_in = Stage.handed_in(after(7h))
  expect refuses("olive", "unapproved", handed_in, stay => { stay.stage = :returned([1], "") })
  expect refuses("olive", "unapproved", handed_in, stay => { stay.stage = :returned([2, 1], "") })
  expect refuses("olive", "unapproved", handed_in, stay => { stay.stage = :returned([9], "") })
  expect allows("olive", handed_in, stay => { stay.stage = :returned([2], "") })
}

fn add_entry(edit state: State, id: Str, by: Str, at: Moment = after(10h), event: Event = :joined) {
  state.history.put(("1", id), Private("1", HistoryEntry { by, at, deed: Deed { event } }))
  count_as(edit state, by, daily_limits.used_today(state.entries_added, by, after(10h)) + 1)
}

fn count_as(edit state: State, by: Str, count: Int) {
  state.entries_added.put(by, DailyCount { day: time.date(after(10h)), count })
}

test "the history is only added to, in one's own name" {
  var before = with_stay(staffed_stay())
  add_entry(edit before, "a", "sam", at: after(1h))
  expect broken_rule(before, "sam", current => add_entry(edit current, "b", "sam")) == ""
  expect broken_rule(before, "olive", current => add_entry(edit current, "b", "sam")) != ""
  expect broken_rule(before, "sam", current => add_entry(edit current, "a", "sam")) != ""
  expect broken_rule(before, "sam", current => current.history.remove(("1", "a"))) != ""
}

test "a stranger can't add to the history, and nobody can misdate an entry" {
  (by, at) = each(("mal", after(10h)), ("sam", after(9h)), ("sam", after(11h)))
  expect broken_rule(with_stay(staffed_stay()), by, current => {
    add_entry(edit current, "a", by, at)
  }).contains("its history")
}

test "an entry has to be counted, within the daily limit, and a return once for each part" {
  parts = Event.returned(["Kibble", "Caviar"])
  (event, used_before, used, is_allowed) = each(
    (Event.joined, 2_999, 3_000, true),
    (Event.joined, 3_000, 3_001, false),
    (Event.joined, 5, 5, false),
    (copy parts, 5, 6, false),
    (copy parts, 5, 7, true),
  )

  var before = with_stay(staffed_stay())
  count_as(edit before, "olive", used_before)
  broken = broken_rule(before, "olive", current => {
    add_entry(edit current, "a", "olive", event: event)
    count_as(edit current, "olive", used)
  })

  expect if is_allowed { broken == "" } else { broken.contains("daily limit") }
}

test "a purchase can't be changed with nothing added to the history" {
  var stay = busy_stay(:open)
  before = with_stay(stay)
  spending.correct(edit stay, 1, vet_cost(100, 1h), :sitter, after(10h))
  expect broken_rule(before, "sam", current => current.save("1", stay)).contains("in the history")
}

test "the last day can't be changed with nothing added to the history" {
  var stay = busy_stay(:open)
  before = with_stay(stay)
  decisions.change_details(edit stay, ending_on(march(20)), after(10h))
  expect broken_rule(before, "olive", current => current.save("1", stay)).contains("in the history")
}

// Only an upload can make a receipt's row, so this tries the rule's condition by itself.
test "only the sitter changes a receipt, while they have the sheet" {
  expect is_with_sitter(busy_stay(each(Stage.open, :returned([2], ""))), "sam")
  expect not is_with_sitter(busy_stay(:open), each("olive", "mal"))
  expect not is_with_sitter(
    busy_stay(each(Stage.handed_in(after(6h)), :accepted(after(6h)))),
    "sam",
  )
}

// Olive paid Sam 300.
fn cash(status: Status, recorded_by: Side = :owner, recorded_at: Moment = after(10h)) -> Payment {
  Payment { transfer: Transfer { payer: :owner, amount: 300 }, recorded_by, recorded_at, status }
}

fn allows_payments(
  user_id: Str,
  was: List<Payment>,
  will_be: List<Payment>,
  stay: Stay = staffed_stay(),
) -> Bool {
  var before = with_stay(stay)
  if not was.is_empty() { before.save_payments("1", was) }
  broken = broken_rule(before, user_id, current => {
    current.save_payments("1", will_be)
    if user_id != "mal" { add_entry(edit current, "a", user_id) }
  })

  expect broken == "" or broken.contains("its payments")
  broken == ""
}

test "a payment is recorded now, in one's own name, and counts at once only if it's received" {
  expect allows_payments("olive", [], [cash(:waiting)])
  expect allows_payments("sam", [], [cash(:counted, :sitter)])
  expect not allows_payments("olive", [], [cash(:waiting)], sample_stay())
  (user_id, payment) = each(
    ("olive", cash(:counted)),
    ("olive", cash(:counted, :sitter)),
    ("olive", cash(:waiting, :sitter)),
    ("olive", cash(:waiting, :owner, after(9h))),
    ("olive", cash(:waiting, :owner, after(11h))),
    ("sam", cash(:waiting, :sitter)),
    ("mal", cash(:waiting)),
  )

  expect not allows_payments(user_id, [], [payment])
}

test "a payment's status only moves on the right person's word, and never back" {
  moves: List<(Text, Status, Status)> = [
    ("sam", :waiting, :counted),
    ("sam", :waiting, :denied),
    ("olive", :waiting, :cancelled),
    ("olive", :counted, :cancelled),
  ]
  for from in Status.all {
    for to in Status.all.filter(it => it != from) {
      for user_id in ["olive", "sam", "mal"] {
        expect allows_payments(user_id, [cash(from)], [cash(to)]) == moves.has((user_id, from, to))
      }
    }
  }
}

test "no payment is edited or removed" {
  (user_id, saved) = (each("olive", "sam"), cash(:counted))
  for transfer in [
    Transfer { ..saved.transfer, amount: 30 },
    Transfer { ..saved.transfer, payer: :sitter },
    Transfer { ..saved.transfer, note: "A gift" },
  ] {
    expect not allows_payments(user_id, [saved], [Payment { ..saved, transfer }])
  }

  expect not allows_payments(user_id, [saved], [])
  var before = with_stay(staffed_stay())
  before.save_payments("1", [saved])
  expect broken_rule(before, user_id, current => current.payments.remove("1"))
    .contains("its payments")
}

test "a step with a payment is in the history, and changes no stay" {
  before = with_stay(staffed_stay())
  expect broken_rule(before, "olive", current => current.save_payments("1", [cash(:waiting)]))
    .contains("in the history")
  expect broken_rule(before, "olive", current => {
    var stay = staffed_stay()
    decisions.change_terms(edit stay, vet_limit(500), after(10h))
    current.save("1", stay)
    current.save_payments("1", [cash(:waiting)])
    add_entry(edit current, "a", "olive")
  }).contains("changes no stay")
}
