// The sample stay has a vet limit of 200, and a wait of four hours.
import /share/money { Price }
import /share/terms { Terms }
import ./decisions
import ./lines
import ./samples {
  after, ending_on, garden_ask, groups, march, on_march, sample_terms, staffed_stay, vet_ask,
  vet_cost, vet_limit,
}
import ./spending

// Sam asks for 150 more, an hour in.
fn stay_with_request() -> Stay {
  var stay = staffed_stay()
  spending.post_request(edit stay, vet_ask(150), after(1h))
  stay
}

// Enters a cost days later, as a sitter would.
fn enter(edit stay: Stay, cost: Cost) { _ = spending.record(edit stay, cost, after(100h)) }

test "silence covers only what's bought after the wait, and only what was asked for" {
  var stay = stay_with_request()
  enter(edit stay, vet_cost(230, 5h - 1ms, [0]))
  enter(edit stay, vet_cost(100, 5h, [0]))
  enter(edit stay, vet_cost(100, 6h, [0]))
  expect groups(stay) == [[200, 0, 0, 30], [0, 0, 100, 0], [0, 0, 50, 50]]
}

test "a request covers only the purchases that name it" {
  var stay = stay_with_request()
  enter(edit stay, vet_cost(230, 6h))
  expect groups(stay) == [[200, 0, 0, 30]]
}

test "one bill can use two requests, and an approval goes before silence" {
  var stay = stay_with_request()
  spending.post_request(edit stay, vet_ask(40), after(2h))
  decisions.approve(edit stay, 1, 25, "", after(3h))
  enter(edit stay, vet_cost(100, 6h, [0, 1]))
  expect groups(stay) == [[0, 25, 75, 0]]
}

test "an approved X-ray leaves the limit for a checkup, in either order" {
  var stay = stay_with_request()
  decisions.approve(edit stay, 0, 150, "", after(2h))
  is_x_ray_first = each(true, false)
  enter(edit stay, vet_cost(150, if is_x_ray_first { 3h } else { 5h }, [0]))
  enter(edit stay, vet_cost(200, 4h))
  expect (if is_x_ray_first { groups(stay) } else { groups(stay).reversed() })
    == [[0, 150, 0, 0], [200, 0, 0, 0]]
}

test "an X-ray bought just as the wait ends leaves the limit for a checkup, refused or not" {
  var stay = stay_with_request()
  _ = spending.record(edit stay, vet_cost(150, 5h, [0]), after(5h))
  _ = spending.record(edit stay, vet_cost(200, 6h), after(6h))
  expect groups(stay) == [[0, 0, 150, 0], [200, 0, 0, 0]]
  decisions.refuse(edit stay, 0, "", after(7h))
  expect groups(stay) == [[0, 0, 150, 0], [200, 0, 0, 0]]
}

test "a bill uses an approval, then silence, and then the limit" {
  var stay = staffed_stay()
  spending.post_request(edit stay, vet_ask(50), after(1h))
  spending.post_request(edit stay, vet_ask(100), after(1h))
  decisions.approve(edit stay, 1, 60, "", after(1h))
  enter(edit stay, vet_cost(250, 6h, [0, 1]))
  enter(edit stay, vet_cost(100, 7h))
  expect groups(stay) == [[140, 60, 50, 0], [60, 0, 0, 40]]
}

test "two requests of one kind are used in the order that they're named" {
  var stay = stay_with_request()
  spending.post_request(edit stay, vet_ask(40), after(1h))
  if each(true, false) {
    decisions.approve(edit stay, 0, 150, "", after(2h))
    decisions.approve(edit stay, 1, 40, "", after(2h))
  }

  enter(edit stay, vet_cost(100, 6h, [1, 0]))
  expect [0, 1].map(id => ledger.used(verdicts(stay), :request(Size(id)))) == [60, 40]
}

test "a request that's still waiting is passed over, and stays unused" {
  var stay = stay_with_request()
  enter(edit stay, vet_cost(150, 2h, [0]))
  expect groups(stay) == [[150, 0, 0, 0]] and ledger.used(verdicts(stay), :request(0)) == 0
}

test "a late refusal spares what was bought before it, even if that's entered afterward" {
  var stay = stay_with_request()
  decisions.refuse(edit stay, 0, "", after(7h))
  enter(edit stay, vet_cost(50, 6h, [0]))
  enter(edit stay, vet_cost(220, 8h, [0]))
  expect groups(stay) == [[0, 0, 50, 0], [200, 0, 0, 20]]
}

test "a request keeps its wait when the owner changes that" {
  var stay = stay_with_request()
  decisions.change_terms(edit stay, Terms { ..sample_terms(), wait: each(:hour, :week) }, after(2h))
  enter(edit stay, vet_cost(210, 4h, [0]))
  enter(edit stay, vet_cost(20, 5h, [0]))
  expect groups(stay) == [[200, 0, 0, 10], [0, 0, 20, 0]]
}

test "a request keeps its wait when silence is switched off, and on again" {
  var stay = staffed_stay()
  spending.post_request(edit stay, vet_ask(50), after(1h))
  decisions.change_terms(edit stay, sample_terms(wait: :until_answered), after(1h))
  spending.post_request(edit stay, vet_ask(70), after(1h))
  decisions.change_terms(edit stay, sample_terms(wait: :quarter_hour), after(1h))
  enter(edit stay, vet_cost(400, 6h, [0, 1]))
  expect groups(stay) == [[200, 0, 50, 150]]
}

test "each cost meets the limit of its own time, in whatever order they're entered" {
  var stay = staffed_stay()
  decisions.change_terms(edit stay, vet_limit(300), after(2h))
  costs = [vet_cost(5, -1h), vet_cost(220, 1h), vet_cost(120, 3h)]
  for i in each([0, 1, 2], [2, 1, 0], [1, 2, 0]) { enter(edit stay, costs[i]) }
  expect groups(stay) == [[0, 0, 0, 5], [200, 0, 0, 20], [100, 0, 0, 20]]
}

test "purchases at the same instant use the limit in the order that they were entered" {
  var stay = staffed_stay()
  for cost in [vet_cost(150, 2h), vet_cost(70, 2h), vet_cost(10, 1h), vet_cost(5, 2h)] {
    enter(edit stay, cost)
  }

  expect groups(stay) == [[10, 0, 0, 0], [150, 0, 0, 0], [40, 0, 0, 30], [0, 0, 0, 5]]
}

test "a refusal or a lower limit comes after a recorded purchase, whatever the clock says" {
  var stay = stay_with_request()
  _ = spending.record(edit stay, vet_cost(300, 6h, [0]), after(6h))
  now = after(each(6h, 2h))
  decisions.refuse(edit stay, 0, "", now)
  decisions.change_terms(edit stay, vet_limit(0), now)
  expect groups(stay) == [[150, 0, 150, 0]]
}

test "a refusal while a stay's clock is ahead spares a typed time, which is pointed out" {
  var stay = stay_with_request()
  decisions.change_terms(edit stay, sample_terms(), after(100h))
  decisions.refuse(edit stay, 0, "", after(10h))
  _ = spending.record(edit stay, vet_cost(50, 11h, [0]), after(11h))
  just_now = Cost { ..vet_cost(220, 12h, [0]), bought_at: stay.present(after(12h)) }
  _ = spending.record(edit stay, just_now, after(12h))
  expect groups(stay) == [[0, 0, 50, 0], [200, 0, 0, 20]] and lines.of(stay)[0].is_entered_late
}

test "a wait that ended while the server's clock was ahead stays ended" {
  var stay = stay_with_request()
  decisions.change_terms(edit stay, sample_terms(), after(100h))
  present = stay.present(after(2h))
  expect stay.requests[0].standing_at(stay.time_at(present)) is :silent
}

test "a cost can't be in the future, or for another category's request" {
  var stay = stay_with_request()
  expect spending.record(edit stay, vet_cost(10, 3h), after(2h)) fails _
  expect spending.record(edit stay, vet_cost(10, 2h, [1]), after(3h)) fails _
  repair = Cost { ..vet_cost(10, 2h, [0]), category: :repairs }
  expect spending.record(edit stay, repair, after(3h)) fails _
}

test "a purchase that's corrected after a refusal keeps its permission" {
  var stay = stay_with_request()
  id = spending.record(edit stay, vet_cost(300, 6h, [0]), after(6h))
  decisions.refuse(edit stay, 0, "", after(7h))
  spending.correct(
    edit stay,
    id,
    Cost { ..vet_cost(300, 6h, [0]), purpose: "Scan" },
    :sitter,
    after(8h),
  )
  expect not lines.of(stay)[0].is_entered_late
  spending.correct(edit stay, id, vet_cost(310, 6h, [0]), :sitter, after(9h))
  expect groups(stay) == [[160, 0, 150, 0]] and lines.of(stay)[0].is_entered_late
}

// The built server takes about eight changes to a stay in each millisecond.
test "a flood of edits neither ends a wait early nor puts off a refusal" {
  var stay = stay_with_request()
  id = spending.record(edit stay, vet_cost(200, 2h), after(2h))
  for edits in 0..16_000 {
    spending.correct(edit stay, id, vet_cost(200, 2h), :sitter, after(5h - 5s + 1ms * (edits / 8)))
  }

  now = after(5h - 3s)
  _ = spending.record(
    edit stay,
    Cost { ..vet_cost(10, 0s, [0]), bought_at: stay.present(now) },
    now,
  )
  decisions.refuse(edit stay, 0, "", now)
  enter(edit stay, vet_cost(20, 5h, [0]))
  expect groups(stay) == [[200, 0, 0, 0], [0, 0, 0, 10], [0, 0, 0, 20]]
}

test "a late entry is pointed out if it pushes another purchase onto a refused request" {
  var stay = stay_with_request()
  spending.post_request(edit stay, vet_ask(100), after(1h))
  _ = spending.record(edit stay, vet_cost(150, 7h, [0, 1]), after(7h))
  decisions.refuse(edit stay, 1, "", after(8h))
  _ = spending.record(edit stay, vet_cost(80, 6h, [0]), after(9h))
  expect ledger.used(verdicts(stay), :request(1)) == 80
  expect lines.of(stay).map(line => line.is_entered_late) == [true, false]
}

test "a late entry is pointed out if it pushes another purchase onto a lowered limit" {
  var stay = stay_with_request()
  _ = spending.record(edit stay, vet_cost(150, 7h, [0]), after(7h))
  decisions.change_terms(edit stay, vet_limit(0), after(8h))
  _ = spending.record(edit stay, vet_cost(80, 6h, [0]), after(9h))
  expect groups(stay) == [[0, 0, 80, 0], [80, 0, 70, 0]]
  expect lines.of(stay).map(line => line.is_entered_late) == [true, false]
}

// It's for the first request, in a category with no limit.
fn plants(amount: Price, bought_at: Moment) -> Cost {
  Cost { purpose: "Plants", category: :garden, amount, bought_at, request_ids: [0] }
}

fn stay_with_garden_request(asked_at: Moment) -> Stay {
  var stay = staffed_stay()
  spending.post_request(edit stay, garden_ask("Bulbs", 50), asked_at)
  stay
}

test "a last day that's already past spares what was bought before it was saved" {
  var stay = stay_with_garden_request(on_march(8, 9h))
  _ = spending.record(edit stay, plants(10, on_march(9, 9h)), on_march(9, 9h))
  decisions.change_details(edit stay, ending_on(march(5)), on_march(10, 9h))
  for at in [on_march(10, 9h - 1us), on_march(10, 9h)] {
    _ = spending.record(edit stay, plants(10, at), on_march(11, 9h))
  }

  expect groups(stay) == [[0, 0, 10, 0], [0, 0, 10, 0], [0, 0, 0, 10]]
  expect lines.of(stay).map(line => line.is_entered_late) == [false, true, false]
  expect lines.of(stay)[2].requests[0].standing is :silence_ended
}

test "a later last day doesn't reach back to what was bought while the stay was over" {
  var stay = stay_with_garden_request(on_march(each(10, 16), 9h))
  _ = spending.record(edit stay, plants(10, on_march(17, 9h)), on_march(17, 9h))
  decisions.change_details(edit stay, ending_on(march(20)), on_march(18, 9h))
  for at in [on_march(18, 9h - 1us), on_march(18, 9h), on_march(21, 12h)] {
    _ = spending.record(edit stay, plants(10, at), on_march(22, 9h))
  }

  expect groups(stay) == [[0, 0, 0, 10], [0, 0, 0, 10], [0, 0, 10, 0], [0, 0, 0, 10]]
}

test "a new last day comes after a recorded purchase, whatever the clock says" {
  var stay = stay_with_garden_request(on_march(8, 9h))
  _ = spending.record(edit stay, plants(10, on_march(9, 9h)), on_march(9, 9h))
  decisions.change_details(edit stay, ending_on(march(1)), on_march(each(3, 9), 9h))
  expect groups(stay) == [[0, 0, 10, 0]]
}

test "a late entry isn't pointed out if what silence allowed has been given again in full" {
  var stay = stay_with_garden_request(on_march(10, 9h))
  way = each(1, 2, 3)
  match way {
    1 => decisions.change_details(edit stay, ending_on(march(20)), on_march(16, 9h))
    2 => decisions.approve(edit stay, 0, 50, "", on_march(16, 9h))
    else => decisions.approve(edit stay, 0, 49, "", on_march(16, 9h))
  }

  _ = spending.record(edit stay, plants(50, on_march(12, 9h)), on_march(17, 9h))
  expect groups(stay) == [[0, 0, 50, 0]] and lines.of(stay)[0].is_entered_late == (way == 3)
}
