import ./samples { after }

// This is posted an hour in, so its wait ends at five hours.
fn x_ray() -> Request {
  Request {
    ask: Ask { category: :vet, amount: 150, purpose: "X-ray" },
    asked_at: after(1h),
    wait: :four_hours,
  }
}

test "silence takes the full wait, to the millisecond" {
  expect x_ray().standing_at(after(59m), none) == :not_asked
  expect x_ray().standing_at(after(1h), none) == :waiting
  expect x_ray().standing_at(after(5h - 1ms), none) == :waiting
  expect x_ray().standing_at(after(5h), none) == :silent
  expect x_ray().standing_at(after(24h * 36_500), none) == :silent
}

test "under \"Until I answer\", a request waits until it's approved, refused or withdrawn" {
  (waiting, later) = (Request { ..x_ray(), wait: :until_answered }, after(24h * 36_500))
  expect waiting.standing_at(after(59m), none) == :not_asked
    and waiting.standing_at(later, none) == :waiting
  approval = Approval { at: later, amount: 90 }
  expect Request { ..waiting, approval }.standing_at(later, none) == :approved(90)
  expect Request { ..waiting, refusal: Refusal { at: later } }.standing_at(later, none) == :refused
  expect Request { ..waiting, withdrawn_at: later }.standing_at(later, none) == :withdrawn
}

test "a refusal in time means that silence never begins, even at the last instant" {
  refused = Request { ..x_ray(), refusal: Refusal { at: after(each(2h, 5h)) } }
  expect refused.standing_at(after(each(5h, 100h)), none) == :refused
}

test "a late refusal ends the silence from then on" {
  refused = Request { ..x_ray(), refusal: Refusal { at: after(7h) } }
  expect refused.standing_at(after(7h - 1ms), none) == :silent
  expect refused.standing_at(after(7h), none) == :refused
}

test "an approval of a part doesn't grow when the wait ends, or reach back" {
  approved = Request { ..x_ray(), approval: Approval { at: after(2h), amount: 90 } }
  expect approved.standing_at(after(90m), none) == :waiting
  expect approved.standing_at(after(each(2h, 6h)), none) == :approved(90)
}

test "an approval lasts until the owner refuses or the sitter withdraws" {
  approved = Request { ..x_ray(), approval: Approval { at: after(2h), amount: 150 } }
  refused = Request { ..approved, refusal: Refusal { at: after(3h) } }
  expect refused.standing_at(after(150m), none) == :approved(150)
  expect refused.standing_at(after(6h), none) == :refused
  expect Request { ..approved, withdrawn_at: after(3h) }.standing_at(after(6h), none) == :withdrawn
}

test "silence ends at its very instant, and a wait has to end before that" {
  expect x_ray().standing_at(after(9h - 1us), after(9h)) == :silent
  expect x_ray().standing_at(after(9h), after(9h)) == :silence_ended
  expect x_ray().standing_at(after(5h), after(5h + 1us)) == :silent
  too_soon = after(each(0s, 5h))
  expect x_ray().wait_ends(too_soon) is none
  expect x_ray().standing_at(after(each(1h, 5h, 100h)), too_soon) == :waiting
}

test "each wait is as long as its label says" {
  expect Wait.all.last() == :until_answered and Wait.until_answered.length is none
  for wait in Wait.all.filter(it => it is not :until_answered) {
    (count, unit) = wait.label.cut(' ')
    unit_length = match unit else "" {
      "minutes" => 1m
      "hour" | "hours" => 1h
      else => 24h
    }

    expect wait.length == unit_length * (count.to_int() else 0)
  }
}
