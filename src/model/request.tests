import ./samples { after }
import ./stay_time { time_after }

// This is posted an hour in, so its wait ends at five hours.
fn x_ray() -> Request {
  Request {
    ask: Ask { category: :vet, amount: 150, purpose: "X-ray" },
    asked_at: after(1h),
    wait: :four_hours,
  }
}

test "silence takes the full wait, to the millisecond" {
  expect x_ray().standing_at(time_after(59m)) == :not_asked
  expect x_ray().standing_at(time_after(1h)) == :waiting
  expect x_ray().standing_at(time_after(5h - 1ms)) == :waiting
  expect x_ray().standing_at(time_after(5h)) == :silent
  expect x_ray().standing_at(time_after(24h * 36_500)) == :silent
}

test "under \"Until I answer\", a request waits until it's approved, refused or withdrawn" {
  (waiting, later) = (Request { ..x_ray(), wait: :until_answered }, time_after(24h * 36_500))
  expect waiting.standing_at(time_after(59m)) == :not_asked
    and waiting.standing_at(later) == :waiting
  approval = Approval { at: later.at, amount: 90 }
  expect Request { ..waiting, approval }.standing_at(later) == :approved(90)
  expect Request { ..waiting, refusal: Refusal { at: later.at } }.standing_at(later) == :refused
  expect Request { ..waiting, withdrawn_at: later.at }.standing_at(later) == :withdrawn
}

test "a refusal in time means that silence never begins, even at the last instant" {
  refused = Request { ..x_ray(), refusal: Refusal { at: after(each(2h, 5h)) } }
  expect refused.standing_at(time_after(each(5h, 100h))) == :refused
}

test "a late refusal ends the silence from then on" {
  refused = Request { ..x_ray(), refusal: Refusal { at: after(7h) } }
  expect refused.standing_at(time_after(7h - 1ms)) == :silent
  expect refused.standing_at(time_after(7h)) == :refused
}

test "an approval of a part doesn't grow when the wait ends, or reach back" {
  approved = Request { ..x_ray(), approval: Approval { at: after(2h), amount: 90 } }
  expect approved.standing_at(time_after(90m)) == :waiting
  expect approved.standing_at(time_after(each(2h, 6h))) == :approved(90)
}

test "an approval lasts until the owner refuses or the sitter withdraws" {
  approved = Request { ..x_ray(), approval: Approval { at: after(2h), amount: 150 } }
  refused = Request { ..approved, refusal: Refusal { at: after(3h) } }
  expect refused.standing_at(time_after(150m)) == :approved(150)
  expect refused.standing_at(time_after(6h)) == :refused
  expect Request { ..approved, withdrawn_at: after(3h) }.standing_at(time_after(6h)) == :withdrawn
}

test "silence ends at its very instant, and a wait has to end before that" {
  expect x_ray().standing_at(time_after(9h - 1us, silence_ends: after(9h))) == :silent
  expect x_ray().standing_at(time_after(9h, silence_ends: after(9h))) == :silence_ended
  expect x_ray().standing_at(time_after(5h, silence_ends: after(5h + 1us))) == :silent
  too_soon = after(each(0s, 5h))
  expect x_ray().wait_ends(time_after(1h, silence_ends: too_soon)) is none
  expect x_ray().standing_at(time_after(each(1h, 5h, 100h), silence_ends: too_soon)) == :waiting
}

test "a request that needs an answer says whether silence is off or it came too late" {
  time = time_after(1h, silence_ends: after(5h))
  expect outlook(:two_hours, after(1h), time) == :allowed_from(after(3h))
  expect outlook(:four_hours, after(1h), time) == :too_late
  expect outlook(:until_answered, after(1h), time) == :switched_off
}

test "each wait is as long as its label says" {
  expect Wait.all.last() == :until_answered and Wait.until_answered.length is none
  for wait in Wait.all.filter(it => it is not :until_answered) {
    (count, unit) = wait.label.cut(' ')
    unit_length = match unit else "" {
      "minutes" => 1m
      "hour" | "hours" => 1h
      else => 24h
    }

    expect wait.length == unit_length * (count.to_int() else 0)
  }
}
