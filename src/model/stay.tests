import ./lines
import ./samples { groups, on_march, sample_details, staffed_stay, vet_ask, vet_cost }
import ./spending

// Sam's request of March 10 had no answer, and he spent 100 of it on the day of the last change.
fn saved_earlier(changed_at: Moment, stage: Stage = :open) -> Stay {
  cost = purchase.Cost { ..vet_cost(100, 0s, [0]), bought_at: changed_at }
  Stay.upgrade(StayV1 {
    owner_id: "olive",
    sitter_id: "sam",
    details: sample_details(),
    currency: :usd,
    terms_history: staffed_stay().terms_history,
    requests: [Request { ask: vet_ask(300), asked_at: on_march(10, 9h), wait: :four_hours }],
    purchases: [Purchase { id: 1, cost, recorded_at: changed_at }],
    next_purchase_id: 2,
    stage,
    changed_at,
  })
}

test "an earlier release's sheet is judged as it was, even with a purchase from after the stay" {
  at = on_march(25, 9h)
  stay = saved_earlier(at, each(Stage.open, :handed_in(at), :accepted(at)))
  expect groups(stay) == [[0, 0, 100, 0]]
  expect lines.of(stay).map(line => (line.is_entered_late, line.silence_ended)) == [(false, none)]
}

test "silence ends in an earlier release's stay, on time or else just after its last change" {
  (changed_at, end) =
    each((on_march(12, 9h), on_march(15, 12h)), (on_march(25, 9h), on_march(25, 9h + 1us)))
  var stay = saved_earlier(changed_at)
  for bought_at in [end - 1us, end] {
    _ = spending.record(
      edit stay,
      purchase.Cost { ..vet_cost(10, 0s, [0]), bought_at },
      on_march(26, 9h),
    )
  }

  expect groups(stay) == [[0, 0, 100, 0], [0, 0, 10, 0], [10, 0, 0, 0]]
}

test "an earlier release's stay has an end of silence at its present, even if the clock is behind" {
  stay = saved_earlier(on_march(12, 9h))
  present = stay.present(on_march(each(2, 12, 13), 9h))
  expect stay.time_at(present).silence_ends == on_march(15, 12h)
}
