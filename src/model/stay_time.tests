import ./samples { after, march, on_march }

// Pairs any moment with any end of silence, which only this module can do.
pub fn time_after(elapsed: Duration, silence_ends: Moment? = none) -> StayTime {
  StayTime { at: after(elapsed), silence_ends }
}

test "whether a stay is over goes by the last day that was in force at that moment" {
  planned = DatedLastDay.first(march(14), on_march(1, 0s))
  last_days = [planned, planned.moved_to(march(20), on_march(16, 9h))]
  expect not of(last_days, on_march(15, 12h - 1us)).is_over()
  expect of(last_days, on_march(15, 12h)).is_over()
  expect not of(last_days, on_march(16, 9h)).is_over()
  expect of(last_days, on_march(2, 9h)).is_over_by(on_march(17, 9h))
}
