import ./samples { march, on_march }

// Silence ends at noon on March 15.
fn planned() -> DatedLastDay { DatedLastDay.first(march(14), on_march(1, 0s)) }

test "silence ends at noon UTC on the day after the last, even in the next month or year" {
  (day, expected) = each(
    ("2027-03-14", "2027-03-15T12:00:00.000Z"),
    ("2028-02-28", "2028-02-29T12:00:00.000Z"),
    ("2027-12-31", "2028-01-01T12:00:00.000Z"),
    ("9999-12-31", "+010000-01-01T12:00:00.000Z"),
  )

  first = DatedLastDay.first(time.Date.parse(day) else panic("it's a date"), on_march(1, 0s))
  expect "{first.silence_ends}" == expected
}

test "the end of silence moves with the last day, either way" {
  expect planned().moved_to(march(5), on_march(2, 9h)).silence_ends == on_march(6, 12h)
  expect planned().moved_to(march(20), on_march(each(2, 18), 9h)).silence_ends == on_march(21, 12h)
}

test "a last day that's already over ends silence at once, unless it had ended before" {
  cut_short = planned().moved_to(march(5), on_march(10, 9h))
  expect cut_short.silence_ends == on_march(10, 9h)
  expect cut_short.moved_to(march(each(3, 8)), on_march(12, 9h)).silence_ends == on_march(10, 9h)
  expect planned().moved_to(march(each(5, 16)), on_march(20, 9h)).silence_ends == on_march(15, 12h)
}
