// When the clocks go back, they show each time in about an hour twice.
import locale

pub table Turn | words: Str {
  first        | "first one, before the clocks go back"
  second       | "second one, after the clocks go back"
}

// The two moments at which the reader's clocks show one time.
pub data Repeated { first: Moment, second: Moment }

// Returns none if the reader's clocks show this time only once.
pub fn of(at: Moment) -> Repeated? {
  setback = try fall_in_offset(at - 24h, at + 24h)
  if setback <= 0s { return none }
  [at - setback, at]
    .map(first => Repeated { first, second: first + setback })
    .first_where(it => fall_in_offset(it.first, it.second) == setback)
}

fn fall_in_offset(from: Moment, to: Moment) -> Duration? {
  (try locale.utc_offset(from)) - (try locale.utc_offset(to))
}

pub fn Repeated.at(self, turn: Turn) -> Moment {
  if turn is :first { @first } else { @second }
}
