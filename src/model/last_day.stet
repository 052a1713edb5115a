// A stay's last day, as it was at any moment. It decides when silence ends.
import time
import /share/details { over_at }

// The last day from `since` on, until the next one. Silence ends when that day is over. But saving
// a day can't reach back, so if it was over already, `silence_ends` is when silence really stopped.
pub data DatedLastDay { since: Moment, day: time.Date, silence_ends: Moment }
  where max(since, silence_ends) == max(since, over_at(day))

pub fn DatedLastDay.first(day: time.Date, since: Moment) -> DatedLastDay {
  DatedLastDay { since, day, silence_ends: over_at(day) }
}

pub fn DatedLastDay.moved_to(self, day: time.Date, since: Moment) -> DatedLastDay {
  silence_ends = if over_at(day) > since { over_at(day) } else { min(@silence_ends, since) }
  DatedLastDay { since, day, silence_ends }
}

// There's none before a stay was planned, or before silence had an end.
pub fn in_force(history: [DatedLastDay], at: Moment) -> DatedLastDay? {
  claim (result is none) == (every dated in history { dated.since > at })
  claim if result is some(dated) { dated.since <= at }
  claim every i in 0..history.size {
    if history[i].since <= at and every j in i + 1..history.size { history[j].since > at } {
      result == history[i]
    }
  }

  history.last_where(dated => dated.since <= at)
}
