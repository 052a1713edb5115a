// A moment in a stay, with the end of silence that goes with it. The last day can move, so that end
// depends on the moment. Only `of` makes a StayTime, so the two always match.
import ./last_day { DatedLastDay }

pub type StayTime {
  pub readonly at: Moment,
  pub readonly silence_ends: Moment?,  // When it was to end, or had ended, as things stood at `at`.
}

pub fn of(last_days: [DatedLastDay], at: Moment) -> StayTime {
  StayTime { at, silence_ends: last_day.in_force(last_days, at)?.silence_ends }
}

pub fn StayTime.is_over(self) -> Bool { @is_over_by(@at) }

// Whether the stay would be over at another moment, if its last day stayed as it is at this one.
pub fn StayTime.is_over_by(self, other: Moment) -> Bool {
  @silence_ends is some(end) and end <= other
}
