// What describes a stay. Only its last day affects how a purchase is judged.
import time

pub type HomeName = Text
  where not it.is_blank() and it.char_count() <= 60, "Name the home, in up to 60 characters."

pub type Instructions = Text where it.char_count() <= 2_000, "Keep this to 2,000 characters."

pub data Details {
  home: HomeName,
  first_day: time.Date,
  last_day: time.Date,
  instructions: Instructions = "",
} where first_day <= last_day, "The last day can't come before the first."

// The home's time zone isn't known, so a stay is over once its last day has ended everywhere.
// That's at noon UTC on the next day.
pub fn over_at(last_day: time.Date) -> Moment { last_day.start_of_day() + 36h }
