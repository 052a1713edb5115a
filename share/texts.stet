// What people type. A form shows the message that follows each `where`.
pub type Purpose = Text
  where not it.is_blank() and it.char_count() <= 120, "Say what it's for, in up to 120 characters."

pub type Note = Text where it.char_count() <= 1_000, "Keep this to 1,000 characters."
