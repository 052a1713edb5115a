// How much one person may do in a day. Anyone can join, so without these limits a stranger could
// fill the server, or have it send spam.
import time
import server/store
import /share/events { Event }
import ./state { DailyCount }

// The largest stay takes its sitter 1,900: 200 requests, each withdrawn, and 500 purchases, each
// with a receipt and an offer.
pub const max_entries = 3_000

// By user id.
pub type Counts = store.Table<Text, DailyCount>

pub fn used_today(counts: Counts, user_id: Str, now: Moment) -> Int {
  if counts.get(user_id) is some(used) and used.day == time.date(now) { used.count } else { 0 }
}

// How many entries an event counts as. An owner can always refuse, and only once for each request.
pub fn weight(event: Event) -> Size {
  match event {
    :refused(_) => 0
    :returned(purposes) => max(purposes.size, 1)
    else => 1
  }
}
