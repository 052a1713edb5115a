// How much one person may do in a day. Anyone can join, so without these limits a stranger could
// fill the server, or have it send spam.
import calls
import time
import server/store
import /share/events { Event }
import ./state { DailyCount }

// The largest stay takes its sitter 2,200: 200 requests, each withdrawn, 500 purchases, each with a
// receipt and an offer, 100 payments, each cancelled, and an answer to each of the owner's 100.
pub const max_entries = 3_000

const max_invitations = 20

// By user id.
pub type Counts = store.Table<Text, DailyCount>

pub fn used_today(counts: Counts, user_id: Str, now: Moment) -> Int {
  if counts.get(user_id) is some(used) and used.day == time.date(now) { used.count } else { 0 }
}

// How many entries an event counts as. An owner can always refuse, and only once for each request.
pub fn weight(event: Event) -> Size {
  match event {
    :refused(_) => 0
    :returned(purposes) => max(purposes.size, 1)
    else => 1
  }
}

pub fn count_entry(edit counts: Counts, user_id: Str, now: Moment, event: Event) {
  spec used = used_today(old counts, user_id, now) + weight(event)
  claim succeeds == (weight(event) == 0 or used <= 3_000)
  claim if succeeds { used_today(counts, user_id, now) == used }

  if weight(event) == 0 { return }
  if not try_add(edit counts, user_id, now, weight(event), max_entries) {
    fail calls.invalid("You've made as many changes as one day allows. Try again tomorrow.")
  }
}

pub fn count_invitation(edit counts: Counts, user_id: Str, now: Moment) {
  if not try_add(edit counts, user_id, now, 1, max_invitations) {
    fail calls.invalid("You've sent {max_invitations} invitations today. Try again tomorrow.")
  }
}

fn try_add(edit counts: Counts, user_id: Str, now: Moment, amount: Size, limit: Int) -> Bool {
  count = used_today(counts, user_id, now) + amount
  if count > limit { return false }
  counts.put(user_id, DailyCount { day: time.date(now), count })
  true
}
