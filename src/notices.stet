// Queues the mail that tells someone what the other person has done. Silence is only fair to an
// owner who has been told that they were asked. A notice is queued in the change that causes it, so
// a crash can't lose it.
import json { Json }
import server/backend { Tx }
import server/jobs
import /share/events { Deed }
import ./access
import ./account
import ./mail_order { Stamp }
import ./mail_wording
import ./model/stay { Stay }
import ./state { State }

// With no `stay_id`, its link leads to the first screen. With no `stamp`, it goes in any order.
pub data Notice {
  to: Text,
  subject: Text,
  opening: Text,
  stay_id: Text?,
  note: Text = "",
  stamp: Stamp? = none,
}

pub Notice is Json {
  is_saved = true
  opening as "text"
  stamp as "step"
}

pub data Notices {}

pub Notices is jobs.Queue {
  name = "notices"
  Value = Notice
}

// This is all that the proofs of `State.rules` need to know about queuing a notice.
pub spec fn keeps_author(before: Tx, after: Tx) -> Bool {
  after.user_id == before.user_id
    and after.now == before.now
    and identical(after.members, before.members)
}

pub fn tell_other_side(db: State, edit tx: Tx, stay_id: Str, stay: Stay, deed: Deed) {
  claim keeps_author(old tx, tx)

  subject = mail_wording.subject_for(deed.event) else return
  sitter_id = stay.sitter_id else return
  other_id = if tx.user_id == sitter_id { stay.owner_id } else { sitter_id }
  to = access.address_of(tx.members, other_id) else return
  opening = mail_wording.opening_for(account.name_of(db, tx.user_id), stay, deed.event)

  id = tx.new_id()
  stamp = mail_order.thing_of(deed).map(thing => Stamp { thing, id })

  // The queue's lanes, which it calls owners, take turns. So a heap of one kind of notice can't
  // hold up another.
  lane = "{stay_id} {subject}"

  // Mail about one thing goes one at a time, so it mustn't heap up. If the whole lane is about one
  // thing, the newest says all that counts.
  if stamp is some(it) and it.thing.is_one_of_a_kind() { Notices {}.remove_for(edit tx, lane) }
  Notices {}.add(edit tx, lane, Notice { to, subject, opening, stay_id, note: deed.note, stamp })
}

pub fn invite(db: State, edit tx: Tx, stay_id: Str, to: Str) {
  claim keeps_author(old tx, tx)

  subject = mail_wording.invitation_subject
  opening = mail_wording.invitation_opening(account.name_of(db, tx.user_id))
  Notices {}.add(edit tx, stay_id, Notice { to, subject, opening, stay_id: none })
}
