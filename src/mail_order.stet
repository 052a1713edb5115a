// Keeps a mail from going out after one about a later step with the same thing, which would seem to
// undo that step. The queue tries its jobs several at once, in any order, and again after a fault.
import error
import json { Json }
import server/jobs
import server/rules
import server/slots
import server/store
import /share/events { Deed }
import ./state { State, database }

pub type Topic = request | payment | sheet | terms | last_day

pub Topic is Json

// A stay has many requests and payments, and one of each other topic, which has no `number`.
pub data Thing { topic: Topic, number: Size? = none }

pub Thing is Json

pub fn Thing.is_one_of_a_kind(self) -> Bool { @number is none }

// What a mail is about, and where it comes among that thing's mail: a later `id` sorts after.
pub data Stamp { thing: Thing, id: Text }

pub Stamp is Json

// There's no `else`, so a new kind of event has to be put on one side or the other.
pub fn thing_of(deed: Deed) -> Thing? {
  match deed.event {
    :asked(_, _, _) | :approved(_, _) | :refused(_) | :withdrew(_) => Thing {
      topic: :request,
      number: deed.request_id,
    }
    :paid(_) | :received(_) | :confirmed(_) | :denied(_) | :cancelled(_) => Thing {
      topic: :payment,
      number: deed.payment_id,
    }
    :handed_in(_) | :took_back | :returned(_) | :accepted(_) => Thing { topic: :sheet }
    :changed_terms(_, _) => Thing { topic: :terms }
    :changed_last_day(_, _) => Thing { topic: :last_day }
    :planned(_) | :joined | :wrote(_) => none
    :recorded(_) | :corrected(_, _) | :removed(_) | :attached(_) | :offered(_, _) => none
  }
}

// For each thing in each stay, the id of the latest stamp whose mail has been tried. Only this
// module reads or writes it.
pub type LastMailed = store.Table<Key, Text>

// A table's key can't hold a variant such as Topic, so this is how a Thing is saved in one.
type Key = (Text, Text, Int)

// A topic has either numbers or none, so the 0 can't be taken for a first request or payment.
fn Thing.key_in(self, stay_id: Str) -> Key { (stay_id, @topic.name, @number else 0) }

// Whether mail about any of a stay's things on this topic has been tried.
pub fn has_tried_any(db: State, stay_id: Str, topic: Topic) -> Bool {
  db.last_mailed.count_under((stay_id, topic.name)) > 0
}

// A try has a minute, and this leaves half of that for sending.
const longest_wait = 30s

// Calls `send`, unless a later step's mail has been tried. It waits for a mail about the same thing
// that's on its way out, but never for one that has failed or is still in the queue.
pub fn send_in_turn(stay_id: Str, stamp: Stamp, send: fn() fails error.Error) {
  slot = "mail {stay_id} {json.encode(stamp.thing)}"
  ran = slots.run_when_free(slot, () => 1, longest_wait, () => {
    if mark_tried(stay_id, stamp) { send() }
  })

  if ran is none { fail jobs.again_in(1s) }
}

// Returns false if a later stamp has been marked. This is saved before the mail is sent, since the
// server may die just after the relay has taken it.
fn mark_tried(stay_id: Str, stamp: Stamp) -> Bool {
  key = stamp.thing.key_in(stay_id)
  database.change(rules.no_caller(), (db, tx) => {
    if db.last_mailed.get(key) is some(latest) and latest > stamp.id { return false }
    tx.allow_when_full()
    db.last_mailed.put(key, stamp.id)
    true
  })
}
