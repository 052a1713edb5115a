// Keeps a mail from going out after one about a later step with the same thing, which would seem to
// undo that step. The queue tries its jobs several at once, in any order, and again after a fault.
import error
import json { Json }
import server/jobs
import server/rules
import server/slots
import /share/events { Deed }
import ./state { database }

pub type Topic = request | payment | sheet | terms | last_day

pub Topic is Json

// A stay has many requests and payments, and one of each other topic, which has no `number`.
pub data Thing { topic: Topic, number: Size? = none }

pub Thing is Json

// A later step's `id` sorts after an earlier one's.
pub data Step { thing: Thing, id: Text }

pub Step is Json

// There's no `else`, so a new kind of event has to be put on one side or the other.
pub fn thing_of(deed: Deed) -> Thing? {
  match deed.event {
    :asked(_, _, _) | :approved(_, _) | :refused(_) | :withdrew(_) => Thing {
      topic: :request,
      number: deed.request_id,
    }
    :paid(_) | :received(_) | :confirmed(_) | :denied(_) | :cancelled(_) => Thing {
      topic: :payment,
      number: deed.payment_id,
    }
    :handed_in(_) | :took_back | :returned(_) | :accepted(_) => Thing { topic: :sheet }
    :changed_terms(_, _) => Thing { topic: :terms }
    :changed_last_day(_, _) => Thing { topic: :last_day }
    :planned(_) | :joined | :wrote(_) => none
    :recorded(_) | :corrected(_, _) | :removed(_) | :attached(_) | :offered(_, _) => none
  }
}

// A try has a minute, and this leaves half of that for sending.
const longest_wait = 30s

// Calls `send`, unless a later step's mail has been tried. It waits for a mail about the same thing
// that's on its way out, but never for one that has failed or is still in the queue.
pub fn send_in_turn(stay_id: Str, step: Step, send: fn() fails error.Error) {
  key = (Text(stay_id), Text(step.thing.topic.name), Int(step.thing.number else 0))
  ran = slots.run_when_free("mail {key.0} {key.1} {key.2}", () => 1, longest_wait, () => {
    if mark_tried(key, step.id) { send() }
  })

  if ran is none { fail jobs.again_in(1s) }
}

// Returns false if a later step has been marked. This is saved before the mail is sent, since the
// server may die just after the relay has taken it.
fn mark_tried(key: (Text, Text, Int), step_id: Str) -> Bool {
  database.change(rules.no_caller(), (db, tx) => {
    if db.last_mailed.get(key) is some(latest) and latest > step_id { return false }
    tx.allow_when_full()
    db.last_mailed.put(key, step_id)
    true
  })
}
