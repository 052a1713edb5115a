// Asking to spend more, and answering. What's asked never changes, so an id is enough to answer by.
import server/backend { Now, Tx, User }
import /share/events { Deed }
import /share/money { Money, Price }
import /share/permission { Standing }
import /share/terms { Wait }
import /share/texts { Note }
import ./access
import ./history
import ./model/decisions
import ./model/judging
import ./model/ledger
import ./model/request { Ask, Request }
import ./model/spending
import ./model/stay_time { StayTime }
import ./state { State }

// The server works out `standing` and `minutes_left`, so that a phone whose clock is fast can't
// tell a sitter to go ahead too soon.
pub data ListedRequest {
  key id: Size,
  request: Request,
  wait_ends: Moment?,
  standing: Standing,
  minutes_left: Int?,  // Only while a wait with an end is running.
  used: Money,
  left: Money,
}

// Those that are waiting come first, and then the newest. Time stops when the stay is closed.
export query list(user: User, db: State, now: Now, stay_id: Text) -> List<ListedRequest> {
  stay = access.open(db, user, stay_id).stay
  present = stay.time_at(if stay.stage is :accepted(at) { at } else { stay.present(now) })
  verdicts = judging.verdicts(stay)
  var listed = List<ListedRequest>()
  for id, request in reverse stay.requests {
    used = ledger.used(verdicts, :request(id))
    listed.push(describe(id, request, present, used))
  }

  listed.sorted_by(it => it.standing is not :waiting)
}

fn describe(id: Size, request: Request, present: StayTime, used: Money) -> ListedRequest {
  (standing, wait_ends) = (request.standing_at(present), request.wait_ends(present))
  ListedRequest {
    id,
    request,
    wait_ends,
    standing,
    minutes_left: if standing is :waiting and wait_ends is some(end) {
      (end - present.at).ms().ceil_div(60_000)
    } else {
      none
    },
    used,
    left: max(request.allowed_at(present) - used, 0),
  }
}

export mutation post(user: User, edit db: State, edit tx: Tx, stay_id: Text, ask: Ask) {
  var stay = access.stay_to(db, user, stay_id, :ask)
  request_id = stay.requests.size
  spending.post_request(edit stay, ask, tx.now)

  // An entry says only that an answer is needed, and not why.
  needs_answer = stay.outlook_if_asked(stay.changed_at) is not :allowed_from(_)
  wait: Wait = if needs_answer { :until_answered } else { stay.latest_terms().wait }
  deed = Deed { event: :asked(ask.purpose, ask.amount, wait), note: ask.note, request_id }
  history.commit(edit db, edit tx, stay_id, stay, deed)
}

export mutation withdraw(user: User, edit db: State, edit tx: Tx, stay_id: Text, id: Size) {
  var stay = access.stay_to(db, user, stay_id, :ask)
  spending.withdraw_request(edit stay, id, tx.now)
  deed = Deed { event: :withdrew(stay.requests[id].ask.purpose), request_id: id }
  history.commit(edit db, edit tx, stay_id, stay, deed)
}

export mutation approve(
  user: User,
  edit db: State,
  edit tx: Tx,
  stay_id: Text,
  id: Size,
  amount: Price,
  note: Note,
) {
  var stay = access.stay_to(db, user, stay_id, :decide)
  decisions.approve(edit stay, id, amount, note, tx.now)
  deed = Deed { event: :approved(stay.requests[id].ask.purpose, amount), note, request_id: id }
  history.commit(edit db, edit tx, stay_id, stay, deed)
}

export mutation refuse(
  user: User,
  edit db: State,
  edit tx: Tx,
  stay_id: Text,
  id: Size,
  note: Note,
) {
  var stay = access.stay_to(db, user, stay_id, :decide)
  decisions.refuse(edit stay, id, note, tx.now)

  // The wait goes on while the server is out of room, so a refusal may use the store's reserve.
  tx.allow_when_full()
  deed = Deed { event: :refused(stay.requests[id].ask.purpose), note, request_id: id }
  history.commit(edit db, edit tx, stay_id, stay, deed)
}
