// Asking to spend more, and answering. What's asked never changes, so an id is enough to answer by.
import server/backend { Now, User }
import /share/money { Money, Price }
import /share/permission { Standing }
import /share/texts { Note }
import ./access
import ./model/decisions
import ./model/fair_changes
import ./model/judging
import ./model/ledger
import ./model/request { Ask, Request }
import ./model/spending
import ./state { State }

// The server works out `standing` and `minutes_left`, so that a phone whose clock is fast can't
// tell a sitter to go ahead too soon.
pub data ListedRequest {
  key id: Size,
  request: Request,
  wait_ends: Moment,
  standing: Standing,
  minutes_left: Int,
  used: Money,
  left: Money,
}

// The newest comes first.
export query list(user: User, db: State, now: Now, stay_id: Text) -> List<ListedRequest> {
  stay = access.open(db, user, stay_id).stay
  (present, verdicts) = (stay.present(now), judging.verdicts(stay))
  var listed = List<ListedRequest>()
  for id, request in reverse stay.requests {
    listed.push(describe(id, request, present, used: ledger.used(verdicts, :request(id))))
  }

  listed
}

fn describe(id: Size, request: Request, now: Moment, used: Money) -> ListedRequest {
  standing = request.standing_at(now)
  allowed: Money = match standing {
    :approved(amount) => amount
    :silent => request.ask.amount
    else => 0
  }

  ListedRequest {
    id,
    request,
    wait_ends: request.wait_ends(),
    standing,
    minutes_left: if standing is :waiting {
      (request.wait_ends() - now).ms().ceil_div(60_000)
    } else {
      0
    },
    used,
    left: max(allowed - used, 0),
  }
}

export mutation post(user: User, edit db: State, now: Now, stay_id: Text, ask: Ask) {
  var stay = access.stay_to(db, user, stay_id, :ask)
  spending.post_request(edit stay, ask, now)
  db.save(stay_id, stay)
}

export mutation withdraw(user: User, edit db: State, now: Now, stay_id: Text, id: Size) {
  var stay = access.stay_to(db, user, stay_id, :ask)
  spending.withdraw_request(edit stay, id, now)
  db.save(stay_id, stay)
}

export mutation approve(
  user: User,
  edit db: State,
  now: Now,
  stay_id: Text,
  id: Size,
  amount: Price,
  note: Note,
) {
  var stay = access.stay_to(db, user, stay_id, :decide)
  spec was = stay
  decisions.approve(edit stay, id, amount, note, now)
  prove fair_changes.keeps_verdicts(was, stay)
  db.save(stay_id, stay)
}

export mutation refuse(user: User, edit db: State, now: Now, stay_id: Text, id: Size, note: Note) {
  var stay = access.stay_to(db, user, stay_id, :decide)
  decisions.refuse(edit stay, id, note, now)
  db.save(stay_id, stay)
}
