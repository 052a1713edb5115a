// Setting up a stay, describing it, and listing one's own.
import calls { Edit }
import server/backend { Now, Tx, User }
import server/private_rows { Private }
import /share/events { Deed }
import /share/details { Details }
import /share/money { Currency }
import /share/parties { Action, Side }
import /share/permission { Split }
import /share/stage { Stage }
import /share/terms { Terms }
import ./access
import ./account
import ./history
import ./model/balance { Balance }
import ./model/decisions
import ./model/last_day { DatedLastDay }
import ./model/lines
import ./model/stay { DatedTerms, Stay }
import ./state { State }

pub data Plan { details: Details, currency: Currency, terms: Terms }

export mutation create(user: User, edit db: State, edit tx: Tx, plan: Plan) -> Text {
  id = tx.new_id()
  stay = Stay {
    owner_id: user.id,
    details: plan.details,
    currency: plan.currency,
    terms_history: [DatedTerms { since: tx.now, terms: plan.terms }],
    last_days: [DatedLastDay.first(plan.details.last_day, tx.now)],
    changed_at: tx.now,
  }

  db.stays.insert(id, Private(id, stay))
  history.add(edit db, edit tx, id, stay, Deed { event: :planned(plan.terms) })
  id
}

export mutation describe(
  user: User,
  edit db: State,
  edit tx: Tx,
  id: Text,
  typed: Edit<Details>,
) -> Details {
  var stay = access.stay_to(db, user, id, :manage)
  details = typed.over(stay.details)
  (from, to) = (stay.details.last_day, details.last_day)
  decisions.change_details(edit stay, details, tx.now)
  if to == from {
    db.save(id, stay)
  } else {
    history.commit(edit db, edit tx, id, stay, Deed { event: :changed_last_day(from, to) })
  }

  details
}

export mutation delete(user: User, edit db: State, id: Text) {
  if access.stay_to(db, user, id, :manage).sitter_id is not none {
    fail calls.invalid("Your sitter has accepted, so this stay is their record too.")
  }

  db.stays.remove(id)
  for key in db.history.all().under(id).keys() { db.history.remove(key) }
}

// What heads each of a stay's screens. `side`, `may`, `hides_notes` and `payments_to_answer` are
// the reader's.
pub data Heading {
  key id: Text,
  side: Side,
  may: List<Action>,
  details: Details,
  hides_notes: Bool,
  currency: Currency,
  owner: Text,
  sitter: Text?,
  invited: Text?,
  stage: Stage,
  payments_to_answer: Int,
}

fn heading_of(db: State, opened: access.Opened) -> Heading {
  stay = opened.stay
  Heading {
    id: opened.id,
    side: opened.side,
    may: opened.allowed(),
    details: stay.details,
    hides_notes: opened.hides_notes,
    currency: stay.currency,
    owner: account.name_of(db, stay.owner_id),
    sitter: stay.sitter_id.map(sitter_id => account.name_of(db, sitter_id)),
    invited: stay.invited,
    stage: stay.stage,
    payments_to_answer: opened.payments(db).count(it => it.steps_for(opened.side).has(:confirm)),
  }
}

export query heading(user: User, db: State, id: Text) -> Heading {
  heading_of(db, access.open(db, user, id))
}

// `waiting` is the number of requests that are still waiting for an answer.
pub data Summary { heading: Heading, totals: Split, waiting: Int, balance: Balance }

// Those that aren't settled come first, and then the ones that start latest.
export query mine(user: User, db: State, now: Now) -> List<Summary> {
  summaries = access.stay_ids(db, user).map(id => summary_of(db, access.open(db, user, id), now))
  summaries.sorted_by(it => (it.balance.is_settled, -it.heading.details.first_day.day_number()))
}

fn summary_of(db: State, opened: access.Opened, now: Moment) -> Summary {
  stay = opened.stay
  (judged, present) = (lines.of(stay), stay.time_at(stay.present(now)))
  Summary {
    heading: heading_of(db, opened),
    totals: lines.totals(judged),
    waiting: stay.requests.count(request => request.standing_at(present) is :waiting),
    balance: balance.of(judged, opened.payments(db), stay.stage),
  }
}
