// A stay's terms, and how much of each limit is left.
import calls { Edit }
import server/backend { Now, Tx, User }
import /share/events { Deed }
import /share/money { Money }
import /share/terms { Category, Terms }
import ./access
import ./history
import ./model/decisions
import ./model/judging
import ./model/ledger
import ./state { State }

// `used` is more than `limit` if that has been lowered since.
pub data LimitUse { key category: Category, limit: Money, used: Money, left: Money }

pub data CurrentTerms {
  terms: Terms,
  uses: List<LimitUse>,
  silence_ends: Moment,
  is_over: Bool,
  needs_answer: Bool,  // Whether a request would, if it were posted now.
}

export query current(user: User, db: State, now: Now, stay_id: Text) -> CurrentTerms {
  stay = access.open(db, user, stay_id).stay
  (terms, verdicts) = (stay.latest_terms(), judging.verdicts(stay))
  uses = Category.all.map(category => {
    (limit, used) = (terms.limits.on(category), ledger.used(verdicts, :limit(category)))
    LimitUse { category, limit, used, left: max(limit - used, 0) }
  })

  present = stay.time_at(stay.present(now))
  CurrentTerms {
    terms,
    uses,
    silence_ends: present.silence_ends else panic("every last day is dated by the stay's present"),
    is_over: present.is_over(),
    needs_answer: stay.outlook_if_asked(present.at) is not :allowed_from(_),
  }
}

export mutation change(
  user: User,
  edit db: State,
  edit tx: Tx,
  stay_id: Text,
  typed: Edit<Terms>,
) -> Terms {
  var stay = access.stay_to(db, user, stay_id, :decide)
  saved = stay.latest_terms()
  terms = typed.over(saved)
  if terms != saved {
    decisions.change_terms(edit stay, terms, tx.now)
    history.commit(edit db, edit tx, stay_id, stay, Deed { event: :changed_terms(saved, terms) })
  }

  terms
}
