// The things that happen in a stay, and the words for them in its history.
import time
import ./money { Money }
import ./parties { Side }
import ./terms { Category, Terms, Wait }
import ./texts { Note, Purpose }

// `id` is the request's position in the stay's list.
pub data NamedRequest { id: Size, purpose: Purpose }

pub data Bought {
  purpose: Purpose,
  category: Category,
  amount: Money,
  at: Moment,
  paid_by: Side = :sitter,
  requests: List<NamedRequest>? = none,  // Earlier releases didn't keep these.
}

pub type Event =
  | planned(terms: Terms)
  | joined
  | changed_terms(from: Terms, to: Terms)
  // `wait` is saved as "Until I answer" for any request that needed an answer, even a late one.
  | asked(purpose: Purpose, amount: Money, wait: Wait)
  | approved(purpose: Purpose, amount: Money)
  | refused(purpose: Purpose)
  | withdrew(purpose: Purpose)
  | recorded(bought: Bought)
  | corrected(from: Bought, to: Bought)
  | removed(bought: Bought)
  | attached(purpose: Purpose)
  | offered(purpose: Purpose, amount: Money)
  // `owed` is the owner's share, under the name that it was first saved by.
  | handed_in(owed: Money)
  | took_back
  | returned(purposes: List<Text>)
  | accepted(owed: Money)
  | wrote(about: Purpose?)
  | paid(amount: Money)
  | received(amount: Money)
  | confirmed(amount: Money)
  | denied(amount: Money)
  | cancelled(amount: Money)
  | changed_last_day(from: time.Date, to: time.Date)

// `note` is what the person said as they did it, and an id is what it concerns.
pub data Deed {
  event: Event,
  note: Note = "",
  purchase_id: Int? = none,
  request_id: Size? = none,
  payment_id: Size? = none,
}

// Completes a sentence that begins with the person's name.
pub fn Event.words(
  self,
  money: fn(Money) -> Text,
  moment: fn(Moment) -> Text,
  date: fn(time.Date) -> Text,
) -> Text {
  match self {
    :planned(terms) => "planned the stay: {all_terms(terms, money)}"
    :joined => "agreed to look after the home"
    :changed_terms(from, to) => "changed {differences(from, to, money)}"
    :changed_last_day(from, to) => "changed the last day from {date(from)} to {date(to)}"
    :asked(purpose, amount, :until_answered) =>
      "asked for {money(amount)} more, for “{purpose}”, which needs the owner's answer"
    :asked(purpose, amount, _) => "asked for {money(amount)} more, for “{purpose}”"
    :approved(purpose, amount) => "approved {money(amount)} for “{purpose}”"
    :refused(purpose) => "refused “{purpose}”"
    :withdrew(purpose) => "withdrew the request for “{purpose}”"
    :recorded(bought) => "recorded {bought.words(money, moment)}"
    // Only an earlier release's entry can have no difference.
    :corrected(from, to) if from == to => "changed which requests “{to.purpose}” was for"
    :corrected(from, to) => "corrected “{to.purpose}” {corrections(from, to, money, moment)}"
    :removed(bought) => "removed {bought.words(money, moment)}"
    :attached(purpose) => "attached a receipt for “{purpose}”"
    :offered(purpose, amount) if amount == 0 => "took back the offer to pay for “{purpose}”"
    :offered(purpose, amount) => "offered to pay {money(amount)} of “{purpose}”"
    :handed_in(owner_share) => "handed in the sheet, with the owner's share at {money(owner_share)}"
    :took_back => "took the sheet back"
    :returned(purposes) => "returned {purposes.map(it => "“{it}”").join(", ")} for discussion"
    :accepted(owner_share) => "accepted the sheet, with the owner's share at {money(owner_share)}"
    :wrote(some(purpose)) => "wrote about “{purpose}”"
    :wrote(none) => "wrote"
    :paid(amount) => "recorded paying {money(amount)}"
    :received(amount) => "recorded receiving {money(amount)}"
    :confirmed(amount) => "confirmed receiving {money(amount)}"
    :denied(amount) => "denied receiving {money(amount)}"
    :cancelled(amount) => "cancelled their payment of {money(amount)}"
  }
}

fn Bought.words(self, money: fn(Money) -> Text, moment: fn(Moment) -> Text) -> Text {
  named = if @requests is some(requests) and not requests.is_empty() {
    ", for {in_order(requests)}"
  } else {
    ""
  }

  charged = if @paid_by is :owner { ", {who_paid(@paid_by)}" } else { "" }
  "“{@purpose}” ({money(@amount)}, {@category.label}, bought {moment(@at)}{named}{charged})"
}

fn corrections(
  from: Bought,
  to: Bought,
  money: fn(Money) -> Text,
  moment: fn(Moment) -> Text,
) -> Text {
  // A new field won't compile until it's listed here.
  Bought { purpose, category, amount, at, paid_by, requests } = from
  var changes = List<Text>()
  if purpose != to.purpose { changes.push("from the name “{purpose}” to “{to.purpose}”") }
  if category != to.category { changes.push("from {category.label} to {to.category.label}") }
  if amount != to.amount { changes.push("from {money(amount)} to {money(to.amount)}") }
  if at != to.at {
    (was, is_now) = (moment(at), moment(to.at))

    // Even a second can decide a verdict, so two times in one minute are given in full.
    changes.push(
      if was == is_now {
        "from bought {was} ({at}) to bought {is_now} ({to.at})"
      } else {
        "from bought {was} to bought {is_now}"
      }
    )
  }

  if requests is some(was) and to.requests is some(is_now) and was != is_now {
    changes.push("from {in_order(was)} to {in_order(is_now)}")
  }

  if paid_by != to.paid_by {
    changes.push("from {who_paid(paid_by)} to {who_paid(to.paid_by)}")
  }

  changes.join(", and ")
}

// Two requests may have the same purpose, so each is numbered in the order that it was asked.
fn in_order(requests: [NamedRequest]) -> Text {
  if requests.is_empty() { return "no request" }
  requests.map(it => "“{it.purpose}” (request {it.id + 1})").join(" then ")
}

pub table who_paid(paid_by: Side) -> Str {
  :sitter => "paid by the sitter"
  :owner  => "charged to the owner"
}

pub fn all_terms(terms: Terms, money: fn(Money) -> Text) -> Text {
  limits = Category.all
    .filter(category => terms.limits.on(category) > 0)
    .map(category => "{category.label} {money(terms.limits.on(category))}")
  (limits + ["a wait of {wait_words(terms.wait)}"]).join(", ")
}

fn differences(from: Terms, to: Terms, money: fn(Money) -> Text) -> Text {
  var changes = List<Text>()
  for category in Category.all {
    (was, is_now) = (from.limits.on(category), to.limits.on(category))
    if was != is_now {
      changes.push("{category.label} from {money(was)} to {money(is_now)}")
    }
  }

  if from.wait != to.wait {
    changes.push("the wait from {wait_words(from.wait)} to {wait_words(to.wait)}")
  }

  changes.join(", ")
}

fn wait_words(wait: Wait) -> Text {
  if wait is not :until_answered { return Text(wait.label) }
  "“{wait.label}” (a request needs the owner's answer)"
}
