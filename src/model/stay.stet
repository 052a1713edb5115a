// One house sit, with everything that decides how its purchases are judged.
import calls
import server/store
import /share/details { Details, over_at }
import /share/money { Currency }
import /share/parties { Side }
import /share/stage { Stage }
import /share/terms { Terms }
import ./last_day { DatedLastDay }
import ./purchase { Purchase }
import ./request { Outlook, Request }
import ./stay_time { StayTime }

// Terms that apply to whatever is bought from `since` on, until the next ones.
pub data DatedTerms { since: Moment, terms: Terms }

// Terms, last days and requests are only ever added, oldest first.
pub data Stay {
  owner_id: Text,
  sitter_id: Text? = none,
  invited: Text? = none,  // An email address with A to Z in lower case, until its holder answers.
  details: Details,
  currency: Currency,
  terms_history: List<DatedTerms>,
  last_days: List<DatedLastDay>,  // The latest is the one in `details`.
  requests: List<Request> = [],
  purchases: List<Purchase> = [],
  next_purchase_id: Int = 1,
  stage: Stage = :open,
  changed_at: Moment,
}
  where not terms_history.is_empty()
    and not last_days.is_empty()
    and purchases.all(it => it.cost.bought_at <= changed_at)

pub Stay is store.Row {
  version = 2

  // Silence used to have no end. So it only gets one after the stay's last change, which leaves
  // every recorded purchase, and every accepted sheet, judged as it was.
  fn upgrade(take old: StayV1) -> Stay {
    (since, day) = (old.changed_at + 1us, old.details.last_day)
    Stay {
      owner_id: old.owner_id,
      sitter_id: old.sitter_id,
      invited: old.invited,
      details: old.details,
      currency: old.currency,
      terms_history: old.terms_history,
      last_days: [DatedLastDay { since, day, silence_ends: max(since, over_at(day)) }],
      requests: old.requests,
      purchases: old.purchases,
      next_purchase_id: old.next_purchase_id,
      stage: old.stage,
      changed_at: old.changed_at,
    }
  }
}

// A stay as it was saved while its last day was only a reminder.
data StayV1 {
  owner_id: Text,
  sitter_id: Text? = none,
  invited: Text? = none,
  details: Details,
  currency: Currency,
  terms_history: List<DatedTerms>,
  requests: List<Request> = [],
  purchases: List<Purchase> = [],
  next_purchase_id: Int = 1,
  stage: Stage = :open,
  changed_at: Moment,
} where not terms_history.is_empty() and purchases.all(it => it.cost.bought_at <= changed_at)

pub StayV1 is store.Row

pub fn Stay.side_of(self, user_id: Str) -> Side? {
  claim (result is some(:owner)) == (user_id == @owner_id)
  claim (result is none) == (user_id != @owner_id and @sitter_id != user_id)

  if user_id == @owner_id { return some(:owner) }
  if @sitter_id == user_id { some(:sitter) } else { none }
}

pub fn Stay.without_notes(self) -> Stay {
  Stay { ..self, details: Details { ..@details, instructions: "" } }
}

pub fn Stay.latest_terms(self) -> Terms { @terms_history[@terms_history.size - 1].terms }

pub fn Stay.latest_last_day(self) -> DatedLastDay { @last_days[@last_days.size - 1] }

pub fn Stay.time_at(self, at: Moment) -> StayTime {
  claim result.at == at

  // Silence ends neither before nor after noon UTC on the day after the last day.
  claim (result.silence_ends is some(end) and end <= at)
    == (last_day.in_force(@last_days, at) is some(dated)
      and dated.day.start_of_day() + 24h + 12h <= at)

  stay_time.of(@last_days, at)
}

// For a request that's posted at `at`, under the latest wait.
pub fn Stay.outlook_if_asked(self, at: Moment) -> Outlook {
  request.outlook(@latest_terms().wait, at, @time_at(at))
}

pub fn Stay.position_of(self, purchase_id: Int) -> Size {
  claim if succeeds {
    result < @purchases.size and @purchases[result].id == purchase_id
  }

  @purchases.find_where(purchase => purchase.id == purchase_id)
    else fail calls.not_found("That purchase has been removed.")
}

pub fn Stay.purchase(self, id: Int) -> Purchase { @purchases[@position_of(id)] }

// The time by the stay's own clock, which is always after its last change. So an owner's decision
// comes after every recorded purchase, even in the same millisecond, or if the server's clock has
// been set back.
pub fn Stay.present(self, now: Moment) -> Moment {
  claim result > @changed_at and result >= now

  // It's the server's time whenever it can be, and otherwise moves too little to hurry a wait.
  claim if now > @changed_at + 1us { result == now } else { result == @changed_at + 1us }

  present = max(now, @changed_at + 1us)
  if present <= @changed_at { panic("a Moment has room for thousands of years more") }
  present
}

// Returns the time for a change that's about to be made.
pub fn Stay.tick(edit self, now: Moment) -> Moment {
  @changed_at = @present(now)
  @changed_at
}
