// Values that the tests start from, and a way to read back their verdicts.
import time
import /share/details { Details }
import /share/money { Limit, Money, Price }
import /share/permission { Basis }
import /share/terms { Limits, Terms, Wait }
import /share/texts { Note, Purpose }
import ./judging
import ./last_day { DatedLastDay }
import ./purchase { Cost, RequestIds }
import ./request { Ask }
import ./stay { DatedTerms, Stay }

pub fn march(day: Int) -> time.Date { time.Date.of(2027, 3, day) else panic("March has that day") }

// The moment that's `elapsed` after the sample stay was set up.
pub fn after(elapsed: Duration) -> Moment { march(1).start_of_day() + elapsed }

// A time in UTC.
pub fn on_march(day: Int, time_of_day: Duration) -> Moment {
  march(day).start_of_day() + time_of_day
}

pub fn sample_details() -> Details {
  Details { home: "Rose Cottage", first_day: march(1), last_day: march(14) }
}

pub fn ending_on(last_day: time.Date) -> Details { Details { ..sample_details(), last_day } }

pub fn sample_terms(wait: Wait = :four_hours) -> Terms {
  Terms { limits: Limits { pet_food: 60, vet: 200, repairs: 100 }, wait }
}

// Olive owns this one, and has no sitter yet.
pub fn sample_stay() -> Stay {
  Stay {
    owner_id: "olive",
    details: sample_details(),
    currency: :usd,
    terms_history: [DatedTerms { since: after(0s), terms: sample_terms() }],
    last_days: [DatedLastDay.first(march(14), after(0s))],
    changed_at: after(0s),
  }
}

// The same, with Sam as its sitter.
pub fn staffed_stay() -> Stay { Stay { ..sample_stay(), sitter_id: "sam" } }

pub fn vet_ask(amount: Price) -> Ask { Ask { category: :vet, amount, purpose: "X-ray" } }

pub fn garden_ask(purpose: Purpose, amount: Price, note: Note = "") -> Ask {
  Ask { category: :garden, amount, purpose, note }
}

pub fn vet_cost(amount: Price, elapsed: Duration, request_ids: RequestIds = []) -> Cost {
  Cost { purpose: "Vet bill", category: :vet, amount, bought_at: after(elapsed), request_ids }
}

pub fn vet_limit(vet: Limit) -> Terms { Terms { ..sample_terms(), limits: Limits { vet } } }

// For each purchase: within the limit, approved, allowed after silence, and unapproved.
pub fn groups(stay: Stay) -> List<List<Money>> {
  judging.verdicts(stay).map(verdict => Basis.all.map(basis => verdict.split().part(basis)))
}
