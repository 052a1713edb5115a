// One house sit, with everything that decides how its purchases are judged.
import /share/details { Details, Side }
import /share/money { Currency }
import /share/terms { Terms }

// Terms that apply to whatever is bought after `since`, until the next ones.
pub data DatedTerms { since: Moment, terms: Terms }

pub data Stay {
  owner_id: Text,
  sitter_id: Text? = none,
  details: Details,
  currency: Currency,
  terms_history: List<DatedTerms>,  // Oldest first. Entries are only ever added.
} where not terms_history.is_empty()

pub fn Stay.side_of(self, user_id: Str) -> Side? {
  claim (result is some(:owner)) == (user_id == @owner_id)
  claim (result is none) == (user_id != @owner_id and @sitter_id != user_id)

  if user_id == @owner_id { return some(:owner) }
  if @sitter_id == user_id { some(:sitter) } else { none }
}

pub fn Stay.latest_terms(self) -> Terms { @terms_history[@terms_history.size - 1].terms }
