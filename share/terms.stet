// What an owner allows: a limit for each kind of spending, and how long to wait for an answer.
import ./money { Limit }

pub table Category | label: Str {
  pet_food         | "Pet food"
  vet              | "Vet visits"
  repairs          | "Repairs"
  household        | "Household"
  garden           | "Garden"
  other            | "Anything else"
}

// Each limit is for the whole stay. With a limit of 0, the sitter has to ask first.
pub data Limits {
  pet_food: Limit = 0,
  vet: Limit = 0,
  repairs: Limit = 0,
  household: Limit = 0,
  garden: Limit = 0,
  other: Limit = 0,
}

pub fn Limits.on(self, category: Category) -> Limit {
  match category {
    :pet_food => @pet_food
    :vet => @vet
    :repairs => @repairs
    :household => @household
    :garden => @garden
    :other => @other
  }
}

// A wait with no `length` never ends, so silence is never permission.
pub table Wait   | length: Duration? | label: Str {
  quarter_hour   | 15m               | "15 minutes"
  half_hour      | 30m               | "30 minutes"
  hour           | 1h                | "1 hour"
  two_hours      | 2h                | "2 hours"
  four_hours     | 4h                | "4 hours"
  eight_hours    | 8h                | "8 hours"
  half_day       | 12h               | "12 hours"
  day            | 24h               | "24 hours"
  two_days       | 48h               | "2 days"
  three_days     | 72h               | "3 days"
  week           | 168h              | "7 days"
  until_answered | none              | "Until I answer"
}

pub data Terms { limits: Limits, wait: Wait }
