// The words in which a purchase is judged.
import ./money { Price }

// The four groups that a cost is sorted into.
pub table Basis | label: Str {
  within_limit  | "Within the limit"
  approved      | "Approved"
  after_silence | "Allowed after silence"
  unapproved    | "Unapproved"
}

// Where a request stands at some moment. `silent` means that its wait is over, with no answer.
pub type Standing = not_asked | waiting | silent | approved(amount: Price) | refused | withdrawn
