// The words in which a purchase is judged.
import fields
import ./money { Money, Price }

// The four groups that a cost is sorted into.
pub table Basis | label: Str {
  within_limit  | "Within the limit"
  approved      | "Approved"
  after_silence | "Allowed after silence"
  unapproved    | "Unapproved"
}

// How much of an amount is in each group.
pub data Split { within_limit: Money, approved: Money, after_silence: Money, unapproved: Money }

pub Split is fields.Fields

pub fn Split.part(self, basis: Basis) -> Money {
  match basis {
    :within_limit => @within_limit
    :approved => @approved
    :after_silence => @after_silence
    :unapproved => @unapproved
  }
}

// The page, the download and the claims on totals all get a group's amount from `part`.
pub proof fn each_part_is_its_own(split: Split) {
  claim split == Split {
    within_limit: split.part(:within_limit),
    approved: split.part(:approved),
    after_silence: split.part(:after_silence),
    unapproved: split.part(:unapproved),
  }
}

pub fn Split.total(self) -> Money { @within_limit + @approved + @after_silence + @unapproved }

// Where a request stands at some moment. `silent` means that its wait is over, with no answer, and
// `silence_ended` that the stay has come to an end since.
pub type Standing =
  | not_asked
  | waiting
  | silent
  | silence_ended
  | approved(amount: Price)
  | refused
  | withdrawn
