// How far a stay's sheet has got.
import ./texts { Note }

// The time in `handed_in` tells one handing in from the next, so that an owner can't decide on a
// sheet that has been taken back and changed since they saw it.
pub type Stage =
  | open
  | handed_in(at: Moment)
  | returned(purchase_ids: List<Int>, note: Note)
  | accepted(at: Moment)
