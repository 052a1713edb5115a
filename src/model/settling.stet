// The owner's share of what was spent, and the steps by which the two agree on it.
import calls
import /share/money { Limit, Money }
import /share/texts { Note }
import ./fair_changes { is_fair_to }
import ./judging
import ./lines { Line }
import ./spending
import ./stay { Stay }

// `owner_share` is what falls to the owner if they accept the sheet as it is, and `open_to_dispute`
// is the part of that which they may return.
pub data Settlement {
  permitted: Money,
  open_to_dispute: Money,
  sitter_pays: Money,
  owner_share: Money,
}

pub fn settlement(judged: [Line]) -> Settlement {
  spec spent = judged.sum(line => line.purchase.cost.amount)

  // Each cent is paid by one of the two, and the sitter never pays for what had permission.
  claim result.owner_share + result.sitter_pays == spent
  claim result.permitted == spent - judged.sum(line => line.split.unapproved)
  claim result.permitted <= result.owner_share <= spent
  claim result.sitter_pays == judged.sum(line => line.sitter_pays)
  claim result.open_to_dispute == result.owner_share - result.permitted

  permitted = judged.sum(line => line.purchase.cost.amount - line.split.unapproved)
  open_to_dispute = judged.sum(line => line.split.unapproved - line.sitter_pays)
  sitter_pays = judged.sum(line => line.sitter_pays)
  Settlement { permitted, open_to_dispute, sitter_pays, owner_share: permitted + open_to_dispute }
}

pub fn owner_share(stay: Stay) -> Money { settlement(lines.of(stay)).owner_share }

pub fn offer_to_pay(edit stay: Stay, id: Int, amount: Limit) {
  claim identical(stay, Stay { ..old stay, purchases: stay.purchases })
  claim spending.keeps_other_purchases(old stay, stay, id)
  claim fair_changes.keeps_verdicts(old stay, stay)
  claim if succeeds { is_fair_to(:record, old stay, stay, none) }

  claim if succeeds {
    any purchase in stay.purchases { purchase.id == id and purchase.offer == amount }
  }

  position = stay.position_of(id)
  check_offer(stay, id, amount)
  stay.purchases[position].offer = amount
  proof judging.later_decisions_change_nothing(old stay, stay)
}

fn check_offer(stay: Stay, id: Int, amount: Limit) {
  if not lines.of(stay).any(line => line.purchase.id == id and amount <= line.split.unapproved) {
    fail calls.invalid("That's more than the unapproved part.", field: "amount")
  }
}

pub fn hand_in(edit stay: Stay, now: Moment) {
  claim stay.stage is :handed_in(_)
  claim fair_changes.keeps_verdicts(old stay, stay)
  claim is_fair_to(:record, old stay, stay, now)

  at = stay.tick(now)
  stay.stage = :handed_in(at)
}

pub fn take_back(edit stay: Stay) {
  claim stay.stage is :open
  claim fair_changes.keeps_verdicts(old stay, stay)
  claim is_fair_to(:take_back, old stay, stay, none)

  stay.stage = :open
}

pub fn accept(edit stay: Stay, now: Moment) {
  claim stay.stage is :accepted(_)
  claim is_fair_to(:review, old stay, stay, now)

  at = stay.tick(now)
  stay.stage = :accepted(at)
}

pub fn return_parts(edit stay: Stay, purchase_ids: [Int], note: Note) {
  claim identical(stay, Stay { ..old stay, stage: stay.stage })
  claim if succeeds {
    stay.stage is :returned(ids, _) and every id: Int { ids.has(id) == purchase_ids.has(id) }
  }

  claim if succeeds { is_fair_to(:review, old stay, stay, none) }

  ids = checked_returns(stay, purchase_ids)
  stay.stage = :returned(ids, note)
}

// Returns each of the ids once.
fn checked_returns(stay: Stay, purchase_ids: [Int]) -> List<Int> {
  claim if lines.of(stay) returns judged {
    succeeds
      == (purchase_ids.size > 0 and every id in purchase_ids {
        any line in judged {
          line.purchase.id == id and line.sitter_pays < line.split.unapproved
        }
      })
  }

  claim if succeeds {
    every id: Int { result.has(id) == purchase_ids.has(id) }
  }

  if purchase_ids.is_empty() { fail calls.invalid("Choose at least one part to return.") }
  disputable = lines.of(stay).filter(it => it.is_open_to_dispute()).map(it => it.purchase.id)
  if not purchase_ids.all(id => disputable.has(id)) {
    fail calls.invalid("Only an unapproved part that you're asked to pay can be returned.")
  }

  disputable.filter(id => purchase_ids.has(id))
}
