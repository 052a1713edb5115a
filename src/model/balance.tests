// Compares the balance with a slow model that knows nothing about shares or lists of payments. It
// follows the money in and out of the sitter's pocket, and the owner owes whatever is missing.
import /share/money { Price }
import ./payment { Step, Transfer }
import ./purchase { Cost }
import ./samples { after, staffed_stay, vet_cost }
import ./spending

type Cents = Int where 1 <= it <= 30_000
type Pick = Int where 0 <= it <= 3

type Turn =
  | buy(paid_by: Side, cents: Cents)
  // It's unapproved, and the sitter offers to pay it all.
  | buy_a_gift(paid_by: Side, cents: Cents)
  | pay(payer: Side, by: Side, cents: Cents)
  | answer(id: Pick, step: Step, by: Side)

fn price(cents: Cents) -> Price { Price.of(Money.units(cents)) else panic("it fits") }

fn cents_on_owner(debt: Debt) -> Int {
  match debt {
    :nothing => 0
    :owner_owes(amount) => amount.units
    :sitter_owes(amount) => -amount.units
  }
}

test "the owner owes what the sitter is out of pocket, and no step favors whoever takes it" (
  turns: List<Turn>,
) {
  var stay = staffed_stay(), payments = List<Payment>(), pocket = 0, vet_bills = 0
  var in_pocket = List<Int>(), on_offer = List<Int>()  // For each payment.
  for turn in turns[..min(turns.size, 60)] {
    owed_before = cents_on_owner(of(lines.of(stay), payments, :open).debt)
    match turn {
      :buy(paid_by, cents) => {
        _ = spending.record(edit stay, vet_cost(price(cents), 1h), after(2h), paid_by: paid_by)
        vet_bills += cents
        if paid_by is :sitter { pocket -= cents }
      }
      :buy_a_gift(paid_by, cents) => {
        gift = Cost { ..vet_cost(price(cents), 1h), category: :other }
        id = spending.record(edit stay, gift, after(2h), paid_by: paid_by)
        settling.offer_to_pay(edit stay, id, price(cents))
        if paid_by is :owner { pocket += cents }
      }
      :pay(payer, by, cents) => {
        payment.record(edit payments, Transfer { payer, amount: price(cents) }, by, after(2h))
        on_offer.push(if payer is :owner { cents } else { -cents })
        in_pocket.push(if by == payer { 0 } else { on_offer[on_offer.size - 1] })
      }
      :answer(id, step, by) => {
        payment.take_step(edit payments, id, step, by) catch _ { continue }
        in_pocket[id] = if step is :confirm { on_offer[id] } else { 0 }
      }
    }

    balance = of(lines.of(stay), payments, :open)
    owed = cents_on_owner(balance.debt)
    expect owed == -pocket - in_pocket.sum()
    over_the_limit = vet_bills - 20_000
    expect balance.without_unapproved.map(cents_on_owner)
      == if over_the_limit > 0 { some(owed - over_the_limit) } else { none }
    if turn is :pay(_, by, _) | :answer(_, _, by) {
      expect if by is :owner { owed >= owed_before } else { owed <= owed_before }
    }
  }
}

test "a stay is settled just while it's accepted, nothing is owed and no payment is waiting" {
  accepted = Stage.accepted(after(3h))
  expect of([], [], accepted).is_settled
  expect not of([], [], each(Stage.open, :handed_in(after(3h)), :returned([], ""))).is_settled

  var payments = List<Payment>()
  payment.record(edit payments, Transfer { payer: :sitter, amount: 0.01 }, :sitter, after(4h))
  expect of([], payments, accepted).debt is :nothing and not of([], payments, accepted).is_settled
  payment.take_step(edit payments, 0, :confirm, :owner)
  expect of([], payments, accepted).debt == :owner_owes(0.01)
  expect not of([], payments, accepted).is_settled
  payment.take_step(edit payments, 0, :cancel, :sitter)
  expect of([], payments, accepted).is_settled
}
