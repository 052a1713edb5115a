// Why a purchase was judged as it was, a permission at a time.
import ../../share/money { Money }
import ../../share/permission { Basis, Standing }
import ../../src/sheet { Line, RequestUse }
import ../../src/stays { Heading }
import ./wording

pub view Reasons(stay: Heading, line: Line) {
  <ul class="reasons">
    for use in line.requests.sorted_by(it => order_of_use(it.standing)) {
      <Reason
        stay={stay}
        basis={if use.standing is :silent { :after_silence } else { :approved }}
        amount={use.covered}
        why={about_request(stay, use)}
      />
    }
    if line.silence_ended is some(at) {
      <Reason
        stay={stay}
        basis={:after_silence}
        amount={0}
        why="The stay was over, so silence allowed nothing from {wording.deadline(at)}."
      />
    }
    <Reason
      stay={stay}
      basis={:within_limit}
      amount={line.split.within_limit}
      why={about_limit(stay, line)}
    />
    if line.split.unapproved > 0 {
      <Reason
        stay={stay}
        basis={:unapproved}
        amount={line.split.unapproved}
        why="No permission covered this part."
      />
    }
  </ul>
}

// Requests are listed as they're used, and then come those that were passed over.
table order_of_use(standing: Standing) -> Int {
  :approved(_) => 1
  :silent      => 2
  else         => 3
}

// A permission that covered nothing is still listed, since that's what needs explaining.
view Reason(stay: Heading, basis: Basis, amount: Money, why: Str) {
  <li class={if amount > 0 { basis.name } else { "unused" }}>
    if amount > 0 {
      <strong class="dot">"{wording.money(stay, amount)} {basis.label.lower_ascii()}"</strong>
    }
    <span>{why}</span>
  </li>
}

fn about_limit(stay: Heading, line: Line) -> Text {
  cost = line.purchase.cost
  if line.limit == 0 {
    return "“{cost.category.label}” had no allowance at the time."
  }

  limit = "The limit for “{cost.category.label}” was {wording.money(stay, line.limit)} at the time"
  match (line.split.within_limit > 0, line.split.unapproved > 0) {
    (true, false) => "{limit}."
    (true, true) => "{limit}, and this took all that was left of it."
    (false, false) => "{limit}, and this needed none of it."
    (false, true) => "{limit}, and it had all been used."
  }
}

fn about_request(stay: Heading, use: RequestUse) -> Text {
  name = "“{use.purpose}”"
  but_used_up = if use.was_used_up { ", but it had all been used" } else { "" }
  match (use.standing, use.wait_ends.map(wording.deadline)) {
    (:not_asked, _) =>
      "{name} wasn't asked until {wording.moment(use.asked_at)}, after this purchase."
    (:waiting | :silent, none) => "{name} needed the owner's answer, and had none yet."
    (:waiting, some(wait_ends)) => "{name} had no answer yet, and its wait ran until {wait_ends}."
    (:silent, some(wait_ends)) => "{name} asked for {wording.money(stay, use.amount)}, and had no answer when its wait ended on {wait_ends}{but_used_up}."
    (:silence_ended, _) => "{name} had no answer, and silence had ended."
    (:approved(amount), _) =>
      "{name} had been approved up to {wording.money(stay, amount)}{but_used_up}."
    (:refused, _) => "{name} had already been refused."
    (:withdrawn, _) => "{name} had already been withdrawn."
  }
}
