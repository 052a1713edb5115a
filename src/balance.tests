// The balance, as the two people see it.
import test_tabs { BrowserTab, css }
import server/scenarios { TestClient, wait }
import ./helpers/accounts { joined, signed_in }
import ./helpers/scenes {
  bought_now, charged_to_owner, olive_and_sam, paid_by, sample_plan, seen_stage,
}
import ./limits
import ./main { play }
import ./payments
import ./purchases
import ./review
import ./sheet
import ./stays

with scenarios

data Tabs { owner: BrowserTab, sitter: BrowserTab }

fn open_balance(olive: TestClient, sam: TestClient, id: Str) -> Tabs {
  Tabs { owner: olive.open_tab("/stays/{id}/balance"), sitter: sam.open_tab("/stays/{id}/balance") }
}

// What both screens show, once they've caught up.
fn Tabs.texts(self, selector: Literal) -> List<Text> {
  wait(5s)
  shown = @owner.texts(css(selector))
  expect @sitter.texts(css(selector)) == shown
  shown
}

fn Tabs.who_owes(self) -> List<Text> { @texts(".who-owes p") }
fn Tabs.is_settled(self) -> Bool { @texts(".balance .badge") == ["Settled"] }

fn record_payment(tab: BrowserTab, who: Str, amount: Str) {
  tab.click("Record a payment")
  tab.click(who)
  tab.type("How much?", amount)
  tab.click("Record it")
}

fn answer(tab: BrowserTab, verb: Str, payment: Str) {
  tab.click("{verb} {payment}")
  tab.click("{verb} it")
}

fn hand_in_and_accept(olive: TestClient, sam: TestClient, id: Str) {
  sam.send(Server.review.hand_in(id))
  olive.send(Server.review.accept(id, seen_stage(olive, id)))
}

test "cash that was left, and the change from it, each count once they're confirmed"
    with test_tabs {
  play(() => {
    var (olive, sam, id) = olive_and_sam()
    olive.send(paid_by(:owner, id, 300))
    expect olive.send(Server.payments.take_step(id, 0, :confirm)) fails e and e.kind is :forbidden
    _ = sam.send(Server.purchases.record(id, bought_now("Kibble", :pet_food, 42)))
    expect olive.send(Server.sheet.get(id)).balance.debt == :owner_owes(42)
    wait(24h * 30)
    (olive, sam) = (signed_in("Olive"), signed_in("Sam"))  // A session doesn't last that long.
    both = open_balance(olive, sam, id)
    expect both.who_owes() == ["Olive owes Sam $42.00 if accepted"]
    expect both.owner.texts(css(".payment :is(.badge, button)")) == ["Waiting for Sam", "Cancel"]
    expect both.sitter.texts(css(".payment :is(.badge, button)"))
      == ["Awaits your answer", "Confirm", "Deny"]
    answer(both.sitter, "Confirm", "$300.00 from Olive")
    expect both.who_owes() == ["Sam owes Olive $258.00 if accepted"]

    hand_in_and_accept(olive, sam, id)
    record_payment(both.sitter, "I paid Olive", "258")
    expect both.who_owes() == ["Sam owes Olive $258.00"] and not both.is_settled()
    answer(both.owner, "Confirm", "$258.00 from Sam")
    expect both.who_owes() == ["Nothing is owed"] and both.is_settled()
    expect both.texts(".balance dt") == [
      "The owner's share",
      "Less purchases charged to Olive",
      "Less counted payments to Sam",
      "Plus counted payments to Olive",
    ]
    expect both.texts(".balance dd") == ["$42.00", "$0.00", "$300.00", "$258.00"]
    expect both.texts(".payment h3") == ["Sam to Olive", "Olive to Sam"]
  })
}

test "cash is no permission to spend" with test_tabs {
  play(() => {
    (olive, sam, id) = olive_and_sam()
    (both, unspent) = (open_balance(olive, sam, id), sam.send(Server.limits.current(id)))
    both.sitter.click("Record a payment")
    both.sitter.type("How much?", "300")
    both.sitter.type("A note, if you like", "From the jar")
    both.sitter.click("Record it")
    expect sam.send(Server.payments.list(id)).is_empty()  // Who paid has to be chosen.
    both.sitter.click("Olive paid me")
    both.sitter.click("Record it")
    expect both.texts(".payment :is(.amount, .typed, .badge)")
      == ["$300.00", "From the jar", "Counted"]
    expect both.texts(".payment small")[0].starts_with("Recorded by Sam, Mar 1, 9:00")
    expect sam.send(Server.limits.current(id)) == unspent

    _ = sam.send(Server.purchases.record(id, bought_now("Kibble", :pet_food, 100)))
    totals = sam.send(Server.sheet.get(id)).totals
    expect (totals.within_limit, totals.unapproved) == (60, 40)
    expect both.who_owes() == [
      "Sam owes Olive $200.00 if accepted",
      "Without the unapproved parts: Sam owes Olive $240.00",
    ]
    sam.send(Server.review.hand_in(id))
    olive.send(Server.review.return_parts(id, seen_stage(olive, id), [1], ""))

    // Accepting agrees to the unapproved part.
    hand_in_and_accept(olive, sam, id)
    expect both.who_owes() == ["Sam owes Olive $200.00"]
  })
}

test "a sitter who offers to pay part of what was charged to the owner owes that" with test_tabs {
  play(() => {
    (olive, sam, id) = olive_and_sam()
    _ = sam.send(Server.purchases.record(id, charged_to_owner(bought_now("Vet bill", :vet, 260))))
    _ = sam.send(Server.purchases.record(id, bought_now("Medicine", :vet, 30)))
    both = open_balance(olive, sam, id)
    without: Text = "Without the unapproved parts: Sam owes Olive $60.00"
    expect both.texts(".balance dd") == ["$290.00", "$260.00", "$0.00", "$0.00"]
    expect both.who_owes() == ["Olive owes Sam $30.00 if accepted", without]
    sam.send(Server.review.offer_to_pay(id, 1, 60))
    expect both.texts(".balance dd") == ["$230.00", "$260.00", "$0.00", "$0.00"]
    expect both.who_owes() == ["Sam owes Olive $30.00 if accepted", without]
    expect olive.get("/downloads/{id}").body.lines()[1..] == [
      "2027-03-01 09:00,Vet bill,Vet visits,260.00,200.00,0.00,0.00,60.00,60.00,Owner",
      "2027-03-01 09:00,Medicine,Vet visits,30.00,0.00,0.00,0.00,30.00,0.00,Sitter",
    ]

    sam.send(Server.review.offer_to_pay(id, 2, 30))
    expect both.who_owes() == ["Sam owes Olive $60.00 if accepted"]
  })
}

test "a mistaken payment is cancelled by its payer, and a waiting one unsettles a stay"
    with test_tabs {
  play(() => {
    (olive, sam, id) = olive_and_sam()
    hand_in_and_accept(olive, sam, id)
    both = open_balance(olive, sam, id)
    expect both.is_settled() and both.texts(".payment").is_empty()
    record_payment(both.sitter, "Olive paid me", "3000")
    expect both.who_owes() == ["Sam owes Olive $3,000.00"]
      and both.sitter.count(css(".payment button")) == 0
    expect sam.send(Server.payments.take_step(id, 0, :cancel)) fails e and e.kind is :forbidden
    expect sam.send(Server.payments.take_step(id, 0, :deny)) fails e and e.kind is :forbidden
    answer(both.owner, "Cancel", "$3,000.00 from Olive")
    expect both.texts(".payment :is(.badge, button)") == ["Cancelled"] and both.is_settled()
    expect sam.send(Server.payments.take_step(id, 0, :confirm)) fails e
      and e.message == "This payment has been cancelled."

    record_payment(both.sitter, "I paid Olive", "20")
    expect both.who_owes() == ["Nothing is owed"] and not both.is_settled()
    answer(both.owner, "Deny", "$20.00 from Sam")
    expect both.texts(".payment :is(.badge, button)") == ["Denied", "Cancelled"]
      and both.is_settled()
    expect olive.send(Server.payments.take_step(id, 1, :confirm)) fails e
      and e.message == "This payment has been denied."
  })
}

test "a stay with no sitter has no payment to record" with test_tabs {
  play(() => {
    olive = joined("Olive")
    tab = olive.open_tab("/stays/{olive.send(Server.stays.create(sample_plan()))}")
    tab.click("Balance")
    expect tab.is_visible("You can record a payment once your sitter has accepted.")
    expect tab.is_visible("Nothing is owed") and not tab.is_visible("Record a payment")
  })
}
