import calls { Edit }
import tasks
import test_tabs { css }
import server/scenarios { TestClient, becomes_true, checkpoint, wait }
import /share/details { Details }
import ./helpers/scenes {
  attach_pdf, bought_now, olive_and_sam, paid_by, seen_stage, spend_in_every_group,
}
import ./helpers/screens { deeds, texts }
import ./history
import ./main { play }
import ./model/samples { sample_details, vet_ask }
import ./payments
import ./purchases
import ./requests
import ./sheet
import ./stays

with scenarios

fn handed_in() -> (TestClient, TestClient, Text) {
  (olive, sam, id) = olive_and_sam()
  spend_in_every_group(olive, sam, id)
  sam.send(Server.review.hand_in(id))
  (olive, sam, id)
}

test "an owner returns one part, the sitter offers to pay some of it, and the owner accepts"
    with test_tabs {
  play(() => {
    (olive, sam, id) = handed_in()
    (owner, sitter) = (olive.open_tab("/stays/{id}/sheet"), sam.open_tab("/stays/{id}/sheet"))
    expect owner.texts(css(".sums dd")) == ["$422.50", "$37.25", "$459.75"]
    expect owner.is_visible("The owner's share, if accepted")
    expect not sitter.is_visible("Record a purchase") and not sitter.is_visible("Accept the sheet")
    owner.click("Return unapproved parts")
    expect owner.texts(css("dialog fieldset label")) == ["Vet bill ($25.00)", "New lock ($12.25)"]
    owner.click("Vet bill ($25.00)")
    owner.type("What would you like to know?", "I said 30")
    owner.click("Return them")

    expect becomes_true(5s, () => sitter.is_visible("Olive: I said 30"))
    expect sitter.texts(css("tr:has(.returned) a")) == ["New lock"]
    wait(1s)
    sitter.click("New lock")
    sitter.type("I'll pay this much myself", "12.26")
    sitter.click("Offer")
    expect sitter.is_visible("That's more than the unapproved part.")
    sitter.type("I'll pay this much myself", "10")
    sitter.click("Offer")
    sitter.click("Close")
    sitter.click("Hand in the sheet")

    expect becomes_true(5s, () => owner.is_visible("Accept the sheet"))
    wait(1s)
    owner.click("Return unapproved parts")
    expect owner.texts(css("dialog fieldset label")) == ["Vet bill ($25.00)", "New lock ($2.25)"]
    owner.click("Cancel")
    owner.click("Accept the sheet")
    expect owner.has_text(css("dialog"), "You agree that the owner's share is $449.75.")
    expect owner.has_text(css("dialog"), "Without the unapproved parts: Olive owes Sam $422.50.")
    owner.click("Accept")
    expect becomes_true(5s, () => sitter.is_visible("The owner's share"))
    expect sitter.texts(css(".sums dd")) == ["$422.50", "$37.25", "−$10.00", "$449.75"]
  })
}

test "an owner can't return what had permission, or what the sitter is paying" {
  play(() => {
    (olive, sam, id) = olive_and_sam()
    spend_in_every_group(olive, sam, id)
    sam.send(Server.review.offer_to_pay(id, 3, 12.25))
    sam.send(Server.review.hand_in(id))
    choices: List<List<Int>> = [[], [1], [2, 1], [3], [99]]
    for ids in choices {
      expect olive.send(Server.review.return_parts(id, seen_stage(olive, id), ids, "")) fails e
        and e.kind is :invalid
    }
  })
}

test "an offer shrinks with the unapproved part that it was for" {
  play(() => {
    (olive, sam, id) = olive_and_sam()
    _ = sam.send(Server.purchases.record(id, bought_now("Kibble", :pet_food, 40)))
    _ = sam.send(Server.purchases.record(id, bought_now("More kibble", :pet_food, 45)))
    sam.send(Server.review.offer_to_pay(id, 2, 25))
    first = copy sam.send(Server.sheet.get(id)).lines[0].purchase
    sam.send(Server.purchases.remove(id, Seen.of(first)))
    expect olive.send(Server.sheet.get(id)).settlement.owner_share == 45
  })
}

test "an owner can't decide on a sheet that was changed and handed in again behind their screen" {
  play(() => {
    (olive, sam, id) = handed_in()
    seen = seen_stage(olive, id)
    sam.send(Server.review.take_back(id))
    expect olive.send(Server.review.accept(id, seen)) fails e and e.kind is :forbidden
    _ = sam.send(Server.purchases.record(id, bought_now("Caviar", :pet_food, 900)))
    sam.send(Server.review.hand_in(id))
    expect olive.send(Server.review.accept(id, seen)) fails e and e.message == changed_since
    expect olive.send(Server.review.return_parts(id, seen, [2], "")) fails e
      and e.message == changed_since
  })
}

test "an owner who is confirming one sum can't be made to accept another" with test_tabs {
  play(() => {
    (olive, sam, id) = handed_in()
    owner = olive.open_tab("/stays/{id}/sheet")
    owner.click("Accept the sheet")
    expect owner.has_text(css("dialog"), "You agree that the owner's share is $459.75.")

    // The page misses the taking back, so its buttons stay, and then it catches up.
    owner.set_network(:offline)
    sam.send(Server.review.take_back(id))
    _ = sam.send(Server.purchases.record(id, bought_now("Caviar", :pet_food, 900)))
    sam.send(Server.review.hand_in(id))
    owner.set_network(:ok)
    expect becomes_true(60s, () => owner.screen().contains("$1,359.75"))
    wait(10s)
    owner.click("Accept")
    wait(5s)
    expect seen_stage(sam, id).value is :handed_in(_)

    owner.click("Accept the sheet")
    expect owner.has_text(css("dialog"), "You agree that the owner's share is $1,359.75.")
    owner.click("Accept")
    expect seen_stage(sam, id).value is :accepted(_)
  })
}

test "an owner who is returning one sheet can't be made to return another" with test_tabs {
  play(() => {
    (olive, sam, id) = handed_in()
    owner = olive.open_tab("/stays/{id}/sheet")
    owner.click("Return unapproved parts")
    owner.type("What would you like to know?", "Why so much?")
    owner.set_network(:offline)
    sam.send(Server.review.take_back(id))
    _ = sam.send(Server.purchases.record(id, bought_now("Caviar", :pet_food, 900)))
    sam.send(Server.review.hand_in(id))
    owner.set_network(:ok)
    wait(1m)
    owner.click("Return them")
    expect owner.has_text(css("dialog"), "That wasn't saved")
    expect seen_stage(sam, id).value is :handed_in(_)

    wait(5s)
    owner.click("Return them")
    expect seen_stage(sam, id).value == :returned([2, 3, 4], "Why so much?")
  })
}

test "a sheet that's handed in is locked, only its owner can accept it, and that's final" {
  play(() => {
    (olive, sam, id) = handed_in()
    more = Server.purchases.record(id, bought_now("Treats", :pet_food, 5))
    expect sam.send(more) fails e and e.message.contains("Take it back")
    expect sam.send(Server.review.offer_to_pay(id, 2, 1)) fails e and e.kind is :forbidden
    expect sam.send(Server.review.accept(id, seen_stage(sam, id))) fails e and e.kind is :forbidden
    expect olive.send(Server.review.take_back(id)) fails e and e.kind is :forbidden

    olive.send(Server.review.accept(id, seen_stage(olive, id)))
    for call in [
      sam.new_call(more),
      sam.new_call(Server.review.take_back(id)),
      sam.new_call(Server.requests.post(id, vet_ask(5))),
      olive.new_call(Server.requests.refuse(id, 0, "")),
      olive.new_call(Server.review.return_parts(id, seen_stage(olive, id), [2], "")),
    ] {
      expect call.send().contains("The sheet has been accepted")
    }
  })
}

test "a request that's waiting when the sheet is accepted never becomes allowed" with test_tabs {
  play(() => {
    (olive, sam, id) = handed_in()
    sam.send(Server.requests.post(id, vet_ask(5)))
    olive.send(Server.review.accept(id, seen_stage(olive, id)))
    wait(5h)
    expect sam.open_tab("/stays/{id}").is_visible("Unanswered when the stay closed")
  })
}

test "the notes leave the sitter's screens when the sheet is accepted, and all else stays"
    with test_tabs {
  play(() => {
    (olive, sam, id) = olive_and_sam()
    with_notes = Details { ..sample_details(), instructions: "Alarm 4821" }
    _ = olive.send(Server.stays.describe(id, Edit.of(sample_details(), with_notes)))
    spend_in_every_group(olive, sam, id)
    sam.send(attach_pdf(id, 1, "the kibble's receipt"))
    (tab, since) = (sam.open_tab("/stays/{id}"), checkpoint())
    expect tab.is_visible("Alarm 4821")
    sam.send(Server.review.hand_in(id))
    expect becomes_true(5s, () => tab.is_visible("Sheet handed in"))
      and tab.is_visible("Alarm 4821")
    olive.send(Server.review.return_parts(id, seen_stage(olive, id), [3], ""))
    expect becomes_true(5s, () => tab.is_visible("Sheet returned")) and tab.is_visible("Alarm 4821")

    elsewhere = sam.open_tab("/stays/{id}")
    elsewhere.click("Your stays")
    sam.send(Server.review.hand_in(id))
    olive.send(Server.review.accept(id, seen_stage(olive, id)))
    hidden = "The notes for the sitter are hidden because the stay is closed."
    expect becomes_true(5s, () => tab.is_visible(hidden)) and not tab.screen().contains("4821")
    elsewhere.back()
    expect elsewhere.is_visible(hidden) and not elsewhere.screen().contains("4821")
    expect sam.send(Server.stays.heading(id)).details == sample_details()
    expect sam.send(Server.stays.mine())[0].heading.details == sample_details()
    wait(5s)
    expect not since.outgoing_calls("MAIL sam@example.com").any(mail => mail.contains("Alarm"))

    expect sam.send(Server.sheet.get(id)) == olive.send(Server.sheet.get(id))
    expect sam.get("/receipts/{id}/1").contains("the kibble's receipt")
    sam.send(Server.history.write(id, none, "Thanks!"))
    expect olive.open_tab("/stays/{id}").is_visible("Alarm 4821")
  })
}

test "a payment doesn't stop an acceptance, and those after it neither show nor lose the notes"
    with test_tabs {
  play(() => {
    (olive, sam, id) = olive_and_sam()
    with_notes = Details { ..sample_details(), instructions: "Alarm 4821" }
    _ = olive.send(Server.stays.describe(id, Edit.of(sample_details(), with_notes)))
    _ = sam.send(Server.purchases.record(id, bought_now("Vet bill", :vet, 150)))
    sam.send(Server.review.hand_in(id))
    owner = olive.open_tab("/stays/{id}/sheet")
    sam.send(paid_by(:owner, id, 100))
    expect becomes_true(5s, () => owner.is_visible("Olive owes Sam $50.00 if accepted"))
    owner.click("Accept the sheet")
    expect owner.has_text(css("dialog"), "You agree that the owner's share is $150.00.")
    expect owner.has_text(css("dialog"), "Olive owes Sam $50.00 if accepted")
    owner.click("Accept")
    expect owner.texts(css(".who-owes p")) == ["Olive owes Sam $50.00"]

    (accepted, since) = (sam.send(Server.sheet.get(id)), checkpoint())
    olive.send(paid_by(:owner, id, 50))
    for reply in [
      sam.post_call(Server.payments.take_step(id, 1, :confirm)),
      sam.post_call(paid_by(:sitter, id, 1)),
      sam.post_call(Server.payments.take_step(id, 2, :cancel)),
      sam.post_call(Server.payments.list(id)),
      sam.post_call(Server.sheet.get(id)),
      sam.post_call(Server.stays.heading(id)),
      sam.post_call(Server.stays.mine()),
      sam.post_call(Server.history.list(id, none, none)),
    ] {
      expect reply.status() == 200 and not reply.contains("Alarm")
    }

    settled = sam.send(Server.sheet.get(id))
    expect settled.balance.is_settled
    expect sheet.Sheet { ..settled, balance: accepted.balance } == accepted
    expect olive.open_tab("/stays/{id}").is_visible("Alarm 4821")
    olive.send(Server.payments.take_step(id, 1, :cancel))
    expect sam.send(Server.sheet.get(id)) == accepted and not accepted.balance.is_settled
    wait(5s)
    expect not since.outgoing_calls("MAIL sam@example.com").any(mail => mail.contains("Alarm"))
  })
}

test "a payment that's recorded while the owner is accepting or returning doesn't stop them"
    with test_tabs {
  play(() => {
    (olive, sam, id) = handed_in()
    (first, second) =
      each(("Accept the sheet", "Accept"), ("Return unapproved parts", "Return them"))
    owner = olive.open_tab("/stays/{id}/sheet")
    owner.click(first)
    sam.send(paid_by(:owner, id, 100))
    expect becomes_true(5s, () => owner.screen().contains("Olive owes Sam $359.75"))
    owner.click(second)
    expect seen_stage(sam, id).value is :accepted(_) | :returned(_, _)
  })
}

test "of an acceptance and a taking back that cross, just one counts" {
  play(() => {
    (olive, sam, id) = handed_in()
    simulate(only: [], () => {
      crossing = [
        olive.new_call(Server.review.accept(id, seen_stage(olive, id))),
        sam.new_call(Server.review.take_back(id)),
      ]
      saved = tasks.map_index(2, i => crossing[i].send().status() == 200)
      expect saved[0] != saved[1]
      expect (seen_stage(sam, id).value is :accepted(_)) == saved[0]
    })
  })
}

test "an offer comes back with its unapproved part, until the sitter offers 0" with test_tabs {
  play(() => {
    (olive, sam, id) = olive_and_sam()
    _ = sam.send(Server.purchases.record(id, bought_now("Vet bill", :vet, 300)))
    tab = sam.open_tab("/stays/{id}/sheet?purchase=1")
    tab.type("I'll pay this much myself", "80")
    tab.click("Offer")
    expect olive.send(Server.sheet.get(id)).settlement.owner_share == 220
    for (cost, owner_share) in [("150", "$150.00"), ("300", "$220.00")] {
      tab.click("Edit")
      tab.type("What did it cost?", cost)
      tab.click("Save")
      expect texts(tab, ".sum dd") == [owner_share]
    }

    tab.type("I'll pay this much myself", "0")
    tab.click("Offer")
    expect olive.send(Server.sheet.get(id)).settlement.owner_share == 300
    expect deeds(tab)[0] == "Sam took back the offer to pay for “Vet bill”"
  })
}
