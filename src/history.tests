import calls { Edit }
import test_tabs { css }
import server/scenarios { becomes_true, wait }
import /share/terms { Terms }
import ./invitations { olive_and_sam }
import ./limits
import ./main { play }
import ./model/samples { ending_on, march, sample_details, sample_terms, vet_ask }
import ./payments { paid_by }
import ./purchases { bought_now, spend_in_every_group }
import ./requests
import ./review { seen_stage }
import ./stays { sample_plan }

with scenarios

test "the history says who did what, newest first" with test_tabs {
  play(() => {
    (olive, sam, id) = olive_and_sam()
    spend_in_every_group(olive, sam, id)
    var lower = Terms { ..sample_terms(), wait: :hour }
    lower.limits.vet = 50
    _ = olive.send(Server.limits.change(id, Edit.of(sample_terms(), lower)))
    sam.send(Server.review.hand_in(id))
    olive.send(Server.review.return_parts(id, seen_stage(olive, id), [3], "Why so much?"))
    sam.send(Server.review.offer_to_pay(id, 3, 10))
    sam.send(Server.review.hand_in(id))
    olive.send(Server.review.accept(id, seen_stage(olive, id)))

    tab = sam.open_tab("/stays/{id}/discussion")
    expect tab.texts(css(".deed")).map(text => Text(text.cut_text(", bought").0)) == [
      "Olive accepted the sheet, with the owner's share at $449.75",
      "Sam handed in the sheet, with the owner's share at $449.75",
      "Sam offered to pay $10.00 of “New lock”",
      "Olive returned “New lock” for discussion",
      "Sam handed in the sheet, with the owner's share at $459.75",
      "Olive changed Vet visits from $200.00 to $50.00, the wait from 4 hours to 1 hour",
      "Sam recorded “New lock” ($42.25, Anything else",
      "Sam recorded “Vet bill” ($375.00, Vet visits",
      "Olive approved $30.00 for “Locksmith”",
      "Sam asked for $45.00 more, for “Locksmith”",
      "Sam asked for $150.00 more, for “X-ray”",
      "Sam recorded “Kibble” ($42.50, Pet food",
      "Sam agreed to look after the home",
      "Olive planned the stay: Pet food $60.00, Vet visits $200.00, Repairs $100.00, a wait of 4 hours",
    ]
    expect tab.texts(css(".message")) == ["Why so much?"]
  })
}

test "a purchase has its own thread, which shows that its time was changed" with test_tabs {
  play(() => {
    (olive, sam, id) = olive_and_sam()
    spend_in_every_group(olive, sam, id)
    sitter = sam.open_tab("/stays/{id}/sheet?purchase=2")
    sitter.click("Edit")
    sitter.type("Date and time", "2027-03-01T13:30")
    sitter.click("Save")

    owner = olive.open_tab("/stays/{id}/sheet?purchase=2")
    owner.type("Write about this purchase", "Was it really then?")
    owner.click("Send")
    expect becomes_true(5s, () => sitter.is_visible("Was it really then?"))
    deeds = owner.texts(css(".deed"))
    expect deeds.size == 3 and deeds[0] == "Olive wrote about “Vet bill”"
    expect deeds[1].contains("bought Mar 1, 2:00") and deeds[1].contains("bought Mar 1, 1:30")
  })
}

test "a long discussion comes in pages, and a blank message is refused" with test_tabs {
  play(() => {
    (olive, _, id) = olive_and_sam()
    expect olive.send(Server.history.write(id, none, " ")) fails e and e.kind is :invalid
    expect olive.send(Server.history.write(id, 7, "Hm")) fails e and e.kind is :not_found
    for number in 1..=52 { olive.send(Server.history.write(id, none, "{number}")) }
    tab = olive.open_tab("/stays/{id}/discussion")
    expect tab.count(css(".message")) == 50
    tab.click("Older")
    expect tab.texts(css(".message")) == ["2", "1"]
  })
}

test "one person adds up to 3,000 entries a day, but can always refuse" {
  set_time_limit(2m)
  play(() => {
    (olive, sam, id) = olive_and_sam()
    sam.send(Server.requests.post(id, vet_ask(150)))
    sam.send(paid_by(:sitter, id, 5))
    empty = olive.send(Server.stays.create(sample_plan()))
    for _ in 2..3_000 { olive.send(Server.history.write(empty, none, "Hello")) }
    expect olive.send(Server.history.write(id, none, "Hello")) fails e
      and e.message.contains("tomorrow")
    expect olive.send(Server.stays.create(sample_plan())) fails e and e.kind is :invalid
    moving = Server.stays.describe(id, Edit.of(sample_details(), ending_on(march(20))))
    expect olive.send(moving) fails e and e.message.contains("tomorrow")
    for paying in [paid_by(:owner, id, 5), Server.payments.take_step(id, 0, :confirm)] {
      expect olive.send(paying) fails e and e.message.contains("tomorrow")
    }

    olive.send(Server.requests.refuse(id, 0, ""))
    sam.send(Server.history.write(id, none, "Why not?"))
    wait(24h)
    olive.send(Server.history.write(id, none, "Hello"))
  })
}
