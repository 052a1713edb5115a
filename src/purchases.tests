import tasks
import test_tabs { css }
import server/scenarios { TestClient, kill, move_clock, start, wait }
import ./helpers/scenes { bought_now, olive_and_sam, skip_to, spend_in_every_group }
import ./helpers/screens { deeds, fill_in, sam_in_zone, texts }
import ./limits
import ./main { play }
import ./model/samples { after, garden_ask, sample_terms, vet_ask, vet_limit }
import ./requests
import ./review
import ./sheet

with scenarios

test "both people see each total, each verdict and what's left" with test_tabs {
  play(() => {
    (olive, sam, id) = olive_and_sam()
    spend_in_every_group(olive, sam, id)
    for person in [olive, sam] {
      tab = person.open_tab("/stays/{id}")
      expect tab.texts(css(".limits .left"))[..3] == ["$17.50 left", "$0.00 left", "$100.00 left"]
      expect tab.texts(css(".limits small"))[0] == "$42.50 used of $60.00"
      expect tab.attribute(css(".limits li:first-child rect"), "width") == "70.8"
      expect tab.is_visible("$30.00 used, $0.00 left.")
      tab.click("Expense sheet")
      expect tab.is_visible("$459.75 spent")
      expect tab.texts(css(".totals dd")) == ["$242.50", "$30.00", "$150.00", "$37.25"]
      expect tab.attribute(css(".bar .after_silence"), "x") == "59.2"
      expect tab.attribute(css(".bar .after_silence"), "width") == "32.6"
      expect tab.texts(css("tbody td:last-child")) == ["$42.50", "$375.00", "$42.25"]
      expect tab.texts(css("td .tag")) == [
        "Within the limit",
        "$200.00 within the limit",
        "$150.00 allowed after silence",
        "$25.00 unapproved",
        "$30.00 approved",
        "$12.25 unapproved",
      ]
    }
  })
}

test "a sitter has to say when they paid, in their own time zone, and not in the future"
    with test_tabs {
  play(() => {
    (_, sam, id) = olive_and_sam()
    sam.send(Server.requests.post(id, vet_ask(150)))
    wait(6h)
    tab = sam_in_zone("America/New_York", "/stays/{id}/sheet")
    expect tab.is_visible("Nothing has been recorded yet.")
    fill_in(tab, "Vet bill", "Vet visits", "260", ticking: ["X-ray (+$150.00)"])
    tab.click("Add to the sheet")
    expect sam.send(Server.sheet.get(id)).lines.is_empty()

    tab.click("Earlier")
    tab.type("Date and time", "2027-03-01T11:00")
    tab.click("Add to the sheet")
    expect tab.has_text(css("dialog"), "That time hasn't come yet.")
    tab.type("Date and time", "2027-03-01T08:01")
    tab.click("Add to the sheet")
    expect tab.texts(css(".totals dd")) == ["$110.00", "$0.00", "$150.00", "$0.00"]
    expect sam.send(Server.sheet.get(id)).lines[0].purchase.cost.bought_at == after(13h + 1m)
  })
}

test "a purchase is saved once, even if the server crashes or its disk fails" {
  play(() => {
    (_, sam, id) = olive_and_sam()
    same_call = sam.with_header("idempotency-key", "kibble")
    kibble = Server.purchases.record(id, bought_now("Kibble", :pet_food, 42))
    _ = simulate(() => same_call.post_call(kibble))
    _ = same_call.send(kibble)
    expect sam.send(Server.sheet.get(id)).totals.total() == 42
  })
}

test "a purchase that crosses with a refusal is judged by whichever came first" {
  play(() => {
    (olive, sam, id) = olive_and_sam()
    sam.send(Server.requests.post(id, vet_ask(150)))
    wait(5h)
    simulate(only: [], () => {
      crossing = [
        olive.new_call(Server.requests.refuse(id, 0, "")),
        sam.new_call(Server.purchases.record(id, bought_now("Vet bill", :vet, 260, [0]))),
      ]
      expect tasks.map_index(2, i => crossing[i].send().status()) == [200, 200]
      was_refused_last = sam.send(Server.history.list(id, none, none)).entries[0].name == "Olive"
      totals = sam.send(Server.sheet.get(id)).totals
      expect (totals.after_silence, totals.unapproved)
        == if was_refused_last { (150, 0) } else { (0, 60) }
    })
  })
}

test "a purchase in the wrong year had no permission, and shows that year" with test_tabs {
  play(() => {
    (olive, sam, id) = olive_and_sam()
    last_year = Entry { ..bought_now("Kibble", :pet_food, 5), when: :earlier(after(24h * -365)) }
    _ = sam.send(Server.purchases.record(id, last_year))
    tab = olive.open_tab("/stays/{id}/sheet?purchase=1")
    expect tab.has_text(css("dialog .titled"), "Mar 1, 2026") and tab.is_visible("$5.00 unapproved")
  })
}

test "a purchase explains its verdict" with test_tabs {
  play(() => {
    (olive, sam, id) = olive_and_sam()
    spend_in_every_group(olive, sam, id)
    tab = olive.open_tab("/stays/{id}/sheet")
    tab.click("Vet bill")
    expect tab.texts(css(".reasons strong"))
      == ["$150.00 allowed after silence", "$200.00 within the limit", "$25.00 unapproved"]
    expect tab.has_text(css(".reasons"), "was $200.00 at the time, and this took all that was left")
    expect tab.has_text(css(".reasons"), "had no answer when its wait ended on Mar 1, 1:01")
    expect not tab.is_visible("Edit") and tab.count(css("dialog .warning")) == 0
  })
}

test "the preview and the reasons go in the order that permissions are used" with test_tabs {
  play(() => {
    (olive, sam, id) = olive_and_sam()
    for ask in [vet_ask(20), vet_ask(50), vet_ask(100)] { sam.send(Server.requests.post(id, ask)) }
    olive.send(Server.requests.refuse(id, 0, ""))
    olive.send(Server.requests.approve(id, 2, 60, ""))
    wait(5h)
    tab = sam.open_tab("/stays/{id}/sheet")
    fill_in(tab, "Vet bill", "Vet visits", "55")
    tab.click("Just now")
    for amount in [20, 50, 100] { tab.click("X-ray (+${amount}.00)") }
    expect tab.texts(css(".preview strong")) == ["$55.00 approved"]
    expect tab.has_text(css(".preview"), "was $200.00 at the time, and this needed none of it.")

    tab.type("What did it cost?", "250")
    parts: List<Text> = [
      "$60.00 approved",
      "$50.00 allowed after silence",
      "$140.00 within the limit",
    ]
    expect tab.texts(css(".preview strong")) == parts
    tab.click("Add to the sheet")
    tab.click("Vet bill")
    expect tab.texts(css(".reasons strong")) == parts
    expect tab.texts(css(".reasons span"))[2..] == [
      "“X-ray” had already been refused.",
      "The limit for “Vet visits” was $200.00 at the time.",
    ]

    _ = sam.send(Server.purchases.record(id, bought_now("Checkup", :vet, 100)))
    _ = sam.send(Server.purchases.record(id, bought_now("Drops", :vet, 5)))
    tab.visit("/stays/{id}/sheet?purchase=2")
    expect tab.texts(css(".reasons strong")) == ["$60.00 within the limit", "$40.00 unapproved"]
    tab.visit("/stays/{id}/sheet?purchase=3")
    expect tab.has_text(css(".reasons"), "was $200.00 at the time, and it had all been used.")
  })
}

test "the reasons say when a request had all been used" with test_tabs {
  play(() => {
    (olive, sam, id) = olive_and_sam()
    sam.send(Server.requests.post(id, vet_ask(50)))
    olive.send(Server.requests.approve(id, 0, 50, ""))
    _ = sam.send(Server.purchases.record(id, bought_now("Vet bill", :vet, 250, [0])))
    _ = sam.send(Server.purchases.record(id, bought_now("Checkup", :vet, 40, [0])))
    tab = olive.open_tab("/stays/{id}/sheet?purchase=1")
    expect tab.texts(css(".reasons strong")) == ["$50.00 approved", "$200.00 within the limit"]
    expect tab.texts(css(".reasons span"))[0] == "“X-ray” had been approved up to $50.00."
    tab.visit("/stays/{id}/sheet?purchase=2")
    expect tab.texts(css(".reasons strong")) == ["$40.00 unapproved"]
    expect tab.texts(css(".reasons span"))[0]
      == "“X-ray” had been approved up to $50.00, but it had all been used."
  })
}

test "the preview says that a request had all been used, but not of one that just wasn't needed"
    with test_tabs {
  play(() => {
    (_, sam, id) = olive_and_sam()
    for ask in [vet_ask(20), vet_ask(50), vet_ask(100)] { sam.send(Server.requests.post(id, ask)) }
    wait(5h)
    _ = sam.send(Server.purchases.record(id, bought_now("Vet bill", :vet, 20, [0])))
    tab = sam.open_tab("/stays/{id}/sheet")
    fill_in(tab, "Checkup", "Vet visits", "50")
    tab.click("Just now")
    for amount in [20, 50, 100] { tab.click("X-ray (+${amount}.00)") }
    expect tab.texts(css(".preview span")).map(it => it.ends_with("but it had all been used."))
      == [true, false, false, false]
  })
}

test "a later refusal and a lower limit spare what's bought, and a late entry is pointed out"
    with test_tabs {
  play(() => {
    (olive, sam, id) = olive_and_sam()
    sam.send(Server.requests.post(id, vet_ask(150)))
    wait(5h)
    _ = sam.send(Server.purchases.record(id, bought_now("Checkup", :vet, 200)))
    _ = sam.send(Server.purchases.record(id, bought_now("Vet bill", :vet, 60, [0])))
    wait(2h)
    olive.send(Server.requests.refuse(id, 0, ""))
    _ = olive.send(Server.limits.change(id, Edit.of(sample_terms(), vet_limit(0))))
    _ = sam.send(Server.purchases.record(id, bought_now("Drops", :vet, 7, [0])))
    pills = Entry { ..bought_now("Pills", :vet, 20, [0]), when: :earlier(after(15h)) }
    _ = sam.send(Server.purchases.record(id, pills))

    expect olive.send(Server.sheet.get(id)).lines.map(it => it.is_entered_late)
      == [false, false, true, false]
    tab = olive.open_tab("/stays/{id}/sheet")
    expect tab.texts(css(".totals dd")) == ["$200.00", "$0.00", "$80.00", "$7.00"]
    expect tab.texts(css("tr:has(.badge.warning) a")) == ["Pills"]
    tab.click("Pills")
    expect tab.has_text(css("dialog"), "entered after a permission was ended")
    tab.click("Close")
    tab.click("Permissions")
    expect tab.texts(css(".limits .left"))[1] == "$0.00 left"
    expect tab.is_visible("$200.00 used of $0.00")
    expect tab.is_visible("The $80.00 that was spent before then stays allowed.")
  })
}

test "a sitter sees how a cost will be judged, and what it would push over" with test_tabs {
  play(() => {
    (_, sam, id) = olive_and_sam()
    wait(2h)
    _ = sam.send(Server.purchases.record(id, bought_now("Kibble", :pet_food, 50)))
    tab = sam.open_tab("/stays/{id}/sheet")
    fill_in(tab, "Treats", "Pet food", "14")
    tab.click("Just now")
    expect tab.texts(css(".preview strong")) == ["$10.00 within the limit", "$4.00 unapproved"]
    tab.click("Earlier")
    tab.type("Date and time", "2027-03-01T10:00")
    expect tab.texts(css(".preview strong")) == ["$14.00 within the limit"]
    expect tab.has_text(css(".preview"), "$4.00 of your later purchases would become unapproved")
    expect sam.send(Server.sheet.get(id)).lines.size == 1
  })
}

test "a sitter corrects one purchase and removes another" with test_tabs {
  play(() => {
    (olive, sam, id) = olive_and_sam()
    spend_in_every_group(olive, sam, id)
    bought_at = sam.send(Server.sheet.get(id)).lines[1].purchase.cost.bought_at
    tab = sam.open_tab("/stays/{id}/sheet?purchase=2")
    tab.click("Edit")
    tab.type("What did it cost?", "275")
    tab.click("Save")
    expect sam.send(Server.sheet.get(id)).lines[1].purchase.cost.bought_at == bought_at
    tab.click("Close")
    tab.click("Kibble")
    tab.click("Remove")
    tab.click("Remove it")
    expect tab.texts(css(".totals dd")) == ["$125.00", "$30.00", "$150.00", "$12.25"]
  })
}

test "a purchase that's charged to the owner uses the same limit, and the sheet says who paid"
    with test_tabs {
  play(() => {
    (olive, sam, id) = olive_and_sam()
    tab = sam.open_tab("/stays/{id}/sheet")
    fill_in(tab, "Vet bill", "Vet visits", "260")
    tab.click("Just now")
    tab.click("It was charged to Olive's card or account")
    tab.click("Add to the sheet")
    fill_in(tab, "Medicine", "Vet visits", "30")
    tab.click("Just now")
    tab.click("Add to the sheet")

    // Correcting something else leaves who paid.
    tab.click("Vet bill")
    tab.click("Edit")
    tab.type("What did you buy?", "Scan")
    tab.click("Save")

    owner = olive.open_tab("/stays/{id}/sheet")
    expect owner.texts(css("tbody td:nth-child(4)")) == ["Owner", "Sitter"]
    expect owner.texts(css("td .tag"))
      == ["$200.00 within the limit", "$60.00 unapproved", "Unapproved"]
    owner.click("Scan")
    expect owner.is_visible("This was charged to the owner.")
    expect owner.texts(css(".deed"))[1].ends_with(", charged to the owner)")
  })
}

test "changing who paid is a correction, but changes no verdict or mark" with test_tabs {
  play(() => {
    (olive, sam, id) = olive_and_sam()
    _ = sam.send(Server.purchases.record(id, bought_now("Vet bill", :vet, 150)))
    _ = olive.send(Server.limits.change(id, Edit.of(sample_terms(), vet_limit(0))))
    tab = sam.open_tab("/stays/{id}/sheet?purchase=1")
    tab.click("Edit")
    tab.click("It was charged to Olive's card or account")
    tab.click("Save")
    expect tab.texts(css(".deed"))[0]
      == "Sam corrected “Vet bill” from paid by the sitter to charged to the owner"
    [line] = olive.send(Server.sheet.get(id)).lines else panic("there's one purchase")
    expect line.purchase.paid_by is :owner and line.split.within_limit == 150
    expect not line.is_entered_late
      and tab.texts(css(".who-owes p")) == ["Nothing is owed if accepted"]

    sam.send(Server.review.hand_in(id))
    saved = Entry.of(line.purchase)
    changing_back = Edit.of(saved, Entry { ..saved, paid_by: :sitter })
    expect sam.send(Server.purchases.correct(id, 1, changing_back)) fails e and e.kind is :forbidden
  })
}

test "an owner can't record, correct or remove a purchase" with test_tabs {
  play(() => {
    (olive, sam, id) = olive_and_sam()
    _ = sam.send(Server.purchases.record(id, bought_now("Kibble", :pet_food, 50)))
    kibble = copy olive.send(Server.sheet.get(id)).lines[0].purchase
    cheaper = Edit.of(Entry.of(kibble), bought_now("Kibble", :pet_food, 5))
    expect olive.send(Server.purchases.correct(id, 1, cheaper)) fails e and e.kind is :forbidden
    expect olive.send(Server.purchases.remove(id, Seen.of(kibble))) fails e and e.kind is :forbidden
    expect not olive.open_tab("/stays/{id}/sheet").is_visible("Record a purchase")
    expect olive.send(Server.purchases.record(id, bought_now("Wine", :other, 9))) fails e
      and e.message == "Only the sitter can do that."
  })
}

// With the server's clock set back, the changes are only a microsecond apart.
test "a time keeps its microseconds through a restart, a correction and an acceptance"
    with test_tabs {
  play(() => {
    (olive, sam, id) = olive_and_sam()
    sam.send(Server.requests.post(id, vet_ask(150)))
    move_clock(-10m)
    olive.send(Server.requests.approve(id, 0, 150, ""))
    _ = sam.send(Server.purchases.record(id, bought_now("Vet bill", :vet, 260, [0])))
    olive.send(Server.requests.refuse(id, 0, ""))
    kill()
    start([])

    sitter = sam.open_tab("/stays/{id}/sheet?purchase=1")
    sitter.click("Edit")
    sitter.type("What did it cost?", "270")
    sitter.click("Save")
    expect sitter.texts(css(".totals dd")) == ["$120.00", "$150.00", "$0.00", "$0.00"]
    sam.send(Server.review.hand_in(id))
    owner = olive.open_tab("/stays/{id}/sheet")
    owner.click("Accept the sheet")
    owner.click("Accept")
    expect owner.is_visible("The owner's share")
  })
}

test "a purchase that was on the sheet during the wait can't be moved to after it" {
  play(() => {
    (olive, sam, id) = olive_and_sam()
    sam.send(Server.requests.post(id, vet_ask(150)))
    _ = sam.send(Server.purchases.record(id, bought_now("Vet bill", :vet, 350, [0])))
    wait(5h)

    // Correcting the amount first mustn't open the way.
    first = Entry.of(sam.send(Server.sheet.get(id)).lines[0].purchase)
    saved =
      sam.send(Server.purchases.correct(id, 1, Edit.of(first, Entry { ..first, amount: 349 })))
    moved = Entry { ..saved, when: each(When.just_now, :earlier(after(13h + 30m))) }
    expect sam.send(Server.purchases.correct(id, 1, Edit.of(saved, moved))) fails e
      and e.kind is :invalid
    expect olive.send(Server.sheet.get(id)).totals.unapproved == 149
  })
}

test "a mistyped time can be moved later, up to when it was first entered" with test_tabs {
  play(() => {
    (_, sam, id) = olive_and_sam()
    wait(2h)
    mistyped = Entry { ..bought_now("Kibble", :pet_food, 5), when: :earlier(after(-24h)) }
    _ = sam.send(Server.purchases.record(id, mistyped))
    wait(2h)
    tab = sam.open_tab("/stays/{id}/sheet?purchase=1")
    tab.click("Edit")
    expect not tab.is_visible("Just now")
    tab.type("Date and time", "2027-03-01T11:01")
    tab.click("Save")
    expect tab.has_text(css("dialog"), "This was on the sheet before that time")
    tab.type("Date and time", "2027-03-01T11:00")
    tab.click("Save")
    expect tab.texts(css(".totals dd")) == ["$5.00", "$0.00", "$0.00", "$0.00"]
  })
}

test "a purchase that's moved to another category gives back what it took from its requests"
    with test_tabs {
  play(() => {
    (_, sam, id) = olive_and_sam()
    for purpose in ["Hedge", "Roses"] {
      sam.send(Server.requests.post(id, garden_ask(purpose, 50)))
    }

    skip_to(2, 9h)
    tab = sam.open_tab("/stays/{id}/sheet")
    fill_in(tab, "Plants", "Garden", "70", ticking: ["Roses (+$50.00)", "Hedge (+$50.00)"])
    tab.click("Just now")
    tab.click("Add to the sheet")
    expect texts(tab, ".totals dd") == ["$0.00", "$0.00", "$70.00", "$0.00"]
    expect left_of_requests(sam, id) == [("Roses", 0), ("Hedge", 30)]

    tab.click("Plants")
    tab.click("Edit")
    tab.type("Category", "Pet food")
    tab.click("Save")
    expect texts(tab, ".reasons strong") == ["$60.00 within the limit", "$10.00 unapproved"]
    expect left_of_requests(sam, id) == [("Roses", 50), ("Hedge", 50)]
    expect deeds(tab)[0]
      == "Sam corrected “Plants” from Garden to Pet food, and from “Roses” (request 2) then “Hedge” (request 1) to no request"
  })
}

fn left_of_requests(person: TestClient, id: Str) -> List<(Text, Money)> {
  person.send(Server.requests.list(id)).map(it => (Text(it.request.ask.purpose), it.left))
}
