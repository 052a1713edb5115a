import calls { Edit, Seen }
import test_tabs { css }
import server/scenarios { becomes_true, wait }
import /share/events { Bought, Event }
import /share/money { Price }
import /share/parties { Side }
import /share/terms { Category, Terms }
import ./helpers/scenes {
  bought_now, olive_and_sam, paid_by, sample_plan, seen_stage, skip_to, spend_in_every_group,
}
import ./helpers/screens { deeds }
import ./limits
import ./main { play }
import ./model/samples {
  ending_on, garden_ask, march, on_march, sample_details, sample_terms, vet_ask,
}
import ./payments
import ./purchases { Entry }
import ./requests
import ./review
import ./sheet
import ./stays

with scenarios

test "the history says who did what, newest first" with test_tabs {
  play(() => {
    (olive, sam, id) = olive_and_sam()
    spend_in_every_group(olive, sam, id)
    var lower = Terms { ..sample_terms(), wait: :hour }
    lower.limits.vet = 50
    _ = olive.send(Server.limits.change(id, Edit.of(sample_terms(), lower)))
    sam.send(Server.review.hand_in(id))
    olive.send(Server.review.return_parts(id, seen_stage(olive, id), [3], "Why so much?"))
    sam.send(Server.review.offer_to_pay(id, 3, 10))
    sam.send(Server.review.hand_in(id))
    olive.send(Server.review.accept(id, seen_stage(olive, id)))

    tab = sam.open_tab("/stays/{id}/discussion")
    expect tab.texts(css(".deed")).map(text => Text(text.cut_text(", bought").0)) == [
      "Olive accepted the sheet, with the owner's share at $449.75",
      "Sam handed in the sheet, with the owner's share at $449.75",
      "Sam offered to pay $10.00 of “New lock”",
      "Olive returned “New lock” for discussion",
      "Sam handed in the sheet, with the owner's share at $459.75",
      "Olive changed Vet visits from $200.00 to $50.00, the wait from 4 hours to 1 hour",
      "Sam recorded “New lock” ($42.25, Anything else",
      "Sam recorded “Vet bill” ($375.00, Vet visits",
      "Olive approved $30.00 for “Locksmith”",
      "Sam asked for $45.00 more, for “Locksmith”",
      "Sam asked for $150.00 more, for “X-ray”",
      "Sam recorded “Kibble” ($42.50, Pet food",
      "Sam agreed to look after the home",
      "Olive planned the stay: Pet food $60.00, Vet visits $200.00, Repairs $100.00, a wait of 4 hours",
    ]
    expect tab.texts(css(".message")) == ["Why so much?"]
  })
}

test "a purchase has its own thread, which shows that its time was changed" with test_tabs {
  play(() => {
    (olive, sam, id) = olive_and_sam()
    spend_in_every_group(olive, sam, id)
    sitter = sam.open_tab("/stays/{id}/sheet?purchase=2")
    sitter.click("Edit")
    sitter.type("Date and time", "2027-03-01T13:30")
    sitter.click("Save")

    owner = olive.open_tab("/stays/{id}/sheet?purchase=2")
    owner.type("Write about this purchase", "Was it really then?")
    owner.click("Send")
    expect becomes_true(5s, () => sitter.is_visible("Was it really then?"))
    deeds = owner.texts(css(".deed"))
    expect deeds.size == 3 and deeds[0] == "Olive wrote about “Vet bill”"
    expect deeds[1].contains("bought Mar 1, 2027, 2:00")
      and deeds[1].contains("bought Mar 1, 2027, 1:30")
  })
}

test "a long discussion comes in pages, and a blank message is refused" with test_tabs {
  play(() => {
    (olive, _, id) = olive_and_sam()
    expect olive.send(Server.history.write(id, none, " ")) fails e and e.kind is :invalid
    expect olive.send(Server.history.write(id, 7, "Hm")) fails e and e.kind is :not_found
    for number in 1..=52 { olive.send(Server.history.write(id, none, "{number}")) }
    tab = olive.open_tab("/stays/{id}/discussion")
    expect tab.count(css(".message")) == 50
    tab.click("Older")
    expect tab.texts(css(".message")) == ["2", "1"]
  })
}

test "one person adds up to 3,000 entries a day, but can always refuse" {
  set_time_limit(2m)
  play(() => {
    (olive, sam, id) = olive_and_sam()
    sam.send(Server.requests.post(id, vet_ask(150)))
    sam.send(paid_by(:sitter, id, 5))
    empty = olive.send(Server.stays.create(sample_plan()))
    for _ in 2..3_000 { olive.send(Server.history.write(empty, none, "Hello")) }
    expect olive.send(Server.history.write(id, none, "Hello")) fails e
      and e.message.contains("tomorrow")
    expect olive.send(Server.stays.create(sample_plan())) fails e and e.kind is :invalid
    moving = Server.stays.describe(id, Edit.of(sample_details(), ending_on(march(20))))
    expect olive.send(moving) fails e and e.message.contains("tomorrow")
    for paying in [paid_by(:owner, id, 5), Server.payments.take_step(id, 0, :confirm)] {
      expect olive.send(paying) fails e and e.message.contains("tomorrow")
    }

    olive.send(Server.requests.refuse(id, 0, ""))
    sam.send(Server.history.write(id, none, "Why not?"))
    wait(24h)
    olive.send(Server.history.write(id, none, "Hello"))
  })
}

test "one entry shows that a correction named a request, and what else it changed" with test_tabs {
  play(() => {
    (_, sam, id) = olive_and_sam()
    sam.send(Server.requests.post(id, garden_ask("Hedge", 50)))
    skip_to(2, 9h)
    _ = sam.send(Server.purchases.record(id, bought_now("Plants", :garden, 50)))
    tab = sam.open_tab("/stays/{id}/sheet?purchase=1")
    expect tab.texts(css(".reasons strong")) == ["$50.00 unapproved"]
    tab.click("Edit")
    tab.click("Hedge (+$50.00)")
    tab.click("It was charged to Olive's card or account")
    tab.click("Save")
    expect tab.texts(css(".reasons strong")) == ["$50.00 allowed after silence"]
    tab.click("Edit")
    tab.click("Hedge (+$50.00)")
    tab.type("What did it cost?", "45")
    tab.click("Save")
    expect deeds(tab)[..2] == [
      "Sam corrected “Plants” from $50.00 to $45.00, and from “Hedge” (request 1) to no request",
      "Sam corrected “Plants” from no request to “Hedge” (request 1), and from paid by the sitter to charged to the owner",
    ]
  })
}

test "an entry shows that a correction changed the year" with test_tabs {
  play(() => {
    (_, sam, id) = olive_and_sam()
    skip_to(2, 9h)
    last_year = Entry {
      ..bought_now("Kibble", :pet_food, 40),
      when: :earlier(on_march(2, 8h) - 24h * 365),
    }

    _ = sam.send(Server.purchases.record(id, last_year))
    tab = sam.open_tab("/stays/{id}/sheet?purchase=1")
    expect tab.texts(css(".reasons strong")) == ["$40.00 unapproved"]
    tab.click("Edit")
    tab.type("Date and time", "2027-03-02T08:00")
    tab.click("Save")
    expect tab.texts(css(".reasons strong")) == ["$40.00 within the limit"]
    expect deeds(tab) == [
      "Sam corrected “Kibble” from bought Mar 2, 2026, 8:00 AM to bought Mar 2, 2027, 8:00 AM",
      "Sam recorded “Kibble” ($40.00, Pet food, bought Mar 2, 2026, 8:00 AM)",
    ]
  })
}

// Each of these is a part of a purchase, with what an entry has to show for it.
table Name | text: Str {
  bulbs    | "Bulbs"
  seeds    | "Seeds"
}

table Amount | price: Price | shown: Str {
  low        | 5            | "$5.00"
  high       | 5.01         | "$5.01"
}

table Payer | side: Side | shown: Str {
  sam       | :sitter    | "paid by the sitter"
  olive     | :owner     | "charged to the owner"
}

table Time   | ago: Duration | shown: Str {
  last_year  | 8760h         | "Mar 1, 2026, 8:00 AM"
  yesterday  | 24h           | "Feb 28, 2027, 8:00 AM"
  today      | 0s            | "Mar 1, 2027, 8:00 AM"
  just_after | -1us          | "Mar 1, 2027, 8:00 AM"
}

// The first two requests look alike.
table Use | category: Category | ids: List<Size> | shown: Str {
  vet     | :vet               | []              | "no request"
  scan    | :vet               | [2]             | "“X-ray” (request 3)"
  garden  | :garden            | []              | "no request"
  first   | :garden            | [0]             | "“Hedge” (request 1)"
  second  | :garden            | [1]             | "“Hedge” (request 2)"
  both    | :garden            | [0, 1]          | "“Hedge” (request 1) then “Hedge” (request 2)"
  swapped | :garden            | [1, 0]          | "“Hedge” (request 2) then “Hedge” (request 1)"
}

data Version { name: Name, amount: Amount, payer: Payer, time: Time, use: Use }
type Versions = List<Version> where 2 <= it.size <= 20

fn Version.at(self) -> Moment { on_march(1, 8h) - @time.ago }

fn Version.entry(self) -> Entry {
  Entry {
    purpose: @name.text,
    category: @use.category,
    amount: @amount.price,
    when: :earlier(@at()),
    request_ids: @use.ids,
    paid_by: @payer.side,
  }
}

// Two times in one minute have to be given in full.
fn Version.parts(self, other: Version) -> List<Text> {
  time = if @time.shown == other.time.shown { "{@at()}" } else { Text(@time.shown) }
  [@name.text, @use.category.label, @amount.shown, time, @use.shown, @payer.shown]
}

test "each correction's entry shows everything that changed, before and after" (versions: Versions)
    with test_tabs {
  set_time_limit(5m)
  play(() => {
    (olive, sam, id) = olive_and_sam()
    hedge = garden_ask("Hedge", 50)
    for ask in [hedge, hedge, vet_ask(50)] { sam.send(Server.requests.post(id, ask)) }
    _ = sam.send(Server.purchases.record(id, versions[0].entry()))
    pairs = List
      .filled_by(versions.size - 1, i => (versions[i], versions[i + 1]))
      .filter(it => it.0 != it.1)
    for (was, now) in pairs {
      _ = sam.send(Server.purchases.correct(id, 1, Edit.of(was.entry(), now.entry())))
    }

    shown = deeds(olive.open_tab("/stays/{id}/sheet?purchase=1")).reversed()
    expect shown.size == 1 + pairs.size
    for i, (was, now) in pairs {
      for part, before in was.parts(now) {
        after = now.parts(was)[part]
        expect before == after
          or shown[i + 1].cut_text(before).1 is some(rest) and rest.contains(after)
      }
    }
  })
}

test "an earlier release's entry, which has no requests, says what it can" {
  was = Bought { purpose: "Plants", category: :garden, amount: 50, at: on_march(2, 9h) }
  said = [was, Bought { ..was, amount: 45 }].map(now => {
    Event.corrected(was, now).words(amount => "{amount}", at => "{at}", day => "{day}")
  })

  expect said
    == ["changed which requests “Plants” was for", "corrected “Plants” from 50.00 to 45.00"]
}

test "the entries for recording and removing a purchase show its requests" with test_tabs {
  play(() => {
    (olive, sam, id) = olive_and_sam()
    sam.send(Server.requests.post(id, vet_ask(150)))
    _ = sam.send(Server.purchases.record(id, bought_now("Vet bill", :vet, 5, [0])))
    sam.send(Server.purchases.remove(id, Seen.of(sam.send(Server.sheet.get(id)).lines[0].purchase)))
    bill = "“Vet bill” ($5.00, Vet visits, bought Mar 1, 2027, 9:00 AM, for “X-ray” (request 1))"
    expect deeds(olive.open_tab("/stays/{id}/discussion"))[..2]
      == ["Sam removed {bill}", "Sam recorded {bill}"]
  })
}
