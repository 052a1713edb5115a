// Scenes about the end of silence. The stay's last day is March 14, so that's at noon on the 15th.
// It has a limit of 200 for the vet and none for the garden, and a wait of four hours.
import calls { Edit }
import tasks
import test_tabs { css }
import server/scenarios { TestClient, becomes_true }
import /share/money { Money, Price }
import /share/permission { Basis }
import ./helpers/accounts { address, joined }
import ./helpers/scenes { bought_now, mail_to, olive_and_sam, quiet_start, skip_to }
import ./helpers/screens { deeds, fill_in, sam_in_zone, texts }
import ./history
import ./main { play }
import ./model/samples { ending_on, garden_ask, march, on_march, sample_details, vet_ask }
import ./purchases { Entry }
import ./requests
import ./sheet
import ./stays

with scenarios

fn plants(amount: Price) -> Entry { bought_now("Plants", :garden, amount, [0]) }

// Returns what's within the limit, approved, allowed after silence, and unapproved.
fn buy(sam: TestClient, id: Str, entry: Entry) -> List<Money> {
  purchase_id = sam.send(Server.purchases.record(id, entry))
  line = sam.send(Server.sheet.get(id)).lines.first_where(it => it.purchase.id == purchase_id)
    else panic("it was recorded")
  Basis.all.map(basis => line.split.part(basis))
}

const needs_answer: List<Text> = [
  "Waiting for an answer",
  "This needs the owner's answer, and isn't allowed unless they approve it.",
]

test "silence ends at noon, and the owner can still approve the request" with test_tabs {
  play(() => {
    (olive, sam, id) = olive_and_sam()
    skip_to(10, 9h)
    sam.send(Server.requests.post(id, vet_ask(300)))
    skip_to(15, 11h + 59m)
    expect buy(sam, id, bought_now("First bill", :vet, 100, [0])) == [0, 0, 100, 0]

    skip_to(15, 12h)
    sitter = sam.open_tab("/stays/{id}")
    fill_in(
      sitter,
      "Second bill",
      "Vet visits",
      "250",
      ticking: ["X-ray (+$300.00)"],
      typed_time: "2027-03-15T12:00",
    )
    reasons: List<Text> = [
      "“X-ray” had no answer, and silence had ended.",
      "The stay was over, so silence allowed nothing from Mar 15, 12:00 PM.",
      "$200.00 within the limit",
      "The limit for “Vet visits” was $200.00 at the time, and this took all that was left of it.",
      "$50.00 unapproved",
      "No permission covered this part.",
    ]
    expect texts(sitter, ".preview .reasons li > *") == reasons
    sitter.click("Add to the sheet")

    owner = olive.open_tab("/stays/{id}/sheet?purchase=2")
    expect texts(owner, ".reasons li > *") == reasons
    owner.visit("/stays/{id}/sheet?purchase=1")
    expect owner.is_visible("$100.00 allowed after silence")
    expect not owner.has_text(css(".reasons"), "The stay was over")
    owner.visit("/")
    expect owner.is_visible("Rose Cottage") and texts(owner, ".stay-card .badge").is_empty()
    owner.click("Rose Cottage")
    for tab in [owner, sitter] {
      expect texts(tab, ".request .standing > *") == [
        "Silence has ended",
        "The stay is over, so any more needs the owner's approval. $100.00 used, $0.00 left.",
      ]
    }

    sitter.close()
    skip_to(15, 13h)
    owner.click("Approve X-ray")
    owner.click("Send the approval")
    expect owner.is_visible("$100.00 used, $200.00 left.")
    skip_to(15, 14h)
    expect buy(sam, id, bought_now("Third bill", :vet, 230, [0])) == [0, 200, 0, 30]
  })
}

test "a wait that ends a minute before silence does still counts down" with test_tabs {
  play(() => {
    (_, sam, id) = olive_and_sam()
    skip_to(15, 7h + 59m - 1s)  // So that it has been posted by 7:59.
    sam.send(Server.requests.post(id, garden_ask("Bulbs", 50)))
    tab = sam.open_tab("/stays/{id}")
    [countdown, deadline] = texts(tab, ".standing > :not(progress)") else panic("it says both")
    expect countdown == "Waiting: 4h to go" and deadline.contains("from Mar 15, 11:59 AM")
    skip_to(15, 11h + 59m)
    expect buy(sam, id, plants(50)) == [0, 0, 50, 0]
  })
}

test "a wait that wouldn't end before silence does needs an answer" with test_tabs {
  play(() => {
    (_, sam, id) = olive_and_sam()
    skip_to(15, 8h)
    sam.send(Server.requests.post(id, garden_ask("Bulbs", 50)))
    tab = sam.open_tab("/stays/{id}")
    expect texts(tab, ".standing > *") == needs_answer

    skip_to(16, 9h)
    tab.reload()
    expect texts(tab, ".standing > *") == needs_answer
    expect buy(sam, id, plants(50)) == [0, 0, 0, 50]
    tab.visit("/stays/{id}/sheet?purchase=1")
    expect texts(tab, ".reasons span")[..2] == [
      "“Bulbs” needed the owner's answer, and had none yet.",
      "The stay was over, so silence allowed nothing from Mar 15, 12:00 PM.",
    ]
    tab.visit("/")
    expect texts(tab, ".stay-card .badge") == ["1 request waiting"]
  })
}

test "a sitter asks after the stay, and everything says that it needs an answer" with test_tabs {
  play(() => {
    (olive, sam, id) = olive_and_sam()
    since = quiet_start()
    skip_to(20, 9h)
    tab = sam.open_tab("/stays/{id}")
    expect texts(tab, ".wait") == [
      "A new request needs the owner's answer, since it's too late for a wait of 4 hours. Silence ended on Mar 15, 12:00 PM.",
    ]
    tab.click("Ask to spend more")
    expect texts(tab, "dialog hgroup p")
      == ["This needs the owner's answer. It isn't allowed unless Olive approves it."]
    tab.type("What's it for?", "Bulbs")
    tab.type("Category", "Garden ($0.00 left)")
    tab.type("How much more?", "80")
    tab.click("Send the request")
    expect texts(tab, ".standing > *") == needs_answer
    [to_olive] = mail_to("olive", since) else panic("she gets one mail")
    expect to_olive.contains("This needs your answer") and to_olive.contains("the last day later")
    expect not to_olive.contains("within") and not to_olive.contains("go ahead")
    tab.click("Discussion")
    expect deeds(tab)[0] == "Sam asked for $80.00 more, for “Bulbs”, which needs the owner's answer"

    skip_to(22, 9h)
    olive.send(Server.requests.approve(id, 0, 80, ""))
    skip_to(22, 10h)
    expect buy(sam, id, plants(80)) == [0, 80, 0, 0]
  })
}

test "a form that's left open stops promising silence once it's too late" with test_tabs {
  play(() => {
    (_, sam, id) = olive_and_sam()
    skip_to(15, 7h + 59m)
    tab = sam.open_tab("/stays/{id}")
    tab.click("Ask to spend more")
    expect texts(tab, "dialog hgroup p") == [
      "If Olive hasn't answered in 4 hours, you may spend up to this much on top of the limit. Silence ends on Mar 15, 12:00 PM, when the stay is over.",
    ]
    expect becomes_true(2m, () => tab.has_text(css("dialog"), "This needs the owner's answer."))
    expect texts(tab, ".wait")[0].ends_with("Silence ends on Mar 15, 12:00 PM.")
  })
}

test "the end of silence is shown in the reader's time zone, and moves with the last day"
    with test_tabs {
  play(() => {
    (olive, sam, id) = olive_and_sam()
    since = quiet_start()
    skip_to(2, 9h)
    sitter = sam_in_zone("America/New_York", "/stays/{id}")
    expect texts(sitter, ".wait")
      == ["A new request is allowed after 4 hours with no answer. Silence ends on Mar 15, 8:00 AM."]

    owner = olive.open_tab("/stays/{id}")
    owner.click("Edit details")
    owner.type("Last day", "2027-03-20")
    owner.click("Save")
    expect texts(owner, ".wait")[0].ends_with("Silence ends on Mar 21, 12:00 PM.")
    expect becomes_true(5s, () => texts(sitter, ".wait")[0].ends_with("ends on Mar 21, 8:00 AM."))
    sitter.click("Discussion")
    expect deeds(sitter)[0] == "Olive changed the last day from Mar 14, 2027 to Mar 20, 2027"
    expect mail_to("sam", since).count(mail => mail.contains("changed the last day")) == 1

    skip_to(16, 9h)
    sam.send(Server.requests.post(id, garden_ask("Bulbs", 50)))
    skip_to(16, 14h)
    expect buy(sam, id, plants(50)) == [0, 0, 50, 0]
  })
}

test "the forms and the invitation give the end of silence beside the wait" with test_tabs {
  play(() => {
    (owner, sam) = (joined("Olive").open_tab("/new"), joined("Sam"))
    expect not owner.has_text(css("form"), "Silence ends")
    (last_day, end) = each(("2027-03-20", "Mar 21"), ("9999-12-31", "Jan 1"))
    words = "Silence ends on {end}, 12:00 PM, when the stay is over."
    owner.type("Name of the home", "Rose Cottage")
    owner.type("First day", "2027-03-10")
    owner.type("Last day", last_day)
    expect texts(owner, "form small")[0].contains(words)
    owner.click("Create the stay")
    owner.type("Your sitter's email", address("sam"))
    owner.click("Invite")
    expect texts(sam.open_tab("/"), ".invitation > p")[0].ends_with(words)

    owner.click("Change limits")
    expect texts(owner, "dialog small")[0].contains(words)
    owner.type("Wait for my answer", "Until I answer")
    expect not owner.has_text(css("dialog"), "Silence ends")
    owner.click("Save")
    expect texts(owner, ".wait")[0]
      .ends_with("For earlier requests, silence ends on {end}, 12:00 PM.")
  })
}

test "a later last day gives a request that came too late its own wait" with test_tabs {
  play(() => {
    (olive, sam, id) = olive_and_sam()
    skip_to(16, 9h)
    sam.send(Server.requests.post(id, garden_ask("Bulbs", 50)))
    skip_to(16, 10h + 30s)
    _ = olive.send(Server.stays.describe(id, Edit.of(sample_details(), ending_on(march(20)))))
    expect texts(sam.open_tab("/stays/{id}"), ".standing strong") == ["Waiting: 3h to go"]
  })
}

test "after the stay, a request can be refused or withdrawn, whether or not it came too late"
    with test_tabs {
  play(() => {
    (olive, sam, id) = olive_and_sam()
    skip_to(each(10, 16), 9h)
    sam.send(Server.requests.post(id, garden_ask("Bulbs", 50)))
    sam.send(Server.requests.post(id, vet_ask(50)))
    skip_to(17, 9h)
    owner = olive.open_tab("/stays/{id}")
    owner.click("Refuse Bulbs")
    owner.click("Send the refusal")
    sitter = sam.open_tab("/stays/{id}")
    sitter.click("Withdraw X-ray")
    sitter.click("Withdraw")
    expect texts(sitter, ".standing strong") == ["Withdrawn", "Refused"]
  })
}

test "an earlier last day ends silence sooner" {
  play(() => {
    (olive, sam, id) = olive_and_sam()
    skip_to(2, 9h)
    _ = olive.send(Server.stays.describe(id, Edit.of(sample_details(), ending_on(march(5)))))
    skip_to(3, 9h)
    sam.send(Server.requests.post(id, garden_ask("Bulbs", 50)))
    skip_to(5, 9h)
    expect buy(sam, id, plants(20)) == [0, 0, 20, 0]
    skip_to(7, 9h)
    expect buy(sam, id, plants(20)) == [0, 0, 0, 20]
  })
}

test "a purchase that's entered after silence has ended keeps it, and is marked" with test_tabs {
  play(() => {
    (olive, sam, id) = olive_and_sam()
    skip_to(10, 9h)
    sam.send(Server.requests.post(id, garden_ask("Bulbs", 50)))
    (entered_on, is_marked) = each((14, false), (16, true))
    skip_to(entered_on, 9h)
    expect buy(sam, id, Entry { ..plants(50), when: :earlier(on_march(12, 9h)) }) == [0, 0, 50, 0]
    skip_to(17, 9h)
    expect olive.open_tab("/stays/{id}/sheet").is_visible("Entered late") == is_marked
  })
}

test "a purchase that crosses a new last day is judged by whichever was saved first" {
  play(() => {
    (olive, sam, id) = olive_and_sam()
    sam.send(Server.requests.post(id, garden_ask("Bulbs", 50)))
    skip_to(10, 9h)
    simulate(only: [], () => {
      crossing = [
        olive.new_call(Server.stays.describe(id, Edit.of(sample_details(), ending_on(march(5))))),
        sam.new_call(Server.purchases.record(id, plants(50))),
      ]
      expect tasks.map_index(2, i => crossing[i].send().status()) == [200, 200]
      latest = sam.send(Server.history.list(id, none, none)).entries[0].deed.event
      was_in_time = latest is :changed_last_day(_, _)
      expect sam.send(Server.sheet.get(id)).totals.after_silence == if was_in_time { 50 } else { 0 }
    })
  })
}
