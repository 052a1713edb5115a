import calls { Edit }
import tasks
import test_tabs { css }
import server/scenarios { TestClient, becomes_true, kill, start, wait }
import ./helpers/accounts { signed_in }
import ./helpers/scenes { bought_now, olive_and_sam, skip_to }
import ./helpers/screens { texts }
import ./limits
import ./main { play }
import ./model/samples { garden_ask, on_march, sample_terms, vet_ask }
import ./purchases { Entry }

with scenarios

fn standing(client: TestClient, stay_id: Str) -> Standing {
  client.send(Server.requests.list(stay_id))[0].standing
}

test "a sitter asks, watches the wait run out, and is then told that it's allowed" with test_tabs {
  play(() => {
    (_, sam, id) = olive_and_sam()
    tab = sam.open_tab("/stays/{id}")
    tab.click("Ask to spend more")
    tab.type("What's it for?", "X-ray")
    tab.type("Category", "Vet visits ($200.00 left)")
    tab.type("How much more?", "0")
    tab.click("Send the request")
    expect tab.is_visible("Enter an amount from 0.01 to 1,000,000.")
    tab.type("How much more?", "150")
    tab.click("Send the request")
    expect tab.texts(css(".request .amount")) == ["+$150.00"]
    expect tab.is_visible("Waiting: 4h to go") and not tab.is_visible("Approve X-ray")

    // It was asked some seconds after 9:00, so a purchase that's dated 1:00 would be too early.
    expect tab.has_text(css(".standing"), "from Mar 1, 1:01")

    tab.hide()
    wait(3h + 59m)
    tab.show()
    expect becomes_true(5s, () => tab.is_visible("Waiting: 1m to go"))
    expect tab.attribute(css("progress"), "value") == "239"
    expect becomes_true(65s, () => tab.is_visible("Allowed after silence"))
    expect tab.has_text(css(".standing"), "$0.00 used, $150.00 left.")
  })
}

test "with silence switched off, a request is still waiting after 400 days" with test_tabs {
  play(() => {
    (earlier_olive, earlier_sam, id) = olive_and_sam()
    owner = earlier_olive.open_tab("/stays/{id}")
    owner.click("Change limits")
    owner.type("Wait for my answer", "Until I answer")
    owner.click("Save")
    asking = earlier_sam.open_tab("/stays/{id}")
    expect asking.has_text(css(".wait"), "A new request needs the owner's answer")
    asking.click("Ask to spend more")
    expect asking.texts(css("dialog hgroup p"))
      == ["This needs the owner's answer. It isn't allowed unless Olive approves it."]
    earlier_sam.send(Server.requests.post(id, vet_ask(1_000_000)))
    owner.close()
    asking.close()

    kill()
    wait(24h * 400)
    start([])
    (olive, sam) = (signed_in("Olive"), signed_in("Sam"))
    tab = sam.open_tab("/stays/{id}")
    expect tab.texts(css(".standing > *")) == [
      "Waiting for an answer",
      "This needs the owner's answer, and isn't allowed unless they approve it.",
    ]

    _ = sam.send(Server.purchases.record(id, bought_now("Surgery", :vet, 500, [0])))
    olive.send(Server.requests.approve(id, 0, 400, ""))
    _ = sam.send(Server.purchases.record(id, bought_now("Aftercare", :vet, 450, [0])))
    tab.visit("/stays/{id}/sheet")
    expect tab.texts(css("td .tag"))
      == ["$200.00 within the limit", "$300.00 unapproved", "$400.00 approved", "$50.00 unapproved"]
    tab.click("Surgery")
    expect tab.is_visible("“X-ray” needed the owner's answer, and had none yet.")
  })
}

test "each request is described by its own wait, however the owner changes that" with test_tabs {
  play(() => {
    (olive, sam, id) = olive_and_sam()
    (unending, quick) = (sample_terms(wait: :until_answered), sample_terms(wait: :quarter_hour))
    sam.send(Server.requests.post(id, vet_ask(50)))
    _ = olive.send(Server.limits.change(id, Edit.of(sample_terms(), unending)))
    sam.send(Server.requests.post(id, vet_ask(70)))
    _ = olive.send(Server.limits.change(id, Edit.of(unending, quick)))

    tab = sam.open_tab("/stays/{id}")
    expect tab.texts(css(".standing strong")) == ["Waiting for an answer", "Waiting: 4h to go"]
    tab.click("Discussion")
    expect tab.texts(css(".deed"))[..4] == [
      "Olive changed the wait from “Until I answer” (a request needs the owner's answer) to 15 minutes",
      "Sam asked for $70.00 more, for “X-ray”, which needs the owner's answer",
      "Olive changed the wait from 4 hours to “Until I answer” (a request needs the owner's answer)",
      "Sam asked for $50.00 more, for “X-ray”",
    ]
  })
}

test "an owner approves a part, and later refuses, while the sitter watches" with test_tabs {
  play(() => {
    (olive, sam, id) = olive_and_sam()
    sam.send(Server.requests.post(id, vet_ask(150)))
    (owner, sitter) = (olive.open_tab("/stays/{id}"), sam.open_tab("/stays/{id}"))
    expect not owner.is_visible("Ask to spend more") and not owner.is_visible("Withdraw X-ray")
    owner.click("Approve X-ray")
    owner.type("Amount", "150.01")
    owner.click("Send the approval")
    expect owner.has_text(css("dialog"), "That's more than was asked for.")
    owner.type("Amount", "90")
    owner.type("A note, if you like", "One leg only")
    owner.click("Send the approval")
    expect becomes_true(5s, () => sitter.is_visible("Approved up to $90.00"))
    expect sitter.is_visible("Olive: One leg only")
      and sitter.is_visible("$0.00 used, $90.00 left.")

    owner.click("Refuse X-ray")
    owner.click("Send the refusal")
    expect becomes_true(5s, () => sitter.is_visible("Refused"))
  })
}

test "a request is posted once, whatever the network does" with test_tabs {
  play(() => {
    (_, sam, id) = olive_and_sam()
    tab = sam.open_tab("/stays/{id}")
    tab.click("Ask to spend more")
    tab.type("What's it for?", "X-ray")
    tab.type("Category", "Vet visits ($200.00 left)")
    tab.type("How much more?", "150")
    tab.set_network(each(:lost_request(1), :lost_reply(1), :repeat(5s)), only: "requests/post")
    tab.click("Send the request")
    wait(45s)
    expect sam.send(Server.requests.list(id)).size == 1
  })
}

test "the wait goes on through a restart" {
  play(() => {
    (_, sam, id) = olive_and_sam()
    sam.send(Server.requests.post(id, vet_ask(150)))
    kill()
    wait(3h)
    start([])
    expect standing(sam, id) is :waiting
    wait(1h)
    expect standing(sam, id) is :silent
  })
}

test "a sitter can't answer, an owner can't ask, and a refusal is final" {
  play(() => {
    (olive, sam, id) = olive_and_sam()
    sam.send(Server.requests.post(id, vet_ask(150)))
    expect sam.send(Server.requests.approve(id, 0, 150, "")) fails e and e.kind is :forbidden
    expect sam.send(Server.requests.refuse(id, 0, "")) fails e and e.kind is :forbidden
    expect olive.send(Server.requests.post(id, vet_ask(1))) fails e and e.kind is :forbidden
    expect olive.send(Server.requests.withdraw(id, 0)) fails e and e.kind is :forbidden
    expect olive.send(Server.requests.refuse(id, 1, "")) fails e and e.kind is :not_found

    olive.send(Server.requests.refuse(id, 0, ""))
    expect olive.send(Server.requests.approve(id, 0, 150, "")) fails e
      and e.message == "This request has been refused."
    wait(5h)
    expect standing(sam, id) is :refused
  })
}

test "of a refusal and a withdrawal that cross, just one counts" {
  play(() => {
    (olive, sam, id) = olive_and_sam()
    sam.send(Server.requests.post(id, vet_ask(150)))
    simulate(only: [], () => {
      crossing = [
        olive.new_call(Server.requests.refuse(id, 0, "")),
        sam.new_call(Server.requests.withdraw(id, 0)),
      ]
      saved = tasks.map_index(2, i => crossing[i].send().status() == 200)
      expect saved[0] != saved[1]
      expect standing(sam, id) == if saved[0] { Standing.refused } else { Standing.withdrawn }
    })
  })
}

test "a request that's asked again after a refusal has a wait of its own" with test_tabs {
  play(() => {
    (olive, sam, id) = olive_and_sam()
    asking = Server.requests.post(id, garden_ask("Hedge", 90))
    skip_to(2, 9h)
    sam.send(asking)
    skip_to(2, 10h)
    olive.send(Server.requests.refuse(id, 0, ""))
    skip_to(2, 11h)
    sam.send(asking)
    skip_to(2, 14h)
    _ = sam.send(Server.purchases.record(id, bought_now("Twine", :garden, 30, [0, 1])))
    skip_to(2, 16h)
    _ = sam.send(Server.purchases.record(id, bought_now("Plants", :garden, 100, [0, 1])))

    tab = olive.open_tab("/stays/{id}/sheet?purchase=1")
    expect texts(tab, ".reasons strong") == ["$30.00 unapproved"]
    reasons = texts(tab, ".reasons span")
    expect reasons[0] == "“Hedge” had already been refused."
    expect reasons[1].starts_with("“Hedge” had no answer yet")
    tab.visit("/stays/{id}/sheet?purchase=2")
    expect texts(tab, ".reasons strong") == ["$90.00 allowed after silence", "$10.00 unapproved"]
  })
}

test "a withdrawn request covers only what was bought between its wait and its withdrawal"
    with test_tabs {
  play(() => {
    (olive, sam, id) = olive_and_sam()
    skip_to(2, 9h)
    sam.send(Server.requests.post(id, garden_ask("Hedge", 90)))
    skip_to(2, 14h)
    _ = sam.send(Server.purchases.record(id, bought_now("Plants", :garden, 40, [0])))
    skip_to(2, 15h)
    sam.send(Server.requests.withdraw(id, 0))
    skip_to(2, 16h)
    _ = sam.send(Server.purchases.record(id, bought_now("Twine", :garden, 20, [0])))
    too_soon = Entry { ..bought_now("Gloves", :garden, 10, [0]), when: :earlier(on_march(2, 8h)) }
    _ = sam.send(Server.purchases.record(id, too_soon))

    tab = olive.open_tab("/stays/{id}/sheet?purchase=1")
    expect texts(tab, ".reasons strong") == ["$40.00 allowed after silence"]
    tab.visit("/stays/{id}/sheet?purchase=2")
    expect texts(tab, ".reasons strong") == ["$20.00 unapproved"]
    expect texts(tab, ".reasons span")[0] == "“Hedge” had already been withdrawn."
    tab.visit("/stays/{id}/sheet?purchase=3")
    expect texts(tab, ".reasons strong") == ["$10.00 unapproved"]
    expect texts(tab, ".reasons span")[0]
      == "“Hedge” wasn't asked until Mar 2, 9:00 AM, after this purchase."
    tab.click("Close")
    expect tab.is_visible("Gloves") and not tab.is_visible("Entered late")
    tab.click("Permissions")
    expect texts(tab, ".standing > *")
      == ["Withdrawn", "The $40.00 that was spent before then stays allowed."]
  })
}
