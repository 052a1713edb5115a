import test_tabs { css }
import server/scenarios { anonymous, becomes_true }
import ./helpers/accounts { address, joined }
import ./helpers/scenes {
  bought_now, olive_and_sam, paid_by, sample_plan, seen_stage, spend_in_every_group, start_stay,
}
import ./main { play }
import ./model/samples { march, vet_ask }
import ./purchases
import ./requests
import ./review

with scenarios

test "an owner sets up a stay, and is told if its dates are backward" with test_tabs {
  play(() => {
    tab = joined("Olive").open_tab("/")
    expect tab.is_visible("No stays yet")
    tab.click("Plan a stay")
    tab.type("Name of the home", "Rose Cottage")
    tab.type("First day", "2027-03-10")
    tab.type("Last day", "2027-03-02")
    tab.click("Create the stay")
    expect tab.has_text(css("form"), "The last day can't come before the first.")
    tab.type("Last day", "2027-03-20")
    tab.click("Create the stay")
    expect tab.texts(css("h1")) == ["Rose Cottage"]

    tab.click("Edit details")
    tab.type("Name of the home", "Ivy House")
    tab.type("Notes for the sitter", "The key is under the pot.")
    tab.click("Save")
    expect tab.is_visible("The key is under the pot.")
    tab.visit("/")
    expect tab.texts(css(".stay-card h3")) == ["Ivy House"]
  })
}

test "an owner plans a stay with silence switched off, and the invitation says so" with test_tabs {
  play(() => {
    (tab, sam) = (joined("Olive").open_tab("/new"), joined("Sam"))
    expect tab.has_text(css("form"), "even if the mail is lost or the server is down.")
    expect tab.has_text(css("form"), "your sitter may spend what they asked for")
    tab.type("Name of the home", "Rose Cottage")
    tab.type("First day", "2027-03-10")
    tab.type("Last day", "2027-03-20")
    tab.type("Wait for my answer", "Until I answer")
    expect tab.has_text(css("form"), "A request needs your answer")
    expect not tab.has_text(css("form"), "your sitter may spend what they asked for")
    tab.click("Create the stay")
    tab.type("Your sitter's email", address("sam"))
    tab.click("Invite")
    tab.click("Discussion")
    expect tab.texts(css(".deed"))
      == ["Olive planned the stay: a wait of “Until I answer” (a request needs the owner's answer)"]
    expect sam.open_tab("/")
      .is_visible("To spend more, you ask first, and the request needs the owner's answer.")
  })
}

test "an owner deletes a stay that has no sitter, and nothing of it is left" with test_tabs {
  play(() => {
    olive = joined("Olive")
    tab = olive.open_tab("/stays/{olive.send(Server.stays.create(sample_plan()))}")
    tab.click("Delete this stay")
    tab.click("Delete")
    expect tab.is_visible("No stays yet")
    expect scenarios.stored_rows("history").is_empty()
  })
}

test "a stay is listed only for the people in it" {
  play(() => {
    olive = joined("Olive")
    _ = olive.send(Server.stays.create(sample_plan()))
    expect olive.send(Server.stays.mine()).size == 1
    expect joined("Mal").send(Server.stays.mine()).is_empty()
    expect anonymous().send(Server.stays.mine()) fails e and e.kind is :signed_out
  })
}

test "the list says what's spent and what's waiting, with a settled stay last" with test_tabs {
  play(() => {
    (olive, sam, id) = olive_and_sam()
    spend_in_every_group(olive, sam, id)
    sam.send(Server.requests.post(id, vet_ask(20)))
    swapped = start_stay(sam, olive, "Olive")
    olive.send(Server.review.hand_in(swapped))
    sam.send(Server.review.accept(swapped, seen_stage(sam, swapped)))

    tab = olive.open_tab("/")
    expect tab.texts(css(".stay-card hgroup p + p"))
      == ["Sam is sitting for you", "You're sitting for Sam"]
    expect tab.texts(css(".stay-card .total")) == ["$459.75 spent", "$0.00 spent"]
    expect tab.texts(css(".stay-card .badge")) == ["1 request waiting", "Settled"]
    expect tab.texts(css(".who-owes p")) == [
      "Olive owes Sam $459.75 if accepted",
      "Without the unapproved parts: Olive owes Sam $422.50",
      "Nothing is owed",
    ]
  })
}

test "an accepted stay only goes last once it's settled, and tells whoever has a payment to answer"
    with test_tabs {
  play(() => {
    (olive, sam, id) = olive_and_sam()
    var earlier = sample_plan()
    earlier.details = Details {
      ..earlier.details,
      home: "Old Barn",
      first_day: march(1).plus_days(-9) else panic("it exists"),
    }

    _ = olive.send(Server.stays.create(earlier))
    _ = sam.send(Server.purchases.record(id, bought_now("Kibble", :pet_food, 42)))
    sam.send(Server.review.hand_in(id))
    olive.send(Server.review.accept(id, seen_stage(olive, id)))
    olive.send(paid_by(:owner, id, 42))

    (owner, sitter) = (olive.open_tab("/"), sam.open_tab("/"))
    expect owner.texts(css(".stay-card h3")) == ["Rose Cottage", "Old Barn"]
    for tab in [owner, sitter] {
      expect tab.texts(css(".who-owes p")) == ["Olive owes Sam $42.00"]
    }

    expect owner.texts(css(".stay-card .badge")) == ["Sheet accepted"]
    expect sitter.texts(css(".stay-card .badge"))
      == ["Sheet accepted", "1 payment awaits your answer"]

    // The mail's link leads to this screen.
    sitter.click("Rose Cottage")
    sitter.click("See the payments")
    sitter.click("Confirm $42.00 from Olive")
    sitter.click("Confirm it")
    expect becomes_true(5s, () => owner.texts(css(".stay-card .badge")) == ["Settled"])
    expect owner.texts(css(".stay-card h3")) == ["Old Barn", "Rose Cottage"]
    sitter.click("Your stays")
    expect sitter.texts(css(".stay-card .badge")) == ["Settled"]
  })
}
