import test_tabs { BrowserTab, css, open_blank_tab }
import server/scenarios { TestClient, wait }
import ./account { sign_in_by_form }
import ./invitations { olive_and_sam }
import ./main { play }
import ./model/samples { after, vet_ask }
import ./requests
import ./sheet
import ./model/request

with scenarios

pub fn bought_now(
  purpose: Purpose,
  category: Category,
  amount: Price,
  request_ids: RequestIds = [],
) -> Entry {
  Entry { purpose, category, amount, when: :just_now, request_ids }
}

// Gives the stay a different amount in each group: 242.50 within the limit, 30 approved, 150 after
// silence and 37.25 unapproved. The vet bill is purchase 2, and the lock is 3.
pub fn spend_in_every_group(owner: TestClient, sitter: TestClient, id: Str) {
  _ = sitter.send(Server.purchases.record(id, bought_now("Kibble", :pet_food, 42.50)))
  sitter.send(Server.requests.post(id, vet_ask(150)))
  sitter.send(Server.requests.post(id, request.Ask {
    category: :other,
    amount: 45,
    purpose: "Locksmith",
  }))

  owner.send(Server.requests.approve(id, 1, 30, ""))
  wait(5h)
  _ = sitter.send(Server.purchases.record(id, bought_now("Vet bill", :vet, 375, [0])))
  _ = sitter.send(Server.purchases.record(id, bought_now("New lock", :other, 42.25, [1])))
}

fn fill_in(tab: BrowserTab, purpose: Str, category: Str, amount: Str) {
  tab.click("Record a purchase")
  tab.type("What did you buy?", purpose)
  tab.type("Category", category)
  tab.type("What did it cost?", amount)
}

test "both people see each total, each verdict and what's left" with test_tabs {
  play(() => {
    (olive, sam, id) = olive_and_sam()
    spend_in_every_group(olive, sam, id)
    for person in [olive, sam] {
      tab = person.open_tab("/stays/{id}")
      expect tab.texts(css(".limits .left"))[..3] == ["$17.50 left", "$0.00 left", "$100.00 left"]
      expect tab.texts(css(".limits small"))[0] == "$42.50 used of $60.00"
      expect tab.attribute(css(".limits li:first-child rect"), "width") == "70.8"
      expect tab.is_visible("$30.00 used, $0.00 left.")
      tab.click("Expense sheet")
      expect tab.is_visible("$459.75 spent")
      expect tab.texts(css(".totals dd")) == ["$242.50", "$30.00", "$150.00", "$37.25"]
      expect tab.attribute(css(".bar .after_silence"), "x") == "59.2"
      expect tab.attribute(css(".bar .after_silence"), "width") == "32.6"
      expect tab.texts(css("td .tag")) == [
        "Within the limit",
        "$200.00 within the limit",
        "$150.00 allowed after silence",
        "$25.00 unapproved",
        "$30.00 approved",
        "$12.25 unapproved",
      ]
    }
  })
}

test "a sitter has to say when they paid, in their own time zone, and not in the future"
    with test_tabs {
  play(() => {
    (_, sam, id) = olive_and_sam()
    sam.send(Server.requests.post(id, vet_ask(150)))
    wait(6h)
    tab = open_blank_tab()
    tab.set_time_zone("America/New_York")
    tab.visit("/stays/{id}/sheet")
    sign_in_by_form(tab, "Sam", "a-password")
    expect tab.is_visible("Nothing has been recorded yet.")
    fill_in(tab, "Vet bill", "Vet visits", "260")
    tab.click("X-ray (+$150.00)")
    tab.click("Add to the sheet")
    expect sam.send(Server.sheet.get(id)).lines.is_empty()

    tab.click("Earlier")
    tab.type("Date and time", "2027-03-01T11:00")
    tab.click("Add to the sheet")
    expect tab.has_text(css("dialog"), "That time hasn't come yet.")
    tab.type("Date and time", "2027-03-01T08:01")
    tab.click("Add to the sheet")
    expect tab.texts(css(".totals dd")) == ["$200.00", "$0.00", "$60.00", "$0.00"]
    expect sam.send(Server.sheet.get(id)).lines[0].purchase.cost.bought_at == after(13h + 1m)
  })
}

test "an owner can't record a purchase" with test_tabs {
  play(() => {
    (olive, _, id) = olive_and_sam()
    expect not olive.open_tab("/stays/{id}/sheet").is_visible("Record a purchase")
    expect olive.send(Server.purchases.record(id, bought_now("Wine", :other, 9))) fails e
      and e.message == "Only the sitter can do that."
  })
}
