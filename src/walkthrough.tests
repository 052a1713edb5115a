// Follows the example in README.md, step by step.
import test_tabs { BrowserTab, open_tab }
import server/scenarios { becomes_true, wait }
import ./helpers/accounts { join_by_form }
import ./helpers/screens { fill_in, texts }
import ./main { play }

fn ask(tab: BrowserTab, purpose: Str, category: Str, amount: Str) {
  tab.click("Ask to spend more")
  tab.type("What's it for?", purpose)
  tab.type("Category", category)
  tab.type("How much more?", amount)
  tab.click("Send the request")
}

fn buy(tab: BrowserTab, purpose: Str, category: Str, amount: Str, request: Str) {
  fill_in(tab, purpose, category, amount, ticking: [request])
  tab.click("Just now")
  tab.click("Add to the sheet")
}

test "the example in README.md ends in an accepted sheet, with the figures that it gives"
    with scenarios, test_tabs {
  play(() => {
    (olive, sam) = (open_tab("/"), open_tab("/", browser: "private"))
    join_by_form(olive, "Olive")
    join_by_form(sam, "Sam")

    olive.click("Plan a stay")
    olive.type("Name of the home", "Rose Cottage")
    olive.type("First day", "2027-03-01")
    olive.type("Last day", "2027-03-08")
    olive.type("Vet visits", "200")
    olive.type("Wait for my answer", "15 minutes")
    olive.click("Create the stay")
    olive.type("Your sitter's email", "sam@example.com")
    olive.click("Invite")

    expect becomes_true(5s, () => sam.is_visible("Accept Rose Cottage"))
    sam.click("Accept Rose Cottage")
    ask(sam, "X-ray", "Vet visits ($200.00 left)", "150")
    ask(sam, "Locksmith", "Anything else ($0.00 left)", "30")

    expect becomes_true(5s, () => olive.is_visible("Approve Locksmith"))
    olive.click("Approve Locksmith")
    olive.click("Send the approval")
    wait(15m)
    expect becomes_true(65s, () => sam.is_visible("Allowed after silence"))

    sam.click("Expense sheet")
    buy(sam, "Vet bill", "Vet visits", "375", "X-ray (+$150.00)")
    buy(sam, "New lock", "Anything else", "30", "Locksmith (+$30.00)")
    expect sam.is_visible("$405.00 spent")
    expect texts(sam, ".totals dd") == ["$200.00", "$30.00", "$150.00", "$25.00"]

    sam.click("Hand in the sheet")
    olive.click("Expense sheet")
    expect olive.is_visible("Return unapproved parts")
    olive.click("Accept the sheet")
    olive.click("Accept")
    wait(5s)
    for tab in [olive, sam] {
      expect tab.is_visible("Sheet accepted") and tab.is_visible("Olive owes Sam $405.00")
    }
  })
}
