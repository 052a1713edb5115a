import test_tabs { css }
import server/scenarios
import ./helpers/accounts { joined }
import ./helpers/scenes { sample_plan }
import ./main { play }
import ./model/samples { sample_terms, vet_limit }
import ./stays

with scenarios

test "an owner changes a limit and the wait, but not to a negative amount" with test_tabs {
  play(() => {
    olive = joined("Olive")
    tab = olive.open_tab("/stays/{olive.send(Server.stays.create(sample_plan()))}")
    expect tab.texts(css(".limits .left"))
      == ["$60.00 left", "$200.00 left", "$100.00 left", "Ask first", "Ask first", "Ask first"]
    tab.click("Change limits")
    tab.type("Garden", "-5")
    tab.click("Save")
    expect tab.is_visible("Enter an amount from 0 to 1,000,000.")
    for i, label in ["Pet food", "Vet visits", "Repairs", "Household", "Garden", "Anything else"] {
      tab.type(label, "{i + 1}.50")
    }

    tab.type("Wait for my answer", "8 hours")
    tab.click("Save")
    expect tab.texts(css(".limits .left")) == [1, 2, 3, 4, 5, 6].map(n => "${n}.50 left")
    expect tab.has_text(css(".wait"), "8 hours")
  })
}

test "a form that's out of date doesn't undo a lower limit" {
  play(() => {
    olive = joined("Olive")
    id = olive.send(Server.stays.create(sample_plan()))
    _ = olive.send(Server.limits.change(id, Edit.of(sample_terms(), vet_limit(20))))
    expect olive.send(Server.limits.change(id, Edit.of(sample_terms(), vet_limit(900)))) fails _
    expect olive.send(Server.limits.current(id)).terms == vet_limit(20)
  })
}
