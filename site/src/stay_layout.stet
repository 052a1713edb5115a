// What heads each of a stay's screens.
import icons { Icon }
import router
import widgets/tabs
import ../../src/stays
import ./layout { Shell }
import ./parts { StageBadge }
import ./wording

table Tab    | label: Str {
  overview   | "Permissions"
  sheet      | "Expense sheet"
  balance    | "Balance"
  discussion | "Discussion"
}

pub view StayLayout(id: Text, children: view()) at "/stays/{id}" in Shell {
  live stay = await Server.stays.heading(id)
  live details = @stay.details
  live selected = Tab.from_name(router.segments().get(2) else "") else Tab.overview

  fn show(tab: Tab) {
    if tab is :overview {
      router.push("/stays/{id}")
    } else {
      router.push("/stays/{id}/{tab.name}")
    }
  }

  <title>"{@details.home}: {@selected.label}"</title>
  <main class="flow">
    <a class="back" href="/"><Icon name={icons.arrow_left}/>"Your stays"</a>
    <header>
      <hgroup>
        <h1>{@details.home}</h1>
        <p>"{wording.dates(@details.first_day, @details.last_day)} · {wording.company(@stay)}"</p>
      </hgroup>
      <StageBadge stage={@stay.stage}/>
    </header>
    <tabs.Tabs
      id="stay"
      aria-label="This stay"
      items={Tab.all}
      selected={@selected}
      on.select={show(value)}
    >
      view label(tab) { {tab.label} }
    </tabs.Tabs>
    <tabs.Panel id="stay" class="stack panel">children()</tabs.Panel>
  </main>
}
