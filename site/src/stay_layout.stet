// What heads each of a stay's screens.
import ./layout { Shell }
import ../../src/stays
import ./wording

pub view StayLayout(id: Text, children: view()) at "/stays/{id}" in Shell {
  live stay = await Server.stays.heading(id)

  <title>{@stay.details.home}</title>
  <main class="flow">
    <header>
      <hgroup>
        <h1>{@stay.details.home}</h1>
        <p>
          "{wording.dates(@stay.details.first_day, @stay.details.last_day)} · {wording.company(@stay)}"
        </p>
      </hgroup>
    </header>
    children()
  </main>
}
