// Where an owner sets up a stay.
import editing { Draft }
import router
import ../../share/details { over_at }
import ../../share/money { Currency }
import ../../src/stays { Plan }
import ./layout { Settings }
import ./plan_fields { DetailsFields, TermsFields }

view NewStay() at "/new" in Settings {
  var draft = Draft<Plan>.blank().preset((edit plan) => {
    plan.currency.set(:usd)
    plan.terms.wait.set(:four_hours)
  })

  <title>"Plan a stay"</title>
  <h1>"Plan a stay"</h1>
  <form
    class="plan"
    edits={edit @draft}
    key={1}
    on.submit={
      id = await Server.stays.create(form)
      router.push("/stays/{id}")
    }
  >
    <div class="card stack">
      <h2>"The home"</h2>
      <DetailsFields details={edit @draft.details}/>
    </div>
    <div class="card stack">
      <hgroup>
        <h2>"What may your sitter spend without asking?"</h2>
        <p>"Each limit is for the whole stay. Leave one at 0 to be asked every time."</p>
      </hgroup>
      <div>
        <label>
          "Currency"
          <select value={edit @draft.currency}>
            for currency in Currency.all { <option value={currency.name}>{currency.label}</option> }
          </select>
        </label>
      </div>
      <TermsFields
        terms={edit @draft.terms}
        currency={@draft.currency.value() else :usd}
        silence_ends={@draft.details.last_day.value().map(over_at)}
      />
    </div>
    <footer>
      <button type="button" on.click={router.push("/")}>"Cancel"</button>
      <button class="primary">"Create the stay"</button>
    </footer>
  </form>
}
