// The fields for a stay's details and its terms, which the forms to create and to edit one share.
import editing { Draft }
import ../../share/details { Details }
import ../../share/money { Currency, Limit }
import ../../share/terms { Category, Terms, Wait }
import ./layout { Field }
import ./parts { AmountField }
import ./wording

pub view DetailsFields(edit details: Draft<Details>) {
  <Field label="Name of the home" placeholder="Rose Cottage" value={edit @details.home} required/>
  <div class="fields">
    <Field label="First day" type="date" value={edit @details.first_day} required/>
    <Field label="Last day" type="date" value={edit @details.last_day} required/>
  </div>
  <div>
    <label>
      "Notes for the sitter"
      <textarea
        rows="3"
        placeholder="The vet's number, which food to buy, a plumber you trust…"
        value={edit @details.instructions}
      ></textarea>
    </label>
  </div>
}

pub view TermsFields(edit terms: Draft<Terms>, currency: Currency, silence_ends: Moment?) {
  <div class="fields thirds">
    <LimitField category={:pet_food} currency={currency} limit={edit @terms.limits.pet_food}/>
    <LimitField category={:vet} currency={currency} limit={edit @terms.limits.vet}/>
    <LimitField category={:repairs} currency={currency} limit={edit @terms.limits.repairs}/>
    <LimitField category={:household} currency={currency} limit={edit @terms.limits.household}/>
    <LimitField category={:garden} currency={currency} limit={edit @terms.limits.garden}/>
    <LimitField category={:other} currency={currency} limit={edit @terms.limits.other}/>
  </div>
  <div>
    <label>
      "Wait for my answer"
      <select value={edit @terms.wait}>
        for wait in Wait.all { <option value={wait.name}>{wait.label}</option> }
      </select>
    </label>
    <small class="muted">
      if @terms.wait.value() is some(:until_answered) {
        "A request needs your answer, and isn't allowed unless you approve it. "
      } else {
        "If you haven't refused a request by then, your sitter may spend what they asked for. Allow for flights and sleep. "
        if silence_ends is some(at) { "{wording.end_of_silence(at)} " }
      }
      "A wait runs from when the request is posted, even if the mail is lost or the server is down."
    </small>
  </div>
}

view LimitField(category: Category, currency: Currency, edit limit: Draft<Limit>) {
  <AmountField label={category.label} currency={currency} value={edit @limit}/>
}
