// The dialog for recording a purchase.
import editing { Draft }
import widgets/dialog
import ../../share/terms { Category }
import ../../src/purchases { Entry }
import ../../src/requests
import ../../src/stays { Heading }
import ./layout { Field }
import ./parts { AmountField, FormButtons }
import ./wording

pub view RecordDialog(stay: Heading, on.close) {
  var draft = Draft<Entry>.blank()

  <dialog.Dialog aria-label="A new purchase" on.close={on.close()}>
    <form
      edits={edit @draft}
      key={stay.id}
      on.submit={
        _ = await Server.purchases.record(stay.id, form)
        on.close()
      }
    >
      <h2>"Record a purchase"</h2>
      <EntryFields stay={stay} entry={edit @draft}/>
      <FormButtons submit="Add to the sheet" on.cancel={on.close()}/>
    </form>
  </dialog.Dialog>
}

view EntryFields(stay: Heading, edit entry: Draft<Entry>) {
  <Field label="What did you buy?" value={edit @entry.purpose} required autofocus/>
  <div class="fields">
    <div>
      <label>
        "Category"
        <select value={edit @entry.category} on.change={@entry.request_ids.set([])} required>
          <option value="">"Choose…"</option>
          for category in Category.all { <option value={category.name}>{category.label}</option> }
        </select>
      </label>
    </div>
    <AmountField label="What did it cost?" currency={stay.currency} value={edit @entry.amount}/>
  </div>

  // Neither is chosen at first, since the time decides which permission applies.
  <fieldset>
    <legend>"When did you pay?"</legend>
    <div class="row">
      <label><input type="radio" value="just_now" checked={edit @entry.when}/>"Just now"</label>
      <label><input type="radio" value="earlier" checked={edit @entry.when}/>"Earlier"</label>
    </div>
    if @entry.when.earlier.is_on() {
      <Field label="Date and time" type="datetime-local" value={edit @entry.when.earlier} required/>
    }
  </fieldset>
  <RequestChoices stay={stay} entry={edit @entry}/>
}

view RequestChoices(stay: Heading, edit entry: Draft<Entry>) {
  live all = Server.requests.list(stay.id)
  live offered = (@all else []).filter(it => it.request.ask.category == @entry.category.value())

  if not @offered.is_empty() {
    <fieldset>
      <legend>"Was it something that you asked about?"</legend>
      for listed in @offered {
        <label>
          <input type="checkbox" value={listed.id} checked={edit @entry.request_ids}/>
          "{listed.request.ask.purpose} (+{wording.money(stay, listed.request.ask.amount)})"
        </label>
      }
    </fieldset>
  }
}
