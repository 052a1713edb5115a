// The forms for recording a purchase and for correcting one.
import calls
import editing { Draft }
import icons { Icon }
import widgets/dialog
import widgets/toasts
import ../../share/parties { Side }
import ../../share/terms { Category }
import ../../src/purchases { Entry }
import ../../src/requests
import ../../src/sheet { Line }
import ../../src/stays { Heading }
import ./layout { Field }
import ./parts { AmountField, FormButtons }
import ./reasons { Reasons }
import ./time_fields { TimeFields }
import ./wording

pub view RecordButton(stay: Heading, ...button) {
  var is_open = false

  <button on.click={@is_open = true} ...><Icon name={icons.plus}/>"Record a purchase"</button>
  if @is_open { <RecordDialog stay={stay} on.close={@is_open = false}/> }
}

view RecordDialog(stay: Heading, on.close) {
  var draft = Draft<Entry>.blank()

  <dialog.Dialog aria-label="A new purchase" on.close={on.close()}>
    <form
      edits={edit @draft}
      key={stay.id}
      on.submit={
        _ = await Server.purchases.record(stay.id, form)
        toasts.show("It's on the sheet.", kind: :success)
        on.close()
      }
    >
      <h2>"Record a purchase"</h2>
      <EntryFields stay={stay} entry={edit @draft}/>
      <FormButtons submit="Add to the sheet" on.cancel={on.close()}/>
    </form>
  </dialog.Dialog>
}

pub view CorrectionForm(stay: Heading, line: Line, on.close) {
  live id = line.purchase.id
  live cost = line.purchase.cost
  var draft = Draft.of(Entry {
    purpose: @cost.purpose,
    category: @cost.category,
    amount: @cost.amount,
    when: :earlier(@cost.bought_at),
    request_ids: @cost.request_ids,
    paid_by: line.purchase.paid_by,
  })

  <form
    edits={edit @draft}
    key={@id}
    on.submit={
      await Server.purchases.correct(stay.id, @id, form)
      on.close()
    }
  >
    <h2>"Correct a purchase"</h2>
    <EntryFields stay={stay} entry={edit @draft} correcting={line}/>
    <FormButtons submit="Save" on.cancel={on.close()}/>
  </form>
}

view Preview(stay: Heading, entry: Entry, correcting: Int?) {
  live answer = Server.purchases.preview(stay.id, correcting, entry)
  live shown = calls.keep_previous(@answer)

  if @answer.failure is none and @shown.value is some(preview) {
    <div class="standing preview">
      <h3>"How this will be judged"</h3>
      <Reasons stay={stay} line={preview.line}/>
      if preview.displaced > 0 {
        <p class="alert warning">
          "This came first, so {wording.money(stay, preview.displaced)} of your later purchases would become unapproved."
        </p>
      }
    </div>
  }
}

// `correcting` is the purchase as it was saved, unless this is a new one.
view EntryFields(stay: Heading, edit entry: Draft<Entry>, correcting: read Line? = none) {
  <Field label="What did you buy?" value={edit @entry.purpose} required autofocus/>
  <div class="fields">
    <div>
      <label>
        "Category"
        <select value={edit @entry.category} on.change={@entry.request_ids.set([])} required>
          <option value="">"Choose…"</option>
          for category in Category.all { <option value={category.name}>{category.label}</option> }
        </select>
      </label>
    </div>
    <AmountField label="What did it cost?" currency={stay.currency} value={edit @entry.amount}/>
  </div>
  <TimeFields when={edit @entry.when} saved_at={correcting?.purchase.cost.bought_at}>
    view below(is_time_clear) {
      <PayerChoice stay={stay} paid_by={edit @entry.paid_by}/>
      <RequestChoices stay={stay} entry={edit @entry}/>
      if is_time_clear and @entry.value() is some(filled_in) {
        <Preview stay={stay} entry={filled_in} correcting={correcting?.purchase.id}/>
      }
    }
  </TimeFields>
}

view PayerChoice(stay: Heading, edit paid_by: Draft<Side>) {
  <fieldset>
    <legend>"Who paid?"</legend>
    <label>
      <input type="radio" value="sitter" checked={edit @paid_by}/>
      "I did, with my own money or cash that I was given"
    </label>
    <label>
      <input type="radio" value="owner" checked={edit @paid_by}/>
      "It was charged to {stay.owner}'s card or account"
    </label>
  </fieldset>
}

view RequestChoices(stay: Heading, edit entry: Draft<Entry>) {
  live all = Server.requests.list(stay.id)
  live offered = (@all else []).filter(it => it.request.ask.category == @entry.category.value())

  if not @offered.is_empty() {
    <fieldset>
      <legend>"Was it something that you asked about?"</legend>
      for listed in @offered {
        <label>
          <input type="checkbox" value={listed.id} checked={edit @entry.request_ids}/>
          "{listed.request.ask.purpose} (+{wording.money(stay, listed.request.ask.amount)})"
        </label>
      }
    </fieldset>
  }
}
