// The forms for recording a purchase and for correcting one.
import calls
import editing { Draft }
import icons { Icon }
import widgets/dialog
import widgets/toasts
import ../../share/terms { Category }
import ../../src/purchases { Entry }
import ../../src/requests
import ../../src/sheet { Line }
import ../../src/stays { Heading }
import ./layout { Field }
import ./parts { AmountField, FormButtons }
import ./reasons { Reasons }
import ./repeated_time { Turn }
import ./wording

pub view RecordButton(stay: Heading, ...button) {
  var is_open = false

  <button on.click={@is_open = true} ...><Icon name={icons.plus}/>"Record a purchase"</button>
  if @is_open { <RecordDialog stay={stay} on.close={@is_open = false}/> }
}

view RecordDialog(stay: Heading, on.close) {
  var draft = Draft<Entry>.blank()

  <dialog.Dialog aria-label="A new purchase" on.close={on.close()}>
    <form
      edits={edit @draft}
      key={stay.id}
      on.submit={
        _ = await Server.purchases.record(stay.id, form)
        toasts.show("It's on the sheet.", kind: :success)
        on.close()
      }
    >
      <h2>"Record a purchase"</h2>
      <EntryFields stay={stay} entry={edit @draft}/>
      <FormButtons submit="Add to the sheet" on.cancel={on.close()}/>
    </form>
  </dialog.Dialog>
}

pub view CorrectionForm(stay: Heading, line: Line, on.close) {
  live id = line.purchase.id
  live cost = line.purchase.cost
  var draft = Draft.of(Entry {
    purpose: @cost.purpose,
    category: @cost.category,
    amount: @cost.amount,
    when: :earlier(@cost.bought_at),
    request_ids: @cost.request_ids,
    paid_by: line.purchase.paid_by,
  })

  <form
    edits={edit @draft}
    key={@id}
    on.submit={
      await Server.purchases.correct(stay.id, @id, form)
      on.close()
    }
  >
    <h2>"Correct a purchase"</h2>
    <EntryFields stay={stay} entry={edit @draft} correcting={@id} saved_at={@cost.bought_at}/>
    <FormButtons submit="Save" on.cancel={on.close()}/>
  </form>
}

view Preview(stay: Heading, entry: Entry, correcting: Int?) {
  live answer = Server.purchases.preview(stay.id, correcting, entry)
  live shown = calls.keep_previous(@answer)

  if @answer.failure is none and @shown.value is some(preview) {
    <div class="standing preview">
      <h3>"How this will be judged"</h3>
      <Reasons stay={stay} line={preview.line}/>
      if preview.displaced > 0 {
        <p class="alert warning">
          "This came first, so {wording.money(stay, preview.displaced)} of your later purchases would become unapproved."
        </p>
      }
    </div>
  }
}

view EntryFields(
  stay: Heading,
  edit entry: Draft<Entry>,
  correcting: Int? = none,
  saved_at: Moment? = none,
) {
  // The field reads a time that happens twice as the first. That only counts once the sitter has
  // chosen it, or if it's the one that was saved.
  var chosen: Moment? = none
  live typed = @entry.when.earlier.value()
  live repeated = if @typed is some(at) { repeated_time.of(at) } else { none }
  live meant = if @chosen is none { saved_at } else { @chosen }
  live is_time_clear = @repeated is none or @typed == @meant

  <Field label="What did you buy?" value={edit @entry.purpose} required autofocus/>
  <div class="fields">
    <div>
      <label>
        "Category"
        <select value={edit @entry.category} on.change={@entry.request_ids.set([])} required>
          <option value="">"Choose…"</option>
          for category in Category.all { <option value={category.name}>{category.label}</option> }
        </select>
      </label>
    </div>
    <AmountField label="What did it cost?" currency={stay.currency} value={edit @entry.amount}/>
  </div>

  // Neither is chosen at first, since the time decides which permission applies.
  <fieldset>
    <legend>"When did you buy it?"</legend>
    if correcting is none {
      <div class="row choices">
        <label><input type="radio" value="just_now" checked={edit @entry.when}/>"Just now"</label>
        <label><input type="radio" value="earlier" checked={edit @entry.when}/>"Earlier"</label>
      </div>
    }
    if @entry.when.earlier.is_on() {
      <Field label="Date and time" type="datetime-local" value={edit @entry.when.earlier} required/>
    }
  </fieldset>
  if @repeated is some(both) {
    <fieldset>
      <legend>"That time happens twice. Which do you mean?"</legend>
      for turn in Turn.all {
        <label>
          <input
            type="radio"
            name="turn"
            value={turn.name}
            required
            checked={@is_time_clear and @typed == both.at(turn)}
            on.change={
              @chosen = both.at(turn)
              @entry.when.earlier.set(both.at(turn))
            }
          />
          "The {turn.words}"
        </label>
      }
    </fieldset>
  }
  <fieldset>
    <legend>"Who paid?"</legend>
    <label>
      <input type="radio" value="sitter" checked={edit @entry.paid_by}/>
      "I did, with my own money or cash that I was given"
    </label>
    <label>
      <input type="radio" value="owner" checked={edit @entry.paid_by}/>
      "It was charged to {stay.owner}'s card or account"
    </label>
  </fieldset>
  <RequestChoices stay={stay} entry={edit @entry}/>
  if @is_time_clear and @entry.value() is some(filled_in) {
    <Preview stay={stay} entry={filled_in} correcting={correcting}/>
  }
}

view RequestChoices(stay: Heading, edit entry: Draft<Entry>) {
  live all = Server.requests.list(stay.id)
  live offered = (@all else []).filter(it => it.request.ask.category == @entry.category.value())

  if not @offered.is_empty() {
    <fieldset>
      <legend>"Was it something that you asked about?"</legend>
      for listed in @offered {
        <label>
          <input type="checkbox" value={listed.id} checked={edit @entry.request_ids}/>
          "{listed.request.ask.purpose} (+{wording.money(stay, listed.request.ask.amount)})"
        </label>
      }
    </fieldset>
  }
}
