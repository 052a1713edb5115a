// The dialogs for asking to spend more, and for answering.
import widgets/dialog
import ../../src/limits { CurrentTerms }
import ../../src/requests { ListedRequest }
import ../../src/stays { Heading }
import ./layout { Field }
import ./parts { AmountField, FormButtons, NoteField }
import ./wording

pub view AskDialog(stay: Heading, current: CurrentTerms, on.close) {
  <dialog.Dialog aria-label="A new request" on.close={on.close()}>
    <form
      on.submit={
        await Server.requests.post(stay.id, form)
        on.close()
      }
    >
      <hgroup>
        <h2>"Ask to spend more"</h2>
        <p>
          if current.needs_answer {
            "This needs the owner's answer. It isn't allowed unless {stay.owner} approves it."
          } else {
            "If {stay.owner} hasn't answered in {current.terms.wait.label}, you may spend up to this much on top of the limit. "
            {wording.end_of_silence(current.silence_ends)}
          }
        </p>
      </hgroup>
      <Field label="What's it for?" name="purpose" required autofocus autocomplete="off"/>
      <div class="fields">
        <div>
          <label>
            "Category"
            <select name="category" required>
              <option value="">"Choose…"</option>
              for use in current.uses {
                <option value={use.category.name}>
                  "{use.category.label} ({wording.money(stay, use.left)} left)"
                </option>
              }
            </select>
          </label>
        </div>
        <AmountField label="How much more?" currency={stay.currency} name="amount"/>
      </div>
      <NoteField label="Anything that would help them decide"/>
      <FormButtons submit="Send the request" on.cancel={on.close()}/>
    </form>
  </dialog.Dialog>
}

pub view ApproveDialog(stay: Heading, listed: ListedRequest, on.close) {
  live ask = listed.request.ask

  <dialog.Dialog aria-label="Approve a request" on.close={on.close()}>
    // allow(unchecked-edit): it only suggests the amount that was asked, which never changes.
    <form
      on.submit={
        await Server.requests.approve(stay.id, listed.id, form)
        on.close()
      }
    >
      <hgroup>
        <h2>"Approve “{@ask.purpose}”"</h2>
        <p>
          "You can approve less than the {wording.money(stay, @ask.amount)} that was asked for."
        </p>
      </hgroup>
      <AmountField label="Amount" currency={stay.currency} name="amount" value="{@ask.amount}"/>
      <NoteField label="A note, if you like"/>
      <FormButtons submit="Send the approval" on.cancel={on.close()}/>
    </form>
  </dialog.Dialog>
}

pub view RefuseDialog(stay: Heading, listed: ListedRequest, on.close) {
  <dialog.Dialog aria-label="Refuse a request" on.close={on.close()}>
    <form
      on.submit={
        await Server.requests.refuse(stay.id, listed.id, form)
        on.close()
      }
    >
      <hgroup>
        <h2>"Refuse “{listed.request.ask.purpose}”"</h2>
        <p>"This applies from now on, and can't be undone."</p>
      </hgroup>
      if listed.standing is not :waiting {
        <p class="alert warning">
          "Your sitter has had permission for this. Anything that they've already bought with it stays allowed."
        </p>
      }
      <NoteField label="A note, if you like"/>
      <FormButtons submit="Send the refusal" on.cancel={on.close()}/>
    </form>
  </dialog.Dialog>
}
