// The owner's notes for the sitter, and the form for a stay's details.
import editing { Draft }
import widgets/dialog
import ../../src/stays { Heading }
import ./parts { FormButtons }
import ./plan_fields { DetailsFields }

pub view DetailsCard(stay: Heading) {
  var is_editing = false

  <section class="card stack">
    <div class="row">
      <h2>"About the home"</h2>
      if stay.may.has(:manage) {
        <button class="small end" on.click={@is_editing = true}>"Edit details"</button>
      }
    </div>
    if stay.hides_notes {
      <p class="muted">"The notes for the sitter are hidden because the stay is closed."</p>
    } else if stay.details.instructions.is_blank() {
      <p class="muted">"There are no notes for the sitter."</p>
    } else {
      <p class="typed">{stay.details.instructions}</p>
    }
    if @is_editing {
      <DetailsEditor stay={stay} on.close={@is_editing = false}/>
    }
  </section>
}

view DetailsEditor(stay: Heading, on.close) {
  var draft = Draft.of(stay.details)

  <dialog.Dialog aria-label="The stay's details" on.close={on.close()}>
    <form
      edits={edit @draft}
      key={stay.id}
      on.submit={
        await Server.stays.describe(stay.id, form)
        on.close()
      }
    >
      <hgroup>
        <h2>"The stay's details"</h2>
        <p>
          "A new last day moves the end of silence from now on, and your sitter is told. If it's later, silence may allow requests that you haven't answered, even those that came too late for it."
        </p>
      </hgroup>
      <DetailsFields details={edit @draft}/>
      <FormButtons submit="Save" on.cancel={on.close()}/>
    </form>
  </dialog.Dialog>
}
