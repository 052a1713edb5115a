// The owner's share, and the next step toward agreeing on it.
import calls { Seen }
import widgets/dialog
import ../../share/stage { Stage }
import ../../src/review
import ../../src/sheet { Sheet }
import ../../src/stays { Heading }
import ./balance_views { WhoOwes }
import ./parts { FormButtons, NoteField }
import ./wording

pub view ReviewCard(stay: Heading, sheet: Sheet) {
  <section class="card stack review" class.attention={stay.may.has(:review)}>
    <hgroup>
      <h2>{wording.stage(sheet.stage)}</h2>
      <p>{next_step(stay, sheet)}</p>
    </hgroup>
    if sheet.stage is :returned(_, note) and not note.is_blank() {
      <blockquote class="typed">"{stay.owner}: {note}"</blockquote>
    }
    <Sums stay={stay} sheet={sheet}/>
    <div class="standing">
      <WhoOwes stay={stay} balance={sheet.balance}/>
      <a href="/stays/{stay.id}/balance">"See the whole sum"</a>
    </div>
    <div class="row">
      if stay.may.has(:record) {
        <button on.click={await Server.review.hand_in(stay.id)}>"Hand in the sheet"</button>
      }
      if stay.may.has(:take_back) {
        <button on.click={await Server.review.take_back(stay.id)}>"Take it back"</button>
      }
      if stay.may.has(:review) { <OwnerButtons stay={stay} sheet={sheet}/> }
    </div>
  </section>
}

view OwnerButtons(stay: Heading, sheet: Sheet) {
  var is_returning = false
  live decision = calls.deciding_on(sheet.stage)

  <button
    class="primary"
    on.click={
      detail = what_accepting_means(stay, sheet)
      if await dialog.confirm("Accept the sheet?", detail: detail, accept: "Accept") {
        await Server.review.accept(stay.id, @decision.seen)
      }
    }
  >
    "Accept the sheet"
  </button>
  if sheet.settlement.open_to_dispute > 0 {
    <button on.click={@is_returning = true}>"Return unapproved parts"</button>
  }
  if @is_returning {
    <ReturnDialog stay={stay} sheet={sheet} seen={@decision.seen} on.close={@is_returning = false}/>
  }
}

fn what_accepting_means(stay: Heading, sheet: Sheet) -> Text {
  share = wording.money(stay, sheet.settlement.owner_share)
  var text = "You agree that the owner's share is {share}. The sheet can't be changed afterward."
  text.add("\n\n{wording.debt(stay, sheet.balance.debt)} if accepted, with the payments so far.")
  if sheet.balance.without_unapproved is some(debt) {
    text.add("\n\n{wording.without_unapproved(stay, debt)}.")
  }

  text
}

fn next_step(stay: Heading, sheet: Sheet) -> Text {
  sitter = stay.sitter else "Your sitter"
  match (sheet.stage, stay.side) {
    (:open, :sitter) => "Hand it in once everything is on it."
    (:open, :owner) => "{sitter} will hand it in once everything is on it."
    (:handed_in(_), :sitter) => "It's with {stay.owner}. To change it, take it back."
    (:handed_in(_), :owner) if sheet.settlement.open_to_dispute > 0 =>
      "Accept it, or return the unapproved parts that you want to discuss."
    (:handed_in(_), :owner) => "You aren't asked to pay for anything unapproved."
    (:returned(_, _), :sitter) =>
      "Explain, correct or offer to pay the returned parts, and then hand it in again."
    (:returned(_, _), :owner) =>
      "{sitter} can explain, correct or offer to pay, and will hand it in again."
    (:accepted(at), _) => "{stay.owner} accepted it on {wording.moment(at)}."
  }
}

view Sums(stay: Heading, sheet: Sheet) {
  live sums = sheet.settlement
  live is_accepted = sheet.stage is :accepted(_)

  <dl class="sums">
    <div><dt>"Had permission"</dt><dd>{wording.money(stay, @sums.permitted)}</dd></div>
    if sheet.totals.unapproved > 0 {
      <div><dt>"Unapproved"</dt><dd>{wording.money(stay, sheet.totals.unapproved)}</dd></div>
    }
    if @sums.sitter_pays > 0 {
      <div><dt>"The sitter pays"</dt><dd>"−{wording.money(stay, @sums.sitter_pays)}"</dd></div>
    }
    <div class="sum">
      <dt>
        if @is_accepted { "The owner's share" } else { "The owner's share, if accepted" }
      </dt>
      <dd>{wording.money(stay, @sums.owner_share)}</dd>
    </div>
  </dl>
}

view ReturnDialog(stay: Heading, sheet: Sheet, seen: Seen<Stage>, on.close) {
  <dialog.Dialog aria-label="Return for discussion" on.close={on.close()}>
    <form
      on.submit={
        await Server.review.return_parts(stay.id, seen, form)
        on.close()
      }
    >
      <hgroup>
        <h2>"Return for discussion"</h2>
        <p>
          "The {wording.money(stay, sheet.settlement.permitted)} that had permission is in the owner's share either way."
        </p>
      </hgroup>
      <fieldset name="purchase_ids">
        <legend>"Which unapproved parts?"</legend>
        for line in sheet.lines if line.split.unapproved > line.sitter_pays key line.purchase.id {
          <label>
            <input type="checkbox" name="purchase_ids" value={line.purchase.id} checked/>
            "{line.purchase.cost.purpose} ({wording.money(stay, line.split.unapproved - line.sitter_pays)})"
          </label>
        }
      </fieldset>
      <NoteField label="What would you like to know?"/>
      <FormButtons submit="Return them" on.cancel={on.close()}/>
    </form>
  </dialog.Dialog>
}
