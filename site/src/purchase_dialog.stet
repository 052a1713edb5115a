// One purchase, with the reasons for its verdict.
import calls
import widgets/dialog
import ../../src/purchases
import ../../src/review
import ../../src/sheet { Line }
import ../../src/stays { Heading }
import ./discussion { PurchaseDiscussion }
import ./parts { AmountField, CategoryIcon }
import ./purchase_forms { CorrectionForm }
import ./reasons { Reasons }
import ./receipt { Receipt }
import ./split_views { SplitBar }
import ./wording

pub view PurchaseDialog(stay: Heading, line: Line, has_receipt: Bool, on.close) {
  var is_correcting = false
  live cost = line.purchase.cost
  live decision = calls.deciding_on(line.purchase)

  <dialog.Dialog aria-label={@cost.purpose} on.close={on.close()}>
    if @is_correcting {
      <CorrectionForm stay={stay} line={line} on.close={@is_correcting = false}/>
    } else {
      <div class="stack">
        <div class="titled">
          <CategoryIcon category={@cost.category}/>
          <div>
            <h2>{@cost.purpose}</h2>
            <small class="muted">
              "Bought {wording.moment(@cost.bought_at)} · entered {wording.moment(line.purchase.recorded_at)}"
            </small>
          </div>
          <strong class="amount">{wording.money(stay, @cost.amount)}</strong>
        </div>
        <SplitBar split={line.split}/>
        <Reasons stay={stay} line={line}/>
        if line.is_entered_late {
          <p class="alert warning">
            "This was entered after its permission was ended or lowered. It's judged by the time that the sitter says it was bought."
          </p>
        }
        <Receipt stay={stay} purchase_id={line.purchase.id} is_attached={has_receipt}/>
        if line.split.unapproved > 0 { <Offer stay={stay} line={line}/> }
        <div class="row">
          if stay.may.has(:record) {
            <button on.click={@is_correcting = true}>"Correct"</button>
            <button
              class="ghost"
              on.click={
                if await dialog.confirm(
                  "Remove this purchase?",
                  accept: "Remove it",
                  is_destructive: true,
                ) {
                  await Server.purchases.remove(stay.id, @decision.seen)
                }
              }
            >
              "Remove"
            </button>
          }
          <button class="end" autofocus on.click={on.close()}>"Close"</button>
        </div>
        <hr/>
        <PurchaseDiscussion stay={stay} purchase_id={line.purchase.id}/>
      </div>
    }
  </dialog.Dialog>
}

view Offer(stay: Heading, line: Line) {
  if line.sitter_pays > 0 {
    <p class="alert">
      "{stay.sitter else "The sitter"} has offered to pay {wording.money(stay, line.sitter_pays)} of this."
      if stay.may.has(:record) { " To take that back, offer 0." }
    </p>
  }
  if stay.may.has(:record) {
    <form
      class="inline"
      on.submit={
        await Server.review.offer_to_pay(stay.id, line.purchase.id, form)
        form.reset()
      }
    >
      <AmountField label="I'll pay this much myself" currency={stay.currency} name="amount"/>
      <button>"Offer"</button>
    </form>
  }
}
