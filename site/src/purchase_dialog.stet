// One purchase, with the reasons for its verdict and what's been said about it.
import calls
import icons { Icon }
import widgets/dialog
import ../../share/events
import ../../src/purchases
import ../../src/review
import ../../src/sheet { Line }
import ../../src/stays { Heading }
import ./discussion { PurchaseDiscussion }
import ./parts { AmountField, CategoryIcon }
import ./purchase_forms { CorrectionForm }
import ./reasons { Reasons }
import ./receipt { Receipt }
import ./split_views { SplitBar }
import ./wording

pub view PurchaseDialog(stay: Heading, line: Line, has_receipt: Bool, on.close) {
  var is_correcting = false
  live id = line.purchase.id

  <dialog.Dialog
    class.purchase={not @is_correcting}
    aria-label={line.purchase.cost.purpose}
    on.close={on.close()}
  >
    if @is_correcting {
      <CorrectionForm stay={stay} line={line} on.close={@is_correcting = false}/>
    } else {
      <Title stay={stay} line={line} on.close={on.close()}/>
      <div class="halves">
        <div class="stack">
          <Verdict stay={stay} line={line}/>
          <p class="muted">"This was {events.who_paid(line.purchase.paid_by)}."</p>
          <Receipt stay={stay} purchase_id={@id} is_attached={has_receipt}/>
          if stay.may.has(:record) {
            if line.split.unapproved > 0 { <OfferForm stay={stay} purchase_id={@id}/> }
            <SitterButtons stay={stay} line={line} on.correct={@is_correcting = true}/>
          }
        </div>
        <div class="stack"><PurchaseDiscussion stay={stay} purchase_id={@id}/></div>
      </div>
    }
  </dialog.Dialog>
}

view Title(stay: Heading, line: Line, on.close) {
  live cost = line.purchase.cost

  <div class="titled">
    <CategoryIcon category={@cost.category}/>
    <div>
      <h2>{@cost.purpose}</h2>
      <small class="muted">
        "{@cost.category.label} · bought {wording.moment_with_year(@cost.bought_at)}"
      </small>
    </div>
    <div class="row">
      <strong class="amount">{wording.money(stay, @cost.amount)}</strong>
      <button class="icon ghost" aria-label="Close" autofocus on.click={on.close()}>
        <Icon name={icons.x}/>
      </button>
    </div>
  </div>
}

view Verdict(stay: Heading, line: Line) {
  <SplitBar split={line.split}/>
  <Reasons stay={stay} line={line}/>
  if line.is_entered_late {
    <p class="alert warning">
      "This was entered after a permission was ended or lowered, which it or a later purchase relies on. It's judged by the time that the sitter says it was bought."
    </p>
  }
  if line.sitter_pays > 0 {
    <p class="alert">
      "{stay.sitter else "The sitter"} has offered to pay {wording.money(stay, line.sitter_pays)} of this."
      if stay.may.has(:record) { " To take that back, offer 0." }
    </p>
  }
}

view OfferForm(stay: Heading, purchase_id: Int) {
  <form
    class="inline"
    on.submit={
      await Server.review.offer_to_pay(stay.id, purchase_id, form)
      form.reset()
    }
  >
    <AmountField label="I'll pay this much myself" currency={stay.currency} name="amount"/>
    <button>"Offer"</button>
  </form>
}

view SitterButtons(stay: Heading, line: Line, on.correct) {
  live decision = calls.deciding_on(line.purchase)

  <div class="row">
    <button on.click={on.correct()}><Icon name={icons.pencil}/>"Edit"</button>
    <button
      class="ghost"
      on.click={
        if await dialog.confirm(
          "Remove this purchase?",
          accept: "Remove it",
          is_destructive: true,
        ) {
          await Server.purchases.remove(stay.id, @decision.seen)
        }
      }
    >
      "Remove"
    </button>
  </div>
}
