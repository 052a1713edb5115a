// A stay's balance, and the payments that move it.
import icons { Icon }
import widgets/dialog
import ../../src/payments { ListedPayment, Step }
import ../../src/sheet
import ../../src/stays { Heading }
import ./balance_views { BalanceCard }
import ./parts { AmountField, FormButtons, NoteField }
import ./stay_layout { StayLayout }
import ./wording

view BalanceScreen(id: Text) at "/stays/{id}/balance" in StayLayout {
  var is_recording = false
  live stay = await Server.stays.heading(id)
  live current = await Server.sheet.get(id)
  live all = await Server.payments.list(id)

  <div class="summary settling">
    <BalanceCard stay={@stay} balance={@current.balance}/>
    <div class="stack">
      <div class="row">
        <h2 class="grow">"Payments"</h2>
        if @stay.sitter is not none {
          <button class="primary" on.click={@is_recording = true}>
            <Icon name={icons.plus}/>"Record a payment"
          </button>
        }
      </div>
      if @all.is_empty() {
        <div class="empty">
          <Icon name={icons.banknote}/>
          if @stay.sitter is none {
            <p>"You can record a payment once your sitter has accepted."</p>
          } else {
            <p>
              "No payments yet. Record cash that was left, or any money that one of you gave the other."
            </p>
          }
        </div>
      }
      for listed in @all { <PaymentCard stay={@stay} listed={listed}/> }
    </div>
  </div>
  if @is_recording {
    <PaymentDialog stay={@stay} on.close={@is_recording = false}/>
  }
}

view PaymentDialog(stay: Heading, on.close) {
  live other = wording.name(stay, stay.side.other())

  <dialog.Dialog aria-label="A new payment" on.close={on.close()}>
    <form
      on.submit={
        await Server.payments.record(stay.id, form)
        on.close()
      }
    >
      <hgroup>
        <h2>"Record a payment"</h2>
        <p>"This only records it. The app moves no money, and cash is no permission to spend."</p>
      </hgroup>

      // Neither is chosen at first, since only the payer could undo a mistake.
      <fieldset name="payer">
        <legend>"Who paid?"</legend>
        <label>
          <input type="radio" name="payer" value={stay.side.name} required/>"I paid {@other}"
        </label>
        <label>
          <input type="radio" name="payer" value={stay.side.other().name}/>"{@other} paid me"
        </label>
        <small class="muted">
          "What you paid counts once {@other} confirms it. What you received counts at once, and only {@other} can cancel it."
        </small>
      </fieldset>
      <AmountField label="How much?" currency={stay.currency} name="amount"/>
      <NoteField label="A note, if you like"/>
      <FormButtons submit="Record it" on.cancel={on.close()}/>
    </form>
  </dialog.Dialog>
}

view PaymentCard(stay: Heading, listed: ListedPayment) {
  live payer = wording.name(stay, listed.transfer.payer)
  live receiver = wording.name(stay, listed.transfer.payer.other())
  live amount = wording.money(stay, listed.transfer.amount)

  <article class="card stack payment" class.attention={listed.may.has(:confirm)}>
    <div class="row">
      <h3>"{@payer} to {@receiver}"</h3>
      <strong class="amount end" class.struck={listed.status is :denied | :cancelled}>
        {@amount}
      </strong>
    </div>
    <small class="muted">
      "Recorded by {wording.name(stay, listed.recorded_by)}, {wording.moment(listed.recorded_at)}"
    </small>
    if not listed.transfer.note.is_blank() { <p class="typed">{listed.transfer.note}</p> }
    <div class="row">
      match listed.status {
        :waiting if listed.may.has(:confirm) => <span class="badge warning">
          "Awaits your answer"
        </span>
        :waiting => <span class="badge warning">"Waiting for {@receiver}"</span>
        :counted => <span class="badge success">"Counted"</span>
        :denied => <span class="badge danger">"Denied"</span>
        :cancelled => <span class="badge">"Cancelled"</span>
      }
      <div class="row end">
        for step in listed.may {
          <button
            class="small"
            class.primary={step is :confirm}
            aria-label="{verb(step)} {@amount} from {@payer}"
            on.click={
              if await dialog.confirm(
                "{verb(step)} the payment of {@amount} from {@payer}?",
                detail: consequence(step, @payer),
                accept: "{verb(step)} it",
                decline: "Not now",
                is_destructive: step is not :confirm,
              ) {
                await Server.payments.take_step(stay.id, listed.id, step)
              }
            }
          >
            {verb(step)}
          </button>
        }
      </div>
    </div>
  </article>
}

table verb(step: Step) -> Str {
  :confirm => "Confirm"
  :deny    => "Deny"
  :cancel  => "Cancel"
}

fn consequence(step: Step, payer: Str) -> Text {
  match step {
    :confirm =>
      "You're saying that you received it. It then counts, and only {payer} can cancel it."
    :deny => "You're saying that you didn't receive it. This can't be undone."
    :cancel => "It won't count toward the balance. This can't be undone."
  }
}
