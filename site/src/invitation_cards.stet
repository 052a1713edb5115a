// An invitation, as its owner and its sitter each see it.
import locale
import router
import widgets/dialog
import ../../share/details { over_at }
import ../../share/terms { Category }
import ../../src/invitations { Invitation }
import ../../src/stays { Heading }
import ./layout { Field }
import ./wording

pub view InviteCard(stay: Heading) {
  <section class="card stack attention">
    if stay.invited is some(address) {
      <hgroup>
        <h2>"Waiting for {address} to accept"</h2>
        <p>"They'll find the invitation when they sign in or join with that address."</p>
      </hgroup>
    } else {
      <h2>"Invite your sitter"</h2>
      <form novalidate on.submit={await Server.invitations.send(stay.id, form)}>
        <Field label="Your sitter's email" name="email" type="email" required autocomplete="off"/>
        <footer><button class="primary">"Invite"</button></footer>
      </form>
    }
    <div class="row">
      if stay.invited is not none {
        <button on.click={await Server.invitations.withdraw(stay.id)}>
          "Withdraw the invitation"
        </button>
      }
      <button
        class="ghost"
        on.click={
          if await dialog.confirm("Delete this stay?", accept: "Delete", is_destructive: true) {
            await Server.stays.delete(stay.id)
            router.push("/")
          }
        }
      >
        "Delete this stay"
      </button>
    </div>
  </section>
}

pub view InvitationCard(invitation: Invitation) {
  live limits = invitation.terms.limits

  <section class="card stack attention invitation">
    <hgroup>
      <h2>"{invitation.owner} has asked you to look after {invitation.home}"</h2>
      <p>{wording.dates(invitation.first_day, invitation.last_day)}</p>
    </hgroup>
    <ul class="row chips" aria-label="Limits">
      for category in Category.all if @limits.on(category) > 0 {
        <li class="badge">
          "{category.label} {locale.money(@limits.on(category), invitation.currency.code)}"
        </li>
      }
    </ul>
    <p>
      match invitation.terms.wait {
        :until_answered => "To spend more, you ask first, and the request needs the owner's answer."
        wait => {
          "To spend more, you ask first, and wait up to {wait.label} for an answer. "
          {wording.end_of_silence(over_at(invitation.last_day))}
        }
      }
    </p>
    <div class="row">
      <button
        class="primary"
        aria-label="Accept {invitation.home}"
        on.click={
          await Server.invitations.accept(invitation.stay_id)
          router.push("/stays/{invitation.stay_id}")
        }
      >
        "Accept"
      </button>
      <button
        aria-label="Decline {invitation.home}"
        on.click={
          if await dialog.confirm("Decline this invitation?", accept: "Decline") {
            await Server.invitations.decline(invitation.stay_id)
          }
        }
      >
        "Decline"
      </button>
    </div>
  </section>
}
