// The first screen lists the stays that someone owns or sits.
import icons { Icon }
import ../../src/invitations
import ../../src/stays { Heading }
import ./invitation_cards { InvitationCard }
import ./layout { Shell }
import ./wording

view Home() at "/" in Shell {
  live mine = await Server.stays.mine()
  live invited_to = await Server.invitations.mine()

  <title>"Your stays"</title>
  <main class="flow">
    <header>
      <h1>"Your stays"</h1>
      <a class="button primary" href="/new"><Icon name={icons.plus}/>"Plan a stay"</a>
    </header>
    for invitation in @invited_to { <InvitationCard invitation={invitation}/> }
    if @mine.is_empty() and @invited_to.is_empty() {
      <div class="empty">
        <Icon name={icons.house}/>
        <h2>"No stays yet"</h2>
        <p>"Going away? Plan a stay, set your limits and invite your sitter."</p>
        <p>"Sitting for someone? Their invitation will appear here."</p>
      </div>
    }
    <ul class="cards">
      for heading in @mine { <StayCard heading={heading}/> }
    </ul>
  </main>
}

view StayCard(heading: Heading) {
  <li class="card stay-card">
    <h3><a href="/stays/{heading.id}">{heading.details.home}</a></h3>
    <p class="muted">{wording.dates(heading.details.first_day, heading.details.last_day)}</p>
  </li>
}
