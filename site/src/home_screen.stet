// The first screen lists the stays that someone owns or sits.
import icons { Icon }
import ../../src/invitations
import ../../src/stays { Summary }
import ./balance_views { WhoOwes }
import ./invitation_cards { InvitationCard }
import ./layout { Shell }
import ./parts { StageBadge }
import ./split_views { SplitBar }
import ./wording

view Home() at "/" in Shell {
  live mine = await Server.stays.mine()
  live invited_to = await Server.invitations.mine()

  <title>"Your stays"</title>
  <main class="flow">
    <header>
      <h1>"Your stays"</h1>
      <a class="button primary" href="/new"><Icon name={icons.plus}/>"Plan a stay"</a>
    </header>
    for invitation in @invited_to { <InvitationCard invitation={invitation}/> }
    if @mine.is_empty() and @invited_to.is_empty() {
      <div class="empty">
        <Icon name={icons.house}/>
        <h2>"No stays yet"</h2>
        <p>"Going away? Plan a stay, set your limits and invite your sitter."</p>
        <p>"Sitting for someone? Their invitation will appear here."</p>
      </div>
    }
    <ul class="cards">
      for summary in @mine key summary.heading.id { <StayCard summary={summary}/> }
    </ul>
  </main>
}

view StayCard(summary: Summary) {
  live stay = summary.heading
  live spent = summary.totals.total()

  <li class="card stack stay-card">
    <hgroup>
      <h3><a href="/stays/{@stay.id}">{@stay.details.home}</a></h3>
      <p>{wording.dates(@stay.details.first_day, @stay.details.last_day)}</p>
      <p>{wording.company(@stay)}</p>
    </hgroup>
    <SplitBar split={summary.totals}/>
    <div class="row">
      <span class="total"><strong>{wording.money(@stay, @spent)}</strong> " spent"</span>
      <span class="tags end">
        if summary.waiting > 0 and @stay.stage is not :accepted(_) {
          <span class="badge warning">
            "{summary.waiting.with_noun("request", "requests")} waiting"
          </span>
        }
        if summary.balance.is_settled {
          <span class="badge success">"Settled"</span>
        } else {
          <StageBadge stage={@stay.stage}/>
        }
      </span>
    </div>
    if @stay.sitter is not none { <WhoOwes stay={@stay} balance={summary.balance}/> }
    if @stay.payments_to_answer > 0 {
      <div><span class="badge warning">{wording.payments_to_answer(@stay)}</span></div>
    }
  </li>
}
