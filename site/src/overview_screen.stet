// A stay's first screen, with what may be spent now.
import ./details_card { DetailsCard }
import ./invitation_cards { InviteCard }
import ./limits_card { LimitsCard }
import ../../src/limits
import ../../src/requests
import ../../src/stays
import ./request_list { RequestList }
import ./stay_layout { StayLayout }
import ./wording

view Overview(id: Text) at "/stays/{id}" in StayLayout {
  live stay = await Server.stays.heading(id)
  live current = await Server.limits.current(id)
  live asked = await Server.requests.list(id)

  if @stay.may.has(:review) {
    <p class="alert primary">
      <span>
        "The expense sheet has been handed in. " <a href="/stays/{id}/sheet">"Review it"</a>
      </span>
    </p>
  }
  if @stay.stage is :returned(_, _) and @stay.side is :sitter {
    <p class="alert warning">
      <span>
        "{@stay.owner} has returned parts of the sheet. "
        <a href="/stays/{id}/sheet">"See which"</a>
      </span>
    </p>
  }
  if @stay.payments_to_answer > 0 {
    <p class="alert warning">
      <span>
        "{wording.payments_to_answer(@stay)}. " <a href="/stays/{id}/balance">"See the payments"</a>
      </span>
    </p>
  }
  <div class="overview">
    <div class="stack">
      if @stay.sitter is none {
        <InviteCard stay={@stay}/>
      } else {
        <RequestList stay={@stay} current={@current} all={@asked}/>
      }
    </div>
    <div class="stack">
      <LimitsCard stay={@stay} current={@current}/>
      <DetailsCard stay={@stay}/>
    </div>
  </div>
}
