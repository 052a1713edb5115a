// A stay's requests, each with where it stands now.
import icons { Icon }
import widgets/dialog
import widgets/relative_time { RelativeTime }
import ../../src/limits { CurrentTerms }
import ../../src/requests { ListedRequest }
import ../../src/stays { Heading }
import ./parts { CategoryIcon }
import ./purchase_forms { RecordButton }
import ./request_forms { ApproveDialog, AskDialog, RefuseDialog }
import ./wording

pub view RequestList(stay: Heading, current: CurrentTerms, all: List<ListedRequest>) {
  var is_asking = false

  <div class="row">
    <h2 class="grow">"Requests"</h2>
    if stay.may.has(:record) { <RecordButton stay={stay}/> }
    if stay.may.has(:ask) {
      <button class="primary" on.click={@is_asking = true}>
        <Icon name={icons.hand}/>"Ask to spend more"
      </button>
    }
  </div>
  if all.is_empty() {
    <div class="empty">
      <Icon name={icons.message_circle_question_mark}/>
      <p>"Nothing has been asked yet. Spending within a limit needs no request."</p>
    </div>
  }
  for listed in all { <RequestCard stay={stay} listed={listed}/> }
  if @is_asking {
    <AskDialog stay={stay} current={current} on.close={@is_asking = false}/>
  }
}

view RequestCard(stay: Heading, listed: ListedRequest) {
  live request = listed.request

  <article
    class="card stack request"
    class.attention={listed.standing is :waiting and stay.stage is not :accepted(_)}
  >
    <div class="titled">
      <CategoryIcon category={@request.ask.category}/>
      <div>
        <h3>{@request.ask.purpose}</h3>
        <small class="muted">
          "{@request.ask.category.label} · asked "
          <span class="asked" title={wording.moment_with_year(@request.asked_at)}>
            <RelativeTime at={@request.asked_at} is_past={true}/>
          </span>
        </small>
      </div>
      <strong class="amount">"+{wording.money(stay, @request.ask.amount)}"</strong>
    </div>
    if not @request.ask.note.is_blank() { <p class="typed">{@request.ask.note}</p> }
    <Status stay={stay} listed={listed}/>
    if (@request.refusal?.note else @request.approval?.note) is some(note) and not note.is_blank() {
      <blockquote class="typed">"{stay.owner}: {note}"</blockquote>
    }
    if listed.standing is not :refused | :withdrawn and stay.stage is not :accepted(_) {
      <RequestButtons stay={stay} listed={listed}/>
    }
  </article>
}

view Status(stay: Heading, listed: ListedRequest) {
  live used = wording.money(stay, listed.used)
  live balance = "{@used} used, {wording.money(stay, listed.left)} left."

  <div class="standing">
    match listed.standing {
      :waiting if stay.stage is :accepted(_) => <strong>"Unanswered when the stay closed"</strong>
      :not_asked | :waiting => <Waiting listed={listed}/>
      :silent => {
        <strong class="after_silence">"Allowed after silence"</strong>
        if listed.wait_ends is some(wait_ends) {
          <span>"There was no answer by {wording.deadline(wait_ends)}. {@balance}"</span>
        }
      }
      :silence_ended => {
        <strong class="ended">"Silence has ended"</strong>
        <span>"The stay is over, so any more needs the owner's approval. {@balance}"</span>
      }
      :approved(amount) => {
        <strong class="approved">"Approved up to {wording.money(stay, amount)}"</strong>
        <span>{@balance}</span>
      }
      :refused | :withdrawn => {
        <strong class={if listed.standing is :refused { "unapproved" } else { "ended" }}>
          if listed.standing is :refused { "Refused" } else { "Withdrawn" }
        </strong>
        if listed.used > 0 {
          <span>"The {@used} that was spent before then stays allowed."</span>
        }
      }
    }
  </div>
}

view Waiting(listed: ListedRequest) {
  if listed.wait_ends is some(wait_ends) and listed.minutes_left is some(minutes_left) {
    <strong>"Waiting: {wording.minutes(minutes_left)} to go"</strong>
    wait_minutes = (wait_ends - listed.request.asked_at).ms() / 60_000
    <progress
      aria-label="How much of the wait has passed"
      value={max(wait_minutes - minutes_left, 0)}
      max={wait_minutes}
    ></progress>
    <span>
      "Not allowed yet. With no answer, it will be from {wording.deadline(wait_ends)}, until the stay is over."
    </span>
  } else {
    <strong>"Waiting for an answer"</strong>
    <span>"This needs the owner's answer, and isn't allowed unless they approve it."</span>
  }
}

type Answering = nothing | approving | refusing

view RequestButtons(stay: Heading, listed: ListedRequest) {
  var answering = Answering.nothing
  live purpose = listed.request.ask.purpose
  live is_waiting = listed.standing is :waiting

  <div class="row">
    if stay.may.has(:decide) {
      if listed.request.approval is none {
        <button
          class="small"
          class.primary={@is_waiting}
          aria-label="Approve {@purpose}"
          on.click={@answering = :approving}
        >
          "Approve"
        </button>
      }
      <button class="small" aria-label="Refuse {@purpose}" on.click={@answering = :refusing}>
        if @is_waiting { "Refuse" } else { "Refuse from now on" }
      </button>
    }
    if stay.may.has(:ask) {
      <button
        class="small"
        aria-label="Withdraw {@purpose}"
        on.click={
          detail = "It won't cover anything that you buy from now on."
          if await dialog.confirm("Withdraw this request?", detail: detail, accept: "Withdraw") {
            await Server.requests.withdraw(stay.id, listed.id)
          }
        }
      >
        "Withdraw"
      </button>
    }
  </div>
  match @answering {
    :nothing => {}
    :approving => <ApproveDialog stay={stay} listed={listed} on.close={@answering = :nothing}/>
    :refusing => <RefuseDialog stay={stay} listed={listed} on.close={@answering = :nothing}/>
  }
}
