// How much of each limit is left, and the owner's form for changing them.
import editing { Draft }
import icons { Icon }
import widgets/dialog
import ../../src/limits { CurrentTerms, LimitUse }
import ../../src/stays { Heading }
import ./parts { CategoryIcon, FormButtons }
import ./plan_fields { TermsFields }
import ./wording

pub view LimitsCard(stay: Heading, current: CurrentTerms) {
  var is_editing = false

  <section class="card stack">
    <div class="row">
      <h2>"Limits"</h2>
      if stay.may.has(:decide) {
        <button class="small end" on.click={@is_editing = true}>"Change limits"</button>
      }
    </div>
    <ul class="limits">
      for use in current.uses { <LimitRow stay={stay} use={use}/> }
    </ul>
    <WaitRow current={current}/>
    if @is_editing {
      <TermsEditor stay={stay} current={current} on.close={@is_editing = false}/>
    }
  </section>
}

view LimitRow(stay: Heading, use: LimitUse) {
  live is_set = use.limit > 0 or use.used > 0

  <li class.unset={not @is_set}>
    <CategoryIcon category={use.category}/>
    <span>{use.category.label}</span>
    <span class="left">
      if @is_set { "{wording.money(stay, use.left)} left" } else { "Ask first" }
    </span>
    if @is_set {
      <svg class="bar" viewBox="0 0 100 1" preserveAspectRatio="none" aria-hidden="true">
        <rect class="within_limit" width={wording.percent(use.used, use.limit)} height="1"/>
      </svg>
      <small class="muted">
        "{wording.money(stay, use.used)} used of {wording.money(stay, use.limit)}"
      </small>
    }
  </li>
}

view WaitRow(current: CurrentTerms) {
  live wait = current.terms.wait

  <p class="wait">
    <Icon name={icons.hourglass}/>
    <span>
      if @wait is :until_answered {
        "A new request " <strong>"needs the owner's answer"</strong>
        ", however long that takes. For earlier requests, silence "
      } else if current.needs_answer {
        "A new request " <strong>"needs the owner's answer"</strong>
        ", since it's too late for a wait of {@wait.label}. Silence "
      } else {
        "A new request is allowed after " <strong>{@wait.label}</strong>
        " with no answer. Silence "
      }
      if current.is_over { "ended on " } else { "ends on " }
      <strong>{wording.deadline(current.silence_ends)}</strong> "."
    </span>
  </p>
}

view TermsEditor(stay: Heading, current: CurrentTerms, on.close) {
  var draft = Draft.of(current.terms)

  <dialog.Dialog aria-label="Limits and wait" on.close={on.close()}>
    <form
      edits={edit @draft}
      key={stay.id}
      on.submit={
        await Server.limits.change(stay.id, form)
        on.close()
      }
    >
      <hgroup>
        <h2>"Limits and wait"</h2>
        <p>
          "A change applies from now on. Earlier purchases keep their limit, and earlier requests keep their wait."
        </p>
      </hgroup>
      <TermsFields
        terms={edit @draft}
        currency={stay.currency}
        silence_ends={current.silence_ends}
      />
      <FormButtons submit="Save" on.cancel={on.close()}/>
    </form>
  </dialog.Dialog>
}
