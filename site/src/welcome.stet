// What a visitor sees in place of any screen that needs an account.
import icons { Icon }
import ../../share/permission { Split }
import ./sign_in { SignInForm }
import ./split_views { SplitBar }

const example = Split { within_limit: 200, approved: 90, after_silence: 150, unapproved: 25 }

pub view Welcome() {
  <main class="welcome">
    <div class="stack">
      <p class="name"><Icon name={icons.key_round}/>"Asked Before Spending"</p>
      <h1>"Come home to an expense sheet that you've already agreed on."</h1>
      <p class="muted">
        "Set limits before you leave. Your sitter asks when they need more, and every purchase is judged by the permission that they had at the time."
      </p>
      <SplitBar split={example}/>
      <ul class="reasons">
        <li class="within_limit">
          <strong class="dot">"Within the limit"</strong>
          <span>"There was no need to ask."</span>
        </li>
        <li class="approved">
          <strong class="dot">"Approved"</strong>
          <span>"They asked, and you said yes."</span>
        </li>
        <li class="after_silence">
          <strong class="dot">"Allowed after silence"</strong>
          <span>"They asked, and waited as long as you told them to."</span>
        </li>
        <li class="unapproved">
          <strong class="dot">"Unapproved"</strong>
          <span>"This is the only part that's left to discuss."</span>
        </li>
      </ul>
    </div>
    <SignInForm/>
  </main>
}
