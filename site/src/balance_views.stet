// Ways to show who owes whom.
import ../../src/sheet { Balance }
import ../../src/stays { Heading }
import ./wording

// The whole sum, line by line.
pub view BalanceCard(stay: Heading, balance: Balance) {
  <section class="card stack balance">
    <div class="row">
      <h2>"The balance"</h2>
      if balance.is_settled { <span class="badge success end">"Settled"</span> }
    </div>
    <dl class="sums">
      <div><dt>"The owner's share"</dt><dd>{wording.money(stay, balance.owner_share)}</dd></div>
      <div>
        <dt>"Less purchases charged to {stay.owner}"</dt>
        <dd>{wording.money(stay, balance.charged_to_owner)}</dd>
      </div>
      <div>
        <dt>"Less counted payments to {wording.name(stay, :sitter)}"</dt>
        <dd>{wording.money(stay, balance.paid_to_sitter)}</dd>
      </div>
      <div>
        <dt>"Plus counted payments to {stay.owner}"</dt>
        <dd>{wording.money(stay, balance.paid_to_owner)}</dd>
      </div>
    </dl>
    <WhoOwes stay={stay} balance={balance}/>
  </section>
}

// Just how it ends.
pub view WhoOwes(stay: Heading, balance: Balance) {
  <div class="who-owes">
    <p>
      <strong>{wording.debt(stay, balance.debt)}</strong>
      if stay.stage is not :accepted(_) { " if accepted" }
    </p>
    if balance.without_unapproved is some(debt) {
      <p class="muted">{wording.without_unapproved(stay, debt)}</p>
    }
  </div>
}
