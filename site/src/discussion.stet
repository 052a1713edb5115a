// A stay's history and messages, on a screen of their own and under each purchase.
import avatar { Avatar }
import ../../src/history { ListedEntry }
import ../../src/stays { Heading }
import ./stay_layout { StayLayout }
import ./wording

view Discussion(id: Text, before: Text? = none) at "/stays/{id}/discussion" in StayLayout {
  live stay = await Server.stays.heading(id)
  live page = await Server.history.list(id, none, before)

  <div class="stack reading">
    if before is none { <MessageForm stay={@stay} label="Write a message"/> }
    <Entries stay={@stay} entries={@page.entries}/>
    <nav class="row">
      if before is not none { <a href="/stays/{id}/discussion">"Newest"</a> }
      if @page.next is some(next) {
        <a class="end" href="/stays/{id}/discussion?before={next}">"Older"</a>
      }
    </nav>
  </div>
}

pub view PurchaseDiscussion(stay: Heading, purchase_id: Int) {
  live page = Server.history.list(stay.id, purchase_id, none)

  <MessageForm stay={stay} label="Write about this purchase" purchase_id={purchase_id}/>
  if @page is some(newest) {
    <Entries stay={stay} entries={newest.entries}/>
    if newest.next is not none {
      <a href="/stays/{stay.id}/discussion">"The whole discussion"</a>
    }
  }
}

view MessageForm(stay: Heading, label: Str, purchase_id: Int? = none) {
  <form
    class="inline"
    on.submit={
      await Server.history.write(stay.id, purchase_id, form)
      form.reset()
    }
  >
    <div>
      <textarea name="note" rows="1" aria-label={label} placeholder={label} required></textarea>
    </div>
    <button>"Send"</button>
  </form>
}

view Entries(stay: Heading, entries: List<ListedEntry>) {
  <ol class="history">
    for entry in entries {
      <li>
        <Avatar name={entry.name}/>
        <div>
          <p class="deed">
            <strong>{entry.name}</strong> " {wording.event(stay, entry.deed.event)}"
          </p>
          <small class="muted">{wording.moment(entry.at)}</small>
          if not entry.deed.note.is_blank() { <p class="typed message">{entry.deed.note}</p> }
        </div>
      </li>
    }
  </ol>
}
