// Recording what was spent, and correcting it.
import calls { Edit, Seen }
import server/backend { Now, Tx, User }
import /share/events { Bought, Deed, NamedRequest }
import /share/money { Money, Price }
import /share/parties { Side }
import /share/terms { Category }
import /share/texts { Purpose }
import ./access
import ./history
import ./model/lines { Line }
import ./model/purchase { Cost, Purchase, RequestIds }
import ./model/spending
import ./model/stay { Stay }
import ./state { State }

// `just_now` is the stay's present, where a time that's typed is only to the minute.
pub type When = just_now | earlier(at: Moment)

pub data Entry {
  purpose: Purpose,
  category: Category,
  amount: Price,
  when: When,
  request_ids: RequestIds = [],
  paid_by: Side = :sitter,
}

fn Entry.of(purchase: Purchase) -> Entry {
  cost = purchase.cost
  Entry {
    purpose: cost.purpose,
    category: cost.category,
    amount: cost.amount,
    when: :earlier(cost.bought_at),
    request_ids: cost.request_ids,
    paid_by: purchase.paid_by,
  }
}

fn Entry.cost(self, stay: Stay, now: Moment) -> Cost {
  Cost {
    purpose: @purpose,
    category: @category,
    amount: @amount,
    bought_at: if @when is :earlier(at) { at } else { stay.present(now) },
    request_ids: @request_ids,
  }
}

// What the history keeps of a purchase.
fn bought(stay: Stay, purchase: Purchase) -> Bought {
  spec cost = purchase.cost
  claim (result.purpose, result.category, result.amount, result.at)
    == (cost.purpose, cost.category, cost.amount, cost.bought_at)
  claim result.paid_by == purchase.paid_by
  claim result.requests is some(named) and named.map(it => it.id) == cost.request_ids

  // A new field won't compile until it's listed here.
  Cost { purpose, category, amount, bought_at, request_ids } = purchase.cost
  requests = request_ids.map(id => NamedRequest { id, purpose: stay.requests[id].ask.purpose })
  Bought { purpose, category, amount, at: bought_at, paid_by: purchase.paid_by, requests }
}

// Returns the new purchase's id.
export mutation record(
  user: User,
  edit db: State,
  edit tx: Tx,
  stay_id: Text,
  entry: Entry,
) -> Int {
  var stay = access.stay_to(db, user, stay_id, :record)
  cost = entry.cost(stay, tx.now)
  id = spending.record(edit stay, cost, tx.now, paid_by: entry.paid_by)
  deed = Deed { event: :recorded(bought(stay, stay.purchase(id))), purchase_id: id }
  history.commit(edit db, edit tx, stay_id, stay, deed)
  id
}

export mutation correct(
  user: User,
  edit db: State,
  edit tx: Tx,
  stay_id: Text,
  id: Int,
  typed: Edit<Entry>,
) -> Entry {
  var stay = access.stay_to(db, user, stay_id, :record)
  saved = copy stay.purchase(id)
  entry = typed.over(Entry.of(saved))
  cost = entry.cost(stay, tx.now)
  corrected = Purchase { ..saved, cost, paid_by: entry.paid_by }
  if corrected == saved { return Entry.of(saved) }
  stay = spending.with_correction(stay, id, cost, entry.paid_by, tx.now)
  deed = Deed { event: :corrected(bought(stay, saved), bought(stay, corrected)), purchase_id: id }
  history.commit(edit db, edit tx, stay_id, stay, deed)
  Entry.of(corrected)
}

export mutation remove(
  user: User,
  edit db: State,
  edit tx: Tx,
  stay_id: Text,
  seen: Seen<Purchase>,
) {
  var stay = access.stay_to(db, user, stay_id, :record)
  seen.check_unchanged(stay.purchase(seen.value.id))
  spending.remove(edit stay, seen.value.id)
  db.receipts.remove((stay_id, seen.value.id))
  deed = Deed { event: :removed(bought(stay, seen.value)), purchase_id: seen.value.id }
  history.commit(edit db, edit tx, stay_id, stay, deed)
}

// `displaced` is how much more of the other purchases would be unapproved, since one that's dated
// earlier uses a permission first.
pub data Preview { line: Line, displaced: Money }

// How an entry would be judged, as a new purchase or as a correction. This saves nothing.
export query preview(
  user: User,
  db: State,
  now: Now,
  stay_id: Text,
  correcting: Int?,
  entry: Entry,
) -> Preview {
  saved = access.stay_to(db, user, stay_id, :record)
  var stay = copy saved
  id = correcting else stay.next_purchase_id
  if correcting is none {
    _ = spending.record(edit stay, entry.cost(saved, now), now, paid_by: entry.paid_by)
  } else {
    spending.correct(edit stay, id, entry.cost(saved, now), entry.paid_by, now)
  }

  judged = lines.of(stay)
  Preview {
    line: judged.first_where(it => it.purchase.id == id) else panic("it has just been entered"),
    displaced: max(unapproved_besides(judged, id) - unapproved_besides(lines.of(saved), id), 0),
  }
}

fn unapproved_besides(judged: [Line], id: Int) -> Money {
  judged.sum(line => if line.purchase.id == id { 0 } else { line.split.unapproved })
}
