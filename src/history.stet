// The record of what each person did and wrote, which both can read and neither can change.
import calls
import server/backend { Tx, User }
import server/private_rows { Private }
import /share/events { Deed }
import /share/texts { Note }
import ./access
import ./account
import ./daily_limits
import ./model/stay { Stay }
import ./notices
import ./state { HistoryEntry, State }

// Saves a stay that the user has changed, along with what they did.
pub fn commit(edit db: State, edit tx: Tx, stay_id: Str, stay: Stay, deed: Deed) {
  claim db.stays.differs_only_at(old db.stays, stay_id) and identical(db.stay(stay_id), some(stay))
  claim if succeeds { has_one_more_entry(old db, db, stay_id, tx, deed) }
  claim identical(db.receipts, old db.receipts) and identical(db.payments, old db.payments)
  claim notices.keeps_author(old tx, tx)

  db.save(stay_id, stay)
  add(edit db, edit tx, stay_id, stay, deed)
}

pub fn add(edit db: State, edit tx: Tx, stay_id: Str, stay: Stay, deed: Deed) {
  claim if succeeds { has_one_more_entry(old db, db, stay_id, tx, deed) }
  claim identical(db.stays, old db.stays) and identical(db.receipts, old db.receipts)
  claim identical(db.payments, old db.payments) and notices.keeps_author(old tx, tx)

  daily_limits.count_entry(edit db.entries_added, tx.user_id, tx.now, deed.event)
  entry = HistoryEntry { by: tx.user_id, at: tx.now, deed }
  db.history.insert((stay_id, tx.new_id()), Private(stay_id, entry))
  notices.tell_other_side(db, edit tx, stay_id, stay, deed)
}

spec fn has_one_more_entry(before: State, after: State, stay_id: Str, tx: Tx, deed: Deed) -> Bool {
  weight = daily_limits.weight(deed.event)
  used = daily_limits.used_today(after.entries_added, tx.user_id, tx.now)
  is_counted = used == daily_limits.used_today(before.entries_added, tx.user_id, tx.now) + weight
  is_counted and (weight == 0 or used <= daily_limits.max_entries) and any key: (Text, Text) {
    key.0 == stay_id
      and after.history.differs_only_at(before.history, key)
      and before.history.row(key) is none
      and after.history.row(key)?.read(private_rows.read_as(stay_id)) is some(entry)
      and entry.by == tx.user_id
      and entry.at == tx.now
      and identical(entry.deed, deed)
  }
}

// People can still write once the sheet is accepted.
export mutation write(
  user: User,
  edit db: State,
  edit tx: Tx,
  stay_id: Text,
  purchase_id: Int?,
  note: Note,
) {
  stay = access.open(db, user, stay_id).stay
  if note.is_blank() { fail calls.invalid("Write something first.", field: "note") }
  about = purchase_id.map(id => copy stay.purchase(id).cost.purpose)
  add(edit db, edit tx, stay_id, stay, Deed { event: :wrote(about), note, purchase_id })
}

pub data ListedEntry { key id: Text, name: Text, at: Moment, deed: Deed }

// `next` is what to pass as `before` for the older entries, if there are any.
pub data HistoryPage { entries: List<ListedEntry>, next: Text? }

const page_size = 50

// The newest comes first. With a `purchase_id`, it has only what concerns that purchase.
export query list(
  user: User,
  db: State,
  stay_id: Text,
  purchase_id: Int?,
  before: Text?,
) -> HistoryPage {
  opened = access.open(db, user, stay_id)
  page = db.history.all().under(stay_id).reversed().page(before else "", page_size, (key, row) => {
    entry = opened.read(row) else return none
    if purchase_id is not none and entry.deed.purchase_id != purchase_id { return none }
    some(ListedEntry {
      id: key.1,
      name: account.name_of(db, entry.by),
      at: entry.at,
      deed: entry.deed,
    })
  })

  HistoryPage { entries: page.items, next: page.next }
}
