// What the server saves, and the rules that it follows. Rows are held in memory, and each change is
// synced to a log on disk before the reply is sent.
import time
import server/attachments
import server/backend_uploads { SavedFile }
import server/members
import server/private_rows { Private, Reader }
import server/saved_state
import server/store
import /share/events { Deed }
import ./access
import ./addresses
import ./daily_limits
import ./mail_order
import ./model/fair_changes { Author, Rule }
import ./model/fair_payments
import ./model/payment { Payment }
import ./model/stay { Stay }
import ./roles { Role }

// A form shows the message that follows each `where`.
pub type UserName = Text
  where not it.is_blank() and it.char_count() <= 100, "Enter a name of up to 100 characters."

pub data StayIndexes { party: store.Index<Text>, invited: store.Index<Text> }

pub StayIndexes is store.Indexes<Text, Private<Stay>> {
  fn add_keys(edit self, _id: Text, stored: Private<Stay>) {
    stay = stored.read_for_index(@party)
    @party.add(stay.owner_id)
    if stay.sitter_id is some(sitter_id) { @party.add(sitter_id) }
    if stay.invited is some(address) { @invited.add(addresses.search_key(address)) }
  }
}

pub data HistoryEntry { by: Text, at: Moment, deed: Deed }

pub data DailyCount { day: time.Date, count: Int }

// A private row belongs to its stay's id, and only access.stet can look inside one.
pub type State {
  // By user id. Show these to others, and not email addresses.
  pub names: store.Table<Text, UserName> = store.Table(),
  pub stays: store.Table<Text, Private<Stay>, store.InMemory, StayIndexes> = store.Table(),
  // By the stay's id and then the entry's, which sorts after earlier ones.
  pub history: store.Table<(Text, Text), Private<HistoryEntry>> = store.Table(),
  // By the stay's id and the purchase's.
  pub receipts: store.Table<(Text, Int), Private<SavedFile>> = store.Table(),
  pub payments: store.Table<Text, Private<List<Payment>>> = store.Table(),  // by the stay's id
  pub invitations_sent: store.Table<Text, DailyCount> = store.Table(),      // by the sender's id
  pub entries_added: store.Table<Text, DailyCount> = store.Table(),         // by their author's id
  pub last_mailed: mail_order.LastMailed = store.Table(),
}

pub State is store.Tables

pub fn State.save(edit self, id: Str, take stay: Stay) {
  claim @stays.differs_only_at(old @stays, id) and identical(@stay(id), some(stay))

  @stays.put(id, Private(id, stay))
}

// What's saved under this id. Only a claim can use this.
pub spec fn State.stay(self, id: Str) -> Stay? {
  stored = try @stays.row(id)
  stored.read(private_rows.read_as(id))
}

pub fn State.save_payments(edit self, id: Str, take payments: List<Payment>) {
  @payments.put(id, Private(id, payments))
}

// A stay's saved payments. Only a claim can use this.
pub spec fn State.payments_in(self, id: Str) -> List<Payment> {
  @payments.row(id)?.read(private_rows.read_as(id)) else []
}

pub const database = saved_state.Database<State>.new()

// Users sign in with an email address that they've shown is theirs. Their session is in a cookie.
pub const store_options: saved_state.Options = saved_state.Options {
  members: members.Options {
    token_transport: :cookie,
    names: :confirmed_emails,
    // So that an admin who leaves can be removed by another.
    top_role: Role.admin.rank(),
  },
  files: attachments.Options { max_bytes_per_owner: 1_000_000_000, max_files_per_owner: 5_000 },
}

pub State is saved_state.Stored {
  keeps_members = true
  keeps_jobs = true
  keeps_files = true
  staff_role = Role.staff.rank()  // The lowest rank for an export that takes `Staff`.

  // This runs after every change, whichever mutation, job or sign-up made it. If a rule is broken,
  // nothing is saved. state.tests breaks them on purpose.
  fn rules(before: State, after: State, edit tx: saved_state.Tx) {
    State {
      names,
      stays,
      history,
      receipts,
      payments,
      invitations_sent: _,
      entries_added,
      last_mailed: _,
    } = after

    only_own_name = names.all_changes(before.names, (member_id, _, _) => member_id == tx.user_id)
    tx.guard_rule(
      "only staff can set someone else's name",
      only_own_name or tx.role >= Role.staff.rank(),
    )

    starts_and_ends = stays.all_changes(before.stays, (id, old_row, new_row) => {
      if old_row is not none and new_row is not none { return true }
      stay = (old_row else new_row)?.read(private_rows.read_as(id)) else return false
      stay.owner_id == tx.user_id and stay.sitter_id is none
    })

    kept_starts = tx.keeps_rule(
      "only its owner adds or deletes a stay, while it has no sitter",
      starts_and_ends,
    )
    proved require kept_starts

    blank = stays.all_changes(before.stays, (id, old_row, new_row) => {
      (none, some(added)) = (old_row, new_row) else return true
      added.read(private_rows.read_as(id)) is some(stay) and fair_changes.starts_blank(stay, tx.now)
    })

    kept_blank = tx.keeps_rule("a stay begins now, with nothing but its terms", blank)
    proved require kept_blank

    is_fixed = history.all_changes(before.history, (key, old_row, new_row) => {
      if old_row is not none { return new_row is none and not stays.has(key.0) }
      reader = private_rows.read_as(key.0)
      entry = new_row?.read(reader) else return false
      stored = stays.get(key.0) else return false
      stay = stored.read(reader) else return false
      entry.by == tx.user_id and entry.at == tx.now and stay.side_of(tx.user_id) is not none
    })

    kept_history = tx.keeps_rule("only a stay's people add to its history, as themselves", is_fixed)
    proved require kept_history

    used_before = daily_limits.used_today(before.entries_added, tx.user_id, tx.now)
    used = daily_limits.used_today(entries_added, tx.user_id, tx.now)
    is_counted = history.all_changes(before.history, (key, _, new_row) => {
      entry = new_row?.read(private_rows.read_as(key.0)) else return true
      weight = daily_limits.weight(entry.deed.event)
      weight == 0 or used_before + weight <= used <= daily_limits.max_entries
    })

    kept_count = tx.keeps_rule("each entry counts toward its author's daily limit", is_counted)
    proved require kept_count

    // A purchase's time is the sitter's word, so the owner has to be able to see each edit. The
    // sitter has to be able to see when the end of silence was moved.
    is_on_record = stays.all_changes(before.stays, (id, old_row, new_row) => {
      (some(old_stay), some(new_stay)) = (old_row, new_row) else return true
      reader = private_rows.read_as(id)
      (some(was), some(will_be)) = (old_stay.read(reader), new_stay.read(reader)) else return false
      (will_be.purchases == was.purchases and will_be.details.last_day == was.details.last_day)
        or history.count_under(id) > before.history.count_under(id)
    })

    kept_record =
      tx.keeps_rule("each change to the purchases or the last day is in the history", is_on_record)
    proved require kept_record

    own_receipts = receipts.all_changes(before.receipts, (key, _, _) => {
      stored = stays.get(key.0) else return false
      stay = stored.read(private_rows.read_as(key.0)) else return false
      is_with_sitter(stay, tx.user_id)
    })

    kept_receipts =
      tx.keeps_rule("only the sitter changes a receipt, while they have the sheet", own_receipts)
    proved require kept_receipts

    own_word = payments.all_changes(before.payments, (id, old_row, new_row) => {
      reader = private_rows.read_as(id)
      stored = stays.get(id) else return false
      stay = stored.read(reader) else return false
      side = stay.side_of(tx.user_id) else return false
      will_be = new_row?.read(reader) else return false
      was = old_row?.read(reader) else []
      stay.sitter_id is not none and fair_payments.is_fair(was, will_be, side, tx.now)
    })

    kept_word = tx.keeps_rule(
      "only a stay's two people change its payments, as fair_payments.stet allows",
      own_word,
    )
    proved require kept_word

    stands_apart = payments.all_changes(before.payments, (id, _, _) => {
      stays.all_changes(before.stays, (_, _, _) => false)
        and history.count_under(id) > before.history.count_under(id)
    })

    kept_apart =
      tx.keeps_rule("a step with a payment is in the history, and changes no stay", stands_apart)
    proved require kept_apart

    fair = every_edit(before, after, private_rows.read_as, (was, will_be) => {
      fair_changes.broken_rule(was, will_be, author(tx, was)) is none
    })

    // This only names the broken rule for the log.
    if not fair {
      for rule in Rule.all {
        holds = every_edit(before, after, private_rows.read_as, (was, will_be) => {
          fair_changes.broken_rule(was, will_be, author(tx, was)) != rule
        })

        tx.guard_rule(rule.words, holds)
      }
    }

    kept_fair = tx.keeps_rule("each edit of a stay keeps every rule in fair_changes.stet", fair)
    proved require kept_fair
  }
}

fn author(tx: saved_state.Tx, stay: Stay) -> Author {
  is_addressee = access.is_addressee(tx.members, tx.user_id, stay)
  Author { id: tx.user_id, is_addressee, now: tx.now }
}

fn is_with_sitter(stay: Stay, user_id: Str) -> Bool {
  stay.sitter_id == user_id and stay.stage is :open | :returned(_, _)
}

// Tests each stay that has been edited. Only `rules` may make a Reader, so it passes the means.
fn every_edit(
  before: State,
  after: State,
  reader_for: fn(Str) -> Reader,
  is_fair: fn(Stay, Stay) -> Bool,
) -> Bool {
  after.stays.all_changes(before.stays, (id, old_row, new_row) => {
    (some(old_stay), some(new_stay)) = (old_row, new_row) else return true
    reader = reader_for(id)
    old_stay.read(reader) is some(was)
      and new_stay.read(reader) is some(will_be)
      and is_fair(was, will_be)
  })
}
