// What the server saves, and the rules that it follows. Rows are held in memory, and each change is
// synced to a log on disk before the reply is sent.
part state_rules

import time
import server/attachments
import server/backend_uploads { SavedFile }
import server/members
import server/private_rows { Private }
import server/saved_state { Tx }
import server/store
import /share/events { Deed }
import ./access
import ./addresses
import ./daily_limits
import ./mail_order
import ./model/fair_changes { Author, Rule }
import ./model/fair_payments
import ./model/payment { Payment }
import ./model/stay { Stay }
import ./roles { Role }

// A form shows the message that follows each `where`.
pub type UserName = Text
  where not it.is_blank() and it.char_count() <= 100, "Enter a name of up to 100 characters."

pub data StayIndexes { party: store.Index<Text>, invited: store.Index<Text> }

pub StayIndexes is store.Indexes<Text, Private<Stay>> {
  fn add_keys(edit self, _id: Text, stored: Private<Stay>) {
    stay = stored.read_for_index(@party)
    @party.add(stay.owner_id)
    if stay.sitter_id is some(sitter_id) { @party.add(sitter_id) }
    if stay.invited is some(address) { @invited.add(addresses.search_key(address)) }
  }
}

pub data HistoryEntry { by: Text, at: Moment, deed: Deed }

pub data DailyCount { day: time.Date, count: Int }

// A private row belongs to its stay's id, and only access.stet can look inside one.
pub type State {
  // By user id. Show these to others, and not email addresses.
  pub names: store.Table<Text, UserName> = store.Table(),
  pub stays: store.Table<Text, Private<Stay>, store.InMemory, StayIndexes> = store.Table(),
  // By the stay's id and then the entry's, which sorts after earlier ones.
  pub history: store.Table<(Text, Text), Private<HistoryEntry>> = store.Table(),
  // By the stay's id and the purchase's.
  pub receipts: store.Table<(Text, Int), Private<SavedFile>> = store.Table(),
  pub payments: store.Table<Text, Private<List<Payment>>> = store.Table(),  // by the stay's id
  pub invitations_sent: store.Table<Text, DailyCount> = store.Table(),      // by the sender's id
  pub entries_added: store.Table<Text, DailyCount> = store.Table(),         // by their author's id
  pub last_mailed: mail_order.LastMailed = store.Table(),
}

pub State is store.Tables

pub fn State.save(edit self, id: Str, take stay: Stay) {
  claim @stays.differs_only_at(old @stays, id) and identical(@stay(id), some(stay))

  @stays.put(id, Private(id, stay))
}

// What's saved under this id. Only a claim can use this.
pub spec fn State.stay(self, id: Str) -> Stay? {
  stored = try @stays.row(id)
  stored.read(private_rows.read_as(id))
}

pub fn State.save_payments(edit self, id: Str, take payments: List<Payment>) {
  @payments.put(id, Private(id, payments))
}

// A stay's saved payments. Only a claim can use this.
pub spec fn State.payments_in(self, id: Str) -> List<Payment> {
  @payments.row(id)?.read(private_rows.read_as(id)) else []
}

pub const database = saved_state.Database<State>.new()

// Users sign in with an email address that they've shown is theirs. Their session is in a cookie.
pub const store_options: saved_state.Options = saved_state.Options {
  members: members.Options {
    token_transport: :cookie,
    names: :confirmed_emails,
    // So that an admin who leaves can be removed by another.
    top_role: Role.admin.rank(),
  },
  files: attachments.Options { max_bytes_per_owner: 1_000_000_000, max_files_per_owner: 5_000 },
}

pub State is saved_state.Stored {
  keeps_members = true
  keeps_jobs = true
  keeps_files = true
  staff_role = Role.staff.rank()  // The lowest rank for an export that takes `Staff`.

  // This runs after every change, whichever mutation, job or sign-up made it. If a rule is broken,
  // nothing is saved. state_rules.stet has the conditions, and state.tests breaks them on purpose.
  fn rules(before: State, after: State, edit tx: Tx) {
    // A new table won't compile until it's listed here, so that its rules aren't forgotten.
    State {
      names: _,
      stays: _,
      history: _,
      receipts: _,
      payments: _,
      invitations_sent: _,
      entries_added: _,
      last_mailed: _,
    } = after

    tx.guard_rule(
      "only staff can set someone else's name",
      only_staff_name_others(before, after, tx),
    )

    kept_starts = tx.keeps_rule(
      "only its owner adds or deletes a stay, while it has no sitter",
      only_owner_adds_or_deletes(before, after, tx),
    )
    proved require kept_starts

    kept_blank = tx.keeps_rule(
      "a stay begins now, with nothing but its terms",
      new_stays_are_blank(before, after, tx),
    )
    proved require kept_blank

    kept_history = tx.keeps_rule(
      "only a stay's people add to its history, as themselves",
      history_is_only_added_to(before, after, tx),
    )
    proved require kept_history

    kept_count = tx.keeps_rule(
      "each entry counts toward its author's daily limit",
      entries_are_counted(before, after, tx),
    )
    proved require kept_count

    kept_record = tx.keeps_rule(
      "each change to the purchases or the last day is in the history",
      edits_are_on_record(before, after),
    )
    proved require kept_record

    kept_receipts = tx.keeps_rule(
      "only the sitter changes a receipt, while they have the sheet",
      only_sitter_changes_receipts(before, after, tx),
    )
    proved require kept_receipts

    kept_payments = tx.keeps_rule(
      "only a stay's two people change its payments, as fair_payments.stet allows",
      payments_are_fair(before, after, tx),
    )
    proved require kept_payments

    kept_apart = tx.keeps_rule(
      "a step with a payment is in the history, and changes no stay",
      payments_change_only_history(before, after),
    )
    proved require kept_apart

    is_fair = edits_are_fair(before, after, tx)
    if not is_fair { name_unfair_edits(before, after, edit tx) }
    kept_fair = tx.keeps_rule("each edit of a stay keeps every rule in fair_changes.stet", is_fair)
    proved require kept_fair
  }
}
