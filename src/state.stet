// What the server saves, and the rules that it follows. Rows are held in memory, and each change is
// synced to a log on disk before the reply is sent.
import server/members
import server/private_rows { Private }
import server/saved_state
import server/store
import ./model/stay { Stay }
import ./roles { Role }

// A form shows the message that follows each `where`.
pub type UserName = Text
  where not it.is_blank() and it.char_count() <= 100, "Enter a name of up to 100 characters."

pub data StayIndexes { party: store.Index<Text>, invited: store.Index<Text> }

pub StayIndexes is store.Indexes<Text, Private<Stay>> {
  fn add_keys(edit self, _id: Text, stored: Private<Stay>) {
    stay = stored.read_for_index(@party)
    @party.add(stay.owner_id)
    if stay.sitter_id is some(sitter_id) { @party.add(sitter_id) }
    if stay.invited is some(address) { @invited.add(address) }
  }
}

// A private row belongs to its stay's id, and only access.stet can look inside one.
pub type State {
  // By user id. Show these to others, and not email addresses.
  pub names: store.Table<Text, UserName> = store.Table(),
  pub stays: store.Table<Text, Private<Stay>, store.InMemory, StayIndexes> = store.Table(),
}

pub State is store.Tables

pub fn State.save(edit self, id: Str, take stay: Stay) { @stays.put(id, Private(id, stay)) }

pub const database = saved_state.Database<State>.new()

// Users sign in with an email address that they've shown is theirs. Their session is in a cookie.
pub const store_options: saved_state.Options = saved_state.Options {
  members: members.Options {
    token_transport: :cookie,
    names: :confirmed_emails,
    // So that an admin who leaves can be removed by another.
    top_role: Role.admin.rank(),
  },
}

pub State is saved_state.Stored {
  keeps_members = true
  keeps_jobs = true
  staff_role = Role.staff.rank()  // The lowest rank for an export that takes `Staff`.

  // This runs after every change, whichever mutation, job or sign-up made it. If a rule is broken,
  // nothing is saved. state.tests breaks each one on purpose.
  fn rules(before: State, after: State, edit tx: saved_state.Tx) {
    State { names, stays } = after

    only_own_name = names.all_changes(before.names, (member_id, _, _) => member_id == tx.user_id)
    tx.guard_rule(
      "only staff can set someone else's name",
      only_own_name or tx.role >= Role.staff.rank(),
    )

    starts_own = stays.all_changes(before.stays, (id, old_row, new_row) => {
      old_row is not none or new_row?.read(private_rows.read_as(id))?.owner_id == tx.user_id
    })

    kept_starts_own = tx.keeps_rule("nobody starts a stay in someone else's name", starts_own)
    proved require kept_starts_own
  }
}
