// The condition behind each sentence in `State.rules`. Each compares the state `before` a change
// with the state `after` it, and reads only the rows that changed. These look inside private rows,
// so the claim in main.stet lets nothing else call them.
part of state

fn only_staff_name_others(before: State, after: State, tx: Tx) -> Bool {
  after.names.all_changes(before.names, (member_id, _, _) => member_id == tx.user_id)
    or tx.role >= Role.staff.rank()
}

fn only_owner_adds_or_deletes(before: State, after: State, tx: Tx) -> Bool {
  after.stays.all_changes(before.stays, (id, old_row, new_row) => {
    if old_row is not none and new_row is not none { return true }
    stay = inside(old_row, id) else inside(new_row, id) else return false
    stay.owner_id == tx.user_id and stay.sitter_id is none
  })
}

fn new_stays_are_blank(before: State, after: State, tx: Tx) -> Bool {
  after.stays.all_changes(before.stays, (id, old_row, new_row) => {
    if old_row is not none or new_row is none { return true }
    inside(new_row, id) is some(stay) and fair_changes.starts_blank(stay, tx.now)
  })
}

// An entry is never edited, and only goes when its stay does. This and the next are `inline` so
// that their proofs can follow the loop in `stays.delete`.
inline fn history_is_only_added_to(before: State, after: State, tx: Tx) -> Bool {
  after.history.all_changes(before.history, (key, old_row, new_row) => {
    if old_row is not none { return new_row is none and not after.stays.has(key.0) }
    entry = inside(new_row, key.0) else return false
    entry.by == tx.user_id
      and entry.at == tx.now
      and stay_passes(after, key.0, stay => stay.side_of(tx.user_id) is not none)
  })
}

inline fn entries_are_counted(before: State, after: State, tx: Tx) -> Bool {
  used_before = daily_limits.used_today(before.entries_added, tx.user_id, tx.now)
  used = daily_limits.used_today(after.entries_added, tx.user_id, tx.now)
  after.history.all_changes(before.history, (key, _, new_row) => {
    entry = inside(new_row, key.0) else return true
    weight = daily_limits.weight(entry.deed.event)
    weight == 0 or used_before + weight <= used <= daily_limits.max_entries
  })
}

// A purchase's time is the sitter's word, so the owner has to be able to see each edit. The sitter
// has to be able to see when the end of silence was moved.
fn edits_are_on_record(before: State, after: State) -> Bool {
  every_edit(before, after, (id, was, will_be) => {
    (will_be.purchases == was.purchases and will_be.details.last_day == was.details.last_day)
      or has_new_entry(before, after, id)
  })
}

fn only_sitter_changes_receipts(before: State, after: State, tx: Tx) -> Bool {
  after.receipts.all_changes(before.receipts, (key, _, _) => {
    stay_passes(after, key.0, stay => is_with_sitter(stay, tx.user_id))
  })
}

fn is_with_sitter(stay: Stay, user_id: Str) -> Bool {
  stay.sitter_id == user_id and stay.stage is :open | :returned(_, _)
}

fn payments_are_fair(before: State, after: State, tx: Tx) -> Bool {
  after.payments.all_changes(before.payments, (id, old_row, new_row) => {
    will_be = inside(new_row, id) else return false
    was = inside(old_row, id) else []
    stay_passes(after, id, stay => {
      stay.sitter_id is not none
        and stay.side_of(tx.user_id) is some(side)
        and fair_payments.is_fair(was, will_be, side, tx.now)
    })
  })
}

fn payments_change_only_history(before: State, after: State) -> Bool {
  after.payments.all_changes(before.payments, (id, _, _) => {
    after.stays.all_changes(before.stays, (_, _, _) => false) and has_new_entry(before, after, id)
  })
}

fn edits_are_fair(before: State, after: State, tx: Tx) -> Bool {
  every_edit(before, after, (_, was, will_be) => first_broken(was, will_be, tx) is none)
}

// Each rule in fair_changes.stet has a sentence of its own, which this gives to the log.
fn name_unfair_edits(before: State, after: State, edit tx: Tx) {
  for rule in Rule.all {
    holds = every_edit(before, after, (_, was, will_be) => first_broken(was, will_be, tx) != rule)
    tx.guard_rule(rule.words, holds)
  }
}

fn first_broken(was: Stay, will_be: Stay, tx: Tx) -> Rule? {
  is_addressee = access.is_addressee(tx.members, tx.user_id, was)
  fair_changes.broken_rule(was, will_be, Author { id: tx.user_id, is_addressee, now: tx.now })
}

// Returns none if there's no row, or if it belongs to another stay.
fn inside<T>(row: read Private<T>?, stay_id: Str) -> read T? {
  from row

  row?.read(private_rows.read_as(stay_id))
}

// This is false if there's no such stay.
fn stay_passes(state: State, id: Str, test: fn(Stay) -> Bool) -> Bool {
  stored = state.stays.get(id)
  inside(stored, id) is some(stay) and test(stay)
}

// Tests each stay that has been edited, given its id, what it was and what it will be.
fn every_edit(before: State, after: State, test: fn(Str, Stay, Stay) -> Bool) -> Bool {
  after.stays.all_changes(before.stays, (id, old_row, new_row) => {
    if old_row is none or new_row is none { return true }
    inside(old_row, id) is some(was)
      and inside(new_row, id) is some(will_be)
      and test(id, was, will_be)
  })
}

fn has_new_entry(before: State, after: State, stay_id: Str) -> Bool {
  after.history.count_under(stay_id) > before.history.count_under(stay_id)
}
