// Who may see and do what. Queries and mutations get their rows from these functions, and don't
// test the user themselves.
import calls
import server/backend { User }
import server/members { Members }
import server/private_rows { Private, Reader }
import /share/parties { Action, Side }
import /share/stage { Stage }
import ./addresses
import ./model/fair_changes
import ./model/payment { Payment }
import ./model/stay { Stay }
import ./state { State }

// A stay that has been opened by its owner or its sitter. Only this module can make one.
pub check Opened {
  pub readonly id: Text,
  pub readonly side: Side,
  pub readonly stay: Stay,
  pub readonly hides_notes: Bool,  // If so, `stay` doesn't have the notes for the sitter.
  reader: Reader,
}

// Anyone else is told just what they would be if there were no such stay.
pub fn open(db: State, user: User, id: Str) -> Opened {
  claim succeeds
    == (db.stay(id) is some(saved) and (user.id == saved.owner_id or saved.sitter_id == user.id))
  claim if succeeds and db.stay(id) is some(saved) {
    result.hides_notes == (user.id != saved.owner_id and saved.stage is :accepted(_))
      and identical(result.stay, if result.hides_notes { saved.without_notes() } else { saved })
  }

  stored = db.stays.get(id) else fail no_such_stay()
  reader = private_rows.read_as(id)
  stay = stored.read(reader) else fail no_such_stay()
  side = stay.side_of(user.id) else fail no_such_stay()

  // The notes may give an alarm's code, and the owner can't edit them once the stay is closed.
  hides_notes = side is :sitter and stay.stage is :accepted(_)
  Opened {
    id,
    side,
    stay: if hides_notes { stay.without_notes() } else { stay },
    hides_notes,
    reader,
  }
}

// Returns none if the row is another stay's.
pub fn Opened.read<T>(self, row: Private<T>) -> read T? {
  from row

  row.read(@reader)
}

pub fn Opened.payments(self, db: State) -> List<Payment> {
  stored = db.payments.get(@id) else return []
  @read(stored) else panic("payments are saved under their own stay's id")
}

fn no_such_stay() -> calls.CallError {
  calls.not_found("This stay doesn't exist, or you aren't part of it.")
}

// The stays that the user owns or sits.
pub fn stay_ids(db: State, user: User) -> List<Text> {
  db.stays.all_with_key(it => it.party, user.id).keys()
}

// Returns why someone may not do this, or none if they may. The first row that matches wins.
table refusal(action: Action, side: Side, stage: Stage) -> Str? {
  :manage or :decide or :review | :sitter | _             => "Only the owner can do that."
  :ask or :record or :take_back | :owner  | _             => "Only the sitter can do that."
  _                             | _       | :accepted(_)  => "The sheet has been accepted, so this stay is closed."
  :record                       | _       | :handed_in(_) => "The sheet is handed in. Take it back to change it."
  :take_back or :review         | _       | :handed_in(_) => none
  :take_back or :review         | _       | _             => "The sheet isn't handed in at the moment."
  _                             | _       | _             => none
}

// The page offers just these.
pub fn Opened.allowed(self) -> List<Action> {
  Action.all.filter(action => refusal(action, @side, @stay.stage) is none)
}

// Returns the stay if the user may do `action` to it. Otherwise the page shows why they may not.
pub fn stay_to(db: State, user: User, id: Str, action: Action) -> Stay {
  claim succeeds == (db.stay(id) is some(saved) and fair_changes.may(saved, user.id, action))
  claim if succeeds { identical(db.stay(id), some(result)) }

  opened = open(db, user, id)
  if refusal(action, opened.side, opened.stay.stage) is some(reason) {
    fail calls.forbidden(reason)
  }

  opened.stay
}

// Either of the two may deal with payments, at any stage, once there are two.
pub fn open_to_pay(db: State, user: User, id: Str) -> Opened {
  claim succeeds
    == (db.stay(id) is some(saved)
      and saved.sitter_id is some(sitter_id)
      and (user.id == saved.owner_id or user.id == sitter_id))

  opened = open(db, user, id)
  if opened.stay.sitter_id is none {
    fail calls.invalid("You can record a payment once your sitter has accepted.")
  }

  opened
}

// An account's email address, if its holder has shown that it's theirs.
pub fn address_of(members: Members, user_id: Str) -> Text? {
  // The rules rely on this too, so only this claim would notice a mistake in it.
  claim if members.get(user_id) is some(member) and not member.unconfirmed {
    result == member.name.lower_ascii()
  } else {
    result is none
  }

  member = try members.get(user_id)
  if member.unconfirmed { none } else { member.name.lower_ascii() }
}

// Whether the user has confirmed this address. Sign-in decides which spellings are one account's.
pub fn has_address(members: Members, user_id: Str, address: Str) -> Bool {
  // The rules call this too, so only these claims would notice a mistake in it.
  spec is_confirmed = members.get(user_id) is some(member) and not member.unconfirmed
  claim is_confirmed or not result
  claim if members.by_name(address) is some(holder) {
    result == (is_confirmed and holder.id == user_id)
  } else {
    not result
      or address_of(members, user_id) is some(own)
        and addresses.mailbox(own) == addresses.mailbox(address)
  }

  own = address_of(members, user_id) else return false
  if members.by_name(address) is some(holder) { return holder.id == user_id }

  // Some browsers send a domain in ASCII and others as it's typed, which sign-in tells apart.
  addresses.mailbox(own) == addresses.mailbox(address)
}

pub fn is_addressee(members: Members, user_id: Str, stay: Stay) -> Bool {
  stay.invited is some(address) and has_address(members, user_id, address)
}

// The stays with an invitation to an address like the user's. `invited_stay` says if it's theirs.
pub fn possible_invitations(db: State, members: Members, user: User) -> List<Text> {
  address = address_of(members, user.id) else return []
  db.stays.all_with_key(it => it.invited, addresses.search_key(address)).keys()
}

pub fn invited_stay(db: State, members: Members, user: User, id: Str) -> Stay {
  claim if succeeds {
    result.invited is some(address) and has_address(members, user.id, address)
  }

  if db.stays.get(id) is some(stored)
      and stored.read(private_rows.read_as(id)) is some(stay)
      and is_addressee(members, user.id, stay)
      and stay.sitter_id is none
      and stay.stage is :open
      and stay.owner_id != user.id {
    return stay
  }

  fail calls.not_found("This invitation is no longer open.")
}
