// Getting a sitter. An invitation goes to an email address, and only the account that has
// confirmed that address can see or accept it.
import calls
import time
import server/backend { Tx, User }
import server/members { Members }
import /share/events { Deed }
import /share/details { HomeName }
import /share/money { Currency }
import /share/terms { Terms }
import ./access
import ./account
import ./addresses
import ./daily_limits
import ./history
import ./notices
import ./state { database, State }

// The owner's notes are left out, since they may say where the key is.
pub data Invitation {
  key stay_id: Text,
  owner: Text,
  home: HomeName,
  first_day: time.Date,
  last_day: time.Date,
  currency: Currency,
  terms: Terms,
}

export query mine(user: User) -> List<Invitation> {
  (db, members) = (database.state(), database.members())
  access.possible_invitations(db, members, user).filter_map(stay_id => {
    some(invitation_to(db, members, user, stay_id) catch _ { return none })
  })
}

// This is all that someone who is invited is shown. privacy.stet proves that the notes don't leak.
pub fn invitation_to(db: State, members: Members, user: User, stay_id: Str) -> Invitation {
  stay = access.invited_stay(db, members, user, stay_id)
  Invitation {
    stay_id,
    owner: account.name_of(db, stay.owner_id),
    home: stay.details.home,
    first_day: stay.details.first_day,
    last_day: stay.details.last_day,
    currency: stay.currency,
    terms: stay.latest_terms(),
  }
}

// This replaces any earlier invitation. The answer doesn't say whether the address has an account.
export mutation send(user: User, edit db: State, edit tx: Tx, stay_id: Text, email: Text) {
  var stay = access.stay_to(db, user, stay_id, :manage)
  if stay.sitter_id is not none { fail calls.invalid("This stay already has a sitter.") }
  address = email.lower_ascii()
  check_invitable(tx.members, user, address)
  stay.invited = address
  db.save(stay_id, stay)
  daily_limits.count_invitation(edit db.invitations_sent, user.id, tx.now)
  notices.invite(db, edit tx, stay_id, address)
}

fn check_invitable(members: Members, user: User, address: Str) {
  addresses.check_valid(address)
  if access.has_address(members, user.id, address) {
    fail calls.invalid("That's your own address. Enter your sitter's.", field: "email")
  }
}

export mutation withdraw(user: User, edit db: State, stay_id: Text) {
  var stay = access.stay_to(db, user, stay_id, :manage)
  if stay.sitter_id is not none { fail calls.invalid("Your sitter has already accepted.") }
  stay.invited = none
  db.save(stay_id, stay)
}

export mutation accept(user: User, edit db: State, edit tx: Tx, stay_id: Text) {
  var stay = access.invited_stay(db, tx.members, user, stay_id)
  stay.invited = none
  stay.sitter_id = user.id
  history.commit(edit db, edit tx, stay_id, stay, Deed { event: :joined })
}

export mutation decline(user: User, edit db: State, edit tx: Tx, stay_id: Text) {
  var stay = access.invited_stay(db, tx.members, user, stay_id)
  stay.invited = none
  db.save(stay_id, stay)
}
