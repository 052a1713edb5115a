// Handing in the sheet, and the owner's answer to it.
import calls { Seen }
import server/backend { Now, User }
import /share/money { Limit }
import /share/stage { Stage }
import /share/texts { Note }
import ./access
import ./model/settling
import ./state { State }

export mutation hand_in(user: User, edit db: State, now: Now, stay_id: Text) {
  var stay = access.stay_to(db, user, stay_id, :record)
  settling.hand_in(edit stay, now)
  db.save(stay_id, stay)
}

export mutation take_back(user: User, edit db: State, stay_id: Text) {
  var stay = access.stay_to(db, user, stay_id, :take_back)
  stay.stage = :open
  db.save(stay_id, stay)
}

// An amount of 0 takes the offer back.
export mutation offer_to_pay(user: User, edit db: State, stay_id: Text, id: Int, amount: Limit) {
  var stay = access.stay_to(db, user, stay_id, :record)
  settling.offer_to_pay(edit stay, id, amount)
  db.save(stay_id, stay)
}

const changed_since = "The sheet has been handed in again since you saw it. Look it over first."

export mutation accept(user: User, edit db: State, now: Now, stay_id: Text, seen: Seen<Stage>) {
  var stay = access.stay_to(db, user, stay_id, :review)
  seen.check_unchanged(stay.stage, message: changed_since)
  settling.accept(edit stay, now)
  db.save(stay_id, stay)
}

export mutation return_parts(
  user: User,
  edit db: State,
  stay_id: Text,
  seen: Seen<Stage>,
  purchase_ids: List<Int>,
  note: Note,
) {
  var stay = access.stay_to(db, user, stay_id, :review)
  seen.check_unchanged(stay.stage, message: changed_since)
  settling.return_parts(edit stay, purchase_ids, note)
  db.save(stay_id, stay)
}
