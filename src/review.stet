// Handing in the sheet, and the owner's answer to it.
import calls { Seen }
import server/backend { Tx, User }
import /share/events { Deed }
import /share/money { Limit }
import /share/stage { Stage }
import /share/texts { Note }
import ./access
import ./history
import ./model/settling
import ./model/stay { Stay }
import ./state { State }

export mutation hand_in(user: User, edit db: State, edit tx: Tx, stay_id: Text) {
  var stay = access.stay_to(db, user, stay_id, :record)
  settling.hand_in(edit stay, tx.now)
  history.commit(edit db, edit tx, stay_id, stay, Deed {
    event: :handed_in(settling.owner_share(stay)),
  })
}

export mutation take_back(user: User, edit db: State, edit tx: Tx, stay_id: Text) {
  var stay = access.stay_to(db, user, stay_id, :take_back)
  settling.take_back(edit stay)
  history.commit(edit db, edit tx, stay_id, stay, Deed { event: :took_back })
}

// An amount of 0 takes the offer back.
export mutation offer_to_pay(
  user: User,
  edit db: State,
  edit tx: Tx,
  stay_id: Text,
  id: Int,
  amount: Limit,
) {
  var stay = access.stay_to(db, user, stay_id, :record)
  deed = Deed { event: :offered(stay.purchase(id).cost.purpose, amount), purchase_id: id }
  settling.offer_to_pay(edit stay, id, amount)
  history.commit(edit db, edit tx, stay_id, stay, deed)
}

const changed_since = "The sheet has been handed in again since you saw it. Look it over first."

// model/shown_sheet.stet proves that the purchases and their verdicts are then as they were seen
// too.
spec fn is_still_handed_in(db: State, stay_id: Str, seen: Seen<Stage>) -> Bool {
  seen.value is :handed_in(_) and db.stay(stay_id)?.stage == seen.value
}

export mutation accept(user: User, edit db: State, edit tx: Tx, stay_id: Text, seen: Seen<Stage>) {
  claim if succeeds { is_still_handed_in(old db, stay_id, seen) }
  claim if succeeds { db.stay(stay_id)?.stage is some(:accepted(_)) }

  var stay = access.stay_to(db, user, stay_id, :review)
  seen.check_unchanged(stay.stage, message: changed_since)
  settling.accept(edit stay, tx.now)
  history.commit(edit db, edit tx, stay_id, stay, Deed {
    event: :accepted(settling.owner_share(stay)),
  })
}

export mutation return_parts(
  user: User,
  edit db: State,
  edit tx: Tx,
  stay_id: Text,
  seen: Seen<Stage>,
  purchase_ids: List<Int>,
  note: Note,
) {
  claim if succeeds { is_still_handed_in(old db, stay_id, seen) }
  claim if succeeds {
    db.stay(stay_id)?.stage is some(:returned(ids, _))
      and every id: Int { ids.has(id) == purchase_ids.has(id) }
  }

  var stay = access.stay_to(db, user, stay_id, :review)
  seen.check_unchanged(stay.stage, message: changed_since)
  settling.return_parts(edit stay, purchase_ids, note)
  purposes = purposes_of(stay, purchase_ids)
  history.commit(edit db, edit tx, stay_id, stay, Deed { event: :returned(purposes), note })
}

fn purposes_of(stay: Stay, purchase_ids: [Int]) -> List<Text> {
  stay.purchases.filter(it => purchase_ids.has(it.id)).map(it => Text(it.cost.purpose))
}
