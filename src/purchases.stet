// Recording what was spent.
import server/backend { Now, User }
import /share/money { Price }
import /share/terms { Category }
import /share/texts { Purpose }
import ./access
import ./model/purchase { Cost, RequestIds }
import ./model/spending
import ./model/stay { Stay }
import ./state { State }

// `just_now` goes by the server's clock, to the millisecond.
pub type When = just_now | earlier(at: Moment)

pub data Entry {
  purpose: Purpose,
  category: Category,
  amount: Price,
  when: When,
  request_ids: RequestIds = [],
}

fn Entry.cost(self, stay: Stay, now: Moment) -> Cost {
  Cost {
    purpose: @purpose,
    category: @category,
    amount: @amount,
    bought_at: if @when is :earlier(at) { at } else { stay.present(now) },
    request_ids: @request_ids,
  }
}

// Returns the new purchase's id.
export mutation record(user: User, edit db: State, now: Now, stay_id: Text, entry: Entry) -> Int {
  var stay = access.stay_to(db, user, stay_id, :record)
  id = spending.record(edit stay, entry.cost(stay, now), now)
  db.save(stay_id, stay)
  id
}
