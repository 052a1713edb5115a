// What the sitter actually spent.
import /share/money { Limit, Price }
import /share/parties { Side }
import /share/terms { Category }
import /share/texts { Purpose }

// The requests that a purchase was for, by their positions in the stay's list.
pub type RequestIds = List<Size>
  where it.size <= 10 and Set.of(it).size == it.size, "Choose up to 10 different requests."

pub data Cost {
  purpose: Purpose,
  category: Category,
  amount: Price,
  bought_at: Moment,
  request_ids: RequestIds = [],
}

pub data Purchase {
  id: Int,
  cost: Cost,
  recorded_at: Moment,  // When the cost was entered, or more of it than its name was corrected.
  offer: Limit = 0,  // How much of its unapproved part the sitter is willing to pay.
  first_recorded_at: Moment? = none,  // Set once it's corrected.
  paid_by: Side = :sitter,  // This is kept out of the cost, which is all that's judged.
}

// It had been bought by then, whatever it's corrected to.
pub fn Purchase.on_sheet_since(self) -> Moment { @first_recorded_at else @recorded_at }
