// The expense sheet, which the owner and the sitter see alike.
import server/backend { User }
import /share/permission { Split }
import /share/stage { Stage }
import ./access
import ./model/balance
import ./model/lines
import ./model/settling { Settlement }
import ./state { State }

pub type Balance = balance.Balance
pub type Debt = balance.Debt
pub type Line = lines.Line
pub type RequestUse = lines.RequestUse

// The balance isn't part of what the owner accepts. It's sent along so that the two always agree.
pub data Sheet {
  lines: List<Line>,
  totals: Split,
  settlement: Settlement,
  stage: Stage,
  with_receipts: List<Int>,
  balance: Balance,
}

export query get(user: User, db: State, stay_id: Text) -> Sheet {
  // Both people are sent the saved stay's own lines and stage, and the sums of those lines.
  claim if succeeds {
    db.stay(stay_id) is some(saved)
      and identical(result.lines, lines.of(saved))
      and result.stage == saved.stage
      and result.totals == lines.totals(result.lines)
      and result.settlement == settling.settlement(result.lines)
      and result.balance == balance.of(result.lines, db.payments_in(stay_id), saved.stage)
  }

  // The owner's share has all that had permission, and is never more than was spent.
  claim if succeeds {
    Split { within_limit, approved, after_silence, unapproved } = result.totals
    result.settlement.permitted == within_limit + approved + after_silence
      and result.settlement.permitted
        <= result.settlement.owner_share
        <= result.settlement.permitted + unapproved
  }

  opened = access.open(db, user, stay_id)
  stay = opened.stay
  judged = lines.of(stay)
  Sheet {
    lines: judged,
    totals: lines.totals(judged),
    settlement: settling.settlement(judged),
    stage: stay.stage,
    with_receipts: db.receipts.all().under(stay_id).keys().map(key => key.1),
    balance: balance.of(judged, opened.payments(db), stay.stage),
  }
}
