// The expense sheet, which the owner and the sitter see alike.
import server/backend { User }
import /share/permission { Split }
import ./access
import ./model/lines
import ./state { State }

pub type Line = lines.Line
pub type RequestUse = lines.RequestUse

pub data Sheet { lines: List<Line>, totals: Split }

export query get(user: User, db: State, stay_id: Text) -> Sheet {
  judged = lines.of(access.open(db, user, stay_id).stay)
  Sheet { lines: judged, totals: lines.totals(judged) }
}
