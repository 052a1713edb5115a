// The sheet as a file for a spreadsheet.
import csv
import error
import tzdata
import zone { Zone }
import server/backend { Request, User }
import server/http
import server/sheets
import /share/money { Currency }
import /share/permission { Basis }
import ./access
import ./model/lines { Line }
import ./state { database }

// `zone_name` is the reader's time zone. The first heading says if UTC had to be used instead.
pub data Options { zone_name: Text = "UTC" }

pub Options is http.Query

pub fn send(user: User, request: Request, id: Str, options: Options) -> http.Response {
  database.read(request, db => {
    stay = (access.open(db, user, id).stay) catch _ { fail error.not_found() }
    local = tzdata.load(options.zone_name) else Zone.new_utc()
    var sheet = csv.Writer.for_people(',', [:general, :words, :words])
    sheet.write_row(headings(stay.currency, local))
    for line in lines.of(stay) { sheet.write_row(cells(line, local)) }
    sheets.download("expenses.csv", sheet)
  })
}

fn headings(currency: Currency, local: Zone) -> List<Text> {
  first: List<Text> = [
    "Bought ({local.name() else "UTC"})",
    "Purchase",
    "Category",
    "Cost ({currency.code})",
  ]
  first + Basis.all.map(basis => Text(basis.label)) + ["Sitter pays", "Paid by"]
}

fn cells(line: Line, local: Zone) -> List<Text> {
  cost = line.purchase.cost
  first: List<Text> = [
    local.format("%F %H:%M", cost.bought_at),
    cost.purpose,
    cost.category.label,
    "{cost.amount}",
  ]
  last: List<Text> = ["{line.sitter_pays}", line.purchase.paid_by.label]
  first + Basis.all.map(basis => "{line.split.part(basis)}") + last
}
