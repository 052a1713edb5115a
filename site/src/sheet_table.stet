// The table of purchases.
import fields
import icons { Icon }
import extra/data_table
import ../../share/money { Money }
import ../../share/permission { Split }
import ../../src/sheet { Sheet }
import ../../src/stays { Heading }
import ./split_views { SplitTags }
import ./wording

data Row {
  id: Int,
  purpose: Text,
  bought_at: Moment,
  category: Text,
  paid_by: Text,
  amount: Money,
  split: Split,
  sitter_pays: Money,
  is_returned: Bool,
  is_entered_late: Bool,
}

Row is fields.Fields

pub view SheetTable(stay: Heading, sheet: Sheet) {
  // One page holds as many purchases as a stay can have, so a printout has them all.
  var query = data_table.Query { page_size: 500 }
  live rows = sheet.lines.map(line => Row {
    id: line.purchase.id,
    purpose: line.purchase.cost.purpose,
    bought_at: line.purchase.cost.bought_at,
    category: line.purchase.cost.category.label,
    paid_by: line.purchase.paid_by.label,
    amount: line.purchase.cost.amount,
    split: line.split,
    sitter_pays: line.sitter_pays,
    is_entered_late: line.is_entered_late,
    is_returned: sheet.stage is :returned(ids, _) and ids.has(line.purchase.id),
  })

  live columns = [
    data_table.column("purpose", "Purchase", cell_class: "wrap"),
    data_table.column("bought_at", "Bought"),
    data_table.column("category", "Category", cell_class: "wide-only"),
    data_table.column("paid_by", "Paid by"),
    data_table.column("verdict", "Permission", cell_class: "wrap", has_data: false),
    data_table.column("amount", "Cost", cell_class: "card-top"),
  ]
  live table = data_table.table(
    @rows,
    row => "{row.id}",
    @columns,
    @query,
    default_sort: "bought_at",
    on.query: @query = value,
  )

  <data_table.Table table={@table} label="Purchases" empty="Nothing has been recorded yet.">
    view cell(row, field) {
      match field {
        "purpose" => {
          <a class="row-link" href="/stays/{stay.id}/sheet?purchase={row.id}">{row.purpose}</a>
          if sheet.with_receipts.has(row.id) {
            <span class="clip" role="img" aria-label="Has a receipt">
              <Icon name={icons.paperclip}/>
            </span>
          }
        }
        "bought_at" => "{wording.moment(row.bought_at)}"
        "verdict" => {
          <span class="tags">
            <SplitTags stay={stay} split={row.split}/>
            if row.is_entered_late { <span class="badge warning">"Entered late"</span> }
            if row.is_returned { <span class="badge returned">"Returned"</span> }
            if row.sitter_pays > 0 {
              <span class="badge">"Sitter pays {wording.money(stay, row.sitter_pays)}"</span>
            }
          </span>
        }
        "amount" => "{wording.money(stay, row.amount)}"
        else => "{@table.cell_text(row, field)}"
      }
    }
  </data_table.Table>
}
