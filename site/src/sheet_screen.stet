// The expense sheet.
import icons { Icon }
import locale
import router
import ../../src/sheet
import ../../src/stays
import ./purchase_dialog { PurchaseDialog }
import ./purchase_forms { RecordDialog }
import ./review_card { ReviewCard }
import ./sheet_table { SheetTable }
import ./split_views { Totals }
import ./stay_layout { StayLayout }

// `purchase` is the one that's open.
view SheetScreen(id: Text, purchase: Int? = none) at "/stays/{id}/sheet" in StayLayout {
  live stay = await Server.stays.heading(id)
  live current = await Server.sheet.get(id)
  var is_recording = false

  <div class="summary">
    <Totals stay={@stay} totals={@current.totals}/>
    <ReviewCard stay={@stay} sheet={@current}/>
  </div>
  <div class="row">
    <h2>"Purchases"</h2>
    <a
      class="button ghost end"
      href="/downloads/{id}?zone_name={locale.zone_name() else "UTC"}"
      download=""
    >
      <Icon name={icons.download}/>"Download"
    </a>
    if @stay.may.has(:record) {
      <button class="primary" on.click={@is_recording = true}>
        <Icon name={icons.plus}/>"Record a purchase"
      </button>
    }
  </div>
  <SheetTable stay={@stay} sheet={@current}/>
  if @current.lines.first_where(it => it.purchase.id == purchase) is some(line) {
    <PurchaseDialog
      key={line.purchase.id}
      stay={@stay}
      line={line}
      has_receipt={@current.with_receipts.has(line.purchase.id)}
      on.close={router.return_to("/stays/{id}/sheet")}
    />
  }
  if @is_recording {
    <RecordDialog stay={@stay} on.close={@is_recording = false}/>
  }
}
