// The expense sheet.
import icons { Icon }
import locale
import router
import ../../src/sheet
import ../../src/stays
import ./purchase_dialog { PurchaseDialog }
import ./purchase_forms { RecordButton }
import ./review_card { ReviewCard }
import ./sheet_table { SheetTable }
import ./split_views { Totals }
import ./stay_layout { StayLayout }

// `purchase` is the one that's open.
view SheetScreen(id: Text, purchase: Int? = none) at "/stays/{id}/sheet" in StayLayout {
  live stay = await Server.stays.heading(id)
  live current = await Server.sheet.get(id)
  live zone_name = locale.zone_name() else "UTC"

  <div class="summary">
    <Totals stay={@stay} totals={@current.totals}/>
    <ReviewCard stay={@stay} sheet={@current}/>
  </div>
  <div class="row">
    <h2 class="grow">"Purchases"</h2>
    <a class="button ghost" href="/downloads/{id}?zone_name={@zone_name}" download="">
      <Icon name={icons.download}/>"Download"
    </a>
    if @stay.may.has(:record) { <RecordButton stay={@stay} class="primary"/> }
  </div>
  <SheetTable stay={@stay} sheet={@current}/>
  <small class="muted">"Times are in your time zone, {@zone_name}."</small>
  if @current.lines.first_where(it => it.purchase.id == purchase) is some(line) {
    <PurchaseDialog
      key={line.purchase.id}
      stay={@stay}
      line={line}
      has_receipt={@current.with_receipts.has(line.purchase.id)}
      on.close={router.return_to("/stays/{id}/sheet")}
    />
  }
}
