// The expense sheet.
import icons { Icon }
import ../../src/sheet
import ../../src/stays
import ./purchase_forms { RecordDialog }
import ./sheet_table { SheetTable }
import ./split_views { Totals }
import ./stay_layout { StayLayout }

view SheetScreen(id: Text) at "/stays/{id}/sheet" in StayLayout {
  live stay = await Server.stays.heading(id)
  live current = await Server.sheet.get(id)
  var is_recording = false

  <Totals stay={@stay} totals={@current.totals}/>
  <div class="row">
    <h2>"Purchases"</h2>
    if @stay.may.has(:record) {
      <button class="primary end" on.click={@is_recording = true}>
        <Icon name={icons.plus}/>"Record a purchase"
      </button>
    }
  </div>
  <SheetTable stay={@stay} sheet={@current}/>
  if @is_recording {
    <RecordDialog stay={@stay} on.close={@is_recording = false}/>
  }
}
