// A purchase's receipt, and the sitter's way to attach one.
import icons { Icon }
import uploads
import ../../src/receipts
import ../../src/stays { Heading }

pub view Receipt(stay: Heading, purchase_id: Int, is_attached: Bool) {
  live group = "receipt {purchase_id}"

  action attach(file: File) {
    queue if running

    _ = await uploads.send(
      file,
      () => await Server.receipts.attach(stay.id, purchase_id, file),
      group: @group,
    )
  }

  <div class="row">
    if is_attached {
      <a
        class="button small"
        href="/receipts/{stay.id}/{purchase_id}"
        target="_blank"
        rel="external"
      >
        <Icon name={icons.paperclip}/>"See the receipt"
      </a>
    } else {
      <span class="muted">"There's no receipt."</span>
    }
    if stay.may.has(:record) {
      <uploads.FileButton
        class="small"
        accept="image/jpeg,image/png,image/webp,.pdf"
        multiple={false}
        on.files={for file in value { attach(file) }}
      >
        if is_attached { "Replace it" } else { "Attach a receipt" }
      </uploads.FileButton>
    }
  </div>
  <uploads.UploadList group={@group}/>
}
