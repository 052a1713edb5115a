import calls { Seen }
import test_tabs { css }
import server/scenarios { Reply, anonymous, stored_rows }
import ./helpers/accounts { joined }
import ./helpers/scenes { attach_file, attach_pdf, bought_now, olive_and_sam }
import ./helpers/screens { deeds }
import ./main { play }
import ./purchases
import ./review
import ./sheet

with scenarios

test "a sitter attaches a receipt, which only the two of them can fetch" with test_tabs {
  play(() => {
    (olive, sam, id) = olive_and_sam()
    _ = sam.send(Server.purchases.record(id, bought_now("Kibble", :pet_food, 5)))
    tab = sam.open_tab("/stays/{id}/sheet?purchase=1")
    tab.add_file("page.pdf", "application/pdf", "<script></script>")
    tab.type(css("input[type=file]"), "page.pdf")
    expect tab.has_text(css("dialog"), "A receipt has to be")
    tab.add_file("kibble.pdf", "application/pdf", "%PDF-1.4 one bag")
    tab.type(css("input[type=file]"), "kibble.pdf")

    link = tab.attribute("See the receipt", "href") else ""
    expect olive.get(link).contains("one bag")
    expect joined("Mal").get(link).status() == 404 and anonymous().get(link).status() == 401
  })
}

test "a receipt is locked with its sheet, and goes with its purchase" {
  play(() => {
    (olive, sam, id) = olive_and_sam()
    _ = sam.send(Server.purchases.record(id, bought_now("Kibble", :pet_food, 5)))
    sam.send(attach_pdf(id, 1, "first"))
    expect olive.send(attach_pdf(id, 1, "forged")) fails e and e.kind is :forbidden
    expect sam.send(attach_pdf(id, 2, "stray")) fails e and e.kind is :not_found
    sam.send(Server.review.hand_in(id))
    expect sam.send(attach_pdf(id, 1, "swapped")) fails e and e.kind is :forbidden

    sam.send(Server.review.take_back(id))
    sam.send(Server.purchases.remove(id, Seen.of(sam.send(Server.sheet.get(id)).lines[0].purchase)))
    expect stored_rows("receipts").is_empty()
  })
}

// A reply names its file twice, in ASCII and in full.
fn given_names(reply: Reply) -> List<Text> {
  (_, some(names)) =
    reply.header("content-disposition").cut_text("; filename=\"") else panic("it's named")
  (ascii, some(full)) = names.cut_text("\"; filename*=UTF-8''") else panic("it's named twice")
  [ascii, full]
}

test "a PDF reaches the owner as one, whatever the sitter called it" {
  play(() => {
    (olive, sam, id) = olive_and_sam()
    _ = sam.send(Server.purchases.record(id, bought_now("Kibble", :pet_food, 5)))
    bytes = "%PDF-1.4\n<script>document.title='ran'</script>"
    for name in ["receipt.html", "receipt.pdf.bat", "receipt", "kibble.pdf"] {
      sam.send(attach_file(id, 1, name, bytes))
      reply = olive.get("/receipts/{id}/1")
      expect reply.body == bytes and reply.header("content-type") == "application/pdf"
      expect given_names(reply).all(it => it.ends_with(".pdf"))
    }
  })
}

table Kind | start: Str         | media_type: Str   | given_as: Str {
  pdf      | "%PDF-1.4\n"       | "application/pdf" | "attachment"
  gif      | "GIF89a"           | "image/gif"       | "inline"
  webp     | "RIFF0000WEBPVP8 " | "image/webp"      | "inline"
}

table Ending | text: Str {
  pdf        | ".pdf"
  capitals   | ".PDF"
  gif        | ".gif"
  html       | ".html"
  bat        | ".bat"
  dot        | "."
  space      | " "
  nul        | "\u{0}"
  quote      | "\";"
  folder     | "/"
}

// `padding` takes a name past any length at which it might be cut short.
test "any receipt is given under a name that ends in its real kind" (
  kind: Kind,
  stem: Text,
  padding: u8,
  endings: List<Ending>,
) {
  play(() => {
    (olive, sam, id) = olive_and_sam()
    _ = sam.send(Server.purchases.record(id, bought_now("Kibble", :pet_food, 5)))
    name = "{stem}{"a".repeat(padding)}{endings.map(it => it.text).join("")}"
    bytes = "{kind.start}<script>document.title='ran'</script>"

    // A test's client won't send every name, so this writes it into the request.
    var call = sam.new_call(attach_file(id, 1, "THE_NAME", bytes))
    escaped = name.replace("\"", "%22").replace("\r", "%0D").replace("\n", "%0A")
    call.binary_body = call.binary_body?.replace("THE_NAME", escaped)
    is_refused = name.is_empty() or name.contains("\u{0}")
    expect call.send().status() == if is_refused { 400 } else { 200 }
    if is_refused { return }

    reply = olive.get("/receipts/{id}/1")
    expect reply.body == bytes and reply.header("content-type") == kind.media_type
    expect reply.header("content-disposition").starts_with(kind.given_as)
    for given in given_names(reply) { expect given.lower_ascii().ends_with(".{kind.name}") }
  })
}

test "however long its name is, a receipt's real ending isn't cut off" {
  set_time_limit(2m)
  play(() => {
    (olive, sam, id) = olive_and_sam()
    _ = sam.send(Server.purchases.record(id, bought_now("Kibble", :pet_food, 5)))
    kind = each(Kind.pdf, :gif)
    for length in 0..300 {
      sam.send(attach_file(id, 1, "{"a".repeat(length)}.html.{kind.name}", kind.start))
      for given in given_names(olive.get("/receipts/{id}/1")) {
        expect given.ends_with(".{kind.name}")
      }
    }
  })
}

test "a PDF receipt that's replaced with a picture is shown, and both enter the history"
    with test_tabs {
  play(() => {
    (olive, sam, id) = olive_and_sam()
    _ = sam.send(Server.purchases.record(id, bought_now("Kibble", :pet_food, 5)))
    sitter = sam.open_tab("/stays/{id}/sheet?purchase=1")
    sitter.add_file("kibble.pdf", "application/pdf", "%PDF-1.4 one bag")
    sitter.type(css("input[type=file]"), "kibble.pdf")
    expect sitter.is_visible("Replace it")
    sitter.add_file("till.gif", "image/gif", "GIF89a one till")
    sitter.type(css("input[type=file]"), "till.gif")

    owner = olive.open_tab("/stays/{id}/sheet?purchase=1")
    reply = olive.get(owner.attribute("See the receipt", "href") else "")
    expect reply.body == "GIF89a one till" and reply.header("content-type") == "image/gif"
    expect reply.header("content-disposition").starts_with("inline")
    expect deeds(owner).count(it => it == "Sam attached a receipt for “Kibble”") == 2
  })
}
