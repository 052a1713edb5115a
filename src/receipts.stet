// A photo or a PDF of each purchase's receipt. It's the owner's evidence of the cost and the time.
import calls { Upload }
import server/backend { After, Request, Tx, User }
import server/backend_uploads { SavedFile }
import server/http
import server/private_rows { Private }
import /share/events { Deed }
import ./access
import ./history
import ./state { database, State }

data NewReceipt { stay_id: Text, purchase_id: Int, file: Upload<10_000_000> }

NewReceipt is backend_uploads.Change {
  fn save(self, user: User, edit db: State, edit tx: Tx, file: SavedFile) {
    stay = access.stay_to(db, user, @stay_id, :record)
    purpose = stay.purchase(@purchase_id).cost.purpose
    if not file.is_picture() and file.media_type != "application/pdf" {
      fail calls.invalid("A receipt has to be a JPEG, PNG, GIF or WebP picture, or a PDF.")
    }

    db.receipts.put((@stay_id, @purchase_id), Private(@stay_id, file))
    deed = Deed { event: :attached(purpose), purchase_id: @purchase_id }
    history.add(edit db, edit tx, @stay_id, stay, deed)
  }
}

// This replaces any receipt that the purchase has.
export mutation attach(
  _user: User,
  stay_id: Text,
  purchase_id: Int,
  file: Upload<10_000_000>,
) -> After<NewReceipt, ()> {
  After(NewReceipt { stay_id, purchase_id, file })
}

pub fn send(
  caller: http.SignedIn<Text>,
  edit out: http.Stream,
  request: Request,
  id: Str,
  purchase: Int,
) {
  folder = database.upload_folder()
  backend_uploads.send(request, caller, database.state(), folder, edit out, (db, user) => {
    opened = access.open(db, user, id)
    stored = db.receipts.get((id, purchase)) else fail calls.not_found()
    named_for_its_kind(opened.read(stored) else fail calls.not_found())
  })
}

// The sitter chose the name, and a download's ending decides what opens it. `backend_uploads.send`
// mends a picture's by itself.
fn named_for_its_kind(file: SavedFile) -> SavedFile {
  if file.is_picture() or file.name.ends_with(".pdf") { return file }
  SavedFile { ..file, name: "receipt.pdf" }
}
