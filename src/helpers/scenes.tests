// The stay that most scenes use, the calls that they make in it, and the mail that it sends.
import calls { ExportCall, Seen, Upload }
import server/scenarios { Checkpoint, TestClient, checkpoint, move_clock, wait }
import /share/money { Price }
import /share/parties { Side }
import /share/stage { Stage }
import /share/terms { Category }
import /share/texts { Purpose }
import ../invitations
import ../model/payment { Transfer }
import ../model/purchase { RequestIds }
import ../model/request { Ask }
import ../model/samples { on_march, sample_details, sample_terms, vet_ask }
import ../payments
import ../purchases { Entry }
import ../receipts
import ../requests
import ../sheet
import ../stays { Plan }
import ./accounts { address, joined }

// Sets the clock to a time in March, in UTC.
pub fn skip_to(day: Int, time_of_day: Duration) {
  move_clock(on_march(day, time_of_day) - Clock.now())
}

pub fn sample_plan() -> Plan {
  Plan { details: sample_details(), currency: :usd, terms: sample_terms() }
}

// Returns the id of a new stay, whose sitter has accepted.
pub fn start_stay(
  owner: TestClient,
  sitter: TestClient,
  sitter_name: Str,
  plan: Plan = sample_plan(),
) -> Text {
  id = owner.send(Server.stays.create(plan))
  owner.send(Server.invitations.send(id, address(sitter_name)))
  sitter.send(Server.invitations.accept(id))
  id
}

// Gives the owner, the sitter and the id of the stay that most scenes use.
pub fn olive_and_sam(plan: Plan = sample_plan()) -> (TestClient, TestClient, Text) {
  (olive, sam) = (joined("Olive"), joined("Sam"))
  id = start_stay(olive, sam, "Sam", plan: plan)
  (olive, sam, id)
}

pub fn bought_now(
  purpose: Purpose,
  category: Category,
  amount: Price,
  request_ids: RequestIds = [],
) -> Entry {
  Entry { purpose, category, amount, when: :just_now, request_ids }
}

pub fn charged_to_owner(entry: Entry) -> Entry { Entry { ..entry, paid_by: :owner } }

// Gives the stay a different amount in each group: 242.50 within the limit, 30 approved, 150 after
// silence and 37.25 unapproved. The vet bill is purchase 2, and the lock is 3.
pub fn spend_in_every_group(owner: TestClient, sitter: TestClient, id: Str) {
  _ = sitter.send(Server.purchases.record(id, bought_now("Kibble", :pet_food, 42.50)))
  sitter.send(Server.requests.post(id, vet_ask(150)))
  sitter.send(Server.requests.post(id, Ask { category: :other, amount: 45, purpose: "Locksmith" }))

  owner.send(Server.requests.approve(id, 1, 30, ""))
  wait(5h)
  _ = sitter.send(Server.purchases.record(id, bought_now("Vet bill", :vet, 375, [0])))
  _ = sitter.send(Server.purchases.record(id, bought_now("New lock", :other, 42.25, [1])))
}

pub fn attach_pdf(stay_id: Str, purchase_id: Int, words: Str) -> ExportCall<()> {
  attach_file(stay_id, purchase_id, "receipt.pdf", concat(["%PDF-1.4 {words}"]))
}

pub fn attach_file(stay_id: Str, purchase_id: Int, name: Str, bytes: [u8]) -> ExportCall<()> {
  file: Upload<10_000_000> = Upload {
    client_file_name: name,
    client_content_type: "application/pdf",
    bytes,
  }

  Server.receipts.attach(stay_id, purchase_id, file)
}

pub fn seen_stage(person: TestClient, id: Str) -> Seen<Stage> {
  Seen.of(person.send(Server.sheet.get(id)).stage)
}

pub fn paid_by(payer: Side, stay_id: Str, amount: Price) -> ExportCall<()> {
  Server.payments.record(stay_id, Transfer { payer, amount })
}

// Starts after the mail about the invitation has gone.
pub fn quiet_start() -> Checkpoint {
  wait(5s)
  checkpoint()
}

pub fn mail_to(name: Str, since: Checkpoint) -> List<Text> {
  wait(5s)
  since.outgoing_calls("MAIL {name}@example.com").map(call => copy call.body)
}
