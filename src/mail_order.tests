// Scenes about the order of mail, while the relay and the server fail.
import calls { Edit }
import server/scenarios { TestClient, kill, set_peer, start, wait }
import /share/money { Limit, Price }
import ./helpers/scenes { bought_now, olive_and_sam, paid_by, quiet_start, seen_stage }
import ./limits
import ./main { play }
import ./model/samples { ending_on, garden_ask, march, vet_limit }
import ./payments
import ./purchases
import ./requests
import ./review
import ./stays

with scenarios

// Each has up to four steps, and only its own mail has `words`.
table Matter    | words: Str {
  expense_sheet | "sheet"
  hedge         | "“Hedge”"
  roses         | "“Roses”"
  cash          | " 11.00 USD"
  cheque        | " 22.00 USD"
  refund        | " 33.00 USD"
  limit         | "limits"
  end_of_stay   | "last day has"
}

type Mishap = nothing | defer | stop | hang_up | crawl | recover | pause | restart

fn suffer(mishap: Mishap) {
  match mishap {
    :nothing => {}
    :defer => set_peer("smtp", :status(451), optional: true)
    :stop => set_peer("smtp", :down, optional: true)
    :hang_up => set_peer("smtp", :drop, optional: true)
    :crawl => set_peer("smtp", :slow(20s), optional: true)
    :recover => set_peer("smtp", :ok, optional: true)
    :pause => wait(20s)
    :restart => {
      kill()
      start([])
    }
  }
}

// Takes a thing's next step, and returns some words of its mail, or none if there are no more.
fn take_step(olive: TestClient, sam: TestClient, id: Str, thing: Matter, taken: Size) -> Text? {
  (purpose, amount): (Text, Price) = match thing {
    :hedge | :cash => ("Hedge", 11)
    :roses | :cheque => ("Roses", 22)
    else => ("", 33)
  }

  request_id = sam.send(Server.requests.list(id))
      .first_where(it => it.request.ask.purpose == purpose)?.id
    else 0
  payment_id =
    sam.send(Server.payments.list(id)).first_where(it => it.transfer.amount == amount)?.id else 0
  (words, call): (Text, scenarios.Call) = match (thing, taken) {
    (:hedge | :roses, 0) =>
      ("asked", sam.new_call(Server.requests.post(id, garden_ask(purpose, 9))))
    (:hedge | :roses, 1) =>
      ("approved", olive.new_call(Server.requests.approve(id, request_id, 9, "")))
    (:hedge, 2) => ("refused", olive.new_call(Server.requests.refuse(id, request_id, "")))
    (:roses, 2) => ("withdrew", sam.new_call(Server.requests.withdraw(id, request_id)))
    (:cash | :cheque, 0) => ("recorded paying", olive.new_call(paid_by(:owner, id, amount)))
    (:refund, 0) => ("recorded receiving", sam.new_call(paid_by(:owner, id, amount)))
    (:cash, 1) => ("confirmed", sam.new_call(Server.payments.take_step(id, payment_id, :confirm)))
    (:cheque, 1) => ("denied", sam.new_call(Server.payments.take_step(id, payment_id, :deny)))
    (:cash, 2) | (:refund, 1) =>
      ("cancelled", olive.new_call(Server.payments.take_step(id, payment_id, :cancel)))
    (:expense_sheet, 0 | 2) => ("handed in", sam.new_call(Server.review.hand_in(id)))
    (:expense_sheet, 1) =>
      ("returned", olive.new_call(Server.review.return_parts(id, seen_stage(olive, id), [1], "")))
    (:expense_sheet, 3) =>
      ("accepted", olive.new_call(Server.review.accept(id, seen_stage(olive, id))))
    (:limit, 0..=3) => {
      (was, vet) = (olive.send(Server.limits.current(id)).terms, Limit.units(taken * 100))
      ("to {vet} USD", olive.new_call(Server.limits.change(id, Edit.of(was, vet_limit(vet)))))
    }
    (:end_of_stay, 0..=3) => {
      change = Edit.of(ending_on(march(14 + taken)), ending_on(march(15 + taken)))
      ("to {march(15 + taken)}", olive.new_call(Server.stays.describe(id, change)))
    }
    else => return none
  }

  // Once the sheet is accepted, only payments go on.
  if call.send().status() == 403 { none } else { words }
}

// Returns, for each thing, the words of the steps that were taken, and its mail as the relay got
// it.
fn mail_after(moves: [(Mishap, Matter)]) -> List<(List<Text>, List<Text>)> {
  (olive, sam, id) = olive_and_sam()
  _ = sam.send(Server.purchases.record(id, bought_now("Caviar", :pet_food, 900)))
  since = quiet_start()
  var steps = Matter.all.map(_ => List<Text>())
  for (mishap, thing) in moves {
    suffer(mishap)
    if take_step(olive, sam, id, thing, steps[Int(thing)].size) is some(words) {
      steps[Int(thing)].push(words)
    }
  }

  suffer(:recover)
  wait(1h)
  mails = since.outgoing_calls("MAIL").map(it => Text("{it.header("subject")}\n{it.body}"))
  Matter.all.map(thing => (copy steps[Int(thing)], mails.filter(it => it.contains(thing.words))))
}

fn check_order(moves: [(Mishap, Matter)]) {
  for (steps, mails) in mail_after(moves) {
    // A mail may come twice, if the relay hangs up on it.
    var reached = 0
    for mail in mails {
      reached += steps[reached..].find_where(words => mail.contains(words))
        else panic("this came after the mail about a later step: {mail}")
    }

    if steps.last() is some(words) { expect mails.last() is some(mail) and mail.contains(words) }
  }
}

test "whatever goes wrong, a thing's mail goes in order, and ends with its last step" (
  moves: List<(Mishap, Matter)>,
) {
  set_time_limit(5m)
  play(() => check_order(moves))
}

test "mail goes in order if each thing's first steps are deferred, with or without a restart" {
  set_time_limit(5m)
  (deferred, next) = (each(1..4), each(Mishap.nothing, :restart))
  play(() => {
    var moves = List<(Mishap, Matter)>()
    for round in 0..=deferred {
      mishap: Mishap = if round < deferred { :defer } else { :recover }
      for i, thing in Matter.all.reversed() {
        moves.push((if i == 1 { next } else { mishap }, thing))
      }
    }

    check_order(moves)
  })
}

test "if nothing goes wrong, each step is mailed once, however fast they come" (
  things: List<Matter>,
) {
  set_time_limit(5m)
  play(() => {
    for (steps, mails) in mail_after(things.map(thing => (Mishap.nothing, thing))) {
      expect mails.size == steps.size
      for i, mail in mails { expect mail.contains(steps[i]) }
    }
  })
}

test "a thing's key is the one that earlier releases saved" {
  expect Thing { topic: :payment, number: 7 }.key_in("1") == ("1", "payment", 7)
  expect Thing { topic: :last_day }.key_in("1") == ("1", "last_day", 0)
}
