import tasks
import server/scenarios { TestClient, checkpoint, wait }
import /share/parties { Side }
import ./helpers/accounts { address, joined }
import ./helpers/scenes { olive_and_sam, paid_by, sample_plan }
import ./invitations
import ./main { play }
import ./model/payment { Status }
import ./stays

with scenarios

fn statuses(person: TestClient, id: Str) -> List<Status> {
  person.send(Server.payments.list(id)).map(it => it.status)
}

test "each step with a payment enters the history, and mails the other person" {
  play(() => {
    (olive, sam, id) = olive_and_sam()
    wait(5s)
    since = checkpoint()
    olive.send(Server.payments.record(id, Transfer {
      payer: :owner,
      amount: 300,
      note: "In the jar",
    }))

    sam.send(Server.payments.take_step(id, 0, :confirm))
    olive.send(Server.payments.take_step(id, 0, :cancel))
    olive.send(paid_by(:sitter, id, 7))
    olive.send(paid_by(:owner, id, 20))
    sam.send(Server.payments.take_step(id, 2, :deny))
    expect statuses(each(olive, sam), id) == [:denied, :counted, :cancelled]

    entries = sam.send(Server.history.list(id, none, none)).entries[..6].reversed()
    said = entries.map(it => {
      words = it.deed.event.words(amount => "{amount} USD", at => "{at}", day => "{day}")
      "{it.name} {words}"
    })

    expect said == [
      "Olive recorded paying 300.00 USD",
      "Sam confirmed receiving 300.00 USD",
      "Olive cancelled their payment of 300.00 USD",
      "Olive recorded receiving 7.00 USD",
      "Olive recorded paying 20.00 USD",
      "Sam denied receiving 20.00 USD",
    ]

    wait(5s)
    for words in said {
      to = if words.starts_with("Sam") { "olive" } else { "sam" }
      expect since.outgoing_calls("MAIL {address(to)}").count(mail => mail.contains(words)) == 1
    }

    expect since.outgoing_calls("MAIL").size == 6 and entries[0].deed.note == "In the jar"
    expect since.outgoing_calls("MAIL").count(mail => mail.contains("unless you confirm it")) == 2
  })
}

test "a payment is from 0.01 to 1,000,000" {
  play(() => {
    (olive, _, id) = olive_and_sam()
    for (amount, status) in [
      ("0", 400), ("1000000.01", 400), ("-5", 400), ("0.01", 200), ("1000000", 200),
    ] {
      body = "\{\"stay_id\": \"{id}\", \"transfer\": \{\"payer\": \"owner\", \"amount\": {amount}}}"
      expect olive.post("/_calls/payments/record", body).status() == status
    }

    expect olive.send(Server.payments.list(id)).map(it => it.transfer.amount) == [1_000_000, 0.01]
  })
}

test "there's no payment until the sitter has accepted" {
  play(() => {
    (olive, sam) = (joined("Olive"), joined("Sam"))
    id = olive.send(Server.stays.create(sample_plan()))
    olive.send(Server.invitations.send(id, address("sam")))
    for payer in Side.all {
      expect olive.send(paid_by(payer, id, 5)) fails e and e.kind is :invalid
      expect sam.send(paid_by(payer, id, 5)) fails e and e.kind is :not_found
    }
  })
}

test "a stranger who tries a stay's payments is answered as if there were no such stay" {
  play(() => {
    (olive, _, id) = olive_and_sam()
    olive.send(paid_by(:owner, id, 5))
    mal = joined("Mal")
    step = each(Step.confirm, :deny, :cancel)
    told = [id, "no-such-stay"].map(asked => {
      replies = [
        mal.post_call(Server.payments.list(asked)),
        mal.post_call(paid_by(:owner, asked, 5)),
        mal.post_call(Server.payments.take_step(asked, 0, step)),
      ]
      replies.map(reply => (reply.status(), copy reply.body))
    })

    expect told[0] == told[1] and told[0].all(reply => reply.0 == 404)
  })
}

test "each person records up to 100 payments, and can still confirm and cancel" {
  play(() => {
    (olive, sam, id) = olive_and_sam()
    for number in 0..100 { sam.send(paid_by(Side.all[number % 2], id, 1)) }
    expect sam.send(paid_by(:owner, id, 1)) fails e and e.message.contains("up to 100")
    olive.send(paid_by(:owner, id, 1))
    sam.send(Server.payments.take_step(id, 100, :confirm))
    sam.send(Server.payments.take_step(id, 99, :cancel))
    expect statuses(sam, id)[..2] == [:counted, :cancelled]
    expect sam.send(paid_by(:sitter, id, 1)) fails e and e.message.contains("up to 100")
    expect sam.send(Server.payments.take_step(id, 101, :confirm)) fails e and e.kind is :not_found
  })
}

test "a payment is saved once, even if the server crashes or its disk fails" {
  play(() => {
    (_, sam, id) = olive_and_sam()
    same_call = sam.with_header("idempotency-key", "cash")
    _ = simulate(() => same_call.post_call(paid_by(:owner, id, 300)))
    same_call.send(paid_by(:owner, id, 300))
    expect statuses(sam, id) == [:counted]
  })
}

test "steps with payments that cross are taken one at a time, and none is lost" {
  play(() => {
    (olive, sam, id) = olive_and_sam()
    olive.send(paid_by(:owner, id, 300))
    simulate(only: [], () => {
      crossing = [
        olive.new_call(Server.payments.take_step(id, 0, :cancel)),
        sam.new_call(Server.payments.take_step(id, 0, :deny)),
        olive.new_call(paid_by(:owner, id, 5)),
        sam.new_call(paid_by(:sitter, id, 5)),
      ]
      saved = tasks.map_index(4, i => crossing[i].send().status() == 200)
      expect saved[0] != saved[1]
      expect statuses(sam, id) == [:waiting, :waiting, if saved[0] { :cancelled } else { :denied }]
    })
  })
}
