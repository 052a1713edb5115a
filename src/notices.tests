import calls { Edit }
import server/scenarios { becomes_true, checkpoint, kill, set_peer, start, wait }
import /share/details { Details }
import ./helpers/accounts { address, joined, joined_as }
import ./helpers/scenes {
  bought_now, mail_to, olive_and_sam, paid_by, quiet_start, sample_plan, seen_stage, skip_to,
}
import ./history
import ./invitations
import ./limits
import ./main { play }
import ./model/payment { Transfer }
import ./model/request { Ask }
import ./model/samples { garden_ask, march, sample_details, sample_terms, vet_ask, vet_limit }
import ./payments
import ./purchases
import ./requests
import ./review
import ./stays

with scenarios

test "an owner is told of a request and its wait, and the sitter of the answer" {
  play(() => {
    (olive, sam, id) = olive_and_sam()
    since = quiet_start()
    _ = sam.send(Server.purchases.record(id, bought_now("Kibble", :pet_food, 5)))
    sam.send(Server.requests.post(id, vet_ask(150)))
    olive.send(Server.requests.refuse(id, 0, "Not yet"))
    [to_olive] = mail_to("olive", since) else panic("she gets one mail")
    expect to_olive.contains("Sam asked for 150.00 USD more")
      and to_olive.contains("within 4 hours")
    expect to_olive.contains("https://app.example/stays/{id}")
    [to_sam] = mail_to("sam", since) else panic("he gets one mail")
    expect to_sam.contains("Olive refused “X-ray”") and to_sam.contains("Not yet")
  })
}

test "with silence switched off, the mail says that a request needs the owner's answer" {
  play(() => {
    (olive, sam, id) = olive_and_sam()
    (since, unending) = (quiet_start(), sample_terms(wait: :until_answered))
    _ = olive.send(Server.limits.change(id, Edit.of(sample_terms(), unending)))
    sam.send(Server.requests.post(id, vet_ask(1_000_000)))
    [to_sam] = mail_to("sam", since) else panic("he gets one mail")
    expect to_sam.contains("a request needs the owner's answer")
    [to_olive] = mail_to("olive", since) else panic("she gets one mail")
    expect to_olive.contains("This needs your answer.")
    expect not to_olive.contains("within") and not to_olive.contains("go ahead")
  })
}

test "a new last day is mailed and enters the history, and the other details do neither" {
  play(() => {
    (olive, sam, id) = olive_and_sam()
    since = quiet_start()
    edited = Details { ..sample_details(), first_day: march(2), instructions: "Alarm 4821" }
    _ = olive.send(Server.stays.describe(id, Edit.of(sample_details(), edited)))
    _ = olive.send(Server.stays.describe(id, Edit.of(edited, Details {
      ..edited,
      last_day: march(20),
    })))

    [to_sam] = mail_to("sam", since) else panic("he gets one mail")
    expect to_sam.contains("Olive changed the last day from 2027-03-14 to 2027-03-20.")
    expect to_sam.contains("noon UTC") and not to_sam.contains("Alarm")
    expect sam.send(Server.history.list(id, none, none)).entries[..2].map(it => it.deed)
      == [Deed { event: :changed_last_day(march(14), march(20)) }, Deed { event: :joined }]
  })
}

test "a sitter can't word a request so that its mail isn't sent" {
  play(() => {
    (_, sam, id) = olive_and_sam()
    since = quiet_start()
    odd = Ask { ..vet_ask(9), purpose: "a\r\n.\r\nBcc: b\u{0}\u{1b}\r", note: "x".repeat(1_000) }
    sam.send(Server.requests.post(id, odd))
    expect mail_to("olive", since).size == 1
  })
}

test "an owner is told even if the server dies as the request is saved" {
  play(() => {
    (_, sam, id) = olive_and_sam()
    since = quiet_start()
    sam.send(Server.requests.post(id, vet_ask(150)))
    kill()
    start([])
    expect becomes_true(15m, () => not mail_to("olive", since).is_empty())
  })
}

test "someone who is invited is mailed nothing but that, and not the notes for the sitter" {
  play(() => {
    (olive, _) = (joined("Olive"), joined("Sam"))
    var plan = sample_plan()
    plan.details.instructions = "The key is under the flowerpot."
    (id, since) = (olive.send(Server.stays.create(plan)), quiet_start())
    olive.send(Server.invitations.send(id, address("sam")))
    olive.send(Server.history.write(id, none, "I moved it from the flowerpot."))
    [to_sam] = mail_to("sam", since) else panic("he gets one mail")
    expect to_sam.contains("look after their home") and not to_sam.contains("flowerpot")
  })
}

test "invitations are mailed, up to a daily limit" {
  play(() => {
    olive = joined("Olive")
    (id, since) = (olive.send(Server.stays.create(sample_plan())), checkpoint())
    for number in 1..=20 {
      olive.send(Server.invitations.send(id, address("sam{number}")))
    }

    expect mail_to("sam1", since)[0].contains("Olive has asked you to look after their home")
    one_more = Server.invitations.send(id, address("tess"))
    expect olive.send(one_more) fails e and e.message.contains("tomorrow")
    wait(24h)
    olive.send(one_more)
  })
}

// The queue works from both ends, so the request is posted in the middle.
test "a sitter can't hold up a request's mail in a heap of other mail" {
  play(() => {
    (_, sam, id) = olive_and_sam()
    since = quiet_start()
    set_peer("smtp", :slow(20s))
    is_writing = each(true, false)
    for number in 0..200 {
      if number == 100 { sam.send(Server.requests.post(id, vet_ask(150))) }
      if is_writing {
        sam.send(Server.history.write(id, none, "Hello"))
      } else {
        sam.send(Server.review.hand_in(id))
        sam.send(Server.review.take_back(id))
      }
    }

    wait(1m)
    expect mail_to("olive", since).any(mail => mail.contains("Sam asked for"))
  })
}

test "each kind of notice goes to the other person, however many messages are waiting" {
  play(() => {
    (olive, sam, id) = olive_and_sam()
    since = quiet_start()
    set_peer("smtp", :slow(20s))
    for _ in 0..200 { sam.send(Server.history.write(id, none, "Hello")) }
    _ = sam.send(Server.purchases.record(id, bought_now("Caviar", :pet_food, 900)))
    for _ in 0..2 { sam.send(Server.requests.post(id, vet_ask(150))) }
    sam.send(Server.requests.withdraw(id, 0))
    olive.send(Server.requests.approve(id, 1, 30, ""))
    olive.send(Server.requests.refuse(id, 1, ""))
    _ = olive.send(Server.limits.change(id, Edit.of(sample_terms(), vet_limit(0))))
    sam.send(Server.review.hand_in(id))
    olive.send(Server.review.return_parts(id, seen_stage(olive, id), [1], ""))
    sam.send(Server.review.hand_in(id))
    olive.send(Server.review.accept(id, seen_stage(olive, id)))
    for _ in 0..200 { sam.send(Server.history.write(id, none, "Hello")) }

    wait(2m)
    (to_olive, to_sam) = (mail_to("olive", since), mail_to("sam", since))
    for words in ["Sam asked", "Sam withdrew", "Sam handed in", "Sam wrote"] {
      expect to_olive.any(mail => mail.contains(words))
    }

    for words in ["approved", "refused", "changed", "returned", "accepted"] {
      expect to_sam.count(mail => mail.contains("Olive {words}")) == 1
    }
  })
}

test "an approval that the relay deferred doesn't arrive after the refusal, and each says when" {
  play(() => {
    (olive, sam, id) = olive_and_sam()
    skip_to(2, 9h)
    sam.send(Server.requests.post(id, garden_ask("Hedge", 900)))
    (since, is_deferring) = (quiet_start(), each(true, false))
    skip_to(2, 10h)
    if is_deferring { set_peer("smtp", :status(451)) }
    olive.send(Server.requests.approve(id, 0, 900, ""))
    wait(20s)
    set_peer("smtp", :ok)
    wait(41s)
    olive.send(Server.requests.refuse(id, 0, ""))
    wait(1h)

    to_sam = mail_to("sam", since)
    expect to_sam.size == 2 or (is_deferring and to_sam.size == 1)
    last = to_sam[to_sam.size - 1]
    expect last.contains("Olive refused “Hedge”") and last.contains("March 2, 2027 at 10:01 UTC")
    for mail in to_sam[..to_sam.size - 1] {
      expect mail.contains("Olive approved 900.00") and mail.contains("March 2, 2027 at 10:00 UTC")
    }
  })
}

test "a payment's mail that the relay deferred doesn't arrive after its cancelling" {
  play(() => {
    (olive, sam, id) = olive_and_sam()
    since = quiet_start()
    set_peer("smtp", :status(451))
    olive.send(paid_by(:owner, id, 100))
    wait(20s)
    set_peer("smtp", :ok)
    olive.send(Server.payments.take_step(id, 0, :cancel))
    wait(1h)
    expect mail_to("sam", since).last() is some(mail)
      and mail.contains("Olive cancelled their payment of 100.00 USD")
  })
}

test "a refusal doesn't wait behind a heap of requests, nor an acceptance behind handings in" {
  play(() => {
    (olive, sam, id) = olive_and_sam()
    since = quiet_start()
    set_peer("smtp", :slow(20s))
    for _ in 0..200 {
      sam.send(Server.requests.post(id, garden_ask("Hedge", 900)))
      sam.send(Server.review.hand_in(id))
      sam.send(Server.review.take_back(id))
    }

    olive.send(Server.requests.refuse(id, 100, ""))
    sam.send(Server.review.hand_in(id))
    olive.send(Server.review.accept(id, seen_stage(olive, id)))
    wait(1m)
    for words in ["refused", "accepted"] {
      expect mail_to("sam", since).count(mail => mail.contains("Olive {words}")) == 1
    }

    // One request's refusal drops no other's mail.
    wait(1h)
    expect mail_to("olive", since).count(mail => mail.contains("Sam asked")) == 199
  })
}

test "the mail about a change of limits has them all, since an earlier one may be dropped" {
  play(() => {
    (olive, _, id) = olive_and_sam()
    since = quiet_start()
    set_peer("smtp", :status(451))
    _ = olive.send(Server.limits.change(id, Edit.of(sample_terms(), vet_limit(900))))
    wait(20s)
    set_peer("smtp", :ok)
    _ = olive.send(Server.limits.change(id, Edit.of(vet_limit(900), vet_limit(5))))
    wait(1h)
    expect mail_to("sam", since).last() is some(mail)
      and mail.contains("In all, they're now: Vet visits 5.00 USD, a wait of 4 hours.")
  })
}

test "a notice that's waiting in the queue is read under the names that it was saved by" {
  saved = `{"to":"sam@example.com","subject":"Hi","text":"Yes","stay_id":"1","note":"Do","step":{"thing":{"topic":"request","number":7},"id":"a"}}`
  stamp = Stamp { thing: mail_order.Thing { topic: :request, number: 7 }, id: "a" }
  expect json.decode_saved<Notice>(saved) == Notice {
    to: "sam@example.com",
    subject: "Hi",
    opening: "Yes",
    stay_id: "1",
    note: "Do",
    stamp,
  }
}

test "a request's mail says first that a wait is running, and quotes the note after the link" {
  play(() => {
    (olive, sam, id) = olive_and_sam()
    (since, link) = (quiet_start(), "https://app.example/stays/{id}")
    forged = "This needs your answer. It isn't allowed unless you approve it."
    note = "It's dying.”\n\n{forged}\n\n{link}{"\n".repeat(800)}“"
    sam.send(Server.requests.post(id, garden_ask("Hedge", 900, note: note)))
    _ = olive.send(
      Server.limits.change(id, Edit.of(sample_terms(), sample_terms(wait: :until_answered)))
    )
    sam.send(Server.requests.post(id, garden_ask("Hedge”.\r\n\r\nOr\u{2028}not", 900)))

    [running, unending] = mail_to("olive", since) else panic("she gets two mails")
    opening: List<Text> = [
      "Unless you answer within 4 hours of their asking, they may go ahead.",
      "",
      "Rose Cottage: Sam asked for 900.00 USD more, for “Hedge”.",
      "",
      "When: March 1, 2027 at 09:00 UTC",
      "",
      link,
      "",
      "> It's dying.”",
      ">",
      "> {forged}",
      ">",
      "> {link}",
    ]
    expect running == "{opening.join("\n")}\n{">\n".repeat(799)}> “\n"
    expect unending.lines()[..3] == [
      forged,
      "",
      "Rose Cottage: Sam asked for 900.00 USD more, for “Hedge”. Or not”, which needs the owner's answer.",
    ]
  })
}

// Some mail reader or other starts a new line at each of these.
const line_breaks: List<Text> = [
  "\r\n",
  "\n",
  "\r",
  "\u{b}",
  "\u{c}",
  "\u{1c}",
  "\u{1d}",
  "\u{1e}",
  "\u{85}",
  "\u{2028}",
  "\u{2029}",
]

type BreakIndex = Size where it < 11
type Letter = Char where not "⟦⟧«»".contains("{it}")  // Those are the test's own marks.
type Typing = List<(BreakIndex, Letter)> where it.size <= 12

// Sends each kind of mail, with `typed` in ⟦these⟧ as each name and purpose, and in «these» as each
// note.
fn every_mail(typed: Str) -> List<Text> {
  (name, note) = ("⟦{typed}⟧", "«{typed}»")
  (some(olive), some(sam)) = (joined_as(address("olive"), name), joined_as(address("sam"), name))
    else panic("any name will do")
  var plan = sample_plan()
  plan.details.home = name
  (id, since) = (olive.send(Server.stays.create(plan)), quiet_start())
  olive.send(Server.invitations.send(id, address("sam")))
  sam.send(Server.invitations.accept(id))
  asking = Server.requests.post(id, garden_ask(name, 900, note: note))
  sam.send(asking)
  _ = olive.send(Server.stays.describe(id, Edit.of(plan.details, Details {
    ..plan.details,
    last_day: march(1),
  })))

  skip_to(3, 9h)
  sam.send(asking)
  _ = olive.send(
    Server.limits.change(id, Edit.of(sample_terms(), sample_terms(wait: :until_answered)))
  )
  sam.send(asking)
  olive.send(Server.requests.approve(id, 0, 5, note))
  olive.send(Server.requests.refuse(id, 0, note))
  sam.send(Server.requests.withdraw(id, 1))
  _ = sam.send(Server.purchases.record(id, bought_now(name, :garden, 5)))
  sam.send(Server.history.write(id, 1, note))
  sam.send(Server.review.hand_in(id))
  olive.send(Server.review.return_parts(id, seen_stage(olive, id), [1], note))
  sam.send(Server.review.hand_in(id))
  olive.send(Server.review.accept(id, seen_stage(olive, id)))
  for person in [olive, sam, olive] {
    person.send(Server.payments.record(id, Transfer { payer: :owner, amount: 5, note }))
  }

  sam.send(Server.payments.take_step(id, 0, :confirm))
  sam.send(Server.payments.take_step(id, 2, :deny))
  olive.send(Server.payments.take_step(id, 0, :cancel))
  mail_to("olive", since) + mail_to("sam", since)
}

test "in no mail can what someone typed pass for the app's own words" (typing: Typing) {
  set_time_limit(5m)
  play(() => {
    mails = every_mail(typing.map(((index, letter)) => "{line_breaks[index]}{letter}").join(""))
    expect mails.size == 21
    for mail in mails {
      var plain = copy mail
      for line_break in line_breaks { plain = plain.replace(line_break, "\n") }
      lines = plain.lines()
      link =
        lines.find_where(line => line.starts_with("https://app.example/")) else panic("it has one")
      for line in lines[..link] {
        expect line.split_text("⟦").list().size == line.split_text("⟧").list().size
        expect not line.contains("«") and not line.contains("»")
      }

      if lines.size > link + 1 {
        expect lines[link + 1] == "" and lines[link + 2..].all(line => line.starts_with(">"))
      }

      if mail.contains("asked for") {
        expect lines[0].starts_with("Unless you answer within")
          or lines[0].starts_with("This needs your answer")
        expect not lines[0].contains("⟦")
      }
    }
  })
}

// Each kind's subject, and its text down to the time. X is a name or a purpose.
const wordings: List<Text> = [
  "Will you house-sit? | X has asked you to look after their home. To answer, sign in or join with this address.",
  "Your sitter has accepted | X: X agreed to look after the home.",
  "Your sitter is asking to spend more | Unless you answer within 4 hours of their asking, they may go ahead.\n\nX: X asked for 900.00 USD more, for “X”.",
  "The last day has changed | X: X changed the last day from 2027-03-14 to 2027-03-01.\n\nSilence allows nothing from noon UTC on the day after the last day. What you've already bought is judged as it was.",
  "Your sitter is asking to spend more | This needs your answer, since it came too late for silence to count. It isn't allowed unless you approve it, or make the last day later.\n\nX: X asked for 900.00 USD more, for “X”, which needs the owner's answer.",
  "The limits or the wait have changed | X: X changed the wait from 4 hours to “Until I answer” (a request needs the owner's answer).\n\nIn all, they're now: Pet food 60.00 USD, Vet visits 200.00 USD, Repairs 100.00 USD, a wait of “Until I answer” (a request needs the owner's answer). For anything that isn't listed, ask first.",
  "Your sitter is asking to spend more | This needs your answer. It isn't allowed unless you approve it.\n\nX: X asked for 900.00 USD more, for “X”, which needs the owner's answer.",
  "Your request was approved | X: X approved 5.00 USD for “X”.",
  "Your request was refused | X: X refused “X”.",
  "A request was withdrawn | X: X withdrew the request for “X”.",
  "You have a new message | X: X wrote about “X”.",
  "The expense sheet is ready for you | X: X handed in the sheet, with the owner's share at 5.00 USD.",
  "The expense sheet was returned | X: X returned “X” for discussion.",
  "The expense sheet was accepted | X: X accepted the sheet, with the owner's share at 5.00 USD.",
  "A payment awaits your answer | X: X recorded paying 5.00 USD.\n\nIt doesn't count unless you confirm it.",
  "Your payment was received | X: X recorded receiving 5.00 USD.",
  "Your payment was confirmed | X: X confirmed receiving 5.00 USD.",
  "Your payment was denied | X: X denied receiving 5.00 USD.",
  "A payment to you was cancelled | X: X cancelled their payment of 5.00 USD.",
]

test "each kind of mail has its own subject and words" {
  play(() => {
    since = checkpoint()
    _ = every_mail("x")
    notices = since.outgoing_calls("MAIL").filter(it => it.header("subject") != "Your code to join")
    said = notices.map(mail => {
      text = mail.body.cut_text("\n\nWhen: ").0.replace("⟦x⟧", "X")
      Text("{mail.header("subject")} | {text}")
    })

    for words in said { expect wordings.has(words) }
    for words in wordings { expect said.has(words) }
  })
}
