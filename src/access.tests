import calls { Edit, ExportCall, Seen }
import server/access_test { Customer }
import server/request_search
import server/scenarios { TestClient, anonymous }
import server/two_worlds
import /share/details { Details, HomeName, Instructions }
import /share/texts { Note, Purpose }
import ./helpers/accounts { address, invited, joined, signed_in }
import ./helpers/scenes {
  attach_pdf, bought_now, olive_and_sam, paid_by, sample_plan, seen_stage, spend_in_every_group,
}
import ./history
import ./invitations
import ./limits
import ./main { play }
import ./model/payment { Transfer }
import ./model/request { Ask }
import ./model/samples { after, march, sample_details, sample_terms, vet_limit }
import ./payments
import ./people
import ./purchases
import ./requests
import ./review
import ./sheet
import ./stays

// This fails if a user can see or change what's another's, or use what's only for staff. It finds
// each export by itself. What the app is meant to share is listed here.
test "each route keeps users apart" with scenarios {
  set_time_limit(5m)
  access_test.run(play, set_up_users, [
    :shared("/_calls/account/join"),
    :shared("/_calls/reset/*"),
  ])
}

// This sends generated requests as each person, moves the clock and restarts the server. It fails
// if one of them breaks a rule in `State.rules`, or panics. A search takes half a minute, so this
// names eight seeds and doesn't try all 128.
test "no request breaks a rule" with scenarios {
  set_time_limit(10m)
  request_search.run(play, each(0, 1, 2, 3, 4, 5, 6, 7), name => Customer {
    people: owner_and_sitter(name),
  })
}

// Each of these plays a scene twice, changing only a secret, and fails if any route then sends an
// outsider something different.
test "neither a stranger nor an admin can tell what a sitter has bought" with scenarios {
  set_time_limit(5m)
  two_worlds.run(play, worlds => {
    (_, sam, id) = olive_and_sam()
    outsiders = [joined("Mal"), signed_in("admin"), anonymous()]
    _ = worlds.secretly_either(
      owner: sam,
      outsiders: outsiders,
      () => sam.post_call(Server.purchases.record(id, bought_now("Kibble", :pet_food, 5))),
      () => sam.post_call(Server.purchases.record(id, bought_now("Brandy", :other, 80))),
    )

    for outsider in outsiders {
      expect outsider.send(attach_pdf(id, 1, "a guess")) fails e
        and e.kind is :not_found | :signed_out
    }
  })
}

test "neither a stranger nor an admin can tell what has been paid" with scenarios {
  set_time_limit(5m)
  two_worlds.run(play, worlds => {
    (_, sam, id) = olive_and_sam()
    outsiders = [joined("Mal"), signed_in("admin"), anonymous()]
    _ = worlds.secretly_either(
      owner: sam,
      outsiders: outsiders,
      () => sam.post_call(paid_by(:owner, id, 300)),
      () => sam.post_call(paid_by(:sitter, id, 20)),
    )

    for outsider in outsiders {
      expect outsider.send(attach_pdf(id, 1, "a guess")) fails e
        and e.kind is :not_found | :signed_out
    }
  })
}

// Accepting is left out, since that's how a sitter gets to read them.
test "someone who is invited can't tell what the notes for the sitter say" with scenarios {
  set_time_limit(5m)
  two_worlds.run(
    play,
    worlds => {
      (olive, sam) = (joined("Olive"), joined("Sam"))
      id = olive.send(Server.stays.create(sample_plan()))
      _ = worlds.secretly_either(
        owner: olive,
        outsiders: [copy sam],
        () => olive.post_call(write_notes(id, "The key is under the pot.")),
        () => olive.post_call(write_notes(id, "Ask next door.")),
      )

      olive.send(Server.invitations.send(id, address("sam")))
      expect sam.send(Server.invitations.mine()).size == 1
      expect sam.send(write_notes(id, "A guess")) fails e and e.kind is :not_found
      expect sam.send(attach_pdf(id, 1, "a guess")) fails e and e.kind is :not_found
      expect sam.send(paid_by(:owner, id, 5)) fails e and e.kind is :not_found
    },
    except: ["POST /_calls/invitations/accept"],
  )
}

test "once the sheet is accepted, its sitter can't tell what the notes say" with scenarios {
  set_time_limit(5m)
  two_worlds.run(play, worlds => {
    (olive, sam, id) = olive_and_sam()
    spend_in_every_group(olive, sam, id)
    sam.send(attach_pdf(id, 1, "a receipt"))
    sam.send(Server.review.hand_in(id))
    _ = worlds.secretly_either(
      owner: olive,
      outsiders: [copy sam],
      () => olive.post_call(write_notes(id, "Alarm 4821")),
      () => olive.post_call(write_notes(id, "")),
    )

    olive.send(Server.review.accept(id, seen_stage(olive, id)))
    expect sam.send(write_notes(id, "A guess")) fails e and e.kind is :forbidden
    olive.send(paid_by(:owner, id, 50))
    sam.send(Server.payments.take_step(id, 0, :confirm))
    sam.send(paid_by(:sitter, id, 5))
  })
}

fn write_notes(id: Str, instructions: Instructions) -> ExportCall<Details> {
  Server.stays.describe(id, Edit.of(sample_details(), Details { ..sample_details(), instructions }))
}

test "only staff can tell what a member's email address is" with scenarios {
  set_time_limit(5m)
  two_worlds.run(play, worlds => {
    (admin, (bo, _)) = (signed_in("admin"), invited("bo"))
    _ = worlds.secretly_either(
      owner: admin,
      outsiders: [bo, anonymous()],
      () => admin.post_call(Server.people.invite("Ann", "ann@example.com", :member)),
      () => admin.post_call(Server.people.invite("Ann", "amy@example.com", :member)),
    )
  })
}

// What staff may use comes after `except`, so that a route that's added later is refused too.
const only_for_admins = """
  /_calls/people/* except /_calls/people/list /_calls/people/invite /_calls/people/withdraw
  /_calls/people/set_disabled
  """

// This is called for each of two users, on one server. If the test can't make an export work, it
// prints a line to add here, and a release waits for that.
fn set_up_users(name: Str) -> Customer {
  (signed_out, admin) = (joined("old-{name}"), signed_in("admin"))
  expect signed_out.post("/_calls/sign_out", "").status() == 204
  ((clerk, _), (leaver, leaver_id)) =
    (invited("clerk-{name}", :staff), invited("left-{name}", :staff))
  _ = leaver.send(Server.stays.create(plan_for(name)))
  Customer {
    people: owner_and_sitter(name),
    staff: [copy admin, copy clerk],  // They may see everyone's account.
    staff_only: ["/_calls/people/*"],
    refused: [(signed_out, "/_calls/account/my_name"), (clerk, only_for_admins)],
    leavers: [(leaver, admin.new_call(Server.people.set_disabled(leaver_id, true)))],
  }
}

fn plan_for(name: Str) -> stays.Plan {
  var plan = sample_plan()
  plan.details.home = HomeName.of("{name} house") else panic("it's short")
  plan
}

// Leaves the two of them with a stay at each stage.
fn owner_and_sitter(name: Str) -> List<TestClient> {
  (owner, sitter) = (joined(name), joined("sitter-{name}"))
  ids = List.filled_by(5, _ => owner.send(Server.stays.create(plan_for(name))))
  for id in ids {
    owner.send(Server.invitations.send(id, address("sitter-{name}")))
  }

  for id in ids[..4] { spend(owner, sitter, id, name) }
  sitter.send(Server.invitations.decline(ids[4]))
  swapped = sitter.send(Server.stays.create(plan_for(name)))
  sitter.send(Server.invitations.send(swapped, address(name)))

  _ = owner.send(Server.limits.change(ids[0], Edit.of(sample_terms(), vet_limit(50))))
  details = plan_for(name).details
  _ = owner.send(Server.stays.describe(ids[0], Edit.of(details, Details {
    ..details,
    last_day: march(1),
  })))

  mend_a_mistake(sitter, ids[0])
  for id in ids[..4] { sitter.send(Server.review.hand_in(id)) }
  sitter.send(Server.review.take_back(ids[0]))
  owner.send(Server.review.return_parts(ids[1], seen_stage(owner, ids[1]), [1], ""))
  owner.send(Server.review.accept(ids[2], seen_stage(owner, ids[2])))
  [owner, sitter]
}

fn spend(owner: TestClient, sitter: TestClient, id: Str, name: Str) {
  purpose = Purpose.of("{name} treats") else panic("it's short")
  sitter.send(Server.invitations.accept(id))
  for _ in 0..3 {
    sitter.send(Server.requests.post(id, Ask { category: :vet, amount: 20, purpose }))
  }

  owner.send(Server.requests.approve(id, 0, 10, ""))
  owner.send(Server.requests.refuse(id, 1, ""))
  sitter.send(Server.requests.withdraw(id, 2))
  entry = bought_now(purpose, :vet, 300, [0])
  _ = sitter.send(Server.purchases.record(id, entry))
  _ = sitter.send(Server.purchases.preview(id, none, entry))
  sitter.send(attach_pdf(id, 1, name))
  sitter.send(Server.review.offer_to_pay(id, 1, 5))
  owner.send(Server.history.write(id, 1, Note.of("{name} asks why") else panic("it's short")))
  pay(owner, sitter, id, name)
}

// Leaves a payment of each status, and one that's waiting for each of the two.
fn pay(owner: TestClient, sitter: TestClient, id: Str, name: Str) {
  note = Note.of("{name} cash") else panic("it's short")
  for _ in 0..4 {
    owner.send(Server.payments.record(id, Transfer { payer: :owner, amount: 40, note }))
  }

  sitter.send(paid_by(:sitter, id, 5))
  sitter.send(Server.payments.take_step(id, 1, :confirm))
  sitter.send(Server.payments.take_step(id, 2, :deny))
  owner.send(Server.payments.take_step(id, 3, :cancel))
}

fn mend_a_mistake(sitter: TestClient, id: Str) {
  mistake = purchases.Entry { ..bought_now("Milk", :other, 200), when: :earlier(after(1h)) }
  purchase_id = sitter.send(Server.purchases.record(id, mistake))
  mended = Edit.of(mistake, purchases.Entry { ..mistake, amount: 2, paid_by: :owner })
  _ = sitter.send(Server.purchases.preview(id, purchase_id, mistake))
  _ = sitter.send(Server.purchases.correct(id, purchase_id, mended))
  earliest = copy sitter.send(Server.sheet.get(id)).lines[0].purchase
  sitter.send(Server.purchases.remove(id, Seen.of(earliest)))
}
