import calls
import email { Email }
import test_tabs { css }
import server/scenarios { TestClient, becomes_true }
import ./account { joined }
import ./main { play }
import ./model/samples { sample_terms, vet_limit }
import ./stays { sample_plan }
import ./limits

with scenarios

pub fn address(name: Str) -> Email { Email.read("{name}@example.com") else panic("it's valid") }

// Returns the id of a new stay, whose sitter has accepted.
pub fn start_stay(owner: TestClient, sitter: TestClient, sitter_name: Str) -> Text {
  id = owner.send(Server.stays.create(sample_plan()))
  owner.send(Server.invitations.send(id, address(sitter_name)))
  sitter.send(Server.invitations.accept(id))
  id
}

// Gives the owner, the sitter and the id of the stay that most scenes use.
pub fn olive_and_sam() -> (TestClient, TestClient, Text) {
  (olive, sam) = (joined("Olive"), joined("Sam"))
  id = start_stay(olive, sam, "Sam")
  (olive, sam, id)
}

test "a sitter who joins after being invited sees the terms, and accepts" with test_tabs {
  play(() => {
    olive = joined("Olive")
    owner = olive.open_tab("/stays/{olive.send(Server.stays.create(sample_plan()))}")
    owner.type("Your sitter's email", "olive@example.com")
    owner.click("Invite")
    expect owner.is_visible("That's your own address. Enter your sitter's.")
    owner.type("Your sitter's email", "SAM@example.com")
    owner.click("Invite")
    expect owner.is_visible("Waiting for sam@example.com to accept")

    sitter = joined("Sam").open_tab("/")
    expect sitter.texts(css(".invitation li"))
      == ["Pet food $60.00", "Vet visits $200.00", "Repairs $100.00"]
    sitter.click("Accept Rose Cottage")
    expect sitter.has_text(css("hgroup"), "You're sitting for Olive")
    expect not sitter.is_visible("Change limits") and not sitter.is_visible("Edit details")
    expect becomes_true(3s, () => owner.has_text(css("h1 + p"), "Sam is sitting for you"))
  })
}

test "an invitation is only for its address, and ends when it's replaced, withdrawn or declined" {
  play(() => {
    (olive, sam) = (joined("Olive"), joined("Sam"))
    id = olive.send(Server.stays.create(sample_plan()))
    expect sam.send(Server.invitations.accept(id)) fails e and e.kind is :not_found
    olive.send(Server.invitations.send(id, address("sam")))
    expect sam.send(Server.stays.heading(id)) fails e and e.kind is :not_found
    expect olive.send(Server.invitations.accept(id)) fails e and e.kind is :not_found
    match each(1, 2, 3) {
      1 => olive.send(Server.invitations.send(id, address("tess")))
      2 => olive.send(Server.invitations.withdraw(id))
      else => sam.send(Server.invitations.decline(id))
    }

    expect sam.send(Server.invitations.mine()).is_empty()
    expect sam.send(Server.invitations.accept(id)) fails e and e.kind is :not_found
  })
}

test "a sitter who has accepted can't be replaced, and the stay can't be deleted under them" {
  play(() => {
    (olive, _, id) = olive_and_sam()
    expect olive.send(Server.invitations.send(id, address("tess"))) fails e and e.kind is :invalid
    expect olive.send(Server.invitations.withdraw(id)) fails e and e.kind is :invalid
    expect olive.send(Server.stays.delete(id)) fails e and e.kind is :invalid
  })
}

test "a sitter can't do what's the owner's" {
  play(() => {
    (_, sam, id) = olive_and_sam()
    raise = calls.Edit.of(sample_terms(), vet_limit(900))
    expect sam.send(Server.limits.change(id, raise)) fails e
      and e.message == "Only the owner can do that."
    details = sample_plan().details
    expect sam.send(Server.stays.describe(id, calls.Edit.of(details, details))) fails e
      and e.kind is :forbidden
    expect sam.send(Server.invitations.send(id, address("tess"))) fails e and e.kind is :forbidden
    expect sam.send(Server.stays.delete(id)) fails e and e.kind is :forbidden
  })
}

test "zoë can be invited, and zoe can't take her place" with test_tabs {
  play(() => {
    (olive, zoe, lookalike) = (joined("Olive"), joined("zoë"), joined("zoe"))
    id = olive.send(Server.stays.create(sample_plan()))
    owner = olive.open_tab("/stays/{id}")
    owner.type("Your sitter's email", "zoë@example.com")
    owner.click("Invite")
    expect owner.is_visible("Waiting for zoë@example.com to accept")

    expect lookalike.send(Server.invitations.mine()).is_empty()
    expect lookalike.send(Server.invitations.accept(id)) fails e and e.kind is :not_found
    sitter = zoe.open_tab("/")
    sitter.click("Accept Rose Cottage")
    expect sitter.has_text(css("hgroup"), "You're sitting for Olive")
  })
}
