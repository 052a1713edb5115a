import calls
import test_tabs { css }
import server/scenarios { TestClient, anonymous, becomes_true, checkpoint, wait }
import ./helpers/accounts { address, joined, joined_as }
import ./helpers/scenes { mail_to, olive_and_sam, quiet_start, sample_plan }
import ./helpers/screens { deeds }
import ./limits
import ./main { play }
import ./model/samples { sample_terms, vet_limit }
import ./stays

with scenarios

test "a sitter who joins after being invited sees the terms, and accepts" with test_tabs {
  play(() => {
    olive = joined("Olive")
    owner = olive.open_tab("/stays/{olive.send(Server.stays.create(sample_plan()))}")
    owner.type("Your sitter's email", "sam")
    owner.click("Invite")
    expect owner.is_visible("This must be an email address, such as ann@example.com.")
    owner.type("Your sitter's email", "olive@example.com")
    owner.click("Invite")
    expect owner.is_visible("That's your own address. Enter your sitter's.")
    owner.type("Your sitter's email", "SAM@example.com")
    owner.click("Invite")
    expect owner.is_visible("Waiting for sam@example.com to accept")

    sitter = joined("Sam").open_tab("/")
    expect sitter.texts(css(".invitation li"))
      == ["Pet food $60.00", "Vet visits $200.00", "Repairs $100.00"]
    sitter.click("Accept Rose Cottage")
    expect sitter.has_text(css("hgroup"), "You're sitting for Olive")
    expect not sitter.is_visible("Change limits") and not sitter.is_visible("Edit details")
    expect becomes_true(3s, () => owner.has_text(css("h1 + p"), "Sam is sitting for you"))
  })
}

test "an invitation is only for its address, and ends when it's replaced, withdrawn or declined" {
  play(() => {
    (olive, sam) = (joined("Olive"), joined("Sam"))
    id = olive.send(Server.stays.create(sample_plan()))
    expect sam.send(Server.invitations.accept(id)) fails e and e.kind is :not_found
    olive.send(Server.invitations.send(id, address("sam")))
    expect sam.send(Server.stays.heading(id)) fails e and e.kind is :not_found
    expect olive.send(Server.invitations.accept(id)) fails e and e.kind is :not_found
    match each(1, 2, 3) {
      1 => olive.send(Server.invitations.send(id, address("tess")))
      2 => olive.send(Server.invitations.withdraw(id))
      else => sam.send(Server.invitations.decline(id))
    }

    expect sam.send(Server.invitations.mine()).is_empty()
    expect sam.send(Server.invitations.accept(id)) fails e and e.kind is :not_found
  })
}

test "a sitter who has accepted can't be replaced, and the stay can't be deleted under them" {
  play(() => {
    (olive, _, id) = olive_and_sam()
    expect olive.send(Server.invitations.send(id, address("tess"))) fails e and e.kind is :invalid
    expect olive.send(Server.invitations.withdraw(id)) fails e and e.kind is :invalid
    expect olive.send(Server.stays.delete(id)) fails e and e.kind is :invalid
  })
}

test "a sitter can't do what's the owner's" {
  play(() => {
    (_, sam, id) = olive_and_sam()
    raise = calls.Edit.of(sample_terms(), vet_limit(900))
    expect sam.send(Server.limits.change(id, raise)) fails e
      and e.message == "Only the owner can do that."
    details = sample_plan().details
    expect sam.send(Server.stays.describe(id, calls.Edit.of(details, details))) fails e
      and e.kind is :forbidden
    expect sam.send(Server.invitations.send(id, address("tess"))) fails e and e.kind is :forbidden
    expect sam.send(Server.stays.delete(id)) fails e and e.kind is :forbidden
  })
}

test "zoë can be invited, and zoe can't take her place" with test_tabs {
  play(() => {
    (olive, zoe, lookalike) = (joined("Olive"), joined("zoë"), joined("zoe"))
    id = olive.send(Server.stays.create(sample_plan()))
    owner = olive.open_tab("/stays/{id}")
    owner.type("Your sitter's email", "zoë@example.com")
    owner.click("Invite")
    expect owner.is_visible("Waiting for zoë@example.com to accept")

    expect lookalike.send(Server.invitations.mine()).is_empty()
    expect lookalike.send(Server.invitations.accept(id)) fails e and e.kind is :not_found
    sitter = zoe.open_tab("/")
    sitter.click("Accept Rose Cottage")
    expect sitter.has_text(css("hgroup"), "You're sitting for Olive")
  })
}

fn is_invitable(owner: TestClient, id: Str, email: Str) -> Bool {
  owner.post_call(Server.invitations.send(id, email)).status() == 200
}

const pieces = [
  "a",
  "Z",
  "ë",
  "É",
  "e\u{308}",
  "ς",
  "İ",
  "猫",
  "😀",
  ".",
  "/",
  "+",
  "'",
  "%",
  ":",
  " ",
]

const domains = ["example.com", "Müller.de", "xn--mller-kva.de", "例え.jp", "localhost", "a_b.com"]

type Piece = Int where 0 <= it < pieces.size
type Domain = Int where 0 <= it < domains.size

test "an invitation takes just the addresses that joining takes, and reaches their holders" (
  first: Piece,
  second: Piece,
  domain: Domain,
) {
  play(() => {
    email: Text = "{pieces[first]}{pieces[second]}@{domains[domain]}"
    (olive, since) = (joined("Olive"), checkpoint())
    (joiner, id) = (joined_as(email), olive.send(Server.stays.create(sample_plan())))
    expect is_invitable(olive, id, email) == (joiner is not none)
    sitter = joiner else return
    expect sitter.send(Server.invitations.mine()).size == 1
    sitter.send(Server.invitations.accept(id))
    _ = olive.send(Server.limits.change(id, calls.Edit.of(sample_terms(), vet_limit(0))))

    // The invitation and the notice go where the code to join did.
    wait(5s)
    mailbox = copy since.outgoing_calls("MAIL")[0].text.words().list()[1]
    expect since.outgoing_calls("MAIL {mailbox}").size == 3
  })
}

// Some of these are one address in two spellings, and some only look alike.
const spellings = [
  "zoë",
  "ZOË",
  "zoe\u{308}",
  "zoe",
  "kim",
  "\u{212a}im",
  "säm",
  "ſäm",
  "νίκος",
  "ΝΊΚΟΣ",
]

test "an invitation is open to just the account that its address signs in to" {
  play(() => {
    own = spellings[each(0..spellings.size)]
    olive = joined("Olive")
    sitter = joined_as("{own}@example.com") else panic("it can join")
    for name in spellings {
      id = olive.send(Server.stays.create(sample_plan()))
      expect is_invitable(olive, id, "{name}@example.com")
      signing_in = Server.account.sign_in("{name}@example.com", "a-password")
      is_theirs = anonymous().post_call(signing_in).status() == 200
      expect sitter.send(Server.invitations.mine()).size == if is_theirs { 1 } else { 0 }
      expect (sitter.post_call(Server.invitations.accept(id)).status() == 200) == is_theirs

      own_id = sitter.send(Server.stays.create(sample_plan()))
      expect is_invitable(sitter, own_id, "{name}@example.com") == not is_theirs
    }
  })
}

// Some browsers send the second form for the first, so the owner's may differ from the sitter's.
test "an invitation finds its account whichever way the domain is written" {
  play(() => {
    forms = ["ann@müller.de", "ann@xn--mller-kva.de"]
    (olive, ann) = (joined("Olive"), joined_as(forms[each(0, 1)]) else panic("it can join"))
    other = joined_as("ann@muller.de") else panic("it can join")
    id = olive.send(Server.stays.create(sample_plan()))
    expect is_invitable(olive, id, forms[each(0, 1)])
    expect other.send(Server.invitations.mine()).is_empty()
    expect other.send(Server.invitations.accept(id)) fails e and e.kind is :not_found
    expect ann.send(Server.invitations.mine()).size == 1
    ann.send(Server.invitations.accept(id))
  })
}

test "an invitation that's declined leaves no mail and no entry" with test_tabs {
  play(() => {
    (olive, sam) = (joined("Olive"), joined("Sam"))
    id = olive.send(Server.stays.create(sample_plan()))
    olive.send(Server.invitations.send(id, address("sam")))
    (owner, sitter, since) = (olive.open_tab("/stays/{id}"), sam.open_tab("/"), quiet_start())
    sitter.click("Decline Rose Cottage")
    sitter.click("Decline")
    expect sitter.is_visible("No stays yet")
    expect becomes_true(5s, () => owner.is_visible("Invite your sitter"))
    expect mail_to("olive", since).is_empty()
    owner.click("Discussion")
    [only] = deeds(owner) else panic("there's one entry")
    expect only.starts_with("Olive planned the stay")
  })
}
