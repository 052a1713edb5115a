// Proves that the notes for the sitter, which may say where the key is, are kept from everyone
// else. That includes someone who is invited and hasn't accepted, and the sitter once the sheet is
// accepted. Nothing calls this code.
import calls { CallError }
import server/backend { User }
import server/members { Members }
import /share/details { Instructions }
import ./access
import ./invitations
import ./state { State }

type Outcome<T> = replied(T) | refused(CallError)

fn outcome<T>(call: fn() -> T fails CallError) -> Outcome<T> {
  :replied(call() catch refusal { return :refused(refusal) })
}

// A query can only reach a stay in these two ways, as the claims in main.stet say. Neither's answer
// or refusal changes if a stay has other notes, unless the reader is its owner or is still sitting.
pub fn notes_change_no_reply(
  edit db: State,
  members: Members,
  reader: User,
  asked_id: Str,
  owner: User,
  id: Str,
  other_notes: Instructions,
) -> ProofOnly<Bool> fails nothing {
  claim result

  var stay = access.open(db, owner, id).stay catch _ { return proof_only(true) }
  is_sitting = stay.sitter_id == reader.id and stay.stage is not :accepted(_)
  if reader.id == stay.owner_id or is_sitting { return proof_only(true) }

  invitation = outcome(() => invitations.invitation_to(db, members, reader, asked_id))
  opened = outcome(() => access.open(db, reader, asked_id))
  stay.details.instructions = other_notes
  db.save(id, stay)
  later_invitation = outcome(() => invitations.invitation_to(db, members, reader, asked_id))
  later_opened = outcome(() => access.open(db, reader, asked_id))
  proof_only(identical(later_invitation, invitation) and identical(later_opened, opened))
}
