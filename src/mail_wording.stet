// All the words of a notice. Its subject and its opening are settled when it's queued, and
// `whole_text` adds the rest when it's sent.
import zone
import /share/events { Event }
import /share/money { Money }
import ./mail_quoting { one_line, quoted }
import ./model/stay { Stay }

// The note comes last, so that nothing in it can pass for the app's own sentences or link.
pub fn whole_text(opening: Str, at: Moment, link: Href, note: Str) -> Text {
  when = zone.format("%B %-d, %Y at %H:%M UTC", at)
  ending = if note.is_blank() { "" } else { "\n{quoted(note)}" }
  "{opening}\n\nWhen: {when}\n\n{link}\n{ending}"
}

pub const invitation_subject = "Will you house-sit?"

pub fn invitation_opening(owner_name: Str) -> Text {
  "{one_line(owner_name)} has asked you to look after their home. To answer, sign in or join with this address."
}

// Purchases aren't mailed one by one, since the owner gets the whole sheet.
pub table subject_for(event: Event) -> Str? {
  :joined                 => "Your sitter has accepted"
  :changed_terms(_, _)    => "The limits or the wait have changed"
  :changed_last_day(_, _) => "The last day has changed"
  :asked(_, _, _)         => "Your sitter is asking to spend more"
  :approved(_, _)         => "Your request was approved"
  :refused(_)             => "Your request was refused"
  :withdrew(_)            => "A request was withdrawn"
  :handed_in(_)           => "The expense sheet is ready for you"
  :returned(_)            => "The expense sheet was returned"
  :accepted(_)            => "The expense sheet was accepted"
  :wrote(_)               => "You have a new message"
  :paid(_)                => "A payment awaits your answer"
  :received(_)            => "Your payment was received"
  :confirmed(_)           => "Your payment was confirmed"
  :denied(_)              => "Your payment was denied"
  :cancelled(_)           => "A payment to you was cancelled"
  else                    => none
}

// `name` is who did it, and `stay` is as they left it.
pub fn opening_for(name: Str, stay: Stay, event: Event) -> Text {
  words = event.words(amount => in_currency(stay, amount), at => "{at}", day => "{day}")
  done = one_line("{stay.details.home}: {name} {words}.")
  match event {
    // This comes first, so that nothing the sitter typed can stand in for it.
    :asked(_, _, _) => "{about_wait(stay)}\n\n{done}"
    // The mail about an earlier change may have been dropped.
    :changed_terms(_, terms) => "{done}\n\nIn all, they're now: {events.all_terms(terms, amount => in_currency(stay, amount))}. For anything that isn't listed, ask first."
    :changed_last_day(_, _) => "{done}\n\nSilence allows nothing from noon UTC on the day after the last day. What you've already bought is judged as it was."
    :paid(_) => "{done}\n\nIt doesn't count unless you confirm it."
    else => done
  }
}

// The request is the stay's latest change.
fn about_wait(stay: Stay) -> Text {
  match stay.outlook_if_asked(stay.changed_at) {
    :allowed_from(_) => "Unless you answer within {stay.latest_terms().wait.label} of their asking, they may go ahead."
    :switched_off => "This needs your answer. It isn't allowed unless you approve it."
    :too_late => "This needs your answer, since it came too late for silence to count. It isn't allowed unless you approve it, or make the last day later."
  }
}

fn in_currency(stay: Stay, amount: Money) -> Text { "{amount} {stay.currency.code}" }
