// Notices that were queued by a release that didn't keep mail in order. They have no `stamp`, so
// only the subject says what one is about.
import ./mail_order { Topic }
import ./notices { Notice }
import ./state { State }

// Any mail on its topic that has been tried since may have undone it.
pub fn may_be_undone(db: State, notice: Notice) -> Bool {
  notice.stay_id is some(stay_id)
    and undone_by(notice.subject) is some(topic)
    and mail_order.has_tried_any(db, stay_id, topic)
}

// These are that release's subjects, so they don't follow mail_wording.stet. A request's own mail
// is always sent, as its wait may be running.
table undone_by(subject: Str) -> Topic? {
  "Your request was approved"          => :request
  "A payment awaits your answer"       => :payment
  "Your payment was received"          => :payment
  "Your payment was confirmed"         => :payment
  "The expense sheet is ready for you" => :sheet
  "The expense sheet was returned"     => :sheet
  else                                 => none
}
