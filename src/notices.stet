// Mail that tells someone what the other person has done. Silence is only fair to an owner who has
// been told that they were asked. A notice is queued in the change that causes it, so a crash can't
// lose it.
import error
import json { Json }
import smtp
import server/backend { Tx }
import server/jobs
import server/mail
import /share/events { Deed }
import ./access
import ./account
import ./account_mail
import ./addresses
import ./mail_order { Step, Topic }
import ./mail_settings { Mailer }
import ./mail_wording
import ./model/stay { Stay }
import ./state { database, State }

// With no `stay_id`, its link leads to the first screen. The `note` goes after the link.
data Notice {
  to: Text,
  subject: Text,
  text: Text,
  stay_id: Text?,
  note: Text = "",
  step: Step? = none,
}

Notice is Json { is_saved = true }

data Notices {}

Notices is jobs.Queue {
  name = "notices"
  Value = Notice
}

// This is all that the proofs of `State.rules` need to know about queuing a notice.
pub spec fn keeps_author(before: Tx, after: Tx) -> Bool {
  after.user_id == before.user_id
    and after.now == before.now
    and identical(after.members, before.members)
}

pub fn tell_other_side(db: State, edit tx: Tx, stay_id: Str, stay: Stay, deed: Deed) {
  claim keeps_author(old tx, tx)

  subject = mail_wording.subject_for(deed.event) else return
  sitter_id = stay.sitter_id else return
  other_id = if tx.user_id == sitter_id { stay.owner_id } else { sitter_id }
  to = access.address_of(tx.members, other_id) else return
  text = mail_wording.opening_for(account.name_of(db, tx.user_id), stay, deed.event)

  id = tx.new_id()
  step = mail_order.thing_of(deed).map(thing => Step { thing, id })

  // The queue's owners take turns, so a heap of one kind of notice can't hold up another.
  owner = "{stay_id} {subject}"

  // Mail about one thing goes one at a time, so it mustn't heap up. The newest says all that
  // counts.
  if step is some(taken) and taken.thing.number is none { Notices {}.remove_for(edit tx, owner) }
  Notices {}.add(edit tx, owner, Notice { to, subject, text, stay_id, note: deed.note, step })
}

pub fn invite(db: State, edit tx: Tx, stay_id: Str, to: Str) {
  claim keeps_author(old tx, tx)

  subject = mail_wording.invitation_subject
  text = mail_wording.invitation_opening(account.name_of(db, tx.user_id))
  Notices {}.add(edit tx, stay_id, Notice { to, subject, text, stay_id: none })
}

// Runs until the server stops. `account_mail.send_links` logs what's wrong with the settings.
pub fn send_all() {
  (mailer, site_url) = account_mail.read_settings() catch _ { return }
  Notices {}.run_calls(database, :one_peer, job => {
    if job.value.stay_id is some(stay_id) and job.value.step is some(step) {
      mail_order.send_in_turn(stay_id, step, () => send(mailer, site_url, job))
    } else if not may_be_undone(database.state(), job.value) {
      send(mailer, site_url, job)
    }
  })
}

// A notice that an earlier release queued has no `step`, so any mail on its topic that has been
// tried since may have undone it.
fn may_be_undone(db: State, notice: Notice) -> Bool {
  notice.stay_id is some(stay_id)
    and undone_by(notice.subject) is some(topic)
    and db.last_mailed.count_under((stay_id, topic.name)) > 0
}

// These are that release's subjects. A request's own mail is always sent, as its wait may be
// running.
table undone_by(subject: Str) -> Topic? {
  "Your request was approved"          => :request
  "A payment awaits your answer"       => :payment
  "Your payment was received"          => :payment
  "Your payment was confirmed"         => :payment
  "The expense sheet is ready for you" => :sheet
  "The expense sheet was returned"     => :sheet
  else                                 => none
}

fn send(mailer: Mailer, site_url: Href, job: jobs.Job<Notice>) {
  notice = job.value
  address = smtp.Address.parse_international(addresses.mailbox(notice.to))
    else fail jobs.give_up(error.other("a notice's address can't be mailed"))
  link: Href = if notice.stay_id is some(id) { "{site_url}/stays/{id}" } else { "{site_url}/" }
  message = smtp.Mail {
    sender: smtp.Mailbox { name: "Asked Before Spending", address: mailer.sender },
    to: [smtp.Mailbox { name: "", address }],
    subject: notice.subject,
    text: mail_wording.whole_text(notice.text, job.added_at, link, notice.note),
  }

  jobs.require_sent(mail.try_send_smtp(mailer.relay, job.idempotency_key, message))
}
