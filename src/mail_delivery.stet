// Takes notices from their queue, and hands them to the mail relay.
import error
import smtp
import server/jobs { Queue }
import server/mail
import ./account_mail
import ./addresses
import ./earlier_notices
import ./mail_order
import ./mail_settings { Mailer }
import ./mail_wording
import ./notices { Notice, Notices }
import ./state { database }

// Runs until the server stops. `account_mail.send_links` logs what's wrong with the settings.
pub fn send_notices() {
  (mailer, site_url) = account_mail.read_settings() catch _ { return }
  Notices {}.run_calls(database, :one_peer, job => {
    if job.value.stay_id is some(stay_id) and job.value.stamp is some(stamp) {
      mail_order.send_in_turn(stay_id, stamp, () => send(mailer, site_url, job))
    } else if not earlier_notices.may_be_undone(database.state(), job.value) {
      send(mailer, site_url, job)
    }
  })
}

fn send(mailer: Mailer, site_url: Href, job: jobs.Job<Notice>) {
  notice = job.value
  address = smtp.Address.parse_international(addresses.mailbox(notice.to))
    else fail jobs.give_up(error.other("a notice's address can't be mailed"))
  link: Href = if notice.stay_id is some(id) { "{site_url}/stays/{id}" } else { "{site_url}/" }
  message = smtp.Mail {
    sender: smtp.Mailbox { name: "Asked Before Spending", address: mailer.sender },
    to: [smtp.Mailbox { name: "", address }],
    subject: notice.subject,
    text: mail_wording.whole_text(notice.opening, job.added_at, link, notice.note),
  }

  jobs.require_sent(mail.try_send_smtp(mailer.relay, job.idempotency_key, message))
}
