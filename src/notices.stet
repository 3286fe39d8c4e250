// Mails a client when an officer has decided something of theirs. A notice is saved in the same
// change as its decision, so a crash can't lose it.
import error
import json { Json }
import smtp
import server/backend { Tx }
import server/jobs
import server/mail
import ./mail_settings { Mailer }
import ./state { database }

pub table News       | subject: Str                         | is_about_site: Bool {
  routes_approved    | "Your routes have been approved"     | true
  routes_sent_back   | "Your routes have been sent back"    | true
  approval_withdrawn | "Your routes are no longer approved" | true
  statement_issued   | "Your statement is ready"            | false
  request_declined   | "Your request has been declined"     | false
}

// `id` is the site's or the request's. The mail only links to it, so nothing private is sent.
data Notice { news: News, client_id: Text, id: Text }

Notice is Json { is_saved = true }

data Notices {}

Notices is jobs.Queue {
  name = "notices"
  Value = Notice
}

pub fn add(edit tx: Tx, client_id: Str, news: News, id: Str) {
  Notices {}.add(edit tx, client_id, Notice { news, client_id, id })
}

// Runs until the server stops. If mail isn't set up, account_mail.stet logs why.
pub fn send_all() {
  (mailer, site_url) = (mail_settings.mailer(), mail_settings.site_url()) catch _ { return }
  Notices {}.run_calls(
    database,
    :one_peer,
    job => send(mailer, site_url, job.value, job.idempotency_key),
  )
}

// If this fails, it's called again later.
fn send(mailer: Mailer, site_url: Href, notice: Notice, key: Str) {
  client = database.members().get(notice.client_id) else return
  if client.disabled { return }
  address =
    smtp.Address.parse_international(client.name) else fail jobs.give_up(error.other("bad address"))
  link: Href = if notice.news.is_about_site {
    "{site_url}/sites/{notice.id}"
  } else {
    "{site_url}/statements/{notice.id}"
  }

  message = smtp.Mail {
    sender: smtp.Mailbox { name: "", address: mailer.sender },
    to: [smtp.Mailbox { name: "", address }],
    subject: notice.news.subject,
    text: "{notice.news.subject}. Sign in to see the details:\n\n{link}\n",
  }

  jobs.require_sent(mail.try_send_smtp(mailer.relay, key, message))
}
