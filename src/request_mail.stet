// Emails about requests. Few growers visit every day, so a request might otherwise wait for weeks.
import error
import json { Json }
import smtp
import server/backend { Tx }
import server/jobs
import server/mail
import ./mail_settings
import ./seeds { Status }
import ./state { database }

// `status` is the one that the request had just been given.
data News { request_id: Text, status: Status }
News is Json { is_saved = true }

data Outbox {}

Outbox is jobs.Queue {
  name = "request-mail"
  Value = News
}

// The email is saved with the change, so it's still sent if the server restarts first.
pub fn announce(edit tx: Tx, request_id: Str, status: Status) {
  Outbox {}.add(edit tx, tx.user_id, News { request_id, status })
}

// Sends the emails until the server stops. account_mail.stet logs what's wrong with the settings.
pub fn send_all() {
  (mailer, site_url) = (mail_settings.mailer(), mail_settings.site_url()) catch _ { return }
  Outbox {}.run_calls(database, :one_peer, job => send(mailer, site_url, job.value))
}

// This sends the news even if the request has moved on since, as it may have while the relay was
// down. `requests.ask` counts on that when it holds back a second email.
fn send(mailer: mail_settings.Mailer, site_url: Href, news: News) {
  request = database.state().requests.get(news.request_id) else return
  pumpkin = database.state().pumpkins.get(request.pumpkin_id) else return
  subject = subject_for(news.status, request.granted, pumpkin.details.name()) else return

  is_for_grower = news.status is :waiting
  reader_id = if is_for_grower { request.grower_id } else { request.asker_id }
  reader = database.members().get(reader_id) else return
  if reader.disabled { return }
  address = smtp.Address.parse_international(reader.name)
    else fail jobs.give_up(error.other("a member's address can't be mailed"))

  tray = if is_for_grower { "received" } else { "sent" }
  link: Href = "{site_url}/requests?tray={tray}"
  message = smtp.Mail {
    sender: smtp.Mailbox { name: "Giant Pumpkin Seed Exchange", address: mailer.sender },
    to: [smtp.Mailbox { name: "", address }],
    subject,
    text: "{subject}.\n\n{link}\n",
  }

  with mail.Transport = mailer.relay { jobs.require_sent(mail.try_send("", message)) }
}

fn subject_for(status: Status, granted: Int, name: Str) -> Text? {
  match status {
    :waiting => "A grower has asked for seeds from {name}"
    :granted => "You've been granted {granted.with_noun("seed", "seeds")} from {name}"
    :mailed => "Your seeds from {name} are in the mail"
    :declined => "Your request for seeds from {name} was declined"
    :withdrawn | :closed => none
  }
}
