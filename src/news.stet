// Mails a family when a tune needs them, since they may not open the page for weeks. A mail has
// only a link, so nothing about the tune leaves the server.
import error
import json { Json }
import smtp
import server/backend { Tx }
import server/jobs
import server/mail
import ./entry { Step }
import ./mail_settings { Mailer }
import ./state { database }
import ./tune { Stage }

pub table Kind      | subject: Str {
  approval_canceled | "Your tune has changed, and needs your approval again"
  ready             | "Your tune is ready for you to approve"
  message           | "The carillon player has written to you"
}

// What to tell a family after a player's step, if anything.
pub table kind_for(step: Step, stage: Stage, canceled_approval: Bool) -> Kind? {
  :wrote(_)      | _      | _     => :message
  _              | _      | true  => :approval_canceled
  :changed_limit | _      | false => none
  _              | :ready | false => :ready
  _              | _      | false => none
}

data News { family_id: Text, tune_id: Text, kind: Kind }

News is Json { is_saved = true }

data NewsQueue {}

NewsQueue is jobs.Queue {
  name = "news"
  Value = News
}

pub fn queue(edit tx: Tx, family_id: Str, tune_id: Str, kind: Kind) {
  NewsQueue {}.add(edit tx, family_id, News { family_id, tune_id, kind })
}

// Runs until the server stops. account_mail.stet logs what's wrong with the settings.
pub fn send_queued() {
  (mailer, site_url) = (mail_settings.mailer(), mail_settings.site_url()) catch _ { return }
  NewsQueue {}.run_calls(database, :one_peer, job => send(mailer, site_url, job.value))
}

fn send(mailer: Mailer, site_url: Href, news: News) {
  family = database.members().get(news.family_id) else return
  if family.disabled or not database.state().tunes.has(news.tune_id) { return }

  address =
    smtp.Address.parse_international(family.name) else fail jobs.give_up(error.other("bad address"))
  link: Href = "{site_url}/tunes/{news.tune_id}"
  message = smtp.Mail {
    sender: smtp.Mailbox { name: "Our Song on the Bells", address: mailer.sender },
    to: [smtp.Mailbox { name: "", address }],
    subject: news.kind.subject,
    text: "{news.kind.subject}.\n\n{link}\n",
  }

  jobs.require_sent(mail.try_send_smtp(mailer.relay, "", message))
}
