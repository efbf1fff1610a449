// Mails a family when a tune needs them, since they may not open the page for weeks. A mail has
// only a link, so nothing about the tune leaves the server.
import error
import json { Json }
import smtp
import server/backend { Tx }
import server/jobs
import server/mail
import ../share/fitting { Bells }
import ./access { Found }
import ./entry { Entry, Step }
import ./mail_settings { Mailer }
import ./state { database }
import ./tune { Stage, has_passed }

pub table Kind      | subject: Str {
  approval_canceled | "Your tune has changed, and needs your approval again"
  ready             | "Your tune is ready for you to approve"
  message           | "The carillon player has written to you"
}

// Queues the mail, if any, that a new line in a tune's history calls for. `found` has the tune as
// that step has left it.
pub fn tell_family(edit tx: Tx, found: Found, line: Entry, bells: Bells) {
  kind = kind_for(
    line.step,
    is_by_family: line.author_id == found.family_id,
    is_past: has_passed(found.tune.details.day, line.at),
    canceled_approval: line.canceled_approval,
    stage: found.tune.stage(bells),
  ) else return

  NewsQueue {}.add(edit tx, found.family_id, News {
    family_id: found.family_id,
    tune_id: found.id,
    kind,
  })
}

// The whole rule of what a family is mailed. `is_past` says that the tune's day has passed, since
// nobody wants to be asked to approve a tune after the wedding.
table kind_for(
  step: Step,
  is_by_family: Bool,
  is_past: Bool,
  canceled_approval: Bool,
  stage: Stage,
) -> Kind? {
  _                                | true  | _    | _     | _      => none
  :changed_bells or :changed_limit | false | true | _     | _      => none
  :wrote(_)                        | false | _    | _     | _      => :message
  _                                | false | _    | true  | _      => :approval_canceled
  :changed_limit                   | false | _    | false | _      => none
  _                                | false | _    | false | :ready => :ready
  _                                | false | _    | false | _      => none
}

data News { family_id: Text, tune_id: Text, kind: Kind }

News is Json { is_saved = true }

data NewsQueue {}

NewsQueue is jobs.Queue {
  name = "news"
  Value = News
}

// Runs until the server stops. account_mail.stet logs what's wrong with the settings.
pub fn send_queued() {
  (mailer, site_url) = (mail_settings.mailer(), mail_settings.site_url()) catch _ { return }
  NewsQueue {}.run_calls(database, :one_peer, job => send(mailer, site_url, job.value))
}

fn send(mailer: Mailer, site_url: Href, news: News) {
  family = database.members().get(news.family_id) else return
  if family.disabled or not database.state().tunes.has(news.tune_id) { return }

  address =
    smtp.Address.parse_international(family.name) else fail jobs.give_up(error.other("bad address"))
  link: Href = "{site_url}/tunes/{news.tune_id}"
  message = smtp.Mail {
    sender: smtp.Mailbox { name: "Our Song on the Bells", address: mailer.sender },
    to: [smtp.Mailbox { name: "", address }],
    subject: news.kind.subject,
    text: "{news.kind.subject}.\n\n{link}\n",
  }

  jobs.require_sent(mail.try_send_smtp(mailer.relay, "", message))
}
