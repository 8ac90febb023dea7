// Plain-text email that tells people when it's their turn, so that a passage doesn't wait for
// someone to look at the board.
import json { Json }
import smtp
import server/backend { Tx, User }
import server/jobs
import server/mail
import ./account
import ./mail_settings { Mailer }
import ./state { database, State }

pub data Notice { musician_id: Text, sentence: Text, note: Text = "", passage_id: Text? = none }
pub Notice is Json

data Letter { recipient_id: Text, notice: Notice }
Letter is Json { is_saved = true }

data Letters {}

Letters is jobs.Queue {
  name = "notices"
  Value = Letter
}

pub fn send(edit tx: Tx, recipient_id: Text, notice: Notice) {
  Letters {}.add(edit tx, notice.musician_id, Letter { recipient_id, notice })
}

// This is the only mail for someone who's off the board, so it has no room for a piece or a
// passage.
data Removal { recipient_id: Text, musician_id: Text }
Removal is Json { is_saved = true }

data Removals {}

Removals is jobs.Queue {
  name = "removals"
  Value = Removal
}

pub fn send_removal(edit tx: Tx, recipient_id: Text, musician_id: Text) {
  Removals {}.add(edit tx, musician_id, Removal { recipient_id, musician_id })
}

export query are_wanted(user: User, db: State) -> Bool { wants_mail(db, user.id) }

export mutation set_wanted(user: User, edit db: State, is_wanted: Bool) {
  db.wants_mail.put(user.id, is_wanted)
}

fn wants_mail(db: State, id: Str) -> Bool { db.wants_mail.get(id) else true }

// Mails the letters until the server stops. One may have waited, so this asks again whether its
// recipient is on the board.
pub fn deliver() {
  Letters {}.run_calls(database, :one_peer, job => {
    Letter { recipient_id, notice } = job.value
    if database.state().actor_on(notice.musician_id, recipient_id) is none { return }
    post(job.idempotency_key, recipient_id, notice)
  })
}

pub fn deliver_removals() {
  Removals {}.run_calls(database, :one_peer, job => {
    Removal { recipient_id, musician_id } = job.value
    musician = account.name_of(database.state(), musician_id)
    sentence =
      "{musician} has removed you from their board. Any passages that you held have been released."
    post(job.idempotency_key, recipient_id, Notice { musician_id, sentence })
  })
}

// If the server can't send mail, which account_mail logs at the start, the notice is dropped, so
// that they don't pile up.
fn post(idempotency_key: Str, recipient_id: Text, notice: Notice) {
  (mailer, site_url) = (mail_settings.mailer(), mail_settings.site_url()) catch _ { return }
  address = address_for(recipient_id) else return
  message = compose(notice, mailer, address, site_url)
  with mail.Transport = mailer.relay { jobs.require_sent(mail.try_send(idempotency_key, message)) }
}

// Gives none for someone who shouldn't get mail now.
fn address_for(id: Text) -> smtp.Address? {
  member = try database.members().get(id)
  if member.disabled or not wants_mail(database.state(), id) { return none }
  smtp.Address.parse_international(member.name)
}

fn compose(notice: Notice, mailer: Mailer, address: smtp.Address, site_url: Href) -> smtp.Mail {
  link: Href = if notice.passage_id is some(id) { "{site_url}/passages/{id}" } else { site_url }
  note: Text = if notice.note.is_blank() { "" } else { "Their note: {notice.note}\n\n" }
  smtp.Mail {
    sender: smtp.Mailbox { name: "Bars Ahead", address: mailer.sender },
    to: [smtp.Mailbox { name: "", address }],
    subject: notice.sentence,
    text: "{notice.sentence}\n\n{note}{link}\n\nYou can turn these emails off under Account.\n",
  }
}
