// Plain-text email that tells people when it's their turn, so that a passage doesn't wait for
// someone to look at the board.
import json { Json }
import smtp
import server/backend { Tx, User }
import server/jobs
import server/mail
import ./mail_settings { Mailer }
import ./state { database, State }

pub data Notice { musician_id: Text, sentence: Text, note: Text = "", passage_id: Text? = none }
pub Notice is Json

data Letter { recipient_id: Text, notice: Notice }
Letter is Json { is_saved = true }

data Letters {}

Letters is jobs.Queue {
  name = "notices"
  Value = Letter
}

pub fn send(edit tx: Tx, recipient_id: Text, notice: Notice) {
  Letters {}.add(edit tx, notice.musician_id, Letter { recipient_id, notice })
}

export query are_wanted(user: User, db: State) -> Bool { wants_mail(db, user.id) }

export mutation set_wanted(user: User, edit db: State, is_wanted: Bool) {
  db.wants_mail.put(user.id, is_wanted)
}

fn wants_mail(db: State, id: Str) -> Bool { db.wants_mail.get(id) else true }

// Mails the queue's letters until the server stops. If it can't send mail, which account_mail logs
// at the start, they're dropped, so that they don't pile up.
pub fn deliver() {
  Letters {}.run_calls(database, :one_peer, job => {
    (mailer, site_url) = (mail_settings.mailer(), mail_settings.site_url()) catch _ { return }
    address = address_for(job.value) else return
    message = compose(job.value.notice, mailer, address, site_url)
    with mail.Transport = mailer.relay {
      jobs.require_sent(mail.try_send(job.idempotency_key, message))
    }
  })
}

// A letter may have waited, so this asks again whether its recipient should still get it.
fn address_for(letter: Letter) -> smtp.Address? {
  id = letter.recipient_id
  member = try database.members().get(id)
  is_on_board = database.state().actor_on(letter.notice.musician_id, id) is not none
  if member.disabled or not is_on_board or not wants_mail(database.state(), id) { return none }
  smtp.Address.parse_international(member.name)
}

fn compose(notice: Notice, mailer: Mailer, address: smtp.Address, site_url: Href) -> smtp.Mail {
  link: Href = if notice.passage_id is some(id) { "{site_url}/passages/{id}" } else { site_url }
  note: Text = if notice.note.is_blank() { "" } else { "Their note: {notice.note}\n\n" }
  smtp.Mail {
    sender: smtp.Mailbox { name: "Bars Ahead", address: mailer.sender },
    to: [smtp.Mailbox { name: "", address }],
    subject: notice.sentence,
    text: "{notice.sentence}\n\n{note}{link}\n\nYou can turn these emails off under Account.\n",
  }
}
