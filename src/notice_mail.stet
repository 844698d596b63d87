// Mails a leader when a keeper cancels their booking, so that their group doesn't turn up anyway.
import error
import json { Json }
import smtp
import server/backend { Tx }
import server/jobs
import server/mail
import ./mail_settings { Mailer }
import ./state { database }

data Letter { leader_id: Text, text: Text }

Letter is Json { is_saved = true }

data Letters {}

Letters is jobs.Queue {
  name = "cancellation_mail"
  Value = Letter
}

// Someone who is disabled can't sign in to read their notice, so the mail is all that they get.
const try_for = 30 * 24h

// The mail is saved in the same change as the cancellation, so a crash can't lose it.
pub fn queue(edit tx: Tx, leader_id: Str, text: Str) {
  Letters {}.add(edit tx, leader_id, Letter { leader_id, text })
}

// Runs until the server stops. If the mail settings are wrong, account_mail.stet logs that.
pub fn send_queued() {
  mailer = mail_settings.mailer() catch _ { return }
  Letters {}.run_calls(database, :one_peer, job => send(mailer, job), options: jobs.Options {
    give_up: :after(try_for),
  })
}

fn send(mailer: Mailer, job: jobs.Job<Letter>) {
  leader = database.members().get(job.value.leader_id) else return
  address =
    smtp.Address.parse_international(leader.name) else fail jobs.give_up(error.other("bad address"))
  message = smtp.Mail {
    sender: smtp.Mailbox { name: "", address: mailer.sender },
    to: [smtp.Mailbox { name: "", address }],
    subject: "Your booking at the hall has been canceled",
    text: job.value.text,
  }

  jobs.require_sent(mail.try_send_smtp(mailer.relay, job.idempotency_key, message))
}
