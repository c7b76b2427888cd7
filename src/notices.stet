// Mail that tells a customer that there's something to read. It names no document, since mail isn't
// private.
import error
import json { Json }
import smtp
import server/backend { Tx }
import server/jobs
import server/mail
import ./mail_settings
import ./state { database }

pub table Topic | subject: Str                     | opening: Str {
  list          | "Your list of what to bring"     | "A clerk has sent you a list of what to bring to open your account."
  question      | "A question about your document" | "Our specialist has a question about a document that you described."
  lapse         | "Your list is out of date"       | "Your list of what to bring has gone out of date, so please check it before you go to the branch."
}

data Notice { customer_id: Text, topic: Topic, list_number: Int? = none }

Notice is Json { is_saved = true }

data Notices {}

Notices is jobs.Queue {
  name = "notices"
  Value = Notice
}

// The mail is queued in the same change as what it's about, so a crash can't lose it.
pub fn queue(edit tx: Tx, customer_id: Str, topic: Topic) {
  Notices {}.add(edit tx, customer_id, Notice { customer_id, topic })
}

// One ruling may mail thousands. These take turns as one sender, so that other mail doesn't wait.
pub fn queue_lapse(edit tx: Tx, customer_id: Str, list_number: Int) {
  Notices {}.add(edit tx, "lapses", Notice { customer_id, topic: :lapse, list_number })
}

// Sends the queued mail until the server stops.
pub fn send_all() { Notices {}.run_calls(database, :one_peer, send) }

// If this fails, it's called again later.
fn send(job: jobs.Job<Notice>) {
  Notice { customer_id, topic, list_number } = job.value
  customer = database.members().get(customer_id) else return
  if customer.disabled { return }

  address = smtp.Address.parse_international(customer.name)
    else fail jobs.give_up(error.other("bad address"))
  (mailer, site_url) = (mail_settings.mailer(), mail_settings.site_url())
  link: Href = match (topic, list_number) {
    (:question, _) => "{site_url}/inquiry#unlisted"
    (_, some(number)) => "{site_url}/lists?number={number}"
    (_, none) => "{site_url}/lists"
  }

  message = smtp.Mail {
    sender: smtp.Mailbox { name: "", address: mailer.sender },
    to: [smtp.Mailbox { name: "", address }],
    subject: topic.subject,
    text: "{topic.opening} Sign in to read it:\n\n{link}\n",
  }

  with mail.Transport = mailer.relay {
    jobs.require_sent(mail.try_send(job.idempotency_key, message))
  }
}
