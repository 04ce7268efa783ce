// Knitting takes weeks, so people are mailed when there's news. A mail has only a fixed sentence
// and a link, and never a measurement, a size or a message.
import error
import json { Json }
import smtp
import server/backend { Tx }
import server/jobs
import server/mail
import ../share/news { News }
import ./commission { Commission }
import ./mail_settings { Mailer }
import ./state { database }

// With no commission, the link is to the first screen.
data Letter {
  recipient_id: Text,
  subject: Text,
  commission_id: Text?,
  even_if_disabled: Bool = false,
}

Letter is Json { is_saved = true }

data Letters {}

Letters is jobs.Queue {
  name = "news"
  Value = Letter
}

// Each person gets at most one mail for a change, about the last thing in it that concerns them.
pub fn tell(edit tx: Tx, id: Str, commission: Commission, news: [News]) {
  if news.filter_map(for_customer).last() is some(subject) {
    // A new knitter sees the measurements. Staff choose her, and can also disable the customer.
    has_new_knitter = news.any(it => it is :assigned(_))
    post(edit tx, commission.customer_id, subject, Text(id), even_if_disabled: has_new_knitter)
  }

  if commission.knitter_id is some(knitter_id)
      and news.filter_map(for_knitter).last() is some(subject) {
    // She can't open a canceled commission, but it's on her list.
    post(edit tx, knitter_id, subject, if commission.phase is :canceled { none } else { Text(id) })
  }
}

pub fn tell_last_knitter(edit tx: Tx, knitter_id: Str) {
  post(edit tx, knitter_id, "A commission has been taken off your list", none)
}

pub fn tell_stalled(edit tx: Tx, customer_id: Str, id: Str) {
  post(edit tx, customer_id, "Your knitter is no longer working on your sweater", Text(id))
}

table for_customer(news: News) -> Literal? {
  :assigned(_)               => "Your sweater has a knitter"
  :unassigned                => "We're finding you another knitter"
  :gauged(_)                 => "Your sizes are ready"
  :approval_lapsed(:knitter) => "Your knitter has changed, so your sweater will need a new approval"
  :approval_lapsed(_)        => "Your sweater will need a new approval"
  :moved_on(:body)           => "The knitting has started"
  :moved_on(:finished)       => "Your sweater is finished"
  :moved_on(_)               => "Your sweater has reached its next stage"
  :canceled                  => "We can't take your order"
  :message(_)                => "Your knitter has written to you"
  else                       => none
}

table for_knitter(news: News) -> Literal? {
  :assigned(_)         => "You have a new commission"
  :redesigned          => "Your customer has changed an order"
  :approved(_)         => "A size is approved, so you can cast on"
  :approval_taken_back => "Your customer has taken back an approval"
  :canceled            => "Your customer has canceled a commission"
  :message(_)          => "Your customer has written to you"
  else                 => none
}

// Nobody is told of what they did themselves. A Literal is written in the source, so the subject
// can't have a measurement in it.
fn post(
  edit tx: Tx,
  recipient_id: Str,
  subject: Literal,
  commission_id: Text?,
  even_if_disabled: Bool = false,
) {
  claim if recipient_id != old tx.user_id { jobs.Queue.add(owner: recipient_id) called }

  if recipient_id == tx.user_id { return }
  Letters {}.add(edit tx, recipient_id, Letter {
    recipient_id,
    subject,
    commission_id,
    even_if_disabled,
  })
}

// Sends them until the server stops. account_mail logs what's wrong with the settings.
pub fn send_all() {
  (mailer, site_url) = (mail_settings.mailer(), mail_settings.site_url()) catch _ { return }
  Letters {}.run_calls(database, :one_peer, job => send(mailer, site_url, job))
}

fn send(mailer: Mailer, site_url: Href, job: jobs.Job<Letter>) {
  letter = job.value
  member = database.members().get(letter.recipient_id) else return
  if member.disabled and not letter.even_if_disabled { return }
  address =
    smtp.Address.parse_international(member.name) else fail jobs.give_up(error.other("bad address"))
  link: Href = if letter.commission_id is some(id) { "{site_url}/sweaters/{id}" } else { site_url }
  message = smtp.Mail {
    sender: smtp.Mailbox { name: "A Yoke That Fits", address: mailer.sender },
    to: [smtp.Mailbox { name: "", address }],
    subject: letter.subject,
    text: "{letter.subject}.\n\n{link}\n",
  }

  jobs.require_sent(mail.try_send_smtp(mailer.relay, job.idempotency_key, message))
}
