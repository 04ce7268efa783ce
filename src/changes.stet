// What each change to a commission begins and ends with.
import calls { Seen }
import server/backend { Tx }
import server/private_rows { Private }
import ../share/news { News }
import ./commission { Commission }
import ./facts
import ./news_mail
import ./state { Journal, JournalEntry, State }

// Which commission someone was looking at when they decided, and how it then stood.
pub data Version { key id: Text, revision: Int }

pub fn check_seen(seen: Seen<Version>, saved: Commission) {
  seen.check_unchanged(
    Version { id: seen.value.id, revision: saved.revision },
    message: "This commission has changed since you saw it. Look at it again before you decide.",
  )
}

// A step that changed nothing isn't saved, so it doesn't put anyone's screen out of date.
pub fn save(edit db: State, edit tx: Tx, id: Str, was: Commission, now: Commission) {
  claim if succeeds and now != was { report(id: id, was: was, now: now) called }

  // The rules' proofs go by these, and don't finish if they have to look inside `report`.
  claim if succeeds and now == was { identical(db, old db) }
  claim if succeeds and now != was {
    db.commissions.row(id) is some(stored)
      and stored.owner == was.customer_id
      and facts.inside(stored)
        == Commission { ..now, changed_at: old tx.now, revision: was.revision + 1 }
  }

  claim only_adds_news(old db.journal, db.journal, id, now.customer_id, old tx.user_id)
  claim db.commissions.differs_only_at(old db.commissions, id)
  claim identical(db.names, old db.names) and identical(db.patterns, old db.patterns)
  claim tx.user_id == old tx.user_id and tx.role == old tx.role

  if now == was { return }
  revised = Commission { ..now, changed_at: tx.now, revision: was.revision + 1 }
  db.commissions.put(id, Private(was.customer_id, revised))
  report(edit db.journal, edit tx, id, was, now)
}

// Writes what happened in the journal, and mails it.
fn report(edit journal: Journal, edit tx: Tx, id: Str, was: Commission, now: Commission) {
  // A knitter doesn't go on working from an order that has changed, or that's no longer hers.
  claim if succeeds and now.knitter_id is some(knitter_id) and is_news_to_knitter(was, now) {
    news_mail.post(recipient_id: knitter_id) called
  }

  claim if succeeds and was.knitter_id is some(last) and now.knitter_id != last {
    news_mail.post(recipient_id: last) called
  }

  claim if succeeds and is_news_to_customer(was, now) {
    news_mail.post(recipient_id: now.customer_id) called
  }

  // Nobody is given the measurements behind their customer's back.
  claim if succeeds and now.knitter_id is not none and now.knitter_id != was.knitter_id {
    news_mail.post(recipient_id: now.customer_id, even_if_disabled: true) called
  }

  claim only_adds_news(old journal, journal, id, now.customer_id, old tx.user_id)

  all_news = news_between(was, now)
  for news in all_news {
    invariant only_adds_news(old journal, journal, id, now.customer_id, old tx.user_id)
    invariant tx.user_id == old tx.user_id

    record(edit journal, edit tx, id, now, news)
  }

  news_mail.tell(edit tx, id, now, all_news)
  if was.knitter_id != now.knitter_id and was.knitter_id is some(last) {
    news_mail.tell_last_knitter(edit tx, last)
  }
}

// What's added is private to the commission's customer, and isn't a message.
spec fn only_adds_news(
  before: Journal,
  after: Journal,
  id: Str,
  customer_id: Str,
  author_id: Str,
) -> Bool {
  facts.only_adds(before, after, id, author_id) and every key: (Text, Text) {
    if before.row(key) is none and after.row(key) is some(added) {
      added.owner == customer_id and facts.inside(added).news is not :message(_)
    }
  }
}

// An approval that has lapsed went with a new design, a new knitter or her own new gauge.
spec fn is_news_to_knitter(was: Commission, now: Commission) -> Bool {
  now.design != was.design
    or now.knitter_id != was.knitter_id
    or (now.approved != was.approved and (now.approved is not none or now.lapse is none))
    or (now.phase is :canceled and was.phase is not :canceled)
}

spec fn is_news_to_customer(was: Commission, now: Commission) -> Bool {
  now.knitter_id != was.knitter_id
    or (now.gauge != was.gauge and now.gauge is not none)
    or now.phase != was.phase
}

pub fn record(edit journal: Journal, edit tx: Tx, id: Str, commission: Commission, news: News) {
  entry = JournalEntry { at: tx.now, author_id: tx.user_id, news }
  journal.insert((id, tx.new_id()), Private(commission.customer_id, entry))
}

// A cause comes before what it did to the approval.
fn news_between(was: Commission, now: Commission) -> List<News> {
  claim every news in result { news is not :message(_) }

  var found = List<News>()
  if now.design != was.design { found.push(:redesigned) }
  if now.knitter_id != was.knitter_id {
    found.push(if now.knitter_id is some(id) { :assigned(id) } else { :unassigned })
  }

  if now.gauge != was.gauge and now.gauge is some(gauge) { found.push(:gauged(gauge)) }
  if now.approved != was.approved { found.push(news_of_approval(now)) }
  if now.phase != was.phase {
    found.push(if now.stage() is some(stage) { :moved_on(stage) } else { :canceled })
  }

  found
}

fn news_of_approval(now: Commission) -> News {
  if now.approved is some(fit) { return :approved(fit.around) }
  if now.lapse is some(cause) { :approval_lapsed(cause) } else { :approval_taken_back }
}
