// Each commission's journal has what has happened to it, and what its two people have written.
import server/backend { Tx, User }
import ../share/news { Message, News }
import ./access
import ./account
import ./changes
import ./commission { was_canceled }
import ./facts
import ./news_mail
import ./state { State }

// `knitter` is the name of the one who was assigned, if that's the news.
pub data Entry { key id: Text, at: Moment, author: Text, is_mine: Bool, news: News, knitter: Text }

// The newest comes first.
export query entries(user: User, db: State, id: Text) -> List<Entry> {
  claim succeeds == facts.may_see(db, user.id, id)
  claim if succeeds {
    every entry in result { facts.entry(db, id, entry.id)?.news == entry.news }
  }

  claim if succeeds {
    every entry_id: Text {
      if facts.entry(db, id, entry_id) is not none {
        any entry in result { entry.id == entry_id }
      }
    }
  }

  access.journal(db, user, id).reversed().map(((entry_id, saved)) => Entry {
    id: entry_id,
    at: saved.at,
    author: account.name_of(db, saved.author_id),
    is_mine: saved.author_id == user.id,
    news: saved.news,
    knitter: if saved.news is :assigned(knitter_id) { account.name_of(db, knitter_id) } else { "" },
  })
}

// A message changes nothing about the sweater, so one can be written at any stage of the knitting.
export mutation write(user: User, edit db: State, edit tx: Tx, id: Text, text: Message) {
  claim succeeds == (facts.may_see(old db, user.id, id) and not facts.is_canceled(old db, id))

  // It goes in this commission's journal, and in no other that the writer has.
  claim if succeeds {
    any entry_id: Text { facts.entry(db, id, entry_id)?.news == :message(text) }
  }

  claim facts.only_adds(old db.journal, db.journal, id, old tx.user_id)

  commission = access.one(db, user, id).commission
  if commission.phase is :canceled { fail was_canceled() }

  // One mail is enough for a run of messages.
  is_follow_up = access.journal(db, user, id).last() is some((_, last))
    and last.news is :message(_)
    and last.author_id == user.id
    and tx.now - last.at < 1h

  changes.record(edit db.journal, edit tx, id, commission, :message(text))
  if not is_follow_up { news_mail.tell(edit tx, id, commission, [:message(text)]) }
}
