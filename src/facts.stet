// What's saved, and who may see it, in the words that claims use. None of this is ever built, and
// it doesn't call access.stet, so that a slip there can't hide in both.
import server/private_rows { Private }
import ./commission { Commission }
import ./state { Journal, JournalEntry, State }

pub spec fn inside<T: Copy>(stored: Private<T>) -> T {
  stored.read(private_rows.read_as(stored.owner)) else never
}

pub spec fn commission(db: State, id: Str) -> Commission? { inside(try db.commissions.row(id)) }

pub spec fn entry(db: State, id: Str, entry_id: Str) -> JournalEntry? {
  inside(try db.journal.row((id, entry_id)))
}

pub spec fn is_customer(db: State, user_id: Str, id: Str) -> Bool {
  commission(db, id) is some(found) and found.customer_id == user_id
}

pub spec fn is_knitter(db: State, user_id: Str, id: Str) -> Bool {
  commission(db, id) is some(found) and found.knitter_id == user_id
}

pub spec fn is_canceled(db: State, id: Str) -> Bool {
  commission(db, id) is some(found) and found.phase is :canceled
}

pub spec fn is_party(db: State, user_id: Str, id: Str) -> Bool {
  is_customer(db, user_id, id) or is_knitter(db, user_id, id)
}

// They may see its measurements, its sizes and its journal.
pub spec fn may_see(db: State, user_id: Str, id: Str) -> Bool {
  is_customer(db, user_id, id) or (is_knitter(db, user_id, id) and not is_canceled(db, id))
}

// A customer's are found by their rows' owner, which `State.rules` keeps equal to the customer.
pub spec fn is_listed_for(db: State, user_id: Str, id: Str) -> Bool {
  is_party(db, user_id, id) and db.commissions.row(id)?.owner == commission(db, id)?.customer_id
}

// It's hers to knit in this pattern, and is neither started nor canceled.
pub spec fn can_take_gauge(db: State, user_id: Str, id: Str, pattern_id: Str) -> Bool {
  commission(db, id) is some(found)
    and found.knitter_id == user_id
    and found.design.pattern.id == pattern_id
    and found.phase is :planning
}

// No entry has changed or gone, and any new one is by this author, in this commission's journal.
pub spec fn only_adds(before: Journal, after: Journal, id: Str, author_id: Str) -> Bool {
  every key: (Text, Text) {
    identical(after.row(key), before.row(key))
      or (before.row(key) is none
        and key.0 == id
        and after.row(key) is some(added)
        and inside(added).author_id == author_id)
  }
}
