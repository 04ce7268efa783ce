// What each change to a commission begins and ends with.
import calls { Seen }
import server/backend { Tx }
import server/private_rows { Private }
import ./commission { Commission }
import ./state { State }

// Which commission someone was looking at when they decided, and how it then stood.
pub data Version { key id: Text, revision: Int }

pub fn check_seen(seen: Seen<Version>, saved: Commission) {
  seen.check_unchanged(
    Version { id: seen.value.id, revision: saved.revision },
    message: "This commission has changed since you saw it. Look at it again before you decide.",
  )
}

// A step that changed nothing isn't saved, so it doesn't put anyone's screen out of date.
pub fn save(edit db: State, edit tx: Tx, id: Str, was: Commission, now: Commission) {
  if now == was { return }
  revised = Commission { ..now, changed_at: tx.now, revision: was.revision + 1 }
  db.commissions.put(id, Private(was.customer_id, revised))
}
