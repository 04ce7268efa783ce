// Saves a commission after one of its steps.
import server/backend { Tx }
import server/private_rows { Private }
import ./commission { Commission }
import ./state { State }

// A step that changed nothing isn't saved, so it doesn't put anyone's screen out of date.
pub fn save(edit db: State, edit tx: Tx, id: Str, was: Commission, now: Commission) {
  if now == was { return }
  revised = Commission { ..now, changed_at: tx.now, revision: was.revision + 1 }
  db.commissions.put(id, Private(was.customer_id, revised))
}
