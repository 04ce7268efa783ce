// What a customer does with a commission.
import calls
import server/backend { Tx, User }
import server/private_rows { Private }
import ../share/colorway { Colorway }
import ../share/design { Design, Wearer }
import ../share/pattern { Pattern }
import ../share/sizing { Measurements }
import ./commission { Commission }
import ./state { State }

// A design as the order form has it.
pub data Order { wearer: Wearer, pattern_id: Text, colorway: Colorway, measurements: Measurements }

fn Order.design(self, pattern: Pattern) -> Design {
  Design { wearer: @wearer, pattern, colorway: @colorway, measurements: @measurements }
}

fn offered_pattern(db: State, id: Str) -> Pattern {
  if db.patterns.get(id) is some(row) and not row.is_retired { return copy row.pattern }
  fail calls.invalid("That pattern is no longer offered. Choose another.")
}

// Returns the new commission's id.
export mutation place(user: User, edit db: State, edit tx: Tx, order: Order) -> Text {
  design = order.design(offered_pattern(db, order.pattern_id))
  commission = Commission { customer_id: user.id, design, ordered_at: tx.now, changed_at: tx.now }
  id = tx.new_id()
  db.commissions.insert(id, Private(user.id, commission))
  id
}
