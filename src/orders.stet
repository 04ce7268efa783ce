// What a customer does with a commission.
import calls { Edit, Seen }
import server/backend { Tx, User }
import server/private_rows { Private }
import ../share/colorway { Colorway }
import ../share/design { Design, Wearer }
import ../share/pattern { Pattern }
import ../share/sizing { Gauge, Measurements }
import ./access
import ./account
import ./changes { Version }
import ./commission { Commission }
import ./facts
import ./state { State }

// A design as the order form has it.
pub data Order { wearer: Wearer, pattern_id: Text, colorway: Colorway, measurements: Measurements }

fn Order.new(design: Design) -> Order {
  Design { wearer, pattern, colorway, measurements } = design
  Order { wearer, pattern_id: pattern.id, colorway, measurements }
}

fn Order.design(self, pattern: Pattern) -> Design {
  Design { wearer: @wearer, pattern, colorway: @colorway, measurements: @measurements }
}

fn offered_pattern(db: State, id: Str) -> Pattern {
  if db.patterns.get(id) is some(row) and not row.is_retired { return copy row.pattern }
  fail calls.invalid("That pattern is no longer offered. Choose another.")
}

// What's saved is what was entered.
spec fn has_order(db: State, id: Str, order: Order) -> Bool {
  design = facts.commission(db, id)?.design else return false
  (design.measurements, design.colorway, design.wearer)
    == (order.measurements, order.colorway, order.wearer)
}

// Its pattern is the one that the book has on offer under this id.
spec fn has_pattern_from_book(db: State, id: Str, pattern_id: Str) -> Bool {
  db.patterns.row(pattern_id) is some(row)
    and not row.is_retired
    and facts.commission(db, id)?.design.pattern == row.pattern
}

// Returns the new commission's id.
export mutation place(user: User, edit db: State, edit tx: Tx, order: Order) -> Text {
  claim if succeeds {
    facts.is_customer(db, user.id, result) and has_order(db, result, order)
  }

  claim if succeeds { has_pattern_from_book(db, result, order.pattern_id) }

  design = order.design(offered_pattern(db, order.pattern_id))
  commission = Commission { customer_id: user.id, design, ordered_at: tx.now, changed_at: tx.now }
  id = tx.new_id()
  db.commissions.insert(id, Private(user.id, commission))
  changes.record(edit db.journal, edit tx, id, commission, :ordered)
  id
}

// What the form for changing an order needs. `pattern` may have been retired since it was chosen.
pub data Changeable {
  order: Order,
  pattern: Pattern,
  knitter: Text?,
  gauge: Gauge?,
  is_approved: Bool,
}

export query to_change(user: User, db: State, id: Text) -> Changeable {
  claim if succeeds { facts.is_customer(db, user.id, id) }
  claim if succeeds {
    facts.commission(db, id)?.design.measurements == result.order.measurements
  }

  saved = access.as_customer(db, user, id)
  saved.check_planning()
  Changeable {
    order: Order(saved.design),
    pattern: saved.design.pattern,
    knitter: saved.knitter_id.map(knitter_id => account.name_of(db, knitter_id)),
    gauge: saved.gauge,
    is_approved: saved.approved is not none,
  }
}

export mutation change(
  user: User,
  edit db: State,
  edit tx: Tx,
  id: Text,
  edited: Edit<Order>,
) -> Order {
  claim if succeeds { has_order(db, id, result) }
  claim if succeeds { Edit<Order>.over(edited, _, _) returned result }

  // It keeps its own pattern, which may have been retired, unless they chose another.
  spec last = facts.commission(old db, id)?.design.pattern
  claim if succeeds {
    if last?.id == result.pattern_id {
      facts.commission(db, id)?.design.pattern == last
    } else {
      has_pattern_from_book(db, id, result.pattern_id)
    }
  }

  // The gauge stays just if the pattern does. The knitter stays, and no other sweater is touched.
  claim if succeeds {
    facts.commission(old db, id) is some(before)
      and facts.commission(db, id) is some(after)
      and after.knitter_id == before.knitter_id
      and after.gauge == if after.design.pattern == last { before.gauge } else { none }
  }

  claim if succeeds { db.commissions.differs_only_at(old db.commissions, id) }

  was = access.as_customer(db, user, id)
  was.check_planning()
  order = edited.over(Order(was.design))
  keeps_pattern = order.pattern_id == was.design.pattern.id
  pattern = if keeps_pattern {
    copy was.design.pattern
  } else {
    offered_pattern(db, order.pattern_id)
  }

  changes.save(edit db, edit tx, id, was, was.with_design(order.design(pattern)))
  order
}

export mutation approve(
  user: User,
  edit db: State,
  edit tx: Tx,
  seen: Seen<Version>,
  repeats: Int,
) {
  spec id = seen.value.id
  spec revision = seen.value.revision
  spec before = facts.commission(old db, id)

  // They get the size that they chose, from the commission as they saw it.
  claim if succeeds { before?.revision == revision }
  claim if succeeds {
    facts.commission(db, id)?.approved is some(fit)
      and fit.repeats == repeats
      and before is some(saw)
      and saw.sizes().has(fit)
  }

  // The rules would all hold if every approval were refused.
  claim if facts.is_customer(old db, user.id, id)
      and before is some(saw)
      and saw.phase is :planning
      and saw.revision == revision
      and (any fit in saw.sizes() { fit.repeats == repeats }) {
    succeeds
  }

  was = to_decide_on(db, user, seen)
  changes.save(edit db, edit tx, seen.value.id, was, was.with_approval(repeats))
}

export mutation take_back_approval(user: User, edit db: State, edit tx: Tx, seen: Seen<Version>) {
  was = to_decide_on(db, user, seen)
  changes.save(edit db, edit tx, seen.value.id, was, was.without_approval())
}

export mutation cancel(user: User, edit db: State, edit tx: Tx, seen: Seen<Version>) {
  was = to_decide_on(db, user, seen)
  changes.save(edit db, edit tx, seen.value.id, was, was.canceled())
}

// If knitting has started since they looked, that's more use to hear than that something changed.
fn to_decide_on(db: State, user: User, seen: Seen<Version>) -> Commission {
  saved = access.as_customer(db, user, seen.value.id)
  saved.check_planning()
  changes.check_seen(seen, saved)
  saved
}
