// What a knitter does with a commission.
import calls { Edit, Seen }
import server/backend { Tx, User }
import ../share/sizing { Gauge }
import ./access
import ./changes { Version }
import ./facts
import ./state { State }

// The form begins from none until she has entered one.
export mutation set_gauge(
  user: User,
  edit db: State,
  edit tx: Tx,
  id: Text,
  change: Edit<Gauge?>,
) -> Gauge? {
  claim if succeeds {
    result is not none and facts.commission(db, id)?.gauge == result
  }

  claim if succeeds { Edit<Gauge?>.over(change, _, _) returned result }

  was = access.as_knitter(db, user, id)
  was.check_planning()
  gauge = change.over(was.gauge) else fail calls.invalid("Enter your gauge.")
  changes.save(edit db, edit tx, id, was, was.with_gauge(gauge))
  gauge
}

export mutation hand_back(user: User, edit db: State, edit tx: Tx, seen: Seen<Version>) {
  was = access.as_knitter(db, user, seen.value.id)
  was.check_planning()
  changes.check_seen(seen, was)
  changes.save(edit db, edit tx, seen.value.id, was, was.with_knitter(none))
}

// Starts the knitting, or takes it to its next stage.
export mutation move_on(user: User, edit db: State, edit tx: Tx, seen: Seen<Version>) {
  // She can move on just when it's ready, and never casts on a size that she hasn't seen.
  claim succeeds
    == (facts.commission(old db, seen.value.id) is some(before)
      and before.knitter_id == user.id
      and before.revision == seen.value.revision
      and before.status() is :approved | :knitting)

  // Each stage is knitted from the size and the plan that were approved.
  claim if succeeds {
    facts.commission(db, seen.value.id)?.approved is some(fit)
      and facts.commission(old db, seen.value.id)?.approved == fit
  }

  was = access.as_knitter(db, user, seen.value.id)
  now = was.moved_on()
  changes.check_seen(seen, was)
  changes.save(edit db, edit tx, seen.value.id, was, now)
}
