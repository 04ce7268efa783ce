// What a knitter does with a commission.
import calls { Edit, Seen }
import server/backend { Tx, User }
import ../share/sizing { Gauge }
import ./access
import ./changes { Version }
import ./facts
import ./state { State }

// The form begins from none until she has entered one. `pattern_id` is the pattern that it showed,
// and so the one that she swatched.
export mutation set_gauge(
  user: User,
  edit db: State,
  edit tx: Tx,
  id: Text,
  pattern_id: Text,
  change: Edit<Gauge?>,
) -> Gauge? {
  // It only goes to this sweater, and only while that's hers and in the pattern that she swatched.
  claim if succeeds {
    facts.can_take_gauge(old db, user.id, id, pattern_id)
      and facts.commission(db, id)?.design.pattern.id == pattern_id
      and db.commissions.differs_only_at(old db.commissions, id)
  }

  claim if succeeds {
    result is not none and facts.commission(db, id)?.gauge == result
  }

  claim if succeeds { Edit<Gauge?>.over(change, _, _) returned result }

  was = access.as_knitter(db, user, id)
  was.check_planning()
  if was.design.pattern.id != pattern_id {
    fail calls.invalid("This sweater's pattern has changed, so your gauge wasn't saved.")
  }

  gauge = change.over(was.gauge) else fail calls.invalid("Enter your gauge.")
  changes.save(edit db, edit tx, id, was, was.with_gauge(gauge))
  gauge
}

// A sweater that a shared gauge would go to.
pub data Gaugeable { key id: Text, gauge: Gauge?, is_approved: Bool }

export query to_gauge(user: User, db: State, pattern_id: Text) -> List<Gaugeable> {
  claim succeeds and every row in result { facts.can_take_gauge(db, user.id, row.id, pattern_id) }

  access.to_gauge(db, user, pattern_id).map(it => Gaugeable {
    id: it.id,
    gauge: it.commission.gauge,
    is_approved: it.commission.approved is not none,
  })
}

// The sweater that she's entering a gauge on, as her form showed it. Its customer can change the
// pattern at any time, and her swatch is only of the one that she saw.
pub data SweaterAsShown { key id: Text, pattern_id: Text, gauge: Gauge? }

// Saves her gauge on this sweater, and on her others in its pattern. Returns how many of those
// others took it.
export mutation share_gauge(
  user: User,
  edit db: State,
  edit tx: Tx,
  seen: Seen<SweaterAsShown>,
  entered: Gauge?,
) -> Int {
  spec shown = seen.value

  // It's accepted just for a sweater of hers that's as she saw it, and can still take a gauge.
  claim succeeds
    == (facts.can_take_gauge(old db, user.id, shown.id, shown.pattern_id)
      and facts.commission(old db, shown.id)?.gauge == shown.gauge
      and entered is not none)

  claim if succeeds {
    every id: Text {
      if facts.is_listed_for(old db, user.id, id)
          and facts.can_take_gauge(old db, user.id, id, shown.pattern_id) {
        facts.commission(db, id)?.gauge == entered
      }
    }
  }

  // Nothing else is touched: not another knitter's, another pattern's, or one that had this gauge.
  claim if succeeds {
    every id: Text {
      identical(db.commissions.row(id), (old db).commissions.row(id))
        or (facts.can_take_gauge(old db, user.id, id, shown.pattern_id)
          and facts.commission(old db, id)?.gauge != entered)
    }
  }

  // No sweater is given another's measurements.
  claim if succeeds {
    every id: Text {
      facts.commission(db, id)?.design == facts.commission(old db, id)?.design
    }
  }

  SweaterAsShown { id, pattern_id, .. } = seen.value
  was = access.as_knitter(db, user, id)
  was.check_planning()
  seen.check_unchanged(
    SweaterAsShown { id, pattern_id: was.design.pattern.id, gauge: was.gauge },
    message: "This sweater's pattern or gauge has changed. Look at it again before you save.",
  )

  gauge = entered else fail calls.invalid("Enter your gauge.")
  takers = access.to_gauge(db, user, pattern_id).filter(it => it.commission.gauge != gauge)
  for done, taker in takers {
    // Each that should take it has done so, or is still to come.
    invariant every other: Text {
      if facts.is_listed_for(old db, user.id, other)
          and facts.can_take_gauge(old db, user.id, other, pattern_id) {
        facts.commission(db, other)?.gauge == gauge
          or any i in done..takers.size { takers[i].id == other }
      }
    }

    changes.save(edit db, edit tx, taker.id, taker.commission, taker.commission.with_gauge(gauge))
  }

  takers.count(it => it.id != id)
}

export mutation hand_back(user: User, edit db: State, edit tx: Tx, seen: Seen<Version>) {
  was = access.as_knitter(db, user, seen.value.id)
  was.check_planning()
  changes.check_seen(seen, was)
  changes.save(edit db, edit tx, seen.value.id, was, was.with_knitter(none))
}

// Starts the knitting, or takes it to its next stage.
export mutation move_on(user: User, edit db: State, edit tx: Tx, seen: Seen<Version>) {
  // She can move on just when it's ready, and never casts on a size that she hasn't seen.
  claim succeeds
    == (facts.commission(old db, seen.value.id) is some(before)
      and before.knitter_id == user.id
      and before.revision == seen.value.revision
      and before.status() is :approved | :knitting)

  // Each stage is knitted from the size and the plan that were approved.
  claim if succeeds {
    facts.commission(db, seen.value.id)?.approved is some(fit)
      and facts.commission(old db, seen.value.id)?.approved == fit
  }

  was = access.as_knitter(db, user, seen.value.id)
  now = was.moved_on()
  changes.check_seen(seen, was)
  changes.save(edit db, edit tx, seen.value.id, was, now)
}
