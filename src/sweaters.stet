// What a customer and their knitter see of a commission.
import server/backend { User }
import server/members { Members }
import ../share/design { Design }
import ../share/plan_rules
import ../share/progress { Lapse, Stage, Status }
import ../share/sizing { Fit, Gauge }
import ./absence
import ./access { Opened, Sight }
import ./account
import ./changes { Version }
import ./facts
import ./state { database, State }

pub type Party = access.Party
pub type Dropped = access.Dropped

// `party` says which of the two is looking.
pub data Sweater {
  key id: Text,
  party: Party,
  customer: Text,
  knitter: Text?,
  design: Design,
  gauge: Gauge?,
  sizes: List<Fit>,
  approved: Fit?,
  lapse: Lapse?,
  status: Status,
  stage: Stage?,
  ordered_at: Moment,
  changed_at: Moment,
  version: Version,
}

// It's the user's to see, and has what's saved under its id. Its sizes are all of those for that
// commission's own measurements, gauge and pattern.
spec fn Sweater.is_true_for(self, db: State, user_id: Str) -> Bool {
  saved = facts.commission(db, @id) else return false
  has_own_sizes = if saved.gauge is some(gauge) {
    @sizes == sizing.offered(saved.design.measurements, gauge, saved.design.pattern.chart.repeat)
  } else {
    @sizes.is_empty()
  }

  has_own_sizes
    and (@design, @gauge, @approved) == (saved.design, saved.gauge, saved.approved)
    and @version == Version { id: @id, revision: saved.revision }
    and match @party {
      :customer => saved.customer_id == user_id
      :knitter => saved.knitter_id == user_id and saved.phase is not :canceled
    }
}

// Whatever works them out, nobody is sent a size whose yoke wouldn't close.
spec fn Sweater.has_whole_repeats(self) -> Bool {
  every fit in @sizes {
    fit.repeats >= 1 and fit.stitches == fit.repeats * @design.pattern.chart.repeat
  }
}

// Once the four measurements are given, each size has a plan whose yoke closes, and whose sleeve is
// no narrower than the arm.
spec fn Sweater.has_sound_plans(self) -> Bool {
  every fit in @sizes {
    if @design.measurements.tailoring is some(tailoring) {
      fit.plan is some(plan)
        and @gauge is some(gauge)
        and plan_rules.closes_and_fits(
          plan, fit.stitches, tailoring, gauge, @design.pattern.chart.repeat,
        )
    } else {
      fit.plan is none
    }
  }
}

fn shown(db: State, opened: Opened) -> Sweater {
  saved = opened.commission
  Sweater {
    id: opened.id,
    party: opened.party,
    customer: account.name_of(db, saved.customer_id),
    knitter: saved.knitter_id.map(id => account.name_of(db, id)),
    design: saved.design,
    gauge: saved.gauge,
    sizes: saved.sizes(),
    approved: saved.approved,
    lapse: saved.lapse,
    status: saved.status(),
    stage: saved.stage(),
    ordered_at: saved.ordered_at,
    changed_at: saved.changed_at,
    version: Version { id: opened.id, revision: saved.revision },
  }
}

export query one(user: User, db: State, id: Text) -> Sweater {
  claim succeeds == facts.may_see(db, user.id, id)
  claim if succeeds { result.id == id and result.is_true_for(db, user.id) }
  claim if succeeds { result.has_whole_repeats() and result.has_sound_plans() }

  shown(db, access.one(db, user, id))
}

pub type Item = sweater(Sweater) | dropped(Dropped)

pub data Listed { key id: Text, item: Item }

fn listed(db: State, sight: Sight) -> Listed {
  item: Item = match sight {
    :whole(opened) => :sweater(shown(db, opened))
    :dropped(dropped) => :dropped(dropped)
  }

  Listed { id: sight.id(), item }
}

// The newest order comes first.
export query mine(user: User, db: State) -> List<Listed> {
  claim succeeds and every row in result {
    match row.item {
      :sweater(sweater) => sweater.id == row.id and sweater.is_true_for(db, user.id)
      :dropped(dropped) => dropped.id == row.id and dropped.is_true_for(db, user.id)
    }
  }

  claim succeeds and every id: Text {
    if facts.is_listed_for(db, user.id, id) {
      any row in result { row.id == id }
    }
  }

  access.all(db, user).map(sight => listed(db, sight)).sorted_by(it => it.id[..]).reversed()
}

// The user's sweaters that are stalled. It's a query of its own
// because one that takes `db` can't read the accounts. The page may get it a moment after the
// sweaters, so it has their versions, and can't be taken for news of the next knitter.
export query stalled(user: User) -> List<Version> {
  stalled_in(database.state(), database.members(), user)
}

fn stalled_in(db: State, accounts: Members, user: User) -> List<Version> {
  claim every version in result {
    facts.may_see(db, user.id, version.id) and is_stalled(db, accounts, version)
  }

  claim every version: Version {
    if facts.is_listed_for(db, user.id, version.id) and is_stalled(db, accounts, version) {
      result.has(version)
    }
  }

  access.all(db, user).filter_map(sight => {
    :whole(Opened { id, commission, .. }) = sight else return none
    if not absence.is_stalled(accounts, commission.knitter_id, commission.status()) { return none }
    some(Version { id, revision: commission.revision })
  })
}

// This doesn't call absence.stet, so that a slip there can't hide in both.
spec fn is_stalled(db: State, accounts: Members, version: Version) -> Bool {
  facts.commission(db, version.id) is some(saved)
    and saved.revision == version.revision
    and saved.phase is not :canceled | :started(:finished)
    and saved.knitter_id is some(knitter_id)
    and accounts.get(knitter_id)?.disabled == true
}
