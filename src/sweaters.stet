// What a customer and their knitter see of a commission.
import server/backend { User }
import ../share/design { Design }
import ../share/progress { Lapse, Stage, Status }
import ../share/sizing { Fit, Gauge }
import ./access { Opened }
import ./account
import ./changes { Version }
import ./state { State }

pub type Party = access.Party

// `party` says which of the two is looking.
pub data Sweater {
  key id: Text,
  party: Party,
  customer: Text,
  knitter: Text?,
  design: Design,
  gauge: Gauge?,
  sizes: List<Fit>,
  approved: Fit?,
  lapse: Lapse?,
  status: Status,
  stage: Stage?,
  ordered_at: Moment,
  changed_at: Moment,
  version: Version,
}

fn shown(db: State, opened: Opened) -> Sweater {
  saved = opened.commission
  Sweater {
    id: opened.id,
    party: opened.party,
    customer: account.name_of(db, saved.customer_id),
    knitter: saved.knitter_id.map(id => account.name_of(db, id)),
    design: saved.design,
    gauge: saved.gauge,
    sizes: saved.sizes(),
    approved: saved.approved,
    lapse: saved.lapse,
    status: saved.status(),
    stage: saved.stage(),
    ordered_at: saved.ordered_at,
    changed_at: saved.changed_at,
    version: Version { id: opened.id, revision: saved.revision },
  }
}

export query one(user: User, db: State, id: Text) -> Sweater { shown(db, access.one(db, user, id)) }

// The newest order comes first.
export query mine(user: User, db: State) -> List<Sweater> {
  access.all(db, user).map(opened => shown(db, opened)).sorted_by(it => it.id[..]).reversed()
}
