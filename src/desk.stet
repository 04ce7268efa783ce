// The coordinators' desk, where commissions get their knitters. Nothing here has a measurement.
import calls { Seen }
import fields
import server/backend { Staff, Tx }
import server/members { Members }
import ../share/progress { Stage, Status }
import ./absence
import ./access { Summary }
import ./account
import ./facts
import ./state { database, State }

// How a commission was saved when a coordinator looked at it. The page sends this back with their
// decision, which is refused if it has changed.
pub data Assignment { key id: Text, knitter_id: Text?, status: Status }

// `status` is the one to show and count, and differs from the assignment's while it's stalled.
// absence.stet says what that and `has_lost_knitter` mean.
pub data Line {
  assignment: Assignment,
  status: Status,
  customer: Text,
  pattern: Text,
  colors: Text,
  knitter: Text?,
  has_lost_knitter: Bool,
  stage: Stage?,
  ordered_at: Moment,
  changed_at: Moment,
}

pub Line is fields.Fields

// Two can have the same name, but not the same address. `workload` counts her commissions that
// aren't over.
pub data Knitter { key id: Text, name: Text, email: Text, workload: Int }

pub data Desk { lines: List<Line>, knitters: List<Knitter> }

// The knitter with the least to do comes first.
export query overview(staff: Staff) -> Desk {
  (db, accounts) = (database.state(), database.members())
  summaries = access.summaries(db, staff)
  knitters = accounts.list().items.filter(access.can_take_work).map(member => Knitter {
    id: member.id,
    name: account.name_of(db, member.id),
    email: member.name,
    workload: summaries.count(it => it.knitter_id == member.id and not it.status.is_over()),
  })

  Desk {
    lines: summaries.map(summary => line_for(db, accounts, summary)),
    knitters: knitters.sorted_by(knitter => (knitter.workload, knitter.name[..])),
  }
}

// It doesn't take `db`, since a query that does can't read the accounts.
export query count_waiting(staff: Staff) -> Int {
  accounts = database.members()
  access.summaries(database.state(), staff)
    .count(summary => shown_status(accounts, summary) is :needs_knitter)
}

fn shown_status(accounts: Members, summary: Summary) -> Status {
  summary.status.shown(absence.is_stalled(accounts, summary.knitter_id, summary.status))
}

fn line_for(db: State, accounts: Members, summary: Summary) -> Line {
  Line {
    assignment: assignment_of(summary),
    status: shown_status(accounts, summary),
    customer: account.name_of(db, summary.customer_id),
    pattern: summary.pattern,
    colors: summary.colorway.label,
    knitter: summary.knitter_id.map(id => account.name_of(db, id)),
    has_lost_knitter: absence.has_lost_knitter(accounts, summary.knitter_id, summary.status),
    stage: summary.stage,
    ordered_at: summary.ordered_at,
    changed_at: summary.changed_at,
  }
}

fn assignment_of(summary: Summary) -> Assignment {
  Assignment { id: summary.id, knitter_id: summary.knitter_id, status: summary.status }
}

// With no knitter, this takes the commission back from the one who has it.
export mutation assign(
  staff: Staff,
  edit db: State,
  edit tx: Tx,
  seen: Seen<Assignment>,
  knitter_id: Text?,
) {
  // `access.decide` has the claim about who can be given a commission.
  claim if succeeds { access.decide(decision: :assign(knitter_id)) returned _ }
  claim if succeeds {
    facts.commission(db, seen.value.id) is some(now) and now.knitter_id == knitter_id
  }

  id = seen.value.id
  seen.check_unchanged(assignment_of(access.summary(db, staff, id)))
  access.decide(edit db, edit tx, staff, id, :assign(knitter_id))
}

export mutation decline(staff: Staff, edit db: State, edit tx: Tx, seen: Seen<Assignment>) {
  id = seen.value.id
  seen.check_unchanged(assignment_of(access.summary(db, staff, id)))
  access.decide(edit db, edit tx, staff, id, :decline)
}
