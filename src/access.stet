// Who may see and do what. Queries and mutations get their commissions from these functions, and
// don't test the user themselves.
import calls
import server/backend { Staff, Tx, User }
import server/members { Member }
import server/private_rows { Private }
import ../share/colorway { Colorway }
import ../share/design { Design, Wearer }
import ../share/pattern { Pattern }
import ../share/progress { Stage, Status }
import ./account
import ./changes
import ./commission { Commission }
import ./facts
import ./roles { Role }
import ./state { JournalEntry, State }

// ## Customers and knitters

// The two people who may see all of a commission. Once it's canceled, only its customer may.
pub type Party = customer | knitter

pub data Opened { id: Text, commission: Commission, party: Party }

// It's the commission that's saved under its id, and the user is that party to it.
pub spec fn Opened.is_saved_for(self, db: State, user_id: Str) -> Bool {
  facts.commission(db, @id) == @commission and match @party {
    :customer => @commission.customer_id == user_id
    :knitter => @commission.knitter_id == user_id and @commission.phase is not :canceled
  }
}

// All that its knitter still sees of a canceled commission, so that she knows which work to drop.
pub data Dropped { id: Text, customer: Text, wearer: Wearer, pattern: Pattern, colorway: Colorway }

// It was the user's to knit, and has nothing but these parts of its own order.
pub spec fn Dropped.is_true_for(self, db: State, user_id: Str) -> Bool {
  facts.commission(db, @id) is some(saved)
    and saved.knitter_id == user_id
    and saved.phase is :canceled
    and self == Dropped {
      id: @id,
      customer: db.names.row(saved.customer_id) else "",
      wearer: saved.design.wearer,
      pattern: saved.design.pattern,
      colorway: saved.design.colorway,
    }
}

// How much of a commission someone may see.
pub type Sight = whole(Opened) | dropped(Dropped)

pub table Sight.id(self) -> Text {
  :whole(opened)    => opened.id
  :dropped(dropped) => dropped.id
}

// Returns none unless the user is its customer or its knitter. No role makes a difference.
pub fn open(db: State, user: User, id: Str, stored: Private<Commission>) -> Sight? {
  spec kept = facts.inside(stored)
  claim (result is not none) == (kept.customer_id == user.id or kept.knitter_id == user.id)
  claim (result is some(:dropped(_))) == (kept.knitter_id == user.id and kept.phase is :canceled)
  claim if result is some(:dropped(dropped)) {
    Design { wearer, pattern, colorway, .. } = kept.design
    customer = db.names.row(kept.customer_id) else ""
    dropped == Dropped { id, customer, wearer, pattern, colorway }
  }

  claim if result is some(:whole(opened)) { opened.id == id and opened.commission == kept }
  claim if result is some(:whole(opened)) {
    match opened.party {
      :customer => opened.commission.customer_id == user.id
      :knitter => opened.commission.knitter_id == user.id
    }
  }

  commission = try stored.read(private_rows.read_as(stored.owner))
  if commission.customer_id == user.id {
    return :whole(Opened { id, commission, party: :customer })
  }

  if commission.knitter_id != user.id { return none }
  if commission.phase is not :canceled { return :whole(Opened { id, commission, party: :knitter }) }
  Design { wearer, pattern, colorway, .. } = commission.design
  customer = account.name_of(db, commission.customer_id)
  :dropped(Dropped { id, customer, wearer, pattern, colorway })
}

// A stranger is told the same whether or not it exists.
pub fn one(db: State, user: User, id: Str) -> Opened {
  claim succeeds == facts.may_see(db, user.id, id)
  claim if succeeds { result.id == id and result.is_saved_for(db, user.id) }

  if db.commissions.get(id) is some(stored) and open(db, user, id, stored) is some(sight) {
    // This isn't `invalid`, after which a screen that's open would go on showing what it had.
    :whole(opened) = sight else fail calls.forbidden("This commission has been canceled.")
    return opened
  }

  fail calls.not_found("You have no such commission. It may have gone to another knitter.")
}

pub fn as_customer(db: State, user: User, id: Str) -> Commission {
  claim succeeds == facts.is_customer(db, user.id, id)
  claim if succeeds { facts.commission(db, id) == result }

  opened = one(db, user, id)
  if opened.party is not :customer { fail calls.forbidden("Only its customer can do that.") }
  opened.commission
}

pub fn as_knitter(db: State, user: User, id: Str) -> Commission {
  claim succeeds == (facts.is_knitter(db, user.id, id) and not facts.is_canceled(db, id))
  claim if succeeds { facts.commission(db, id) == result }

  opened = one(db, user, id)
  if opened.party is not :knitter { fail calls.forbidden("Only its knitter can do that.") }
  opened.commission
}

// Those that the user has ordered, and those that they knit.
pub fn all(db: State, user: User) -> List<Sight> {
  claim every sight in result {
    match sight {
      :whole(opened) => opened.is_saved_for(db, user.id)
      :dropped(dropped) => dropped.is_true_for(db, user.id)
    }
  }

  claim every id: Text {
    if facts.is_listed_for(db, user.id, id) {
      any sight in result { sight.id() == id }
    }
  }

  ids = db.commissions.all_with_key(it => it.customer, user.id).keys()
    + db.commissions.all_with_key(it => it.knitter, user.id).keys()
  prove every id: Text {
    if facts.is_listed_for(db, user.id, id) { ids.has(id) }
  }

  ids.filter_map(id => open(db, user, id, try db.commissions.get(id)))
}

// Those in one pattern that the user is to knit, and whose gauge can still be changed.
pub fn to_gauge(db: State, user: User, pattern_id: Str) -> List<Opened> {
  claim every opened in result {
    opened.is_saved_for(db, user.id) and facts.can_take_gauge(db, user.id, opened.id, pattern_id)
  }

  claim every id: Text {
    if facts.is_listed_for(db, user.id, id) and facts.can_take_gauge(db, user.id, id, pattern_id) {
      any opened in result { opened.id == id }
    }
  }

  all(db, user).filter_map(sight => {
    :whole(opened) = sight else return none
    Commission { design, phase, .. } = opened.commission
    if opened.party is not :knitter or phase is not :planning { return none }
    if design.pattern.id == pattern_id { some(copy opened) } else { none }
  })
}

// Each entry with its id, from the oldest on.
pub fn journal(db: State, user: User, id: Str) -> List<(Text, JournalEntry)> {
  claim if succeeds { one(db, user, id) returned _ }
  claim succeeds == facts.may_see(db, user.id, id)
  claim if succeeds {
    every (entry_id, entry) in result { facts.entry(db, id, entry_id) == entry }
  }

  claim if succeeds {
    every entry_id: Text {
      if facts.entry(db, id, entry_id) is not none {
        any found in result { found.0 == entry_id }
      }
    }
  }

  reader = private_rows.read_as(one(db, user, id).commission.customer_id)
  rows = db.journal.all().under(id).to_list()
  rows.map(((key, stored)) => {
    (key.1, copy (stored.read(reader) else panic("a journal is its customer's")))
  })
}

// ## Staff
// They're never handed a Commission, only a Summary.

pub data Summary {
  id: Text,
  customer_id: Text,
  knitter_id: Text?,
  pattern: Text,
  colorway: Colorway,
  status: Status,
  stage: Stage?,
  ordered_at: Moment,
  changed_at: Moment,
}

pub fn summarize(_staff: Staff, id: Str, stored: Private<Commission>) -> Summary {
  claim result == summary_of(id, facts.inside(stored))

  summary_of(id, stored.read(private_rows.read_as(stored.owner)) else never)
}

fn summary_of(id: Str, commission: Commission) -> Summary {
  Summary {
    id,
    customer_id: commission.customer_id,
    knitter_id: commission.knitter_id,
    pattern: commission.design.pattern.name,
    colorway: commission.design.colorway,
    status: commission.status(),
    stage: commission.stage(),
    ordered_at: commission.ordered_at,
    changed_at: commission.changed_at,
  }
}

// A summary is the same whatever the measurements are, and whichever size has been approved.
pub proof fn summary_hides_measurements(id: Str, first: Commission, second: Commission) {
  require second.customer_id == first.customer_id and second.knitter_id == first.knitter_id
  require second.design.pattern == first.design.pattern
    and second.design.colorway == first.design.colorway
  require (second.gauge is none) == (first.gauge is none)
  require (second.approved is none) == (first.approved is none) and second.phase == first.phase
  require second.ordered_at == first.ordered_at and second.changed_at == first.changed_at
  claim summary_of(id, second) == summary_of(id, first)
}

pub fn summary(db: State, staff: Staff, id: Str) -> Summary {
  summarize(staff, id, db.commissions.get(id) else fail calls.not_found())
}

pub fn summaries(db: State, staff: Staff) -> List<Summary> {
  db.commissions.all().map(row => summarize(staff, row.key(), row.value()))
}

pub fn summaries_for_knitter(db: State, staff: Staff, knitter_id: Str) -> List<Summary> {
  db.commissions
    .all_with_key(it => it.knitter, knitter_id)
    .map(row => summarize(staff, row.key(), row.value()))
}

pub type Decision = assign(knitter_id: Text?) | decline

pub fn Decision.applied_to(self, was: Commission) -> Commission {
  match self {
    :assign(knitter_id) => was.with_knitter(knitter_id)
    :decline => was.declined()
  }
}

pub fn can_take_work(member: Member) -> Bool {
  roles.with_rank(member.role) is :knitter and not member.disabled and not member.invited
}

// This saves the change itself, so that its caller doesn't see inside the commission.
pub fn decide(edit db: State, edit tx: Tx, _staff: Staff, id: Str, decision: Decision) {
  // Its knitter sees the measurements, so staff can't give it to themselves or to a customer. This
  // is their only way to change someone's commission, so it covers any mutation that's added later.
  claim if succeeds and decision is :assign(some(chosen)) {
    (old tx.members).get(chosen) is some(member)
      and Role.knitter.rank() <= member.role < Role.coordinator.rank()
      and not member.disabled
      and not member.invited
  }

  if decision is :assign(some(chosen))
      and not (tx.members.get(chosen) is some(member) and can_take_work(member)) {
    fail calls.invalid("That person isn't one of the association's knitters now.")
  }

  stored = db.commissions.get(id) else fail calls.not_found()
  was = stored.read(private_rows.read_as(stored.owner)) else never
  changes.save(edit db, edit tx, id, was, decision.applied_to(was))
}
