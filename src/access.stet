// Who may see and do what. Queries and mutations get their commissions from these functions, and
// don't test the user themselves.
import calls
import server/backend { User }
import server/private_rows { Private }
import ./commission { Commission }
import ./state { State }

// The two people who may see all of a commission.
pub type Party = customer | knitter

pub data Opened { id: Text, commission: Commission, party: Party }

// Returns none unless the user is its customer or its knitter. No role makes a difference.
pub fn open(user: User, id: Str, stored: Private<Commission>) -> Opened? {
  claim if result is some(opened) {
    match opened.party {
      :customer => opened.commission.customer_id == user.id
      :knitter => opened.commission.knitter_id == user.id
    }
  }

  commission = try stored.read(private_rows.read_as(stored.owner))
  if commission.customer_id == user.id { return Opened { id, commission, party: :customer } }
  if commission.knitter_id == user.id { return Opened { id, commission, party: :knitter } }
  none
}

// A stranger is told the same whether or not it exists.
pub fn one(db: State, user: User, id: Str) -> Opened {
  if db.commissions.get(id) is some(stored) and open(user, id, stored) is some(opened) {
    return opened
  }

  fail calls.not_found("You have no such commission. It may have gone to another knitter.")
}

// Those that the user has ordered, and those that they knit.
pub fn all(db: State, user: User) -> List<Opened> {
  ids = db.commissions.all_with_key(it => it.customer, user.id).keys()
    + db.commissions.all_with_key(it => it.knitter, user.id).keys()
  ids.filter_map(id => open(user, id, try db.commissions.get(id)))
}
