// Proves that a refusal gives nothing away. Nothing calls this code.
import server/backend { User }
import ./access { Decision }
import ./commission { Commission }
import ./facts
import ./journal
import ./orders
import ./state { State }
import ./sweaters

// The queries that name a commission. Add a case for each new one.
pub type Query = sweater | journal | order

fn ask(db: State, user: User, id: Text, query: Query) {
  match query {
    :sweater => { _ = sweaters.one(user, db, id) }
    :journal => { _ = journal.entries(user, db, id) }
    :order => { _ = orders.to_change(user, db, id) }
  }
}

fn refusal<E>(call: fn() fails E) -> E? {
  call() catch failure { return some(failure) }
  none
}

// Someone who isn't its customer or its knitter is refused in the same words, whatever is saved,
// and whether or not there's such a commission.
pub fn stranger_learns_nothing(
  first: State,
  second: State,
  user: User,
  id: Text,
  query: Query,
) -> ProofOnly<Bool> fails nothing {
  claim result

  in_first = refusal(() => ask(first, user, id, query))
  in_second = refusal(() => ask(second, user, id, query))
  proof_only(
    facts.is_party(first, user.id, id)
      or facts.is_party(second, user.id, id)
      or (in_first is not none and identical(in_first, in_second))
  )
}

// A canceled commission's knitter is also refused in the same words, whatever else is saved.
pub fn knitter_of_canceled_learns_nothing(
  first: State,
  second: State,
  user: User,
  id: Text,
  query: Query,
) -> ProofOnly<Bool> fails nothing {
  claim result

  in_first = refusal(() => ask(first, user, id, query))
  in_second = refusal(() => ask(second, user, id, query))
  spec is_hers = facts.is_knitter(first, user.id, id) and facts.is_knitter(second, user.id, id)
  spec applies = is_hers and facts.is_canceled(first, id) and facts.is_canceled(second, id)
  prove if applies { in_first is not none and identical(in_first, in_second) } by { cases query }
  proof_only(not applies or (in_first is not none and identical(in_first, in_second)))
}

// Whether staff can assign or decline a commission, and why not, only depends on its people and its
// phase.
pub fn decision_hides_measurements(
  first: Commission,
  second: Commission,
  decision: Decision,
) -> ProofOnly<Bool> fails nothing {
  claim result

  looks_alike = (first.customer_id, first.knitter_id, first.phase)
    == (second.customer_id, second.knitter_id, second.phase)
  of_first = refusal(() => { _ = decision.applied_to(first) })
  of_second = refusal(() => { _ = decision.applied_to(second) })
  proof_only(not looks_alike or identical(of_first, of_second))
}
