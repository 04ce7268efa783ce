// How a saved commission may change. Each function compares it before a change and after, and
// `State.rules` holds every mutation to them. They say what NOTES.md promises, and don't call the
// steps in commission.stet, so that a slip there can't hide in both.
import ../share/sizing
import ./commission { Commission }

pub fn is_fresh_order(added: Commission, user_id: Str) -> Bool {
  added.customer_id == user_id and added.knitter_id is none and added.phase is :planning
}

pub fn approves_only_whats_offered(was: Commission, now: Commission) -> Bool {
  fit = now.approved else return true
  gauge = now.gauge else return false
  now.approved == was.approved
    or sizing.offered(now.design.measurements, gauge, now.design.pattern.chart.repeat).has(fit)
}

// So someone who names the revision that's saved has seen all that's saved.
pub fn has_new_revision(was: Commission, now: Commission) -> Bool { now.revision > was.revision }

pub fn cancels_stale_approval(was: Commission, now: Commission) -> Bool {
  now.approved is none or has_same_terms(was, now)
}

fn has_same_terms(was: Commission, now: Commission) -> Bool {
  now.gauge == was.gauge
    and now.design.pattern == was.design.pattern
    and now.design.measurements == was.design.measurements
    and now.knitter_id == was.knitter_id
}

// Between them, the rules keep an approved size, with its plan, among those that are now on offer.
// So nobody knits a plan that was made for other measurements, another gauge or another pattern.
pub proof fn approval_stays_on_offer(was: Commission, now: Commission) {
  require has_approval_on_offer(was)
  require approves_only_whats_offered(was, now) and cancels_stale_approval(was, now)
  claim has_approval_on_offer(now)
}

spec fn has_approval_on_offer(saved: Commission) -> Bool {
  fit = saved.approved else return true
  gauge = saved.gauge else return false
  sizing.offered(saved.design.measurements, gauge, saved.design.pattern.chart.repeat).has(fit)
}

// This covers the change that starts the knitting too.
pub fn is_fixed_once_started(was: Commission, now: Commission) -> Bool {
  if was.phase is :planning and now.phase is not :started(_) { return true }
  now.design == was.design
    and now.knitter_id == was.knitter_id
    and now.gauge == was.gauge
    and now.approved == was.approved
}

pub fn only_moves_forward(was: Commission, now: Commission) -> Bool {
  match (was.phase, now.phase) {
    (:planning, :started(first)) => first is :body
    (:planning, _) => true
    (:started(from), :started(to)) => 0 <= Int(to) - Int(from) <= 1
    (from, to) => from == to
  }
}

// Anyone else's change can only take an approval away by changing what was approved.
pub fn leaves_customers_part(was: Commission, now: Commission) -> Bool {
  now.design == was.design
    and (now.approved == was.approved or (now.approved is none and not has_same_terms(was, now)))
    and (now.phase is :canceled) == (was.phase is :canceled)
}

pub fn only_declines(was: Commission, now: Commission) -> Bool {
  was.knitter_id is none
    and now.knitter_id is none
    and now.phase is :canceled
    and now.design == was.design
}

// A gauge may go when its knitter or its pattern does.
pub fn leaves_knitters_part(was: Commission, now: Commission) -> Bool {
  now.stage() == was.stage()
    and (now.gauge == was.gauge
      or now.knitter_id != was.knitter_id
      or (now.gauge is none and now.design.pattern != was.design.pattern))
}

pub fn drops_last_patterns_gauge(was: Commission, now: Commission) -> Bool {
  now.design.pattern == was.design.pattern or now.gauge is none
}

pub fn drops_last_knitters_gauge(was: Commission, now: Commission) -> Bool {
  now.knitter_id == was.knitter_id or now.gauge is none
}

// A knitter may hand a commission back, but not pass it on.
pub fn chooses_no_knitter(was: Commission, now: Commission, user_id: Str) -> Bool {
  now.knitter_id == was.knitter_id or (now.knitter_id is none and was.knitter_id == user_id)
}
