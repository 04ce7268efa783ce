// These tests break each rule in `State.rules` on purpose. The mutations never do, so nothing else
// would notice if a rule were weakened or removed.
import ../share/design { Design }
import ../share/plan { Plan, anns_measurements }
import ../share/progress { Stage }
import ../share/sizing { Fit }
import ./commission { approved, gauged, ordered }
import ./patterns { plaid }

// Returns whether the rules let `user_id` make this edit, starting from a State with one pattern,
// and one commission of Ann's that has an entry by Sif, its knitter.
fn is_allowed(user_id: Str, role: Int = 0, make_edit: fn(edit State)) -> Bool {
  var before = state_with(gauged())
  before.patterns.insert("plaid", PatternRow { pattern: plaid() })
  before.journal.insert(("1", "1"), entry_by("sif"))
  var after = copy before, tx = saved_state.fake_tx(user_id, Moment.epoch(), role)
  make_edit(edit after)
  saved_state.run_rules(before, after, edit tx)
  tx.broken_rule is none  // It's an Error, whose text() is the rule's message, or else its name.
}

test "only staff can set someone else's name" {
  expect is_allowed("ann", current => current.names.put("ann", "Ann"))
  expect not is_allowed("bo", current => current.names.put("ann", "Ann"))
  expect is_allowed("bo", Role.coordinator.rank(), current => current.names.put("ann", "Ann"))
}

test "only an admin can make someone a knitter" {
  giver = each(Role.all)
  var tx = saved_state.fake_tx("kata", Moment.epoch(), giver.rank())
  added = members.add_account(edit tx, "sif@example.com", members.no_password(), database)
  members.set_role(edit tx, added.id, Role.knitter.rank(), members.allowed_by_app(), database)
  saved_state.run_rules(State {}, State {}, edit tx)
  expect (tx.broken_rule is none) == (giver is :admin)
}

test "once there are patterns, only staff can add or retire one" {
  (added, retired) =
    (PatternRow { pattern: plaid() }, PatternRow { pattern: plaid(), is_retired: true })
  expect is_allowed("bo", Role.coordinator.rank(), current => current.patterns.put("more", added))
  expect is_allowed(
    "bo",
    Role.coordinator.rank(),
    current => current.patterns.put("plaid", retired),
  )
  expect not is_allowed(each("bo", ""), current => current.patterns.put("more", added))
  expect not is_allowed(each("bo", ""), current => current.patterns.put("plaid", retired))
}

test "a pattern is never redrawn or removed" {
  redrawn = PatternRow { pattern: plaid(repeat: 9) }
  expect not is_allowed("bo", Role.admin.rank(), current => current.patterns.put("plaid", redrawn))
  expect not is_allowed("bo", Role.admin.rank(), current => current.patterns.remove("plaid"))
}

test "the journal is only added to, and in one's own name" {
  expect is_allowed("ann", current => current.journal.put(("1", "2"), entry_by("ann")))
  expect not is_allowed("sif", current => current.journal.put(("1", "2"), entry_by("ann")))
  expect not is_allowed("ann", current => current.journal.put(("1", "1"), entry_by("ann")))
  expect not is_allowed("sif", current => current.journal.remove(("1", "1")))
}

test "an entry is its commission's, and only its two people write messages" {
  (writer, stranger) = (each("ann", "sif"), each("una", "kata"))
  expect is_allowed(writer, current => current.journal.put(("1", "2"), entry_by(writer)))
  expect not is_allowed(writer, current => current.journal.put(("2", "1"), entry_by(writer)))
  expect not is_allowed(
    stranger,
    Role.admin.rank(),
    current => current.journal.put(("1", "2"), entry_by(stranger)),
  )

  news = JournalEntry { at: Moment.epoch(), author_id: "kata", news: :assigned("sif") }
  expect is_allowed("kata", current => current.journal.put(("1", "2"), Private("ann", news)))
  expect not is_allowed("kata", current => current.journal.put(("1", "2"), Private("bo", news)))
}

test "a canceled commission takes no messages" {
  (writer, before) = (each("ann", "sif"), state_with(approved().canceled()))
  var after = copy before
  after.journal.put(("1", "2"), entry_by(writer))
  expect rule_between(writer, before, after).contains("takes no messages")
}

fn entry_by(author_id: Str) -> Private<JournalEntry> {
  Private("ann", JournalEntry { at: Moment.epoch(), author_id, news: :message("Hello") })
}

// ## Commissions
// Ann is the customer, Sif is the knitter, and Kata is a coordinator.

// Returns the name of the rule that stops `user_id` from turning one commission into the other,
// as its next revision.
fn rule_against(user_id: Str, was: Commission?, now: Commission?) -> Text {
  revised = now.map(it => Commission { ..it, revision: it.revision + 1 })
  rule_between(user_id, state_with(was), state_with(revised))
}

fn rule_between(user_id: Str, before: State, after: State) -> Text {
  role = if user_id == "kata" { Role.coordinator.rank() } else { 0 }
  var tx = saved_state.fake_tx(user_id, Moment.epoch(), role)
  saved_state.run_rules(before, after, edit tx)
  if tx.broken_rule is some(rule) { "{rule.text()}" } else { "none" }
}

fn state_with(commission: Commission?) -> State {
  var sample = State {}
  if commission is some(row) { sample.commissions.put("1", Private(row.customer_id, row)) }
  sample
}

fn recolored(commission: Commission) -> Commission {
  var changed = copy commission
  changed.design.colorway = :moss
  changed
}

fn at_stage(stage: Stage) -> Commission { Commission { ..approved(), phase: :started(stage) } }

test "a commission is ordered in one's own name, and stays in it" {
  expect rule_against("ann", none, ordered()) == "none"
  expect rule_against("bo", none, ordered()).contains("own name")
  expect rule_against("ann", none, gauged()).contains("own name")
  expect rule_against("ann", ordered(), none).contains("own name")
  expect rule_against("ann", ordered(), Commission { ..ordered(), customer_id: "bo" })
    .contains("own name")
}

test "a commission's row is its customer's, so that it's on their list" {
  var misfiled = State {}
  misfiled.commissions.put("1", Private("bo", ordered()))
  expect rule_between("ann", State {}, misfiled).contains("own name")
}

test "each change to a commission is a new revision" {
  unrevised = Commission { ..recolored(ordered()), revision: each(0, 1) }
  expect rule_between("ann", state_with(ordered()), state_with(unrevised)).contains("new revision")
}

test "only a size that's on offer can be approved" {
  expect rule_against("ann", gauged(), approved()) == "none"
  fit = approved().approved else panic("it's approved")
  made_up = each(Fit { ..fit, stitches: 187 }, Fit { ..fit, repeats: 25, stitches: 200 })
  expect rule_against("ann", gauged(), Commission { ..gauged(), approved: made_up })
    .contains("on offer")
}

test "a change of gauge, pattern, measurements or knitter cancels the approval" {
  var repatterned = approved().design, remeasured = approved().design
  repatterned.pattern.id = "another"
  remeasured.measurements.chest = 96.1
  still_approved = each(
    approved().with_gauge(18.1).with_approval(24),
    Commission { ..approved(), design: repatterned },
    Commission { ..approved(), design: remeasured },
    Commission { ..approved(), knitter_id: "una" },
  )

  expect rule_against("ann", approved(), still_approved).contains("cancels the approval")
}

fn tailored() -> Commission {
  gauged().with_design(Design { ..gauged().design, measurements: anns_measurements })
}

test "a size can only be approved with its own plan, which then stays as it was" {
  with_plan = tailored().with_approval(24)
  expect rule_against("ann", tailored(), with_plan) == "none"

  var fit = copy (with_plan.approved else panic("it's approved"))
  fit.plan = each(none, fit.plan.map(plan => Plan { ..plan, body_length: 43 }))
  made_up = Commission { ..with_plan, approved: fit }
  expect rule_against("ann", each(tailored(), copy with_plan), made_up).contains("on offer")
  expect rule_against("sif", with_plan.moved_on(), made_up.moved_on()) != "none"
}

test "adding or removing the four measurements cancels the approval" {
  (without, with_plan) = (approved(), tailored().with_approval(24))
  expect rule_against("ann", without, with_plan).contains("cancels the approval")
  expect rule_against("ann", with_plan, without).contains("cancels the approval")
}

test "nothing can be changed once knitting starts" {
  expect rule_against("ann", at_stage(:body), recolored(at_stage(:body))).contains("nothing can be")
  smaller = gauged().with_approval(23).moved_on()
  expect rule_against("ann", at_stage(:body), smaller).contains("nothing can be")
  expect rule_against("sif", gauged(), at_stage(:body)).contains("nothing can be")
}

test "knitting only moves forward, one stage at a time" {
  expect rule_against("sif", approved(), at_stage(:body)) == "none"
  expect rule_against("sif", at_stage(:body), at_stage(:sleeves)) == "none"
  expect rule_against("sif", approved(), at_stage(:sleeves)).contains("forward")
  elsewhere = each(approved(), approved().canceled(), at_stage(:body), at_stage(:washing))
  expect rule_against("sif", at_stage(:sleeves), elsewhere).contains("forward")
  expect rule_against("ann", approved().canceled(), approved()).contains("forward")
}

test "a new knitter starts with no gauge" {
  passed_on = Commission { ..gauged(), knitter_id: "una" }
  expect rule_against("kata", gauged(), passed_on).contains("no gauge")
}

test "a new pattern starts with no gauge, and a customer can take one away in no other way" {
  var repatterned = gauged()
  repatterned.design.pattern.id = "another"
  repatterned.gauge = each(18, 20)
  expect rule_against(each("ann", "sif"), gauged(), repatterned).contains("new pattern")
  expect rule_against("ann", gauged(), Commission { ..repatterned, gauge: none }) == "none"
  expect rule_against("ann", gauged(), Commission { ..recolored(gauged()), gauge: none })
    .contains("only its knitter")
}

test "only its customer can change or approve a commission, or cancel one that has a knitter" {
  changed =
    each(recolored(approved()), approved().with_approval(23), gauged(), approved().canceled())
  expect rule_against("ann", approved(), changed) == "none"
  expect rule_against(each("sif", "kata"), approved(), changed).contains("only its customer")
}

test "only staff can decline someone's order" {
  expect rule_against("kata", ordered(), ordered().canceled()) == "none"
  expect rule_against("sif", ordered(), ordered().canceled()).contains("only its customer")
  expect rule_against("kata", ordered(), recolored(ordered().canceled()))
    .contains("only its customer")
}

test "only its knitter can enter a gauge or move the knitting on" {
  changed = each(approved().with_gauge(19), at_stage(:body))
  expect rule_against("sif", approved(), changed) == "none"
  expect rule_against(each("ann", "una", "kata"), approved(), changed).contains("only its knitter")
}

test "only staff can choose a knitter" {
  (passed_on, handed_back) = (approved().with_knitter("una"), approved().with_knitter(none))
  expect rule_against("kata", approved(), passed_on) == "none"
  expect rule_against(each("ann", "sif", "una"), approved(), passed_on).contains("only staff")
  expect rule_against("sif", approved(), handed_back) == "none"
  expect rule_against(each("ann", "una"), approved(), handed_back).contains("only staff")
}
