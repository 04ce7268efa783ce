// What the server saves, and the rules that it follows. Rows are held in memory, and each change is
// synced to a log on disk before the reply is sent.
import server/members
import server/private_rows { Private }
import server/saved_state
import server/store
import ../share/news { News }
import ../share/pattern { Pattern }
import ./allowance { Tallies }
import ./commission { Commission }
import ./commission_rules
import ./roles { Role }

// A form shows the message that follows each `where`.
pub type UserName = Text
  where not it.is_blank() and it.char_count() <= 100, "Enter a name of up to 100 characters."

// A retired pattern can't be chosen for a commission.
pub data PatternRow { pattern: Pattern, is_retired: Bool = false }

// A commission has measurements in it, so it's private. Its owner is its customer, and only
// access.stet looks inside it for a caller.
pub type Commissions = store.Table<Text, Private<Commission>, store.InMemory, CommissionIndexes>

pub data CommissionIndexes { customer: store.Index<Text>, knitter: store.Index<Text> }

pub CommissionIndexes is store.Indexes<Text, Private<Commission>> {
  fn add_keys(edit self, _id: Text, stored: Private<Commission>) {
    @customer.add(stored.owner)
    knitter_id = copy stored.read_for_index(@knitter).knitter_id
    if knitter_id is some(id) { @knitter.add(id) }
  }
}

pub data JournalEntry { at: Moment, author_id: Text, news: News }

// By commission and entry. These give sizes away, so they're private too.
pub type Journal = store.Table<(Text, Text), Private<JournalEntry>>

pub type State {
  // By user id. Show these to others, and not email addresses.
  pub names: store.Table<Text, UserName> = store.Table(),
  pub patterns: store.Table<Text, PatternRow> = store.Table(),  // by id
  pub commissions: Commissions = store.Table(),                 // by id
  pub journal: Journal = store.Table(),
  pub tallies: Tallies = store.Table(),
}

pub State is store.Tables

pub const database = saved_state.Database<State>.new()

// Users sign in with an email address that they've shown is theirs. Their session is in a cookie.
pub const store_options: saved_state.Options = saved_state.Options {
  members: members.Options {
    token_transport: :cookie,
    names: :confirmed_emails,
    // So that an admin who leaves can be removed by another. Any admin can then demote or disable
    // the rest, as README.md says.
    top_role: Role.admin.rank(),
  },
}

pub State is saved_state.Stored {
  keeps_members = true
  keeps_jobs = true
  staff_role = Role.coordinator.rank()  // The lowest rank for an export that takes `Staff`.

  fn add_to_change(before: State, edit after: State, edit tx: saved_state.Tx) {
    allowance.count(before, edit after, tx)
  }

  // This runs after every change, whichever mutation, job or sign-up made it. If a rule is broken,
  // nothing is saved.
  fn rules(before: State, after: State, edit tx: saved_state.Tx) {
    State { names, patterns, commissions, journal, tallies } = after
    (user_id, is_staff) = (copy tx.user_id, tx.role >= Role.coordinator.rank())

    only_own_name = names.all_changes(before.names, (member_id, _, _) => member_id == user_id)
    kept_names = tx.keeps_rule("only staff can set someone else's name", only_own_name or is_staff)
    proved require kept_names

    is_book_same = patterns.all_changes(before.patterns, (_, _, _) => false)
    kept_book = tx.keeps_rule(
      "once there are patterns, only staff can add or retire one",
      is_book_same or is_staff or before.patterns.size() == 0,
    )
    proved require kept_book

    patterns_stay = patterns.all_changes(before.patterns, (_, old_row, new_row) => {
      old_row is none or new_row?.pattern == old_row?.pattern
    })

    kept_patterns_stay = tx.keeps_rule("a pattern is never redrawn or removed", patterns_stay)
    proved require kept_patterns_stay

    check_roles(edit tx)
    check_customers(before.commissions, commissions, edit tx)
    check_steps(before.commissions, commissions, edit tx)
    check_parts(before.commissions, commissions, edit tx)
    check_journal(before.journal, journal, commissions, edit tx)
    allowance.check(tallies, edit tx)
  }
}

// A knitter can be given anyone's measurements, so a coordinator mustn't be able to make one. This
// is only a guard, since a proof doesn't know that a change begins with no new roles.
fn check_roles(edit tx: saved_state.Tx) {
  makes_knitter = tx.members.new_roles().any(given => roles.with_rank(given.role) is :knitter)
  tx.guard_rule(
    "only an admin can make someone a knitter",
    not makes_knitter or tx.role >= Role.admin.rank(),
  )
}

fn check_customers(before: Commissions, after: Commissions, edit tx: saved_state.Tx) {
  is_own = after.all_changes(before, (_, old_row, new_row) => {
    stored = new_row else return false
    now = contents(stored)
    stored.owner == now.customer_id
      and if old_row is some(earlier) {
        now.customer_id == contents(earlier).customer_id
      } else {
        commission_rules.is_fresh_order(now, tx.user_id)
      }
  })

  kept_is_own = tx.keeps_rule("a commission is ordered in one's own name, and stays in it", is_own)
  proved require kept_is_own
}

// What can happen to a commission, whoever asks.
fn check_steps(before: Commissions, after: Commissions, edit tx: saved_state.Tx) {
  is_offered = all_edits(before, after, commission_rules.approves_only_whats_offered)
  kept_is_offered = tx.keeps_rule("only a size that's on offer can be approved", is_offered)
  proved require kept_is_offered

  cancels = all_edits(before, after, commission_rules.cancels_stale_approval)
  kept_cancels = tx.keeps_rule(
    "a change of gauge, pattern, measurements or knitter cancels the approval",
    cancels,
  )
  proved require kept_cancels

  is_fixed = all_edits(before, after, commission_rules.is_fixed_once_started)
  kept_is_fixed = tx.keeps_rule("nothing can be changed once knitting starts", is_fixed)
  proved require kept_is_fixed

  is_forward = all_edits(before, after, commission_rules.only_moves_forward)
  kept_is_forward = tx.keeps_rule("knitting only moves forward, one stage at a time", is_forward)
  proved require kept_is_forward

  drops_gauge = all_edits(before, after, commission_rules.drops_last_knitters_gauge)
  kept_drops_gauge = tx.keeps_rule("a new knitter starts with no gauge", drops_gauge)
  proved require kept_drops_gauge

  needs_swatch = all_edits(before, after, commission_rules.drops_last_patterns_gauge)
  kept_needs_swatch = tx.keeps_rule("a new pattern starts with no gauge", needs_swatch)
  proved require kept_needs_swatch

  is_revised = all_edits(before, after, commission_rules.has_new_revision)
  kept_is_revised = tx.keeps_rule("each change to a commission is a new revision", is_revised)
  proved require kept_is_revised
}

// Who can change each part of a commission.
fn check_parts(before: Commissions, after: Commissions, edit tx: saved_state.Tx) {
  is_staff = tx.role >= Role.coordinator.rank()
  by_customer = all_edits(before, after, (was, now) => {
    was.customer_id == tx.user_id
      or commission_rules.leaves_customers_part(was, now)
      or (is_staff and commission_rules.only_declines(was, now))
  })

  kept_by_customer = tx.keeps_rule(
    "only its customer can change or approve a commission, or cancel one that has a knitter",
    by_customer,
  )
  proved require kept_by_customer

  by_knitter = all_edits(before, after, (was, now) => {
    was.knitter_id == tx.user_id or commission_rules.leaves_knitters_part(was, now)
  })

  kept_by_knitter =
    tx.keeps_rule("only its knitter can enter a gauge or move the knitting on", by_knitter)
  proved require kept_by_knitter

  by_staff = all_edits(before, after, (was, now) => {
    is_staff or commission_rules.chooses_no_knitter(was, now, tx.user_id)
  })

  kept_by_staff = tx.keeps_rule("only staff can choose a knitter", by_staff)
  proved require kept_by_staff
}

fn check_journal(
  before: Journal,
  after: Journal,
  commissions: Commissions,
  edit tx: saved_state.Tx,
) {
  only_grows = after.all_changes(before, (_, old_row, new_row) => {
    old_row is none and new_row is some(added) and contents(added).author_id == tx.user_id
  })

  kept_only_grows = tx.keeps_rule("the journal is only added to, and in one's own name", only_grows)
  proved require kept_only_grows

  // Whoever has the commission can read its journal, so an entry in the wrong one is a leak.
  is_in_place = after.all_changes(before, ((id, _), _, new_row) => {
    added = new_row else return true
    commission = contents(commissions.get(id) else return false)
    is_party = commission.customer_id == tx.user_id or commission.knitter_id == tx.user_id
    added.owner == commission.customer_id and (is_party or contents(added).news is not :message(_))
  })

  kept_is_in_place = tx.keeps_rule(
    "an entry is its commission's, and only its two people write messages",
    is_in_place,
  )
  proved require kept_is_in_place

  is_open = after.all_changes(before, ((id, _), _, new_row) => {
    (some(added), some(stored)) = (new_row, commissions.get(id)) else return true
    contents(added).news is not :message(_) or contents(stored).phase is not :canceled
  })

  kept_is_open = tx.keeps_rule("a canceled commission takes no messages", is_open)
  proved require kept_is_open
}

// Tests each commission that was there before a change, and has been edited.
fn all_edits(
  before: Commissions,
  after: Commissions,
  holds: fn(Commission, Commission) -> Bool,
) -> Bool {
  after.all_changes(before, (_, old_row, new_row) => {
    (some(was), some(now)) = (old_row, new_row) else return true
    holds(contents(was), contents(now))
  })
}

// The claim in main.stet keeps this to the rules.
fn contents<T: Copy>(stored: Private<T>) -> T {
  stored.read(private_rows.read_as(stored.owner)) else never
}
