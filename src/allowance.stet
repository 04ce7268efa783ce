// Anyone can join, and nothing is ever deleted, so there's a limit to what one account adds in a
// day. The store counts each change by what it did, so this also covers a mutation that's added
// later.
import time
import server/saved_state { Tx }
import server/store
import ./roles { Role }
import ./state { State }

// What someone has added on one day. Iceland keeps UTC all year, so the day ends at its midnight.
pub data Tally { day: time.Date, orders: Int = 0, steps: Int = 0, messages: Int = 0 }

// By user id. A restart forgets them.
pub type Tallies = store.Table<Text, Tally, store.Unsaved>

// Staff aren't counted, so that they can work through any backlog.
pub fn count(before: State, edit after: State, tx: Tx) {
  new_entries = after.journal.size() - before.journal.size()
  if new_entries == 0 or tx.role >= Role.coordinator.rank() { return }

  day = time.date(tx.now)
  var tally = after.tallies.get(tx.user_id) else Tally { day }
  if tally.day != day { tally = Tally { day } }

  new_orders = after.commissions.size() - before.commissions.size()
  if new_orders > 0 {
    tally.orders += new_orders
  } else if after.commissions.all_changes(before.commissions, (_, _, _) => false) {
    tally.messages += new_entries
  } else {
    tally.steps += 1
  }

  after.tallies.put(tx.user_id, tally)
}

// Each kind has its own limit, so that writing a lot can't stop someone from canceling.
pub fn check(tallies: Tallies, edit tx: Tx) {
  tally = tallies.get(tx.user_id) else return
  tx.guard_rule(
    "nobody places over 50 orders in a day",
    tally.orders <= 50,
    message: "You can place 50 orders in a day. Place the rest tomorrow.",
  )

  tx.guard_rule(
    "nobody takes over 300 steps in a day",
    tally.steps <= 300,
    message: "You can make 300 changes in a day. Try again tomorrow.",
  )

  tx.guard_rule(
    "nobody writes over 200 messages in a day",
    tally.messages <= 200,
    message: "You can write 200 messages in a day. Send this one tomorrow.",
  )
}
