// The two ways in which a commission can be without the knitter that it was given to. Neither is
// saved, and neither applies once it's finished or canceled.
import server/members { Members }
import ../share/progress { Status }
import ./access

// She's disabled, whatever her role, so nobody is working on it. Its customer is told.
pub fn is_stalled(accounts: Members, knitter_id: Text?, status: Status) -> Bool {
  not status.is_over() and knitter_id is some(id) and accounts.get(id)?.disabled == true
}

// She can't be given work, because she's disabled or has another role. So this covers each that's
// stalled, and also those that she can still knit. Only the desk is told, by "Has left".
pub fn has_lost_knitter(accounts: Members, knitter_id: Text?, status: Status) -> Bool {
  if status.is_over() { return false }
  id = knitter_id else return false
  not (accounts.get(id) is some(member) and access.can_take_work(member))
}
