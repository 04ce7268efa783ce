// Where a coordinator chooses a commission's knitter.
import avatar { Avatar }
import calls
import widgets/dialog
import ../../src/desk { Knitter, Line }

pub view AssignDialog(line: Line, knitters: List<Knitter>, on.close) {
  live decision = calls.deciding_on(line.assignment)
  live others = knitters.filter(knitter => knitter.id != line.assignment.knitter_id)

  fn choose(knitter_id: Text?) {
    await Server.desk.assign(@decision.seen, knitter_id)
    await on.close()
  }

  fn decline() {
    is_sure = await dialog.confirm(
      "Decline {line.customer}'s order?",
      detail: "It's canceled for good, and they'll be told.",
      accept: "Decline it",
      decline: "Keep it",
      is_destructive: true,
    )
    if not is_sure { return }
    await Server.desk.decline(@decision.seen)
    await on.close()
  }

  <dialog.Dialog aria-label="Choose a knitter" on.close={on.close()}>
    <div class="stack">
      <h2>"Who will knit {line.customer}'s {line.pattern}?"</h2>
      if line.knitter is some(current) {
        email = knitters.first_where(knitter => knitter.id == line.assignment.knitter_id)?.email
        who = if email is some(address) { "{current} ({address})" } else { current }
        <p class="alert warning">
          "{who} has it now. If it's taken from her, her gauge and any approval are canceled."
        </p>
      }
      if @others.is_empty() {
        <p class="empty">
          "There's no knitter to give it to. An admin can invite one under People."
        </p>
      }
      <ul class="list">
        for knitter in @others {
          <li>
            <Avatar name={knitter.name}/>
            <div>
              {knitter.name}
              <small class="email">{knitter.email}</small>
              <small>"{knitter.workload.with_noun("commission", "commissions")} in hand"</small>
            </div>
            <button
              aria-label="Choose {knitter.name}, {knitter.email}"
              on.click={await choose(knitter.id)}
            >
              "Choose"
            </button>
          </li>
        }
      </ul>
      <div class="row">
        if line.knitter is not none {
          <button class="ghost" on.click={await choose(none)}>"Leave it with nobody"</button>
        } else {
          <button class="ghost" on.click={await decline()}>"Decline the order"</button>
        }
        <button class="end" on.click={on.close()}>"Close"</button>
      </div>
    </div>
  </dialog.Dialog>
}
