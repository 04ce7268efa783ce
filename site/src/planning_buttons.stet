// The ways to change a commission, or get out of it, until the knitting starts.
import calls
import router
import widgets/dialog
import ../../src/knitting
import ../../src/orders
import ../../src/sweaters { Sweater }

pub view PlanningButtons(sweater: Sweater) {
  live decision = calls.deciding_on(sweater.version)

  fn cancel() {
    is_sure = await dialog.confirm(
      "Cancel this commission?",
      detail: "That can't be undone, though you can always order again.",
      accept: "Cancel it",
      decline: "Keep it",
      is_destructive: true,
    )
    if is_sure { await Server.orders.cancel(@decision.seen) }
  }

  fn hand_back() {
    is_sure = await dialog.confirm(
      "Hand this commission back?",
      detail: "A coordinator will find another knitter, and you won't see it again.",
      accept: "Yes, hand it back",
      decline: "Keep it",
      is_destructive: true,
    )
    if not is_sure { return }
    await Server.knitting.hand_back(@decision.seen)
    router.push("/")
  }

  if sweater.party is :customer {
    <a class="button" href="/sweaters/{sweater.id}/change">"Change the order"</a>
    <button class="ghost" on.click={await cancel()}>"Cancel the commission"</button>
  } else {
    <button class="ghost" on.click={await hand_back()}>"Hand it back"</button>
  }
}
