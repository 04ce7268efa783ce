// Changing a commission before the knitting starts. A new pattern is in pattern_change.tests.
import calls { Edit }
import test_tabs { css }
import server/scenarios { becomes_true }
import ../share/sizing { Measurements }
import ./cast { approved, gauged }
import ./knitting
import ./main { play }
import ./orders { Order, usual_order }
import ./sweaters

with scenarios, test_tabs

test "new measurements cancel the approval, but new colors don't" {
  play(() => {
    scene = approved()
    tab = scene.tab_of(scene.customer)
    tab.click("Change the order")
    tab.click("Lava black")
    expect tab.count(css(".alert")) == 0
    tab.click("Save changes")
    expect tab.is_visible("Lava black") and scene.sweater().status is :approved

    tab.click("Change the order")
    tab.type("Chest, in cm", "97")
    expect tab.has_text(css(".alert"), "Saving this cancels your approval")
    tab.click("Save changes")
    expect tab.is_visible("The approval was canceled, because the measurements changed.")
  })
}

test "a change from a screen that's out of date doesn't undo a newer one" {
  play(() => {
    scene = gauged()
    wider = Order { ..usual_order(), measurements: Measurements { chest: 99, looseness: 8 } }
    scene.change_to(wider)
    late = Server.orders.change(scene.id, Edit.of(usual_order(), usual_order("Mom")))
    expect scene.customer.send(late) fails e and e.code == "changed_elsewhere"
    expect scene.sweater().design.measurements.chest == 99
  })
}

test "nobody cancels, hands back or takes back from a screen that's out of date" {
  play(() => {
    scene = approved()
    larger = scene.seen()
    scene.customer.send(Server.orders.approve(larger, 23))
    (person, call) = each(
      (copy scene.customer, Server.orders.cancel(larger)),
      (copy scene.customer, Server.orders.take_back_approval(larger)),
      (copy scene.knitter, Server.knitting.hand_back(larger)),
    )

    expect person.send(call) fails e and e.code == "changed_elsewhere"
    expect scene.sweater().status is :approved
  })
}

test "a gauge from a screen that's out of date doesn't undo a newer one" {
  play(() => {
    scene = gauged()
    scene.set_gauge(19)
    late = Server.knitting.set_gauge(scene.id, "fjoll", Edit.of(some(18), some(17)))
    expect scene.knitter.send(late) fails e and e.code == "changed_elsewhere"
    expect scene.sweater().gauge == 19
  })
}

test "a knitter hands a commission back, and its measurements with it" {
  play(() => {
    scene = approved()
    tab = scene.tab_of(scene.knitter)
    tab.click("Hand it back")
    tab.click("Yes, hand it back")
    expect tab.address() == "/" and scene.knitter.send(Server.sweaters.one(scene.id)) fails _
    expect scene.sweater().status is :needs_knitter and scene.sweater().approved is none
  })
}

test "neither can do the other's part" {
  play(() => {
    scene = approved()
    change = Server.orders.change(scene.id, Edit.of(usual_order(), usual_order("Sif")))
    expect scene.knitter.send(change) fails e and e.kind is :forbidden
    expect scene.knitter.send(Server.orders.cancel(scene.seen())) fails e and e.kind is :forbidden
    expect scene.customer.send(Server.knitting.hand_back(scene.seen())) fails e
      and e.kind is :forbidden
  })
}

test "a form that was open when the knitting started says why it can't be saved" {
  play(() => {
    scene = approved()
    tab = scene.customer.open_tab("/sweaters/{scene.id}/change")
    tab.click("Lauf")
    scene.move_on()
    tab.click("Save changes")
    expect tab.has_text(css("body"), "Knitting has started, so nothing can be changed now.")
    expect scene.sweater().design.pattern.name == "Fjöll"
  })
}
