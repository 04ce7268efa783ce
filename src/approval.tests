// From the knitter's gauge to the customer's approval.
import calls { Edit }
import test_tabs { css }
import server/scenarios { becomes_true }
import ./account { joined }
import ./cast { approved, assigned, gauged }
import ./knitting
import ./main { play, race }
import ./orders
import ./people { invited }

with scenarios, test_tabs

test "a knitter enters her gauge, and her customer approves one of the sizes" {
  play(() => {
    scene = assigned()
    (sif, ann) = (scene.tab_of(scene.knitter), scene.tab_of(scene.customer))
    expect ann.is_visible("Your sizes will be here") and not ann.is_visible("Save gauge")
    sif.type("Stitches across 10 cm", "17,5")
    expect sif.is_visible("Ann would be offered 100.6 or 105.1 cm.")
    sif.type("Stitches across 10 cm", "18")
    sif.click("Save gauge")
    expect not sif.is_visible("Approve 106.7 cm")

    expect becomes_true(15s, () => ann.texts(css(".around")) == ["102.2 cm", "106.7 cm"])
    expect ann.texts(css(".difference")) == ["1.8 cm under the wish", "2.7 cm over the wish"]
    expect ann.texts(css(".count"))
      == ["23 repeats of 8, or 184 stitches", "24 repeats of 8, or 192 stitches"]
    expect ann.texts(css(".room"))
      == ["6.2 cm looser than the chest", "10.7 cm looser than the chest"]
    expect ann.has_text(
      css("main"),
      "At 18 stitches to 10 cm, one repeat of Fjöll is about 4.4 cm wide.",
    )
    ann.click("Approve 106.7 cm")
    expect ann.texts(css(".chosen .around")) == ["106.7 cm"]
    expect becomes_true(15s, () => sif.texts(css(".chosen .around")) == ["106.7 cm"])
  })
}

test "each size's yoke is drawn with its own repeats, and the tape is to scale" {
  play(() => {
    scene = gauged()
    tab = scene.tab_of(scene.customer)
    expect tab.count(css(".sizes > li:first-child use")) == 23
    expect tab.count(css(".sizes > li:last-child use")) == 24

    // 24 repeats are 15 degrees apart, so the ring closes.
    turns = [1, 2, 24].map(
      n => tab.attribute(css(".sizes > li:last-child use:nth-of-type({n})"), "transform") else ""
    )
    expect turns == ["rotate(-172.5)", "rotate(-157.5)", "rotate(172.5)"]

    expect tab.texts(css(".tick.long")) == ["90", "95", "100", "105", "110"]

    // The marks span 107 mm, and have 71 mm to spare at each end.
    places = [".over.before", ".wish", ".under.before", ".under:last-child"].map(
      mark => tab.attribute(css(".tape {mark}"), "style") else ""
    )
    expect places == ["left: 28.5%;", "left: 60.6%;", "left: 53.4%;", "left: 71.4%;"]
  })
}

test "an exact fit is offered alone" {
  play(() => {
    scene = assigned()
    scene.set_gauge(20)
    tab = scene.tab_of(scene.customer)
    expect tab.texts(css(".around")) == ["104 cm"]
      and tab.texts(css(".difference")) == ["Exactly the wish"]
  })
}

test "a size that's smaller than the chest comes with a warning" {
  play(() => {
    scene = assigned()
    scene.set_gauge(8.4)
    expect scene.tab_of(scene.customer).texts(css(".room"))
      == ["0.8 cm smaller than the chest, so it will be tight", "8.8 cm looser than the chest"]
  })
}

test "a customer can approve the other size, or take their approval back" {
  play(() => {
    scene = approved()
    tab = scene.tab_of(scene.customer)
    tab.click("Approve 102.2 cm")
    expect scene.sweater().approved?.repeats == 23
    tab.click("Take back my approval")
    expect scene.sweater().status is :needs_approval and tab.count(css(".chosen")) == 0
  })
}

test "a new gauge cancels the approval, and both are told so" {
  play(() => {
    scene = approved()
    sif = scene.tab_of(scene.knitter)
    sif.click("Save gauge")
    expect scene.sweater().status is :approved

    sif.type("Stitches across 10 cm", "19")
    expect sif.has_text(css("form .alert"), "Saving this cancels their approval.")
    sif.click("Save gauge")
    ann = scene.tab_of(scene.customer)
    expect ann.is_visible("The approval was canceled, because the gauge changed.")
    expect ann.texts(css(".around")) == ["101.1 cm", "105.3 cm"] and ann.count(css(".chosen")) == 0
  })
}

test "a new knitter cancels the approval, and brings no gauge" {
  play(() => {
    scene = approved()
    scene.give_to(invited("Una", :knitter).1)
    expect scene.sweater().status is :needs_gauge and scene.sweater().sizes.is_empty()
    expect scene.tab_of(scene.customer)
      .is_visible("The approval was canceled, because the knitter changed.")
  })
}

test "an approval that a new gauge overtakes is refused, though 24 repeats are still on offer" {
  play(() => {
    scene = gauged()
    tab = scene.tab_of(scene.customer)
    tab.set_network(:late_request(2s))
    tab.click("Approve 106.7 cm")
    scene.set_gauge(19)
    expect becomes_true(10s, () => tab.has_text(css("body"), "has changed since you saw it"))
    expect scene.sweater().approved is none
  })
}

test "an approval and a new gauge at the same time never leave an approval standing" {
  play(() => {
    scene = gauged()
    approval = Server.orders.approve(scene.seen(), 24)
    regauge = Server.knitting.set_gauge(scene.id, "fjoll", Edit.of(some(18), some(19)))
    race([scene.customer.new_call(approval), scene.knitter.new_call(regauge)], _ => {
      expect scene.sweater().gauge == 19 and scene.sweater().approved is none
    })
  })
}

test "only the customer approves, and only the knitter enters a gauge" {
  play(() => {
    scene = approved()
    regauge = Server.knitting.set_gauge(scene.id, "fjoll", Edit.of(some(18), some(19)))
    expect scene.customer.send(regauge) fails e and e.message == "Only its knitter can do that."
    for call in [
      Server.orders.approve(scene.seen(), 23),
      Server.orders.take_back_approval(scene.seen()),
    ] {
      expect scene.knitter.send(call) fails e and e.message == "Only its customer can do that."
      expect scene.admin.send(call) fails e and e.kind is :not_found
    }

    for other in [joined("Bo"), invited("Una", :knitter).0, copy scene.admin] {
      expect other.send(regauge) fails e and e.kind is :not_found
    }

    expect scene.approve(25) fails e and e.kind is :invalid
  })
}
