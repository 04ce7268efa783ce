// From the knitter's gauge to the customer's approval.
import calls { Edit }
import test_tabs { css }
import server/scenarios { becomes_true, kill, start }
import ../share/plan { anns_tailoring }
import ../share/sizing { Tailoring }
import ./account { joined }
import ./cast { approved, assigned, gauge_field, gauged, plan_approved }
import ./knitting
import ./mailbag { mail_after }
import ./main { play, race }
import ./orders { tailored_order }
import ./people { invited }
import ./tailoring { only_tailoring, type_all }

with scenarios, test_tabs

test "a knitter enters her gauge, and her customer approves one of the sizes" {
  play(() => {
    scene = assigned()
    (sif, ann) = (scene.tab_of(scene.knitter), scene.tab_of(scene.customer))
    expect ann.is_visible("Your sizes will be here") and not ann.is_visible("Save gauge")
    sif.type(gauge_field, "17,5")
    expect sif.is_visible("Ann would be offered 100.6 or 105.1 cm.")
    sif.type(gauge_field, "18")
    sif.click("Save gauge")
    expect not sif.is_visible("Approve 106.7 cm")

    expect becomes_true(15s, () => ann.texts(css(".around")) == ["102.2 cm", "106.7 cm"])
    expect ann.texts(css(".difference")) == ["1.8 cm under the wish", "2.7 cm over the wish"]
    expect ann.texts(css(".count"))
      == ["23 repeats of 8, or 184 stitches", "24 repeats of 8, or 192 stitches"]
    expect ann.texts(css(".room"))
      == ["6.2 cm looser than the chest", "10.7 cm looser than the chest"]
    expect ann.has_text(
      css("main"),
      "At 18 stitches to 10 cm, one repeat of Fjöll is about 4.4 cm wide.",
    )
    ann.click("Approve 106.7 cm")
    expect ann.texts(css(".chosen .around")) == ["106.7 cm"]
    expect becomes_true(15s, () => sif.texts(css(".chosen .around")) == ["106.7 cm"])
  })
}

test "each size's yoke is drawn with its own repeats, and the tape is to scale" {
  play(() => {
    scene = gauged()
    tab = scene.tab_of(scene.customer)
    expect tab.count(css(".sizes > li:first-child use")) == 23
    expect tab.count(css(".sizes > li:last-child use")) == 24

    // 24 repeats are 15 degrees apart, so the ring closes.
    turns = [1, 2, 24].map(
      n => tab.attribute(css(".sizes > li:last-child use:nth-of-type({n})"), "transform") else ""
    )
    expect turns == ["rotate(-172.5)", "rotate(-157.5)", "rotate(172.5)"]

    expect tab.texts(css(".tick.long")) == ["90", "95", "100", "105", "110"]

    // The marks span 107 mm, and have 71 mm to spare at each end.
    places = [".over.before", ".wish", ".under.before", ".under:last-child"].map(
      mark => tab.attribute(css(".tape {mark}"), "style") else ""
    )
    expect places == ["left: 28.5%;", "left: 60.6%;", "left: 53.4%;", "left: 71.4%;"]
  })
}

test "an exact fit is offered alone" {
  play(() => {
    scene = assigned()
    scene.set_gauge(20)
    tab = scene.tab_of(scene.customer)
    expect tab.texts(css(".around")) == ["104 cm"]
      and tab.texts(css(".difference")) == ["Exactly the wish"]
  })
}

test "a size that's smaller than the chest comes with a warning" {
  play(() => {
    scene = assigned()
    scene.set_gauge(8.4)
    expect scene.tab_of(scene.customer).texts(css(".room"))
      == ["0.8 cm smaller than the chest, so it will be tight", "8.8 cm looser than the chest"]
  })
}

test "a customer can approve the other size, or take their approval back" {
  play(() => {
    scene = approved()
    tab = scene.tab_of(scene.customer)
    tab.click("Approve 102.2 cm")
    expect scene.sweater().approved?.repeats == 23
    tab.click("Take back my approval")
    expect scene.sweater().status is :needs_approval and tab.count(css(".chosen")) == 0
  })
}

test "a new gauge cancels the approval, and both are told so" {
  play(() => {
    scene = approved()
    sif = scene.tab_of(scene.knitter)
    sif.click("Save gauge")
    expect scene.sweater().status is :approved

    sif.type(gauge_field, "19")
    expect sif.has_text(css("form .alert"), "Saving this cancels their approval.")
    sif.click("Save gauge")
    ann = scene.tab_of(scene.customer)
    expect ann.is_visible("The approval was canceled, because the gauge changed.")
    expect ann.texts(css(".around")) == ["101.1 cm", "105.3 cm"] and ann.count(css(".chosen")) == 0
  })
}

test "a new knitter cancels the approval, and brings no gauge" {
  play(() => {
    scene = approved()
    scene.give_to(invited("Una", :knitter).1)
    expect scene.sweater().status is :needs_gauge and scene.sweater().sizes.is_empty()
    expect scene.tab_of(scene.customer)
      .is_visible("The approval was canceled, because the knitter changed.")
  })
}

test "an approval that a new gauge overtakes is refused, though 24 repeats are still on offer" {
  play(() => {
    scene = gauged()
    tab = scene.tab_of(scene.customer)
    tab.set_network(:late_request(2s))
    tab.click("Approve 106.7 cm")
    scene.set_gauge(19)
    expect becomes_true(10s, () => tab.has_text(css("body"), "has changed since you saw it"))
    expect scene.sweater().approved is none
  })
}

test "an approval and a new gauge at the same time never leave an approval standing" {
  play(() => {
    scene = gauged()
    approval = Server.orders.approve(scene.seen(), 24)
    regauge = Server.knitting.set_gauge(scene.id, "fjoll", Edit.of(some(18), some(19)))
    race([scene.customer.new_call(approval), scene.knitter.new_call(regauge)], _ => {
      expect scene.sweater().gauge == 19 and scene.sweater().approved is none
    })
  })
}

test "only the customer approves, and only the knitter enters a gauge" {
  play(() => {
    scene = approved()
    regauge = Server.knitting.set_gauge(scene.id, "fjoll", Edit.of(some(18), some(19)))
    expect scene.customer.send(regauge) fails e and e.message == "Only its knitter can do that."
    for call in [
      Server.orders.approve(scene.seen(), 23),
      Server.orders.take_back_approval(scene.seen()),
    ] {
      expect scene.knitter.send(call) fails e and e.message == "Only its customer can do that."
      expect scene.admin.send(call) fails e and e.kind is :not_found
    }

    for other in [joined("Bo"), invited("Una", :knitter).0, copy scene.admin] {
      expect other.send(regauge) fails e and e.kind is :not_found
    }

    expect scene.approve(25) fails e and e.kind is :invalid
  })
}

// ## With a plan

test "adding, changing or removing the four measurements cancels the approval, after a warning" {
  play(() => {
    (scene, texts, expected) = each<(cast.Cast, List<Text>, Tailoring?)>(
      (approved(), ["32", "17", "48", "42"], some(anns_tailoring)),
      (
        plan_approved(),
        ["32", "16.9", "48", "42"],
        some(Tailoring { ..anns_tailoring, wrist: 16.9 }),
      ),
      (plan_approved(), ["", "", "", ""], none),
    )

    tab = scene.customer.open_tab("/sweaters/{scene.id}/change")
    type_all(tab, texts)
    expect tab.has_text(css(".alert"), "Saving this cancels your approval")
    tab.click("Save changes")
    expect tab.is_visible("The approval was canceled, because the measurements changed.")
    expect only_tailoring(scene.customer) == expected and scene.sweater().approved is none
  })
}

test "emptying the four and entering the same again, or the other way round, changes nothing" {
  play(() => {
    had_them = each(true, false)
    scene = if had_them { plan_approved() } else { approved() }
    (before, tab) = (scene.sweater(), scene.customer.open_tab("/sweaters/{scene.id}/change"))
    for is_filled in [not had_them, had_them] {
      type_all(tab, if is_filled { ["32", "17", "48", "42"] } else { ["", "", "", ""] })
    }

    expect tab.count(css(".alert")) == 0
    tab.click("Save changes")
    expect tab.address() == "/sweaters/{scene.id}" and scene.sweater() == before
  })
}

const longer = Tailoring { ..anns_tailoring, body_length: 43 }

test "new colors leave an approved plan alone" {
  play(() => {
    scene = plan_approved()
    (before, tab) = (scene.sweater(), scene.customer.open_tab("/sweaters/{scene.id}/change"))
    tab.click("Lava black")
    tab.click("Save changes")
    expect tab.is_visible("Lava black") and scene.sweater().approved == before.approved
  })
}

test "a new body length needs a new approval, and the knitter then knits to it" {
  play(() => {
    scene = plan_approved()
    showing_42 = scene.seen()
    expect mail_after(() => scene.tailor(longer)).news()
      == ["sif: Your customer has changed an order."]
    expect scene.move_on() fails e and e.message == "The customer hasn't approved a size."
    expect scene.customer.send(Server.orders.approve(showing_42, 24)) fails e
      and e.code == "changed_elsewhere"

    scene.approve(24)
    expect scene.knitter.send(Server.knitting.move_on(showing_42)) fails e
      and e.code == "changed_elsewhere"
    scene.move_on()
    expect scene.tab_of(scene.knitter).texts(css(".now li"))[0] == "192 stitches for 43 cm"
  })
}

test "an approval that a new body length overtakes is refused, though no stitch count changes" {
  play(() => {
    scene = cast.planned()
    tab = scene.tab_of(scene.customer)
    tab.set_network(:late_request(2s))
    tab.click("Approve 106.7 cm")
    scene.tailor(longer)
    expect becomes_true(10s, () => tab.has_text(css("body"), "has changed since you saw it"))
    expect scene.sweater().approved is none
  })
}

test "none of the four can be added, changed or removed once knitting starts, even after a restart" {
  play(() => {
    had_them = each(true, false)
    scene = if had_them { plan_approved() } else { approved() }
    scene.move_on()
    before = scene.sweater()
    kill()
    start([])
    for other in [
      if had_them { none } else { some(anns_tailoring) },
      Tailoring { ..anns_tailoring, upper_arm: 33 },
      Tailoring { ..anns_tailoring, wrist: 18 },
      Tailoring { ..anns_tailoring, sleeve_length: 49 },
      longer,
    ] {
      expect scene.tailor(other) fails e
        and e.message == "Knitting has started, so nothing can be changed now."
    }

    expect scene.sweater() == before
  })
}

test "of a start and a new body length at the same time, exactly one is saved" {
  play(() => {
    scene = plan_approved()
    var lengthened = tailored_order()
    lengthened.measurements.tailoring = longer
    change = Server.orders.change(scene.id, Edit.of(tailored_order(), lengthened))
    cast_on = Server.knitting.move_on(scene.seen())
    race([scene.customer.new_call(change), scene.knitter.new_call(cast_on)], replies => {
      expect replies.count(reply => reply.status() == 200) == 1
      sweater = scene.sweater()
      outcome =
        (sweater.status, sweater.design.measurements.tailoring, sweater.approved?.plan?.body_length)
      expect outcome == (:knitting, anns_tailoring, 42)
        or outcome == (:needs_approval, longer, none)
    })
  })
}
