// A customer changes a sweater's pattern. A gauge stays with the pattern that was swatched, so the
// sweater needs a new one. tick.tests has what that does to the box that shares a gauge.
import calls { Edit }
import test_tabs { css }
import server/scenarios { becomes_true, wait }
import ./cast { Cast, approved, assigned, gauge_field, gauged }
import ./knitting
import ./mailbag { mail_after }
import ./main { play, race }
import ./orders { order_in, usual_order }
import ./shared_gauge { Family }

with scenarios, test_tabs

test "a new pattern needs a new gauge, and nothing is approved or knitted until it has one" {
  play(() => {
    scene = approved()
    (ann, sif) =
      (scene.customer.open_tab("/sweaters/{scene.id}/change"), scene.tab_of(scene.knitter))
    ann.click("Alda")
    expect mail_after(() => ann.click("Save changes")).news()
      == ["sif: Your customer has changed an order."]
    sweater = scene.sweater()
    expect (sweater.knitter, sweater.gauge, sweater.approved) == ("Sif", none, none)

    for tab in [ann, sif, scene.admin.open_tab("/desk")] {
      expect tab.is_visible(css(".badge", text: "Needs a gauge")) and tab.count(css(".around")) == 0
    }

    expect sif.has_text(css(".gauge"), "Knit a swatch of Alda") and sif.value(gauge_field) == ""
    expect scene.approve(31) fails e and e.message == "That size isn't on offer."
    expect scene.move_on() fails e and e.message == "The customer hasn't approved a size."

    sif.type(gauge_field, "20")
    sif.click("Save gauge")
    expect scene.sizes() == [(204, 102), (210, 105)]
  })
}

test "a new pattern with new measurements is one change, and the pattern is what cancels the approval" {
  play(() => {
    scene = approved()
    tab = scene.tab_of(scene.customer)
    before = tab.texts(css(".said"))
    tab.click("Change the order")
    tab.click("Alda")
    tab.type("Chest, in cm", "88")
    tab.type("Looseness, in cm", "6")
    expect tab.texts(css(".pattern:has(:checked):has(.estimate) .nearest")) == ["93.3 or 96.7 cm"]

    tab.click("Save changes")
    gained: List<Text> = [
      "The approval was canceled, because the pattern changed.",
      "You changed the order.",
    ]
    expect tab.texts(css(".said")) == gained + before

    scene.set_gauge(20)
    expect scene.sizes() == [(186, 93), (192, 96)]
    expect becomes_true(15s, () => tab.texts(css(".around")) == ["93 cm", "96 cm"])
  })
}

test "other changes to the order keep the gauge, and changing the pattern back doesn't restore it" {
  play(() => {
    scene = gauged()
    tab = scene.tab_of(scene.customer)
    tab.click("Change the order")
    tab.click("Moss green")
    tab.click("Save changes")
    tab.click("Change the order")
    tab.type("Chest, in cm", "88")
    tab.type("Looseness, in cm", "6")
    tab.click("Save changes")
    expect scene.sizes() == [(168, 93.3), (176, 97.8)]

    for pattern_id in ["alda", "fjoll"] {
      scene.change_pattern(pattern_id)
      expect scene.sweater().gauge is none and scene.sizes().is_empty()
    }

    scene.set_gauge(18)
    expect scene.sizes() == [(168, 93.3), (176, 97.8)]
  })
}

// ## The knitter's form

test "a new pattern empties what she has typed, and says why" {
  play(() => {
    scene = assigned()
    if each(false, true) { scene.set_gauge(17) }
    tab = scene.tab_of(scene.knitter)
    tab.type(gauge_field, "18")
    expect tab.texts(css(".gauge [role=status]")).is_empty()

    sent = mail_after(() => {
      scene.change_pattern("alda")
      expect becomes_true(15s, () => tab.has_text(css(".gauge"), "Knit a swatch of Alda"))
      expect tab.value(gauge_field) == "" and not tab.has_text(css("body"), "You had typed")
      expect tab.has_text(css(".gauge [role=status]"), "The pattern has changed to Alda")
      wait(1s)
      tab.click("Save gauge")
    })

    expect scene.sweater().gauge is none and sent.to("ann").is_empty()
    tab.type(gauge_field, "20")
    tab.click("Save gauge")
    expect scene.sweater().gauge == 20 and tab.texts(css(".gauge [role=status]")).is_empty()
  })
}

test "a gauge that's on its way when the pattern changes is refused, and she's told why" {
  play(() => {
    scene = assigned()
    if each(false, true) { scene.set_gauge(17) }
    tab = scene.tab_of(scene.knitter)
    tab.type(gauge_field, "18")
    sent = mail_after(() => {
      tab.set_network(each(:late_request(2s), :lost_request(1)))
      tab.click("Save gauge")
      scene.change_pattern("alda")
    })

    expect scene.sweater().gauge is none and sent.to("ann").is_empty()
    expect tab.has_text(css("body"), "pattern has changed, so your gauge wasn't saved")
    expect tab.value(gauge_field) == "" and not tab.is_visible("Your gauge is saved.")
  })
}

test "she's told too if the pattern changes just after her save, before its reply has come" {
  play(() => {
    scene = assigned()
    tab = scene.tab_of(scene.knitter)
    tab.type(gauge_field, "18")
    tab.set_network(:lost_reply(1))
    tab.click("Save gauge")
    expect scene.sweater().gauge == 18
    scene.change_pattern("alda")
    wait(15s)
    expect scene.sweater().gauge is none and tab.value(gauge_field) == ""
    expect tab.has_text(css(".gauge [role=status]"), "The pattern has changed to Alda")
  })
}

// ## Races

test "a gauge and a new pattern at the same time never leave the new pattern with that gauge" {
  play(() => {
    scene = assigned()
    change = Server.orders.change(scene.id, Edit.of(usual_order(), order_in("alda")))
    gauging = Server.knitting.set_gauge(scene.id, "fjoll", Edit.of(none, some(18)))
    race([scene.customer.new_call(change), scene.knitter.new_call(gauging)], _ => {
      expect scene.sweater().design.pattern.name == "Alda" and scene.sweater().gauge is none
    })
  })
}

test "a swatch of Fjöll never goes to her Aldas, even if this sweater becomes one as she saves" {
  play(() => {
    family = Family()
    dad = family.dad
    alda = dad.another(order_in("alda"))
    sharing = Server.knitting.share_gauge(dad.as_shown(), 18)
    change = Server.orders.change(dad.id, Edit.of(usual_order(), order_in("alda")))
    race([dad.customer.new_call(change), dad.knitter.new_call(sharing)], replies => {
      expect replies[0].status() == 200 and alda.sweater().gauge is none
      expect family.gauges()
        == if replies[1].status() == 200 { [none, 18, 18] } else { [none, none, none] }
    })
  })
}

test "of a start and a change of pattern at the same time, exactly one is saved" {
  play(() => {
    scene = approved()
    change = Server.orders.change(scene.id, Edit.of(usual_order(), order_in("lauf")))
    cast_on = Server.knitting.move_on(scene.seen())
    race([scene.customer.new_call(change), scene.knitter.new_call(cast_on)], replies => {
      expect replies.count(reply => reply.status() == 200) == 1
      outcome = (scene.sweater().status, scene.sweater().design.pattern.name)
      expect outcome == (:knitting, "Fjöll") or outcome == (:needs_gauge, "Lauf")
    })
  })
}

// ## The customer's form

const swatch_warning =
  "Sif will have to swatch again for a new pattern, and you'll have no sizes until she has."

test "the customer is warned that a new pattern needs a new swatch, just if there's a gauge" {
  play(() => {
    lapse_warning = "Saving this cancels your approval, and you'll choose a size again."
    (scene, warnings) = each<(Cast, List<Text>)>(
      (assigned(), []),
      (gauged(), [swatch_warning]),
      (approved(), [swatch_warning, lapse_warning]),
    )

    tab = scene.customer.open_tab("/sweaters/{scene.id}/change")
    tab.click("Alda")
    expect tab.texts(css(".warning")) == warnings
    tab.click("Fjöll")
    tab.type("Chest, in cm", "97")
    expect not tab.is_visible(swatch_warning)
  })
}

test "a new pattern cancels the approval, after a warning" {
  play(() => {
    scene = approved()
    tab = scene.tab_of(scene.customer)
    tab.click("Change the order")
    expect tab.count(css(".alert")) == 0
    tab.click("Lauf")
    expect tab.has_text(css(".alert"), "Saving this cancels your approval")
    tab.click("Save changes")
    expect tab.is_visible("The approval was canceled, because the pattern changed.")
    expect tab.count(css(".around")) == 0 and scene.sweater().approved is none
    scene.set_gauge(18)
    expect becomes_true(15s, () => tab.texts(css(".around")) == ["100 cm", "105.6 cm"])
  })
}

test "a customer sees how near each pattern comes at their knitter's gauge" {
  play(() => {
    scene = gauged()
    tab = scene.tab_of(scene.customer)
    tab.click("Change the order")

    // The wish is 187.2 stitches, and the repeats are 4, 6, 8, 10, 12 and 16.
    expect tab.texts(css(".nearest")) == [
      "102.2 or 104.4 cm", "103.3 or 106.7 cm", "102.2 or 106.7 cm",
      "100 or 105.6 cm", "100 or 106.7 cm", "97.8 or 106.7 cm",
    ]
    tab.type("Looseness, in cm", "4")
    expect tab.texts(css(".nearest"))[0] == "100 cm"
  })
}

test "the sizes under each pattern but the swatched one are called estimates, whichever is chosen" {
  play(() => {
    scene = gauged()
    tab = scene.customer.open_tab("/sweaters/{scene.id}/change")
    tab.click(each("Fjöll", "Alda"))
    expect tab.count(css(".nearest")) == 6
    expect tab.texts(css(".pattern:has(.estimate) strong"))
      == ["Snjór", "Alda", "Lauf", "Tígull", "Áttablaðarós"]
    expect tab.texts(css(".estimate")) == List.filled(5, Text("Estimate"))
  })
}
